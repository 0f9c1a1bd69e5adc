// What the colony is doing, in numbers and in words.
import ./insect { Insect }
import ./world { World }

pub data Census { rushing: Size = 0, listening: Size = 0, fed: Size = 0, portions: Size = 0 }

pub fn Census.of(world: World) -> Census {
  Census {
    rushing: world.colony.count(:rushing),
    listening: world.colony.count(:listening),
    fed: world.colony.larder.bellies.count(belly => belly > 0),
    portions: world.colony.larder.caught,
  }
}

pub table Phase | words: Str {
  calm          | "All is calm"
  still         | "Everybody holds still"
  rush          | "Rush!"
}

pub fn Census.phase(self) -> Phase {
  if @rushing > 0 { :rush } else if @listening > 0 { :still } else { :calm }
}

// A sentence about the insect that matters most just now, or none if there isn't one.
pub fn news(insects: [Insect]) -> Text? {
  insect = try insects.max_by(it => (it.stage is :eaten | :fleeing, it.grip.holders.size))
  (name, holders) = (insect.kind.name, insect.grip.holders.size)
  match insect.stage {
    :falling => "A {name} is falling."
    :struggling =>
      "{who_has(holders)} hold of the {name}. It takes {insect.kind.holders.with_commas()}."
    :wrapped => "{holders.with_commas()} spiders are wrapping the {name}."
    :eaten => "The {name} made {insect.portions.with_commas()} portions: {sum_of(insect.shares)}."
    :fleeing => "The {name} got away."
  }
}

table who_has(holders: Size) -> Text {
  0    => "No spider has"
  1    => "1 spider has"
  else => "{holders.with_commas()} spiders have"
}

// Writes shares as a sum that the viewer can check, such as "3 spiders × 2 + 1 spider × 1".
fn sum_of(shares: [Size]) -> Text {
  shares
    .chunks_by(share => share)
    .map(equals => "{equals.size.with_noun("spider", "spiders")} × {equals[0]}")
    .join(" + ")
}
