// What the colony is doing, in numbers and in words.
import ./insect { Insect }
import ./world { World }

// A few spiders are always out for a stroll, so this many don't spoil a stillness.
const few_strollers = 20

pub data Census {
  rushing: Size = 0,
  listening: Size = 0,
  strolling: Size = 0,
  fed: Size = 0,
  portions: Size = 0,
}

pub fn Census.of(world: World) -> Census {
  // Nobody is said to hold still while a hunter runs, nor everybody while a crowd strolls.
  claim if result.phase() is :still | :hunters_still {
    every spider in world.colony.spiders { spider.mood != :rushing }
  }

  claim if result.phase() == :still {
    world.colony.spiders.count(spider => spider.mood == :strolling) <= 20
  }

  Census {
    rushing: world.colony.count(:rushing),
    listening: world.colony.count(:listening),
    strolling: world.colony.count(:strolling),
    fed: world.colony.larder.bellies.count(belly => belly > 0),
    portions: world.colony.larder.caught,
  }
}

pub table Phase | words: Str {
  calm          | "All is calm"
  still         | "Everybody holds still"
  hunters_still | "The hunters hold still"
  rush          | "Rush!"
}

pub fn Census.phase(self) -> Phase {
  claim (result == :rush) == (@rushing > 0)
  claim (result == :calm) == (@rushing + @listening == 0)
  claim (result == :still) == (@rushing == 0 and @listening > 0 and @strolling <= 20)

  if @rushing > 0 { return :rush }
  if @listening == 0 { return :calm }
  if @strolling <= few_strollers { :still } else { :hunters_still }
}

// A sentence about the insect that matters most just now, or none if there isn't one.
pub fn news(insects: [Insect]) -> Text? {
  insect = try insects.max_by(it => (it.stage is :eaten | :fleeing, it.grip.holders.size))
  (name, holders) = (insect.kind.name, insect.grip.holders.size)
  match insect.stage {
    :falling => "A {name} is falling."
    :struggling =>
      "{who_has(holders)} hold of the {name}. It takes {insect.kind.holders.with_commas()}."
    :wrapped => "{holders.with_commas()} spiders are wrapping the {name}."
    :eaten => "The {name} made {insect.portions.with_commas()} portions: {sum_of(insect.shares)}."
    :fleeing => "The {name} got away."
  }
}

table who_has(holders: Size) -> Text {
  0    => "No spider has"
  1    => "1 spider has"
  else => "{holders.with_commas()} spiders have"
}

// Writes shares as a sum that the viewer can check, such as "3 spiders × 2 + 1 spider × 1".
fn sum_of(shares: [Size]) -> Text {
  shares
    .chunks_by(share => share)
    .map(equals => "{equals.size.with_noun("spider", "spiders")} × {equals[0]}")
    .join(" + ")
}
