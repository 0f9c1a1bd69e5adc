// What the card says of one spider. It comes from the spider's memory of its latest turn, since by
// now the colony's footsteps have landed, and the silk is no longer as the spider felt it.
import ./insect { Insect, Kind }
import ./rules/hunting { Hindrance }
import ./rules/larder { SpiderId }
import ./rules/vibration { Loudness }
import ./world { World }

pub type Doing =
  | holding(Kind)
  | wrapping(Kind)
  | eating(kind: Kind, share: Size, portions: Size)
  | running
  | listening(Hindrance)
  | sitting_out
  | strolling
  | resting

pub data Reading { signal: Loudness, footsteps: Loudness, has_run: Bool, belly: Size, doing: Doing }

pub fn Reading.of(world: World, id: SpiderId) -> Reading {
  (spider, belly) = (world.colony.spiders[id], world.colony.larder.bellies[id])
  doing: Doing = match spider.mood {
    :holding => doing_with_prey(world.insects, id)
    :rushing => :running
    :listening => :listening(spider.hindrance())
    :strolling | :resting if belly > 0 => :sitting_out
    :strolling => :strolling
    :resting => :resting
  }

  Reading {
    signal: spider.memory.feeling.signal(),
    footsteps: spider.memory.feeling.din,
    has_run: spider.memory.has_run,
    belly,
    doing,
  }
}

fn doing_with_prey(insects: [Insect], id: SpiderId) -> Doing {
  for insect in insects {
    place = insect.grip.holders.find(id) else continue
    return match insect.stage {
      :wrapped => :wrapping(insect.kind)
      :eaten => :eating(insect.kind, insect.shares[place], insect.portions)
      else => :holding(insect.kind)
    }
  }

  panic("every holder has an insect")
}

pub fn Reading.sentence(self) -> Text {
  match @doing {
    :holding(kind) => "It has hold of the {kind.name}."
    :wrapping(kind) => "It's wrapping the {kind.name}."
    :eating(kind, share, portions) =>
      "It got {share} of the {kind.name}'s {portions.with_commas()} portions."
    :running => "It runs toward the signal."
    :listening(:silence) => "It listens, and feels no signal."
    :listening(:footsteps) => "Footsteps drown the signal, so it holds still."
    :listening(:crowd) => "It waits for room."
    :listening(:wary(caution)) => "It waits for a signal over {caution} times the footsteps."
    :sitting_out => "It's fed, and sits out the hunt."
    :strolling => "It strolls."
    :resting => "It rests."
  }
}

pub fn Reading.belly_words(self) -> Text {
  if @belly == 0 { "Hungry" } else { @belly.with_noun("portion", "portions") }
}
