// What the card says of one spider. It comes from the spider's memory of its latest turn, since by
// now the colony's footsteps have landed, and the silk is no longer as the spider felt it.
import ./insect { Insect, Kind }
import ./rules/hunting { Hindrance }
import ./rules/larder { SpiderId }
import ./rules/vibration { Loudness }
import ./world { World }

pub type Doing =
  | holding(Kind)
  | wrapping(Kind)
  | eating(kind: Kind, share: Size, portions: Size)
  | running
  | listening(Hindrance)
  | sitting_out
  | letting_go
  | strolling
  | resting

pub data Reading { signal: Loudness, footsteps: Loudness, has_run: Bool, belly: Size, doing: Doing }

pub fn Reading.of(world: World, id: SpiderId) -> Reading {
  spec it = world.colony.spiders[id]
  spec was_after_prey = it.memory.mood_after is :listening | :rushing | :holding
  spec felt = it.memory.feeling
  claim result.signal == felt.signal() and result.footsteps == felt.din
  spec left = world.colony.larder.bellies[id]
  claim result.has_run == (it.memory.mood_after == :rushing)

  // A last portion is shown until the end of the tick in which it's digested.
  claim result.belly == if left == 0 and it.memory.was_fed { 1 } else { left }
  claim match result.doing {
    :holding(_) | :wrapping(_) | :eating(_, _, _) => it.mood == :holding
      and any insect in world.insects { is_prey_of(id, insect, result.doing) }
    :running => it.mood == :rushing
    :listening(why) => it.mood == :listening and why == it.hindrance()
    :sitting_out => it.mood is :strolling | :resting and result.belly > 0
    :letting_go => it.mood is :strolling | :resting and result.belly == 0 and was_after_prey
    :strolling => it.mood == :strolling and result.belly == 0 and not was_after_prey
    :resting => it.mood == :resting and result.belly == 0 and not was_after_prey
  }

  // The sentence never contradicts the figures above it, nor blames a crowd that isn't in the way.
  claim match result.doing {
    :listening(:silence) => result.signal == 0
    :listening(:footsteps) => 0 < result.signal <= result.footsteps
    :listening(:wary(times)) => result.footsteps < result.signal <= result.footsteps * times
    :listening(:crowd) => result.signal > result.footsteps and hunting.is_hemmed_in(felt)
    :strolling | :resting => result.signal == 0
    else => true
  }

  spider = world.colony.spiders[id]
  belly = max(world.colony.larder.bellies[id], if spider.memory.was_fed { 1 } else { 0 })
  doing: Doing = match spider.mood {
    :holding => doing_with_prey(world.insects, id)
    :rushing => :running
    :listening => :listening(spider.hindrance())
    :strolling | :resting if belly > 0 => :sitting_out
    :strolling | :resting if spider.memory.mood_after.is_after_prey => :letting_go
    :strolling => :strolling
    :resting => :resting
  }

  Reading {
    signal: spider.memory.feeling.signal(),
    footsteps: spider.memory.feeling.din,
    has_run: spider.memory.mood_after == :rushing,
    belly,
    doing,
  }
}

spec fn is_prey_of(id: SpiderId, insect: Insect, doing: Doing) -> Bool {
  place = insect.grip.holders.find(id) else return false
  match doing {
    :holding(kind) => kind == insect.kind and insect.stage == :struggling
    :wrapping(kind) => kind == insect.kind and insect.stage == :wrapped
    :eating(kind, share, portions) => kind == insect.kind
      and insect.stage == :eaten
      and portions == insect.portions
      and insect.shares.get(place) == share
    else => false
  }
}

fn doing_with_prey(insects: [Insect], id: SpiderId) -> Doing {
  for insect in insects {
    place = insect.grip.holders.find(id) else continue
    return match insect.stage {
      :wrapped => :wrapping(insect.kind)
      :eaten => :eating(insect.kind, insect.shares[place], insect.portions)
      else => :holding(insect.kind)
    }
  }

  panic("every holder has an insect")
}

pub fn Reading.sentence(self) -> Text {
  match @doing {
    :holding(kind) => "It has hold of the {kind.name}."
    :wrapping(kind) => "It's wrapping the {kind.name}."
    :eating(kind, share, portions) =>
      "It got {share} of the {kind.name}'s {portions.with_commas()} portions."
    :running => "It runs toward the signal."
    :listening(:silence) => "It listens, and feels no signal."
    :listening(:footsteps) => "Footsteps drown the signal, so it holds still."
    :listening(:crowd) => "It waits for room."
    :listening(:wary(caution)) => "It waits for a signal over {caution} times the footsteps."
    :sitting_out => "It's fed, and sits out the hunt."
    :letting_go => "It has just let go."
    :strolling => "It strolls."
    :resting => "It rests."
  }
}

pub fn Reading.belly_words(self) -> Text {
  if @belly == 0 { "Hungry" } else { @belly.with_noun("portion", "portions") }
}
