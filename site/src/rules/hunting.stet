// A hunter's one decision: to run, or to hold still and listen. It's given a Feeling and nothing
// else, so it can't know where the prey is.
import ./senses { Clue, Feeling, Place }

// A hunter won't set off along a strand if this many others are on it or on the knot at its end.
pub const elbow_room = 4

// How much fainter a clue seems for each spider that's already following it.
const crowd_penalty = 60

// A hunter that has stopped waits for a signal that's this many times as loud as the footsteps.
pub type Caution = Int where 2 <= it <= 6
pub type Stride = Int where 1 <= it <= 100

// Each spider has its own temper, so a crowd doesn't start and stop on just the same tick.
pub data Temper { caution: Caution, stride: Stride }

// Returns where one stride takes the hunter, or none if it holds still.
pub fn rush(feeling: Feeling, temper: Temper, is_running: Bool) -> Place? {
  // It stops whenever footsteps mask the signal.
  claim if every clue in feeling.clues { clue.loudness <= feeling.din } { result is none }

  // It only ever goes along a strand that gave it a clue, which it could feel over the footsteps.
  claim result is none or any clue in feeling.clues {
    result == clue.way.advanced(temper.stride) and is_best(clue, feeling)
  }

  // Once it has stopped, it stays so until the signal is clear.
  claim if not is_running and feeling.signal() <= feeling.din * temper.caution { result is none }

  // It does run when a clue is clear and there's room to follow it.
  claim every clue in feeling.clues {
    is_loud = clue.loudness > feeling.din * if is_running { 1 } else { temper.caution }
    if is_loud and clue.crowd < elbow_room { result is not none }
  }

  if not is_clear(feeling, temper.caution, is_running) { return none }
  clue = try best_clue(feeling)
  clue.way.advanced(temper.stride)
}

fn is_clear(feeling: Feeling, caution: Caution, is_running: Bool) -> Bool {
  feeling.signal() > if is_running { feeling.din } else { feeling.din * caution }
}

// What keeps a hunter still. One that's `wary` waits for a signal so many times the footsteps.
pub type Hindrance = silence | footsteps | crowd | wary(Caution)

// Why `rush` gave none, if it did.
pub fn hindrance(feeling: Feeling, caution: Caution, is_running: Bool) -> Hindrance {
  spec signal = feeling.signal()
  spec din = feeling.din
  claim (result == :silence) == (signal == 0)
  claim (result == :footsteps) == (0 < signal <= din)
  claim (result == :wary(caution)) == (not is_running and din < signal <= din * caution)
  claim result is :silence | :footsteps | :crowd or result == :wary(caution)

  if feeling.signal() == 0 { return :silence }
  if feeling.signal() <= feeling.din { return :footsteps }
  if is_clear(feeling, caution, is_running) { :crowd } else { :wary(caution) }
}

// Whether every clue that can be felt over the footsteps has too many hunters along it.
pub spec fn is_hemmed_in(feeling: Feeling) -> Bool {
  every clue in feeling.clues { clue.loudness <= feeling.din or clue.crowd >= elbow_room }
}

// The reason that's given is the real one. A crowd is blamed only if it's in the way, and the
// hunter would have run without it. With any other reason, it would have held still even alone.
pub proof fn only_a_crowd_is_blamed(
  crowded: Feeling,
  alone: Feeling,
  temper: Temper,
  is_running: Bool,
) {
  require rush(crowded, temper, is_running) is none
  require alone.din == crowded.din and alone.clues.size == crowded.clues.size
  require every k, clue in crowded.clues { alone.clues[k] == Clue { ..clue, crowd: 0 } }

  spec is_blamed = hindrance(crowded, temper.caution, is_running) == :crowd
  claim is_blamed == (rush(alone, temper, is_running) is not none)
  claim if is_blamed { is_hemmed_in(crowded) }
}

// Whether a clue can be followed, and no other that can be seems louder.
pub spec fn is_best(clue: Clue, feeling: Feeling) -> Bool {
  clue.loudness > feeling.din and clue.crowd < elbow_room and every other in feeling.clues {
    other.loudness <= feeling.din
      or other.crowd >= elbow_room
      or other.loudness - other.crowd * crowd_penalty <= clue.loudness - clue.crowd * crowd_penalty
  }
}

fn best_clue(feeling: Feeling) -> Clue? {
  feeling.clues
    .filter(clue => clue.loudness > feeling.din and clue.crowd < elbow_room)
    .max_by(clue => clue.loudness - clue.crowd * crowd_penalty)
}
