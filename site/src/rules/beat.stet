// How several sources keep time with each other. A source is a struggling insect or a held tickle.
// They kick together, and then hold back until the colony has paused. No spider knows of any of it.

// A pause is a fifth of a second in which no hunter runs.
const pause_ticks = 12

// Three seconds are the most that may go by without a pause, or without a kick from each source.
const longest_wait = 180

// This is time enough for the loudest pulse to die away, and for a pause after it.
const longest_beat = 128

// A source that has rested for no longer than this when a beat starts can wait for its end.
const leeway = longest_wait - longest_beat

// `rested` counts the ticks since its last kick, and `pace` is the usual time between them.
pub data Source { rested: Size, pace: Size }

// What the sources are to do in one tick.
pub type Cue = own_time | hold_back | together

// Whether a source kicks in this tick. `is_due` says whether it would if it were alone.
pub fn Cue.calls_on(self, rested: Size, is_due: Bool) -> Bool {
  match self {
    :own_time => is_due
    :hold_back => false
    :together => rested >= leeway
  }
}

// A beat starts when the sources kick together, or when a new one arrives. `ticks` counts from
// then, and no hunter has run in the last `still_ticks` of them.
pub type Beat { ticks: Size = 0, still_ticks: Size = 0 }

pub fn Beat.new() -> Beat { Beat {} }

pub fn Beat.cue(self, sources: [Source]) -> Cue {
  if sources.size < 2 { return :own_time }
  pace = sources.map(source => source.pace).max() else panic("there are sources")
  rested = sources.map(source => source.rested).max() else panic("there are sources")

  // A newcomer may find a source that has rested too long to wait for a pause. That one has to kick
  // soon, while there's still time for a pause after it.
  is_time = if rested > @ticks + leeway {
    rested + 1 >= pace or @ticks + 1 >= leeway
  } else {
    @ticks + 1 >= pace and @still_ticks >= pause_ticks
  }

  if is_time { :together } else { :hold_back }
}

pub fn Beat.count_tick(edit self, cue: Cue, is_anyone_running: Bool) {
  if cue == :together {
    (@ticks, @still_ticks) = (0, 0)
  } else {
    @ticks += 1
    @still_ticks = if is_anyone_running { 0 } else { @still_ticks + 1 }
  }
}
