// How several sources keep time with each other. A source is a struggling insect or a held tickle.
// They kick together, and then hold back until the colony has paused. No spider knows of any of it.

// A pause is a fifth of a second in which no hunter runs.
const pause_ticks = 12

// Three seconds are the most that may go by without a pause, or without a kick from each source.
const longest_wait = 180

// This is time enough for the loudest pulse to die away, and for a pause after it. Only brushes
// make a beat any longer.
const longest_beat = 128

// A source that has rested for no longer than this when a beat starts can wait for its end.
const leeway = longest_wait - longest_beat

// No pulse lasts for longer than this.
pub const longest_pulse = 115

// Nor does a brush's for longer than this.
pub const longest_brush = 27

// `rested` counts the ticks since its last kick, and `period` is the usual time between them.
pub data Source { rested: Size, period: Size } where period <= longest_beat

// What the sources are to do in one tick.
pub type Cue = own_time | hold_back | together

// Whether a source kicks in this tick. `is_due` says whether it would if it were alone.
pub fn Cue.calls_on(self, rested: Size, is_due: Bool) -> Bool {
  match self {
    :own_time => is_due
    :hold_back => false
    :together => rested >= leeway
  }
}

// A beat starts when the sources kick together, or when a new one arrives. `ticks` counts from
// then. No hunter has run, and nobody has arrived, for `still_ticks`. `unpaused` is the longest
// stretch up to now that has no whole pause in it, and no arrival.
pub type Beat {
  pub readonly ticks: Size = 0,
  pub readonly still_ticks: Size = 0,
  pub readonly unpaused: Size = 0,
}

// Whether a tick has been counted truly, given whether any hunter ran in it.
pub spec fn Beat.is_a_tick_after(self, before: Beat, is_anyone_running: Bool) -> Bool {
  (@still_ticks == 0 or (@still_ticks == before.still_ticks + 1 and not is_anyone_running))
    and @unpaused == if @still_ticks >= 12 { 11 } else { before.unpaused + 1 }
}

// The ticks that pulses may still take to die away, if there's to be a pause after them before
// someone who has waited this long has waited three seconds.
pub spec fn time_to_ring(waited: Int) -> Int { longest_wait - pause_ticks - waited }

// Whether the colony has been still ever since that time ran out, if it has.
pub spec fn Beat.is_still_in_time(self, waited: Int) -> Bool {
  -time_to_ring(waited) < @still_ticks
}

// Whether the next pause will come soon enough, so long as the pulses die away in time.
pub spec fn Beat.is_on_course(self) -> Bool {
  @is_still_in_time(@unpaused)
    and if @still_ticks >= pause_ticks { @unpaused == 11 } else { @still_ticks <= @unpaused }
}

// Whether a source is waiting for the end of the beat.
pub spec fn Beat.is_awaited_by(self, source: Source) -> Bool { source.rested <= @ticks + leeway }

// Whether a source can wait for the end of the beat, or else there's still time to start another.
pub spec fn Beat.has_time_for(self, source: Source) -> Bool {
  if @is_awaited_by(source) {
    @is_still_in_time(source.rested)
  } else {
    @ticks < leeway and @unpaused <= @ticks
  }
}

// Whether a beat that's on course would stay so with this cue.
pub spec fn Beat.can_give(self, cue: Cue) -> Bool { cue != :together or @unpaused < leeway }

// Whether there would still be time for a source after this cue.
pub spec fn Beat.can_give_to(self, source: Source, cue: Cue) -> Bool {
  cue == :together
    or (source.rested + 1 < longest_wait and (@is_awaited_by(source) or @ticks + 1 < leeway))
}

pub fn Beat.new() -> Beat { Beat {} }

pub fn Beat.cue(self, sources: [Source]) -> Cue {
  claim (result == :own_time) == (sources.size < 2)
  claim if sources.size >= 2 and @is_on_course() and every it in sources { @has_time_for(it) } {
    @can_give(result) and every source in sources { @can_give_to(source, result) }
  }

  if sources.size < 2 { return :own_time }
  period = sources.map(source => source.period).max() else panic("there are sources")
  rested = sources.map(source => source.rested).max() else panic("there are sources")

  // A newcomer may find a source that has rested too long to wait for a pause. That one has to kick
  // soon, while there's still time for a pause after it.
  is_time = if rested > @ticks + leeway {
    rested + 1 >= period or @ticks + 1 >= leeway
  } else {
    @ticks + 1 >= period and @still_ticks >= pause_ticks
  }

  if is_time { :together } else { :hold_back }
}

// While the sources hold back, a brush has to leave time to die away, and for a pause after it,
// before the colony or any source has waited three seconds.
pub fn Beat.allows_brush(self, cue: Cue, sources: [Source]) -> Bool {
  latest = longest_wait - longest_brush - pause_ticks
  cue != :hold_back or (@unpaused <= latest and sources.all(source => source.rested <= latest))
}

pub fn Beat.count_tick(edit self, cue: Cue, is_anyone_running: Bool) {
  claim @is_a_tick_after(old self, is_anyone_running)
  claim @ticks == if cue == :together { 0 } else { old @ticks + 1 }
  claim is_anyone_running or @still_ticks == old @still_ticks + 1

  @ticks = if cue == :together { 0 } else { @ticks + 1 }
  @still_ticks = if is_anyone_running { 0 } else { @still_ticks + 1 }
  @unpaused = if @still_ticks >= pause_ticks { pause_ticks - 1 } else { @unpaused + 1 }
}
