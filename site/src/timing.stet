// The proof that several sources keep time, so that three seconds never go by without a pause or
// without a kick from each of them. Only claims use this file.
import ./prey { is_every_kick_on_cue }
import ./rules/beat { Beat, Cue, longest_pulse, time_to_ring }
import ./rules/vibration { Vibration }
import ./sources { Sources }
import ./tickle { has_plucked_on_cue }

// All that the next pause and the next kicks depend on, at one moment.
pub spec data Timing { sources: Sources, beat: Beat, vibration: Vibration }

// Whether the next pause, and each source's next kick, will come soon enough.
pub spec fn Timing.is_on_course(self) -> Bool {
  @beat.is_on_course() and @dies_in_time() and @has_time_for_all()
}

spec fn Timing.has_time_for_all(self) -> Bool { @sources.all(source => @beat.has_time_for(source)) }

// Whether the pulses will die away with time left for a pause, for the colony and for each source
// that's waiting for one.
pub spec fn Timing.dies_in_time(self) -> Bool {
  @vibration.dies_within(time_to_ring(@beat.unpaused)) and @sources.all(source => {
    not @beat.is_awaited_by(source) or @vibration.dies_within(time_to_ring(source.rested))
  })
}

// Whether the pulses have come a tick nearer to dying away.
pub spec fn has_faded(vibration: Vibration, before: Vibration) -> Bool {
  every ticks: Int {
    if before.dies_within(ticks) { vibration.dies_within(ticks - 1) }
  }
}

// If every source heeds a cue that the beat can give, there's still time for each of them.
pub proof fn nobody_waits_too_long(cue: Cue, before: Timing, after: Timing) {
  // The cue is one that the beat could give.
  require (cue == :own_time) == (before.sources.count() < 2)
  require cue == :own_time or (before.beat.is_on_course() and before.beat.can_give(cue))
  require cue == :own_time
    or (before.has_time_for_all()
      and before.sources.all(source => before.beat.can_give_to(source, cue)))

  // The sources have heeded it.
  require is_every_kick_on_cue(cue, after.sources.insects, before.sources.insects)
  require has_plucked_on_cue(cue, after.sources.tickle, before.sources.tickle)

  // The tick has been counted, and was a still one if the pulses had died away.
  require after.beat.ticks == if cue == :together { 0 } else { before.beat.ticks + 1 }
  require after.beat.is_a_tick_after(before.beat, false)
  require after.beat.still_ticks > 0 or not before.vibration.dies_within(1)

  // While the sources hold back the pulses fade, unless a newcomer has just kicked.
  require after.vibration.dies_within(longest_pulse)
  require cue != :hold_back or before.dies_in_time()
  require cue != :hold_back
    or has_faded(after.vibration, before.vibration)
    or before.beat.ticks == before.beat.unpaused == 0

  claim after.sources.all(source => source.rested < 180)
  claim cue == :own_time or (after.beat.is_on_course() and after.dies_in_time())
  claim after.sources.count() < 2
    or (any insect in after.sources.insects { insect.is_newcomer() })
    or (cue != :own_time and after.has_time_for_all())
}
