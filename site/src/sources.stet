// Whatever starts pulses: the insects that are struggling, and a finger that's held. This asks
// rules/beat.stet when they're to kick.
import ./insect { Insect }
import ./prey { count_struggling }
import ./rules/beat { Beat, Cue, Source }
import ./tickle { Tickle }

// `insects` has them all, and only those that are struggling count.
pub data Sources { insects: [Insect], tickle: Tickle? }

pub spec fn Sources.count(self) -> Int { count_struggling(@insects) + Int(@tickle is not none) }

pub spec fn Sources.all(self, holds: fn(Source) -> Bool) -> Bool {
  (@tickle is not some(finger) or holds(finger.source())) and every insect in @insects {
    if insect.stage == :struggling { holds(insect.source()) }
  }
}

fn Sources.list(self) -> List<Source> {
  claim result.size == @count()
  claim @all(source => result.has(source))
  claim every listed in result { not @all(source => source != listed) }

  var list = @insects.filter(insect => insect.stage == :struggling).map(insect => insect.source())
  if @tickle is some(finger) { list.push(finger.source()) }
  list
}

pub fn Sources.cue(self, beat: Beat) -> Cue {
  proved require @count() < 2 or (beat.is_on_course() and @all(source => beat.has_time_for(source)))
  claim (result == :own_time) == (@count() < 2)
  claim result == :own_time
    or (beat.can_give(result) and @all(source => beat.can_give_to(source, result)))

  beat.cue(@list())
}

pub fn Sources.may_brush(self, beat: Beat, cue: Cue) -> Bool {
  claim result == (cue != :hold_back or not @is_time_short(beat))

  beat.allows_brush(cue, @list())
}

// Whether the colony or a source has waited too long for a brush to die away before a pause is due.
pub spec fn Sources.is_time_short(self, beat: Beat) -> Bool {
  beat.unpaused > 141 or not @all(source => source.rested <= 141)
}
