// A finger that's held on the silk. It plucks now and then as prey would, and brushes as it moves.
import random { Rng }
import shading { Vec2 }
import ./rules/beat { Cue, Source, longest_brush, longest_pulse }
import ./sheet { Sheet }

const tickle_strength = 9000
const tickle_ticks = 80
const brush_strength = 3000
const brush_spacing: F32 = 8
const finger_reach: F32 = 5

// A finger that's held. It last plucked or brushed at `shook_at`, and last plucked `rested` ticks
// ago.
pub data Tickle { at: Vec2, shook_at: Vec2, rested: Size = 0 }

pub fn Tickle.source(self) -> Source { Source { rested: @rested, period: tickle_ticks } }

// Gives the finger its turn in a tick, if one is held.
pub fn keep_tickling(
  edit tickle: Tickle?,
  cue: Cue,
  may_brush: Bool,
  edit sheet: Sheet,
  edit rng: Rng,
) {
  claim has_plucked_on_cue(cue, tickle, old tickle)
  claim if cue == :hold_back and brush never called { identical(sheet, old sheet) }
  claim sheet.web == old sheet.web

  // Only a pluck ends a finger's rest.
  claim if old tickle is some(finger) {
    tickle?.rested == if pluck called { 0 } else { finger.rested + 1 }
  }

  // It plucks or brushes at most once, where it is now, and the next 8 cm count from there.
  claim pluck.calls.size + brush.calls.size <= 1
  claim before brush(at, _, _) { identical(some(at), old tickle?.at) }
  claim if old tickle is some(finger) {
    is_far = (finger.at - finger.shook_at).length() >= 8
    shook_at = if pluck called or brush called { finger.at } else { finger.shook_at }
    (brush called) == (is_far and may_brush and pluck never called)
      and identical(tickle?.at, some(finger.at))
      and identical(tickle?.shook_at, some(shook_at))
  }

  // Otherwise it does nothing at all.
  claim pluck called or brush called or (identical(sheet, old sheet) and identical(rng, old rng))

  // A finger that keeps still never brushes.
  claim if identical(old tickle?.at, old tickle?.shook_at) { brush never called }

  claim if (old sheet).vibration.dies_within(longest_pulse) {
    sheet.vibration.dies_within(longest_pulse)
  }

  claim every ticks: Int {
    if cue == :hold_back
        and (ticks >= longest_brush or not may_brush)
        and (old sheet).vibration.dies_within(ticks) {
      sheet.vibration.dies_within(ticks)
    }
  }

  Tickle { at, shook_at, rested } = tickle else return
  if cue.calls_on(rested, rested + 1 >= tickle_ticks) {
    tickle = Tickle { at, shook_at: at }
    pluck(at, edit sheet, edit rng)
  } else if may_brush and (at - shook_at).length() >= brush_spacing {
    tickle = Tickle { at, shook_at: at, rested: rested + 1 }
    brush(at, edit sheet, edit rng)
  } else {
    tickle = Tickle { at, shook_at, rested: rested + 1 }
  }
}

// Whether the finger's rest has ended if the cue called on it, and has otherwise gone on by a tick.
pub spec fn has_plucked_on_cue(cue: Cue, tickle: Tickle?, was: Tickle?) -> Bool {
  rested = was?.rested else return tickle is none
  tickle?.rested == if cue.calls_on(rested, rested + 1 >= 80) { 0 } else { rested + 1 }
}

pub fn pluck(at: Vec2, edit sheet: Sheet, edit rng: Rng) {
  // This is a step toward keep_tickling's claim, which is otherwise slow to prove.
  claim if (old sheet).vibration.dies_within(longest_pulse) {
    sheet.vibration.dies_within(longest_pulse)
  }

  if sheet.knot_near(at, finger_reach) is some(knot) {
    sheet.pluck(knot, tickle_strength, any_angle(edit rng))
  }
}

fn brush(at: Vec2, edit sheet: Sheet, edit rng: Rng) {
  // It starts a pulse of 3,000 at the knot that a pluck would find, and moves no other.
  spec found = (old sheet).knot_near(at, 5)
  claim sheet.web == old sheet.web and sheet.vibration.knots.size == old sheet.vibration.knots.size
  claim every knot, was in old sheet.vibration.knots {
    now = sheet.vibration.knots[knot]
    if found == knot {
      now.tremor.loudness() == max(was.tremor.loudness(), 3000) and now.din == was.din
    } else {
      now == was
    }
  }

  // Nothing that it starts is louder than that, however the silk was shaking.
  claim every knot, now in sheet.vibration.knots {
    now == (old sheet).vibration.knots[knot] or now.tremor.strength <= 3000
  }

  if sheet.knot_near(at, finger_reach) is some(knot) {
    sheet.pluck(knot, brush_strength, any_angle(edit rng))
  }
}

// The way that the silk is jerked, in whole radians. Seven of them go about once round.
fn any_angle(edit rng: Rng) -> F32 { F32(rng.below(7)) }
