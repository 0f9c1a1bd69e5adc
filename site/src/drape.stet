// How the sheet hangs. It's a net of springs under tension, so it sways, jerks when it's kicked
// and gapes where it's cut. The spiders feel none of this, since they go by the Vibration.
import shading { Vec2, vec2 }
import ./rules/silk { KnotId, Web }

const stiffness: F32 = 0.07
const tension: F32 = 0.035
const settling: F32 = 0.004
const damping: F32 = 0.91

// One insect or one finger sways a whole sheet by less than this many centimeters.
const gentle_sway: F32 = 5

// A knot is stopped a centimeter short of the 15 that are promised. The proof would hold at 15 too,
// but the margin keeps the promise from hanging on how a distance is rounded.
const farthest_sway: F32 = 14

// `spots` has the place of each knot now, and `rest` the place where it was tied.
pub type Drape {
  pub readonly spots: List<Vec2>,
  pub readonly rest: List<Vec2>,
  pub readonly anchors: List<KnotId>,
  speeds: List<Vec2>,
  time: F64 = 0.0,
}
  // However the silk is shaken or cut, no knot is ever more than 15 cm from where it was tied.
  claim @spots.size == @rest.size
  claim every knot, spot in @spots { (spot - @rest[knot]).length() <= 15 }

pub fn Drape.new(spots: List<Vec2>, anchors: List<KnotId>) -> Drape {
  require spots.all(spot => spot.is_finite())

  Drape { spots, rest: spots, anchors, speeds: List.filled(spots.size, Vec2.zero()) }
}

pub fn Drape.tug(edit self, knot: KnotId, speed: Vec2) { @speeds[knot] += speed }

pub fn Drape.step(edit self, web: Web) {
  @time += 1.0
  @pull_along_strands(web)
  for anchor in @anchors { @speeds[anchor] = Vec2.zero() }
  breeze = breeze_at(@time)
  for knot, rest in @rest {
    before = @spots[knot] - rest

    // Jerks add up without limit, so a knot that would fly too far is slowed until it doesn't.
    while not is_in_reach(@spots[knot] + @speeds[knot], rest) { @speeds[knot] *= 0.5 }
    @spots[knot] += @speeds[knot]

    after = @spots[knot] - rest
    offset = if is_pulled_late(before.length(), after.length()) { before } else { after }
    @speeds[knot] = @speeds[knot] * damping + breeze - offset * pull_back(offset.length_squared())
  }
}

fn Drape.pull_along_strands(edit self, web: Web) {
  for strand in web.strands {
    span = @rest[strand.end] - @rest[strand.start]

    // At rest the pulls on a knot cancel out, so a missing one acts as a push.
    pull = if strand.is_whole {
      (@spots[strand.end] - @spots[strand.start] - span) * stiffness
    } else {
      span.normalize_or_zero() * -tension
    }

    @speeds[strand.start] += pull
    @speeds[strand.end] -= pull
  }
}

fn breeze_at(time: F64) -> Vec2 {
  vec2(F32((time * 0.011).sin()), F32((time * 0.017).sin())) * 0.0022
}

// How hard a knot is pulled toward where it was tied. It stiffens with the distance.
fn pull_back(distance_squared: F32) -> F32 { settling * (1 + distance_squared * 0.25) }

// Whether the pull back goes by where a knot was before it moved, given how far out it was and is.
//
// That's a tick late, which adds to a swing. Past about 8 cm it would outweigh the damping, and
// fling the silk away. Going by where the knot is now is always safe, but it sways a little
// differently, and where the silk hangs decides which knot an insect finds and how a spider goes
// home. So a gentle sway keeps the late rule, or every game would change.
fn is_pulled_late(before: F32, after: F32) -> Bool { max(before, after) < gentle_sway }

fn is_in_reach(spot: Vec2, rest: Vec2) -> Bool { (spot - rest).length() <= farthest_sway }
