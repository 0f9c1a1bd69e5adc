// Spins a sheet of silk. Straight threads are strung across a circle, which is then stretched to
// fit the window and pulled in between its anchors. There's a knot wherever threads cross.
import math { pi, tau }
import random { Rng }
import shading { Vec2, direction, mix, sin, sqrt, vec2 }
import ./chance { between }
import ./rules/silk { KnotId, Length, Web }

// Places are in centimeters, and the rules measure silk in hundredths of one.
pub const lengths_per_cm = 100

const anchor_count = 10
const thread_directions = 7
const threads_per_anchor = 4
const thread_spacing: F32 = 7.6

// Crossings that fall in the same square of this size are tied into one knot.
const knot_spacing: F32 = 2.1

// `spots` has the place of each knot, measured from the middle of the sheet.
pub data Weave { web: Web, spots: List<Vec2>, anchors: List<KnotId> }

// A thread across the circle, between two angles on its rim.
data Chord { from: F32, to: F32 }

// The sheet while it's being made. `anchors` are angles, in order from 0 to a full turn.
data Loom {
  size: Vec2,
  anchors: List<F32>,
  knots: Map<(Int, Int), KnotId> = Map(),
  spots: List<Vec2> = [],
  pairs: Set<(KnotId, KnotId)> = Set(),
}

pub fn weave(size: Vec2, edit rng: Rng) -> Weave {
  angles =
    List.filled_by(anchor_count, k => (F32(k) + between(edit rng, 0.25, 0.75)) * tau / anchor_count)
  var loom = Loom { size, anchors: angles }
  chords = crisscross(size, edit rng) + fans(angles, edit rng)
  anchors = angles.map(angle => loom.knot_at(direction(angle)))

  rim = chords.flat_map(chord => [chord.from, chord.to]).map(angle => angle.floor_mod(tau)).sorted()
  loom.string((rim + [rim[0]]).map(direction))
  for chord in chords { loom.string(chord.crossings(chords)) }
  for _ in 0..4 { loom.tighten(anchors) }

  Weave { web: loom.web(), spots: loom.spots, anchors }
}

// Sets of roughly parallel threads, which cover the circle more evenly than random ones would.
fn crisscross(size: Vec2, edit rng: Rng) -> List<Chord> {
  count = (sqrt(size.x * size.y) / thread_spacing).to_int_clamped(2, 100)
  List.filled_by(thread_directions * count, k => {
    facing = (F32(k / count) + between(edit rng, -0.3, 0.3)) * pi / thread_directions
    offset = (F32(k % count) + between(edit rng, 0.2, 0.8)) / F32(count) * 2 - 1
    Chord { from: facing - offset.acos(), to: facing + offset.acos() }
  })
}

fn fans(anchors: [F32], edit rng: Rng) -> List<Chord> {
  List.filled_by(anchors.size * threads_per_anchor, k => {
    from = anchors[k / threads_per_anchor]
    share = (F32(k % threads_per_anchor) + between(edit rng, 0.2, 0.8)) / threads_per_anchor
    Chord { from, to: from + mix(0.2, 0.8, share) * tau }
  })
}

// The chord's two ends, with the points at which the others cross it in order between them.
fn Chord.crossings(self, others: [Chord]) -> List<Vec2> {
  (start, end) = (direction(@from), direction(@to))
  var shares: List<F32> = [0, 1]
  for other in others {
    (corner, along) = (direction(other.from), direction(other.to) - direction(other.from))
    slant = (end - start).cross(along)
    if slant.abs() < 0.001 { continue }
    share = (corner - start).cross(along) / slant
    if 0 < share < 1 { shares.push(share) }
  }

  shares.sorted().map(share => start.mix(end, share))
}

// Moves a point of the circle to its place on the sheet.
fn Loom.stretch(self, point: Vec2) -> Vec2 {
  (radius, heading) = (point.length(), point.normalize_or_zero())
  squared_off = 1 / max(heading.x.powi(4) + heading.y.powi(4), 0.5).pow(0.25)
  slack = @slack_at(point.y.atan2(point.x))
  point * @size * (0.5 * mix(1, squared_off, radius) * (1 - slack * radius.powi(3)))
}

// How far the rim sags toward the middle, which is most where it's farthest from an anchor.
fn Loom.slack_at(self, angle: F32) -> F32 {
  behind = @anchors.map(anchor => (angle - anchor).floor_mod(tau)).min() else 0
  ahead = @anchors.map(anchor => (anchor - angle).floor_mod(tau)).min() else 0
  sin(pi * behind / max(behind + ahead, 0.001)) * (behind + ahead) * 0.17
}

fn Loom.knot_at(edit self, point: Vec2) -> KnotId {
  spot = @stretch(point)
  square = (spot / knot_spacing).map(x => x.floor())
  knot = @knots.get_or_insert((square.x.to_int_clamped(), square.y.to_int_clamped()), @spots.size)
  if knot == @spots.size { @spots.push(spot) }
  knot
}

// Runs a thread through these points of the circle.
fn Loom.string(edit self, points: [Vec2]) {
  knots = points.map(point => @knot_at(point))
  for k in 1..knots.size {
    (last, next) = (knots[k - 1], knots[k])
    if last != next { @pairs.add((min(last, next), max(last, next))) }
  }
}

// Lets every strand pull on its ends, which takes the kinks out of the threads.
fn Loom.tighten(edit self, anchors: [KnotId]) {
  var pulls = List.filled(@spots.size, vec2(0, 0))
  for (start, end) in @pairs {
    pull = (@spots[end] - @spots[start]).normalize_or_zero() * 0.16
    pulls[start] += pull
    pulls[end] -= pull
  }

  for knot, pull in pulls {
    if not anchors.has(knot) { @spots[knot] += pull }
  }
}

fn Loom.web(self) -> Web {
  var web = Web(@spots.size)
  for (start, end) in @pairs {
    length = (@spots[end] - @spots[start]).length() * lengths_per_cm
    web.tie(start, end, length.to_int_clamped(40, 1_000_000))
  }

  web
}
