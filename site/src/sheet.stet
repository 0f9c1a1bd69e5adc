// The sheet of silk: its web, how that's shaking, and where its knots hang.
import random { Rng }
import shading { Vec2, direction }
import ./drape { Drape }
import ./geometry { distance_to_line, lines_cross, share_along }
import ./rules/senses { Place }
import ./rules/silk { KnotId, Strand, StrandId, Web }
import ./rules/vibration { Loudness, Vibration }
import ./weaving

// Cuts are left alone for a while, so that the viewer can see what they do to a hunt.
const mending_delay = 1200
const spinning_ticks = 100

// Each strand waits up to fifteen seconds more, so that a long cut is stitched up bit by bit. The
// step from one strand's id to the next has no factor in common with that span, so it scatters the
// waits evenly over all of it.
const stagger_span = 900
const stagger_step = 131

// A strand that parted `ticks` ago. `left_alone` counts the ticks since a stroke last went through
// the gap, and `spun` the ticks of work on a new strand.
pub data Gap { strand: StrandId, ticks: Size = 0, left_alone: Size = 0, spun: Size = 0 }

// How far across the new thread has come, from 0 to 1.
pub fn Gap.progress(self) -> F32 { F32(@spun) / spinning_ticks }

pub type Sheet {
  pub readonly size: Vec2,
  pub readonly web: Web,
  pub readonly vibration: Vibration,
  pub readonly drape: Drape,
  pub readonly gaps: List<Gap> = [],
}

pub fn Sheet.new(size: Vec2, edit rng: Rng) -> Sheet {
  weaving.Weave { web, spots, anchors } = weaving.weave(size, edit rng)
  Sheet { size, web, vibration: Vibration(web), drape: Drape(spots, anchors) }
}

pub fn Sheet.step(edit self) {
  claim @web == old @web and @vibration == (old @vibration).spread(@web)

  @vibration = @vibration.spread(@web)
  @drape.step(@web)
  for edit gap in @gaps {
    gap.ticks += 1
    gap.left_alone += 1
  }
}

// Starts a pulse from a knot, and jerks the silk there toward an angle.
pub fn Sheet.pluck(edit self, knot: KnotId, strength: Loudness, angle: F32) {
  // The jerk is only for show. The pulse starts at this knot alone, and makes no footsteps.
  claim @web == old @web and @vibration.knots.size == old @vibration.knots.size
  claim every other, was in old @vibration.knots {
    now = @vibration.knots[other]
    if other == knot {
      now.tremor.loudness() >= strength and now.din == was.din
    } else {
      now == was
    }
  }

  @vibration.pluck(knot, strength)
  jerk = direction(angle) * (F32(strength) / 18_000)
  @drape.tug(knot, jerk)
  for link in @web.links[knot] {
    if @web.is_whole(link) { @drape.tug(link.to, jerk) }
  }
}

// Whether any whole strand holds this knot up.
pub fn Sheet.is_tied(self, knot: KnotId) -> Bool {
  @web.links[knot].any(link => @web.is_whole(link))
}

// Whether any of this knot's strands is cut.
pub fn Sheet.is_frayed(self, knot: KnotId) -> Bool {
  @web.links[knot].any(link => not @web.is_whole(link))
}

// The nearer end of the whole strand that's nearest to a place, or none if there's no silk within
// `reach` of it. Some other knot may be nearer still, but it could be across a cut.
pub fn Sheet.knot_near(self, at: Vec2, reach: F32) -> KnotId? {
  var nearest: KnotId? = none, least = reach
  for strand in @web.strands {
    if not strand.is_whole { continue }
    (start, end) = (@drape.spots[strand.start], @drape.spots[strand.end])
    distance = distance_to_line(at, start, end)
    if distance >= least { continue }
    least = distance
    nearest = if share_along(at, start, end) < 0.5 { strand.start } else { strand.end }
  }

  nearest
}

pub fn Sheet.tread(edit self, knot: KnotId, weight: Loudness) { @vibration.tread(knot, weight) }

pub fn Sheet.spot_of(self, place: Place) -> Vec2 {
  @drape.spots[place.link.from].mix(
    @drape.spots[place.link.to],
    F32(place.along) / F32(place.link.length),
  )
}

pub fn Sheet.heading_of(self, place: Place) -> Vec2 {
  (@drape.spots[place.link.to] - @drape.spots[place.link.from]).normalize_or_zero()
}

// Cuts each strand that a stroke crosses, or that's within `radius` of where the stroke ends.
// If one is already cut, its mending starts over.
pub fn Sheet.cut(edit self, from: Vec2, to: Vec2, radius: F32) {
  claim @web.is_tied_like(old @web) and @vibration == old @vibration
  claim every id, strand in old @web.strands { strand.is_whole or not @web.strands[id].is_whole }

  for edit gap in @gaps {
    if is_struck(@web.strands[gap.strand], @drape, from, to, radius) {
      (gap.left_alone, gap.spun) = (0, 0)
    }
  }

  for id in 0..@web.strands.size {
    if @web.strands[id].is_whole and is_struck(@web.strands[id], @drape, from, to, radius) {
      @web.set_whole(id, false)
      @gaps.push(Gap { strand: id })
    }
  }
}

fn is_struck(strand: Strand, drape: Drape, from: Vec2, to: Vec2, radius: F32) -> Bool {
  (start, end) = (drape.spots[strand.start], drape.spots[strand.end])
  lines_cross(from, to, start, end) or distance_to_line(to, start, end) < radius
}

// Spins a little more thread across each old gap that has a spare spider by either end. It carries
// nothing until it's finished.
pub fn Sheet.mend(edit self, has_spare_spider: [Bool]) {
  claim @web.is_tied_like(old @web) and @vibration == old @vibration

  // It cuts nothing, and no strand is whole again before the last tick of its spinning.
  claim every id, strand in old @web.strands {
    if strand.is_whole {
      @web.strands[id].is_whole
    } else {
      not @web.strands[id].is_whole
        or any gap in old @gaps { gap.strand == id and gap.spun + 1 >= spinning_ticks }
    }
  }

  for edit gap in @gaps {
    strand = @web.strands[gap.strand]
    is_tended = has_spare_spider[strand.start] or has_spare_spider[strand.end]
    stagger = gap.strand * stagger_step % stagger_span
    if is_tended and gap.left_alone > mending_delay + stagger { gap.spun += 1 }
    if gap.spun == spinning_ticks { @web.set_whole(gap.strand, true) }
  }

  @gaps.retain(gap => gap.spun < spinning_ticks)
}
