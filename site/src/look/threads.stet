// The strands, which shine with whatever is shaking them.
import gpu
import graphics { RenderPass }
import shading {
  Quad, Rgb, Rgba, Vec2, cos, direction, exp, gray, mix, random, rgb, saturate, sin, smoothstep,
  sqrt, vec2,
}
import ../geometry { share_along }
import ../rules/silk { KnotId }
import ../sheet { Gap, Sheet }
import ../weaving { lengths_per_cm }
import ./lens { Lens }

const moonlight = rgb(0.2, 0.36, 0.58)
pub const signal_light = rgb(0.16, 0.95, 1)
const footstep_light = rgb(0.85, 0.08, 0.5)

const silk_radius: F32 = 0.022
const glow_radius: F32 = 0.4

// One end of a strand, with its knot's tremor in centimeters.
data End { at: Vec2, strength: F32 = 0, lead: F32 = 0, din: F32 = 0 }

// `glint` lights up silk that has just been cut or spun.
data Thread { start: End, end: End, length: F32, gloss: F32, glint: F32 = 0 }

pub fn draw(edit pass: RenderPass, sheet: Sheet, lens: Lens) {
  var threads = List<Thread>()
  for id, strand in sheet.web.strands {
    if not strand.is_whole { continue }
    threads.push(Thread {
      start: end_at(sheet, strand.start),
      end: end_at(sheet, strand.end),
      length: F32(strand.length) / lengths_per_cm,
      gloss: F32(id / 9 % 7) / 7,
    })
  }

  for gap in sheet.gaps {
    add_loose_ends(edit threads, sheet, gap, lens.time)
    if gap.spun > 0 { threads.push(new_thread(sheet, gap)) }
  }

  pass.draw_quads(
    gpu.Buffer.of(threads),
    :add,
    thread => thread.quad(lens),
    (pixel, thread) => thread.color_at(pixel.position_2d(), lens),
  )
}

// The two halves of a cut strand spring back, curl up and wave in the air. They're apart from the
// start, so that a cut shows while the world is frozen.
fn add_loose_ends(edit threads: List<Thread>, sheet: Sheet, gap: Gap, time: F32) {
  strand = sheet.web.strands[gap.strand]
  taut = exp(F32(gap.ticks) / -14)
  for (from, to) in [(strand.start, strand.end), (strand.end, strand.start)] {
    curl =
      direction((random(from + gap.strand) * 2 - 1 + sin(time * 2 + F32(to)) * 0.2) * (1 - taut))
    var start = end_at(sheet, from)
    var piece = (sheet.drape.rest[to] - sheet.drape.rest[from]) * mix(0.1, 0.12, taut)
    for _ in 0..3 {
      piece = piece.rotate(curl)
      end = End { ..start, at: start.at + piece }
      threads.push(Thread { start, end, length: piece.length(), gloss: 1, glint: 0.1 + taut * 5 })
      start = end
    }
  }
}

fn new_thread(sheet: Sheet, gap: Gap) -> Thread {
  strand = sheet.web.strands[gap.strand]
  (from, to) = (sheet.drape.spots[strand.start], sheet.drape.spots[strand.end])
  (start, end) = (End { at: from }, End { at: from.mix(to, gap.progress()) })
  Thread { start, end, length: 0, gloss: 1, glint: (1 - gap.progress().powi(4)) * 1.5 }
}

fn end_at(sheet: Sheet, knot: KnotId) -> End {
  motion = sheet.vibration.knots[knot]
  End {
    at: sheet.drape.spots[knot],
    strength: F32(motion.tremor.strength) / lengths_per_cm,
    lead: F32(motion.tremor.lead) / lengths_per_cm,
    din: F32(motion.din) / lengths_per_cm,
  }
}

// The quad stops short at the knots, so that light doesn't pile up where strands meet.
fn Thread.quad(self, lens: Lens) -> Quad {
  half = (@end.at - @start.at) * 0.5
  width = glow_radius + lens.pixel
  Quad {
    center: @start.at + half,
    across: half,
    down: half.normalize_or_zero().perpendicular() * width,
  }
}

// How bright the pulse from this end is, some way along the strand. It has a sharp front, a few
// ripples behind that, and then a glow for as long as a spider could feel it.
fn End.pulse_at(self, distance: F32) -> F32 {
  (strength, behind) = (max(@strength - distance, 0), max(@lead - distance, 0))
  ripples = exp(-behind / 7) * (0.6 + 0.4 * cos(behind * 0.95 - 1))
  afterglow = saturate((strength - behind * 2 / 3) / 90) * 0.035
  smoothstep(0, 1, behind) * (ripples * sqrt(strength / 90) + afterglow)
}

fn Thread.color_at(self, at: Vec2, lens: Lens) -> Rgba {
  share = share_along(at, @start.at, @end.at)
  heading = (@end.at - @start.at).normalize_or_zero()
  pulse = max(@start.pulse_at(share * @length), @end.pulse_at((1 - share) * @length))
  din = saturate(mix(@start.din, @end.din, share) / 85)

  // A shaken strand bows from side to side between its knots.
  shiver = sin(lens.time * 47 + @gloss * 40 + @length * 9) * (din * 0.1 + pulse * 0.08)
  distance = (heading.cross(at - @start.at) - shiver * 4 * share * (1 - share)).abs()

  shaking = signal_light * (pulse * 9) + footstep_light * (din * din * 2.2)
  silk = (sheen(at, heading) * (0.5 + @gloss * 0.7) + gray(@glint) + shaking)
    * lens.cover_line(distance, silk_radius)
  (silk + shaking * (smoothstep(glow_radius, 0, distance).powi(2) * 0.06)).opaque()
}

// Silk glints where it lies across the direction of the moon, so arcs of it stand out.
fn sheen(at: Vec2, heading: Vec2) -> Rgb {
  across = heading.cross((at - vec2(-45, -70)).normalize_or_zero()).abs()
  moonlight * (0.42 + across.powi(14) * 0.8)
}
