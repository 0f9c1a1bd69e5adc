// How the web shakes. Each knot has a tremor, which is the signal that prey gives, and a din of
// footsteps. Both get from knot to knot only along whole strands.
import ./silk { KnotId, Length, Link, Web }

// How far a tremor travels in one tick.
pub const tremor_speed = 170

pub type Loudness = Int where 0 <= it <= 1_000_000

// A pulse that has reached a knot. It loses one of its `strength` for each unit of silk that it
// crosses, and `lead` is how far its front has run on since it passed here.
pub data Tremor { strength: Loudness = 0, lead: Size = 0 }

// A tremor dies away behind its front. It does so more slowly than it weakens with distance, so an
// echo is always fainter than what it echoes, and a pulse never turns back on itself.
pub fn Tremor.loudness(self) -> Loudness {
  claim @strength - @lead <= result <= @strength

  max(@strength - @lead * 2 / 3, 0)
}

fn Tremor.a_tick_later(self) -> Tremor {
  claim result.loudness() <= @loudness() - 113 or result == Tremor {}
  claim if @loudness() > tremor_speed {
    result.strength == @strength and result.lead == @lead + tremor_speed
  }

  if @loudness() <= tremor_speed {
    Tremor {}
  } else {
    Tremor { ..self, lead: @lead + tremor_speed }
  }
}

// What's felt of this tremor at the far end of a strand, which is nothing until it gets there.
pub fn Tremor.carried(self, length: Length) -> Tremor {
  claim result.loudness() <= @loudness()
  claim if @lead >= length and @strength > length {
    result.strength == @strength - length and result.lead == @lead - length
  } else {
    result == Tremor {}
  }

  if @lead < length or @strength <= length { return Tremor {} }
  Tremor { strength: @strength - length, lead: @lead - length }
}

pub data Motion { tremor: Tremor = Tremor {}, din: Loudness = 0 }

pub spec fn is_still(motion: Motion) -> Bool { motion.tremor.loudness() == 0 and motion.din == 0 }

// It has a Motion for each knot of a web.
pub type Vibration { pub readonly knots: List<Motion> }

pub fn Vibration.new(web: Web) -> Vibration {
  claim result.knots.size == web.knot_count() and every motion in result.knots { is_still(motion) }

  Vibration { knots: List.filled(web.knot_count(), Motion {}) }
}

// Whether no tremor will be left after this many ticks, unless another pulse is started.
pub spec fn Vibration.dies_within(self, ticks: Int) -> Bool {
  every motion in @knots { motion.tremor.dies_within(ticks) }
}

// It loses at least 113 in each tick, and is gone in the next once it's down to 170.
pub spec fn Tremor.dies_within(self, ticks: Int) -> Bool {
  @loudness() <= if ticks > 0 { 170 + 113 * (ticks - 1) } else { 0 }
}

// Starts a pulse, unless the knot is already shaking harder than that.
pub fn Vibration.pluck(edit self, knot: KnotId, strength: Loudness) {
  require knot < @knots.size
  spec before = (old @knots)[knot]
  claim @knots[knot].tremor.loudness() == max(strength, before.tremor.loudness())
  claim @knots[knot].tremor == before.tremor or @knots[knot].tremor == Tremor { strength }

  // It makes no footsteps, hushes none, and moves no other knot.
  claim @knots == (old @knots).with_item_at(knot, Motion { ..@knots[knot], din: before.din })

  if strength > @knots[knot].tremor.loudness() { @knots[knot].tremor = Tremor { strength } }
}

pub fn Vibration.tread(edit self, knot: KnotId, weight: Loudness) {
  require knot < @knots.size
  spec before = (old @knots)[knot]
  claim @knots[knot].din == min(before.din + weight, 1_000_000)

  // A footstep never starts a signal or changes one, and moves no other knot.
  claim @knots == (old @knots).with_item_at(knot, Motion { ..@knots[knot], tremor: before.tremor })

  @knots[knot].din = min(@knots[knot].din + weight, 1_000_000)
}

// The vibration one tick later.
pub fn Vibration.spread(self, web: Web) -> Vibration {
  require @knots.size == web.knot_count()
  claim result.knots.size == @knots.size

  // A knot's tremor is either its own, or one that a whole strand has brought.
  claim every knot, motion in @knots {
    result.knots[knot].tremor == motion.tremor.a_tick_later() or any link in web.links[knot] {
      web.is_whole(link) and result.knots[knot].tremor == @arriving(link)
    }
  }

  // A knot's own tremor never gives way to a fainter one.
  claim every knot, motion in @knots {
    result.knots[knot].tremor.loudness() >= motion.tremor.a_tick_later().loudness()
  }

  // A whole strand always delivers.
  claim every knot, tied in web.links {
    every link in tied {
      if web.is_whole(link) {
        result.knots[knot].tremor.loudness() >= @arriving(link).loudness()
      }
    }
  }

  // Footsteps even out: a knot's din is the average over itself and the far ends of its whole
  // strands, less a sixteenth.
  claim every knot, motion in result.knots { motion.din == @average_din(web, knot) * 15 / 16 }

  // Footsteps never start a signal, and a signal never grows as it travels.
  claim every knot, motion in @knots {
    loudness = result.knots[knot].tremor.loudness()
    loudness == 0 or loudness < motion.tremor.loudness() or any link in web.links[knot] {
      web.is_whole(link) and loudness < @knots[link.to].tremor.loudness()
    }
  }

  // Every pulse dies away, on any web.
  claim every ticks: Int {
    if @dies_within(ticks) { result.dies_within(ticks - 1) }
  }

  // A still knot stays still, unless a whole strand joins it to one that's moving.
  claim every knot, motion in @knots {
    is_still(result.knots[knot])
      or not is_still(motion)
      or any link in web.links[knot] { web.is_whole(link) and not is_still(@knots[link.to]) }
  }

  Vibration {
    knots: List.filled_by(@knots.size, knot => Motion {
      tremor: @next_tremor(web, knot),
      din: @next_din(web, knot),
    }),
  }
}

// The loudest of the knot's own tremor and those that its whole strands bring.
fn Vibration.next_tremor(self, web: Web, knot: KnotId) -> Tremor {
  require knot < @knots.size == web.knot_count()
  claim result == @knots[knot].tremor.a_tick_later()
    or any link in web.links[knot] { web.is_whole(link) and result == @arriving(link) }
  claim result.loudness() >= @knots[knot].tremor.a_tick_later().loudness()
  claim every link in web.links[knot] {
    if web.is_whole(link) { result.loudness() >= @arriving(link).loudness() }
  }

  var loudest = @knots[knot].tremor.a_tick_later()
  for link in web.links[knot] {
    if not web.is_whole(link) { continue }
    tremor = @arriving(link)
    if tremor.loudness() > loudest.loudness() { loudest = tremor }
  }

  loudest
}

// What a strand would bring from its far end, if it were whole.
fn Vibration.arriving(self, link: Link) -> Tremor {
  spec far = @knots[link.to].tremor
  claim result == Tremor {}
    or (result.strength == far.strength - link.length
      and result.lead == far.lead + tremor_speed - link.length)

  // A pulse gets here once its front has had time to cross, unless it's too faint to.
  claim if far.loudness() > tremor_speed and far.lead + tremor_speed >= link.length {
    result.strength == max(far.strength - link.length, 0)
  }

  @knots[link.to].tremor.a_tick_later().carried(link.length)
}

spec fn Vibration.average_din(self, web: Web, knot: KnotId) -> Int {
  whole = web.links[knot].filter(link => web.strands[link.strand].is_whole)
  (@knots[knot].din + whole.sum(link => @knots[link.to].din)) / (1 + whole.size)
}

// Footsteps have no front. They even out between the knots that whole strands join, and fade.
fn Vibration.next_din(self, web: Web, knot: KnotId) -> Loudness {
  require knot < @knots.size == web.knot_count()
  claim result == @average_din(web, knot) * 15 / 16

  var total: Int = @knots[knot].din, count = 1
  for link in web.links[knot] {
    if not web.is_whole(link) { continue }
    total += @knots[link.to].din
    count += 1
  }

  total / count * 15 / 16
}

// Take any part of the web that no whole strand leads out of. If it's still, it stays still,
// however hard the rest is shaking.
pub proof fn nothing_crosses_a_cut(web: Web, before: Vibration, is_inside: [Bool]) {
  require before.knots.size == is_inside.size == web.knot_count()
  require every strand in web.strands {
    if strand.is_whole { is_inside.get(strand.start) == is_inside.get(strand.end) }
  }

  require every knot, motion in before.knots {
    if is_inside[knot] { is_still(motion) }
  }

  claim every knot, motion in before.spread(web).knots {
    if is_inside[knot] { is_still(motion) }
  }
}
