// Everything that's on the web, and what the viewer can do to it. None of it needs a GPU.
import random { Rng }
import shading { Vec2, sqrt, vec2 }
import ./chance { between }
import ./colony { Colony }
import ./insect { Insect, Kind }
import ./prey { is_every_hold_counted, is_fed_only_by, step_insects }
import ./rules/beat { Beat, longest_pulse }
import ./sheet { Sheet }
import ./sources { Sources }
import ./tickle { Tickle, keep_tickling, pluck }
import ./timing { Timing, has_faded, nobody_waits_too_long }

pub const ticks_per_second = 60

// The sheet has this many square centimeters around it, whatever its shape.
const usual_area: F32 = 16_000

const area_per_spider: F32 = 8

// An insect blunders in by itself once the web has been empty for this long.
const quiet_spell = 420
const visitors: [Kind; _] = [:fly, :fly, :moth, :moth, :moth, :dragonfly]

const blade_radius: F32 = 0.7

pub type World {
  pub readonly sheet: Sheet,
  pub readonly colony: Colony,
  pub readonly insects: List<Insect> = [],
  pub readonly tickle: Tickle? = none,
  pub readonly ticks: Size = 0,
  quiet_ticks: Size = 0,
  beat: Beat = Beat(),
  rng: Rng,
}
  claim every insect in @insects { insect.is_in_step_with(@colony) }
  claim is_every_hold_counted(@insects, @colony)
  claim @colony.is_on(@sheet.web)
  claim @insects.count(insect => insect.stage == :struggling) <= 8
  // No source goes three seconds without a kick, and with several, nor does the colony without a
  // pause.
  claim @sources().all(source => source.rested < 180)
  claim if @sources().count() >= 2 { @beat.unpaused < 180 }
  // That's because each beat's pulses die away in time, and so does any brush that comes meanwhile.
  claim @sheet.vibration.dies_within(longest_pulse)
  claim every insect in @insects {
    if insect.is_newcomer() { @beat.ticks == @beat.unpaused == 0 }
  }
  claim if @sources().count() >= 2 {
    Timing { sources: @sources(), beat: @beat, vibration: @sheet.vibration }.is_on_course()
  }

fn World.sources(self) -> Sources { Sources { insects: @insects, tickle: @tickle } }

// `aspect` is the sheet's width over its height.
pub fn World.new(seed: Int, aspect: F32, area: F32 = usual_area) -> World {
  var rng = random.new(seed)
  height = sqrt(area / aspect)
  sheet = Sheet(vec2(height * aspect, height), edit rng)
  colony = Colony((area / area_per_spider).to_int_clamped(0, 100_000), sheet, edit rng)
  World { sheet, colony, rng }
}

// The world that the page opens on, where a hunt is already under way.
pub fn World.mid_hunt(seed: Int, aspect: F32) -> World {
  var world = World(seed, aspect)
  world.drop(:moth, world.sheet.size * vec2(0.1, -0.03))
  for _ in 0..195 { world.step() }
  world
}

pub fn World.drop(edit self, kind: Kind, at: Vec2) {
  // An insect that's still in the air disturbs nothing.
  claim identical(@sheet, old @sheet) and identical(@colony, old @colony)
  claim identical(@beat, old @beat)
  claim @insects.size == old @insects.size + 1
  claim identical(@insects[..old @insects.size], old @insects[..])

  @insects.push(Insect(kind, at, edit @rng))
}

pub fn World.cut(edit self, from: Vec2, to: Vec2) {
  claim identical(self, World { ..old self, sheet: @sheet })

  @sheet.cut(from, to, blade_radius)
}

// Starts to tickle the silk at a place, or moves the finger that's already doing so.
pub fn World.tickle_at(edit self, at: Vec2) {
  // A finger plucks as it's put down. Moving it doesn't start the three seconds afresh.
  claim if old @tickle is some(finger) {
    identical(self, World { ..old self, tickle: Tickle { ..finger, at } })
  } else {
    pluck called and identical(@tickle, some(Tickle { at, shook_at: at }))
  }

  if edit @tickle is some(finger) {
    finger.at = at
  } else {
    @tickle = Tickle { at, shook_at: at }
    pluck(at, edit @sheet, edit @rng)
    @beat = Beat()
  }
}

pub fn World.stop_tickling(edit self) {
  claim identical(self, World { ..old self, tickle: none })

  @tickle = none
}

// One tick. The finger plucks or brushes, the vibration spreads, the spiders take their turns, and
// then the insects take theirs. The proof steps between those lead up to timing.stet's lemma.
pub fn World.step(edit self) {
  // The vibration spreads once, and then the colony takes one turn, which is all that moves a
  // spider.
  claim Sheet.step.calls.size == 1 and Colony.step.calls.size == 1
  claim before Colony.step(colony, _, _) { Sheet.step called and identical(colony, old @colony) }

  // What the colony feels is this world's silk, just as the spreading left it.
  claim before Sheet.step(sheet) { sheet.web == old @sheet.web }
  claim before Colony.step(_, sheet, _) {
    every Sheet.step(stepped) returned _ { identical(sheet, stepped) }
  }

  claim every Colony.step(colony, _, _) returned _ {
    every id, spider in colony.spiders { @colony.spiders.get(id)?.place == spider.place }
  }

  // Nothing changes what a spider remembers of that turn.
  claim every Colony.step(colony, _, _) returned _ {
    every id, spider in colony.spiders { @colony.spiders.get(id)?.memory == spider.memory }
  }

  claim is_fed_only_by(old @insects, @colony.larder, old @colony.larder)

  // The three seconds count afresh only if an insect has just stuck. Otherwise this tick counts.
  claim any insect in @insects { insect.is_newcomer() }
    or @beat.is_a_tick_after(old @beat, @colony.count(:rushing) > 0)

  // A brush is ruled out only by company, once the colony or a source has waited over 141 ticks.
  claim keep_tickling.calls.size == 1
  claim before keep_tickling(finger, _, may_brush, _, _) {
    sources = (old self).sources()
    identical(finger, old @tickle)
      and (may_brush or (sources.count() >= 2 and sources.is_time_short(old @beat)))
  }

  @ticks += 1
  @await_visitor()

  spec sources = @sources()
  cue = @sources().cue(@beat)
  may_brush = @sources().may_brush(@beat, cue)
  keep_tickling(edit @tickle, cue, may_brush, edit @sheet, edit @rng)

  // While the sources hold back, the pulses come a tick nearer to dying away. Then nobody runs.
  spec start = Timing { sources, beat: @beat, vibration: @sheet.vibration }
  prove @sheet.vibration.dies_within(longest_pulse)
  prove if cue == :hold_back { start.dies_in_time() }
  @sheet.step()
  prove @sheet.vibration.dies_within(longest_pulse - 1)
  prove has_faded(@sheet.vibration, start.vibration)
  @colony.step(edit @sheet, edit @rng)
  prove @sheet.vibration.dies_within(longest_pulse - 1)
  prove has_faded(@sheet.vibration, start.vibration)
  prove if start.vibration.dies_within(1) { @colony.count(:rushing) == 0 }

  @beat.count_tick(cue, @colony.count(:rushing) > 0)
  step_insects(edit @insects, cue, edit @sheet, edit @colony, edit @rng)
  proof nobody_waits_too_long(cue, start, Timing {
    sources: Sources { insects: @insects, tickle: @tickle },
    beat: @beat,
    vibration: @sheet.vibration,
  })

  // An insect that has just stuck starts a new beat.
  if @insects.any(insect => insect.is_newcomer()) { @beat = Beat() }
}

fn World.await_visitor(edit self) {
  claim identical(@colony, old @colony)
  claim identical(@insects, old @insects)
    or (old @insects.is_empty() and @insects.size == 1 and @insects[0].stage == :falling)

  @quiet_ticks = if @insects.is_empty() and @tickle is none { @quiet_ticks + 1 } else { 0 }
  if @quiet_ticks < quiet_spell { return }
  at = vec2(between(edit @rng, -0.33, 0.33), between(edit @rng, -0.28, 0.28)) * @sheet.size
  @drop(visitors[@rng.below(visitors.size)], at)
}
