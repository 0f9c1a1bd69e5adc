// Everything that's on the web, and what the viewer can do to it. None of it needs a GPU.
import random { Rng }
import shading { Vec2, sqrt, vec2 }
import ./chance { between }
import ./colony { Colony }
import ./insect { Insect, Kind }
import ./prey {
  count_struggling, is_every_hold_counted, is_every_kick_on_cue, is_fed_only_by, step_insects,
}
import ./rules/beat { Beat, Cue, Source, longest_pulse, time_to_ring }
import ./rules/vibration { Vibration }
import ./sheet { Sheet }
import ./tickle { Tickle, has_plucked_on_cue, keep_tickling, pluck }

pub const ticks_per_second = 60

// The sheet has this many square centimeters around it, whatever its shape.
const usual_area: F32 = 16_000

const area_per_spider: F32 = 8

// An insect blunders in by itself once the web has been empty for this long.
const quiet_spell = 420
const visitors: [Kind; _] = [:fly, :fly, :moth, :moth, :moth, :dragonfly]

const blade_radius: F32 = 0.7

pub type World {
  pub readonly sheet: Sheet,
  pub readonly colony: Colony,
  pub readonly insects: List<Insect> = [],
  pub readonly tickle: Tickle? = none,
  pub readonly ticks: Size = 0,
  quiet_ticks: Size = 0,
  beat: Beat = Beat(),
  rng: Rng,
}
  claim every insect in @insects { insect.is_in_step_with(@colony) }
  claim is_every_hold_counted(@insects, @colony)
  claim @colony.is_on(@sheet.web)
  claim @insects.count(insect => insect.stage == :struggling) <= 8
  // No source goes three seconds without a kick, and with several, nor does the colony without a
  // pause.
  claim every_source(@insects, @tickle, source => source.rested < 180)
  claim if count_sources(@insects, @tickle) >= 2 { @beat.unpaused < 180 }
  // That's because each beat's pulses die away in time, and so does any brush that comes meanwhile.
  claim @sheet.vibration.dies_within(longest_pulse)
  claim every insect in @insects {
    if insect.is_newcomer() { @beat.ticks == @beat.unpaused == 0 }
  }
  claim if count_sources(@insects, @tickle) >= 2 {
    @beat.is_on_course()
      and dies_in_time(@sheet.vibration, @beat, @insects, @tickle)
      and every_source(@insects, @tickle, source => @beat.has_time_for(source))
  }

spec fn count_sources(insects: [Insect], tickle: Tickle?) -> Int {
  count_struggling(insects) + Int(tickle is not none)
}

spec fn every_source(insects: [Insect], tickle: Tickle?, holds: fn(Source) -> Bool) -> Bool {
  (tickle is not some(finger) or holds(finger.source())) and every insect in insects {
    if insect.stage == :struggling { holds(insect.source()) }
  }
}

spec fn dies_in_time(vibration: Vibration, beat: Beat, insects: [Insect], tickle: Tickle?) -> Bool {
  vibration.dies_within(time_to_ring(beat.unpaused)) and every_source(insects, tickle, source => {
    not beat.is_awaited_by(source) or vibration.dies_within(time_to_ring(source.rested))
  })
}

// `aspect` is the sheet's width over its height.
pub fn World.new(seed: Int, aspect: F32, area: F32 = usual_area) -> World {
  var rng = random.new(seed)
  height = sqrt(area / aspect)
  sheet = Sheet(vec2(height * aspect, height), edit rng)
  colony = Colony((area / area_per_spider).to_int_clamped(0, 100_000), sheet, edit rng)
  World { sheet, colony, rng }
}

// The world that the page opens on, where a hunt is already under way.
pub fn World.mid_hunt(seed: Int, aspect: F32) -> World {
  var world = World(seed, aspect)
  world.drop(:moth, world.sheet.size * vec2(0.1, -0.03))
  for _ in 0..195 { world.step() }
  world
}

pub fn World.drop(edit self, kind: Kind, at: Vec2) {
  // An insect that's still in the air disturbs nothing.
  claim identical(@sheet, old @sheet) and identical(@colony, old @colony)
  claim identical(@beat, old @beat)
  claim @insects.size == old @insects.size + 1
  claim identical(@insects[..old @insects.size], old @insects[..])

  @insects.push(Insect(kind, at, edit @rng))
}

pub fn World.cut(edit self, from: Vec2, to: Vec2) {
  claim identical(self, World { ..old self, sheet: @sheet })

  @sheet.cut(from, to, blade_radius)
}

// Starts to tickle the silk at a place, or moves the finger that's already doing so.
pub fn World.tickle_at(edit self, at: Vec2) {
  // A finger plucks as it's put down. Moving it doesn't start the three seconds afresh.
  claim if old @tickle is some(finger) {
    identical(self, World { ..old self, tickle: Tickle { ..finger, at } })
  } else {
    pluck called and identical(@tickle, some(Tickle { at, shook_at: at }))
  }

  if edit @tickle is some(finger) {
    finger.at = at
  } else {
    @tickle = Tickle { at, shook_at: at }
    pluck(at, edit @sheet, edit @rng)
    @beat = Beat()
  }
}

pub fn World.stop_tickling(edit self) {
  claim identical(self, World { ..old self, tickle: none })

  @tickle = none
}

pub fn World.step(edit self) {
  // The vibration spreads once, and then the colony takes one turn, which is all that moves a
  // spider.
  claim Sheet.step.calls.size == 1 and Colony.step.calls.size == 1
  claim before Colony.step(colony, _, _) { Sheet.step called and identical(colony, old @colony) }

  // What the colony feels is this world's silk, just as the spreading left it.
  claim before Sheet.step(sheet) { sheet.web == old @sheet.web }
  claim before Colony.step(_, sheet, _) {
    every Sheet.step(stepped) returned _ { identical(sheet, stepped) }
  }

  claim every Colony.step(colony, _, _) returned _ {
    every id, spider in colony.spiders { @colony.spiders.get(id)?.place == spider.place }
  }

  // Nothing changes what a spider remembers of that turn.
  claim every Colony.step(colony, _, _) returned _ {
    every id, spider in colony.spiders { @colony.spiders.get(id)?.memory == spider.memory }
  }

  claim is_fed_only_by(old @insects, @colony.larder, old @colony.larder)

  // The three seconds count afresh only if an insect has just stuck. Otherwise this tick counts.
  claim any insect in @insects { insect.is_newcomer() }
    or @beat.is_a_tick_after(old @beat, @colony.count(:rushing) > 0)

  // A brush is ruled out only by company, once the colony or a source has waited over 141 ticks.
  claim keep_tickling.calls.size == 1
  claim before keep_tickling(finger, _, may_brush, _, _) {
    has_company = count_sources(old @insects, old @tickle) >= 2
    identical(finger, old @tickle)
      and (may_brush or (has_company and is_time_short(old @insects, old @tickle, old @beat)))
  }

  @ticks += 1
  @await_visitor()
  spec (insects, tickle, last) = (@insects, @tickle, @beat)
  cue = cue_for(@insects, @tickle, @beat)
  may_brush = is_brush_allowed(@insects, @tickle, @beat, cue)
  keep_tickling(edit @tickle, cue, may_brush, edit @sheet, edit @rng)

  // While the sources hold back, the pulses come a tick nearer to dying away. Then nobody runs.
  spec shaken = @sheet.vibration
  prove @sheet.vibration.dies_within(longest_pulse)
  prove if cue == :hold_back { dies_in_time(shaken, last, insects, tickle) }
  @sheet.step()
  prove @sheet.vibration.dies_within(longest_pulse - 1)
  prove has_faded(@sheet.vibration, shaken)
  @colony.step(edit @sheet, edit @rng)
  prove @sheet.vibration.dies_within(longest_pulse - 1)
  prove has_faded(@sheet.vibration, shaken)
  prove if shaken.dies_within(1) { @colony.count(:rushing) == 0 }

  @beat.count_tick(cue, @colony.count(:rushing) > 0)
  step_insects(edit @insects, cue, edit @sheet, edit @colony, edit @rng)
  proof nobody_waits_too_long(
    cue, last, @beat, insects, @insects, tickle, @tickle, shaken, @sheet.vibration,
  )
  if @insects.any(insect => insect.is_newcomer()) { @beat = Beat() }
}

fn cue_for(insects: [Insect], tickle: Tickle?, beat: Beat) -> Cue {
  proved require count_sources(insects, tickle) < 2
    or (beat.is_on_course() and every_source(insects, tickle, source => beat.has_time_for(source)))
  claim (result == :own_time) == (count_sources(insects, tickle) < 2)
  claim result == :own_time
    or (beat.can_give(result)
      and every_source(insects, tickle, source => beat.can_give_to(source, result)))

  beat.cue(sources_of(insects, tickle))
}

fn is_brush_allowed(insects: [Insect], tickle: Tickle?, beat: Beat, cue: Cue) -> Bool {
  claim result == (cue != :hold_back or not is_time_short(insects, tickle, beat))

  beat.allows_brush(cue, sources_of(insects, tickle))
}

spec fn is_time_short(insects: [Insect], tickle: Tickle?, beat: Beat) -> Bool {
  beat.unpaused > 141 or not every_source(insects, tickle, source => source.rested <= 141)
}

fn sources_of(insects: [Insect], tickle: Tickle?) -> List<Source> {
  claim result.size == count_sources(insects, tickle)
  claim every_source(insects, tickle, source => result.has(source))
  claim every listed in result {
    not every_source(insects, tickle, source => source != listed)
  }

  var sources = insects.filter(insect => insect.stage == :struggling).map(insect => insect.source())
  if tickle is some(finger) { sources.push(finger.source()) }
  sources
}

// If every source heeds a cue that the beat can give, there's still time for each of them.
proof fn nobody_waits_too_long(
  cue: Cue,
  last: Beat,
  beat: Beat,
  were: [Insect],
  insects: [Insect],
  was_tickle: Tickle?,
  tickle: Tickle?,
  shaken: Vibration,
  vibration: Vibration,
) {
  require is_every_kick_on_cue(cue, insects, were) and has_plucked_on_cue(cue, tickle, was_tickle)
  require (cue == :own_time) == (count_sources(were, was_tickle) < 2)
  require cue == :own_time or (last.is_on_course() and last.can_give(cue))
  require cue == :own_time
    or every_source(
      were,
      was_tickle,
      source => last.has_time_for(source) and last.can_give_to(source, cue),
    )
  require beat.ticks == if cue == :together { 0 } else { last.ticks + 1 }
  require beat.is_a_tick_after(last, false) and (beat.still_ticks > 0 or not shaken.dies_within(1))
  require vibration.dies_within(longest_pulse)
  require cue != :hold_back or dies_in_time(shaken, last, were, was_tickle)
  require cue != :hold_back or has_faded(vibration, shaken) or last.ticks == last.unpaused == 0
  claim every_source(insects, tickle, source => source.rested < 180)
  claim cue == :own_time or beat.is_on_course()
  claim count_sources(insects, tickle) < 2
    or (any insect in insects { insect.is_newcomer() })
    or (cue != :own_time and every_source(insects, tickle, source => beat.has_time_for(source)))
  claim cue == :own_time or dies_in_time(vibration, beat, insects, tickle)
}

spec fn has_faded(vibration: Vibration, before: Vibration) -> Bool {
  every ticks: Int {
    if before.dies_within(ticks) { vibration.dies_within(ticks - 1) }
  }
}

fn World.await_visitor(edit self) {
  claim identical(@colony, old @colony)
  claim identical(@insects, old @insects)
    or (old @insects.is_empty() and @insects.size == 1 and @insects[0].stage == :falling)

  @quiet_ticks = if @insects.is_empty() and @tickle is none { @quiet_ticks + 1 } else { 0 }
  if @quiet_ticks < quiet_spell { return }
  at = vec2(between(edit @rng, -0.33, 0.33), between(edit @rng, -0.28, 0.28)) * @sheet.size
  @drop(visitors[@rng.below(visitors.size)], at)
}
