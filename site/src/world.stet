// Everything that's on the web, and what the viewer can do to it. None of it needs a GPU.
import random { Rng }
import shading { Vec2, sqrt, vec2 }
import ./colony { Colony }
import ./insect { Insect, Kind }
import ./rules/beat { Beat, Cue, Source }
import ./rules/larder { Larder }
import ./sheet { Sheet }
import ./weaving { between }

pub const ticks_per_second = 60

// The sheet has this many square centimeters around it, whatever its shape.
const usual_area: F32 = 16_000

const area_per_spider: F32 = 8

// An insect blunders in by itself once the web has been empty for this long.
const quiet_spell = 420
const visitors: [Kind; _] = [:fly, :fly, :moth, :moth, :moth, :dragonfly]
const most_struggling = 8

const tickle_strength = 9000
const tickle_ticks = 80
const finger_reach: F32 = 5
const blade_radius: F32 = 0.7

// A finger that's plucking the silk, and the ticks since it last did.
pub data Tickle { at: Vec2, rested: Size = 0 }

pub type World {
  pub readonly sheet: Sheet,
  pub readonly colony: Colony,
  pub readonly insects: List<Insect> = [],
  pub readonly tickle: Tickle? = none,
  pub readonly ticks: Size = 0,
  quiet_ticks: Size = 0,
  beat: Beat = Beat(),
  rng: Rng,
}
  claim every insect in @insects { insect.is_in_step_with(@colony) }
  claim is_every_hold_counted(@insects, @colony)
  claim @colony.is_on(@sheet.web)
  claim @insects.count(insect => insect.stage == :struggling) <= 8

// A spider that's holding is in just one insect's grip, and any other spider is in none.
spec fn is_every_hold_counted(insects: [Insect], colony: Colony) -> Bool {
  every id, spider in colony.spiders {
    insects.count(insect => insect.grip.holders.has(id)) == Int(spider.mood == :holding)
  }
}

// `aspect` is the sheet's width over its height.
pub fn World.new(seed: Int, aspect: F32, area: F32 = usual_area) -> World {
  var rng = random.new(seed)
  height = sqrt(area / aspect)
  sheet = Sheet(vec2(height * aspect, height), edit rng)
  colony = Colony((area / area_per_spider).to_int_clamped(0, 100_000), sheet, edit rng)
  World { sheet, colony, rng }
}

// The world that the page opens on, where a hunt is already under way.
pub fn World.mid_hunt(seed: Int, aspect: F32) -> World {
  var world = World(seed, aspect)
  world.drop(:moth, world.sheet.size * vec2(0.1, -0.03))
  for _ in 0..195 { world.step() }
  world
}

pub fn World.drop(edit self, kind: Kind, at: Vec2) {
  // An insect that's still in the air disturbs nothing.
  claim identical(@sheet, old @sheet) and identical(@colony, old @colony)
  claim @insects.size == old @insects.size + 1
  claim identical(@insects[..old @insects.size], old @insects[..])

  @insects.push(Insect(kind, at, edit @rng))
}

pub fn World.cut(edit self, from: Vec2, to: Vec2) { @sheet.cut(from, to, blade_radius) }

// Starts to tickle the silk at a place, or moves the finger that's already doing so.
pub fn World.tickle_at(edit self, at: Vec2) {
  is_new = @tickle is none
  @tickle = Tickle { at, rested: @tickle?.rested else 0 }
  if is_new {
    @pluck(at)
    @beat = Beat()
  }
}

pub fn World.stop_tickling(edit self) { @tickle = none }

fn World.pluck(edit self, at: Vec2) {
  if @sheet.knot_near(at, finger_reach) is some(knot) {
    @sheet.pluck(knot, tickle_strength, F32(@rng.below(7)))
  }
}

pub fn World.step(edit self) {
  // The vibration spreads once, and then the colony takes one turn, which is all that moves a
  // spider.
  claim Sheet.step.calls.size == 1 and Colony.step.calls.size == 1
  claim before Colony.step(colony, _, _) { Sheet.step called and identical(colony, old @colony) }

  // What the colony feels is this world's silk, just as the spreading left it.
  claim before Sheet.step(sheet) { sheet.web == old @sheet.web }
  claim before Colony.step(_, sheet, _) {
    every Sheet.step(stepped) returned _ { identical(sheet, stepped) }
  }

  claim every Colony.step(colony, _, _) returned _ {
    every id, spider in colony.spiders { @colony.spiders.get(id)?.place == spider.place }
  }

  claim is_fed_only_by(old @insects, @colony.larder, old @colony.larder)

  @ticks += 1
  cue = @beat.cue(sources_of(@insects, @tickle))
  @keep_tickling(cue)
  @await_visitor()
  @sheet.step()
  @colony.step(edit @sheet, edit @rng)
  @beat.count_tick(cue, @colony.count(:rushing) > 0)
  @step_insects(cue)
  if @insects.any(insect => insect.is_newcomer()) { @beat = Beat() }
}

fn sources_of(insects: [Insect], tickle: Tickle?) -> List<Source> {
  var sources = insects.filter(insect => insect.stage == :struggling).map(insect => insect.source())
  if tickle is some(finger) {
    sources.push(Source { rested: finger.rested, pace: tickle_ticks })
  }

  sources
}

// Food comes only from insects whose wrapping is done, and goes only to those who hold them.
spec fn is_fed_only_by(insects: [Insect], larder: Larder, before: Larder) -> Bool {
  catches = insects.filter(insect => insect.is_about_to_be_shared())
  larder.caught == before.caught + catches.sum(insect => insect.portions)
    and larder.bellies.size == before.bellies.size
    and every id, belly in larder.bellies {
      belly <= before.bellies[id] or any insect in catches { insect.grip.holders.has(id) }
    }
}

fn World.step_insects(edit self, cue: Cue) {
  claim is_fed_only_by(old @insects, @colony.larder, old @colony.larder)
  claim every id, was in old @colony.spiders { @colony.spiders.get(id)?.place == was.place }

  for done, edit insect in @insects {
    invariant is_fed_only_by((old @insects)[..done], @colony.larder, old @colony.larder)
    invariant is_every_hold_counted(@insects, @colony)
    invariant every other in @insects { other.is_in_step_with(@colony) }

    insect.step(cue, edit @sheet, edit @colony, edit @rng)
  }

  make_room(edit @insects, edit @sheet, edit @colony)
  @insects.retain(insect => not insect.is_gone())
}

// If more have landed than the sheet can hold, those that have been there longest tear free.
fn make_room(edit insects: [Insect], edit sheet: Sheet, edit colony: Colony) {
  proved require are_grips_sound(insects, colony)
  claim are_grips_sound(insects, colony)
  claim count_struggling(insects) == min(old count_struggling(insects), 8)

  var surplus = count_struggling(insects) - most_struggling
  for done, edit insect in insects {
    invariant surplus == count_struggling(insects) - 8 >= min(old count_struggling(insects) - 8, 0)
    invariant surplus <= old count_struggling(insects) - 8
    invariant surplus <= 0 or count_struggling(insects[..done]) == 0

    if surplus > 0 and insect.stage == :struggling {
      insect.tear_free(edit sheet, edit colony)
      surplus -= 1
    }
  }
}

// Whether the grips and the spiders agree, and would still do so without the insects that are gone.
spec fn are_grips_sound(insects: [Insect], colony: Colony) -> Bool {
  is_every_hold_counted(insects, colony) and every insect in insects {
    insect.is_in_step_with(colony) and if insect.is_gone() { insect.grip.holders.is_empty() }
  }
}

fn count_struggling(insects: [Insect]) -> Int {
  insects.count(insect => insect.stage == :struggling)
}

fn World.keep_tickling(edit self, cue: Cue) {
  claim identical(@colony, old @colony) and identical(@insects, old @insects)

  Tickle { at, rested } = @tickle else return
  is_time = cue.calls_on(rested, rested + 1 >= tickle_ticks)
  @tickle = Tickle { at, rested: if is_time { 0 } else { rested + 1 } }
  if is_time { @pluck(at) }
}

fn World.await_visitor(edit self) {
  claim identical(@colony, old @colony)
  claim identical(@insects, old @insects)
    or (old @insects.is_empty() and @insects.size == 1 and @insects[0].stage == :falling)

  @quiet_ticks = if @insects.is_empty() and @tickle is none { @quiet_ticks + 1 } else { 0 }
  if @quiet_ticks < quiet_spell { return }
  at = vec2(between(edit @rng, -0.33, 0.33), between(edit @rng, -0.28, 0.28)) * @sheet.size
  @drop(visitors[@rng.below(visitors.size)], at)
}
