// An insect, from when it falls toward the sheet until it's gone.
import math { tau }
import random { Rng }
import shading { Vec2 }
import ./chance { between }
import ./colony { Colony }
import ./grip { Grip }
import ./rules/beat { Cue, Source, longest_pulse }
import ./rules/silk { KnotId }
import ./rules/vibration { Loudness }
import ./sheet { Sheet }
import ./weaving { lengths_per_cm }

// A lone insect kicks about once in `kick_ticks`. It tears a hole and leaves after `stamina` ticks,
// unless `holders` spiders have hold of it by then. `radius` is in centimeters.
pub table Kind | radius: F32 | portions: Size | holders: Size | kick: Loudness | kick_ticks: Size
    | stamina: Size {
  fly       | 3.6 | 330  | 140  | 6000   | 66  | 1200
  moth      | 7.5 | 1300 | 520  | 9500   | 82  | 1800
  dragonfly | 11  | 3400 | 1000 | 13_000 | 128 | 3200
}

pub type Stage = falling | struggling | wrapped | eaten | fleeing

const falling_ticks = 24
const wrapping_ticks = 110
const eating_ticks = 170
const fleeing_ticks = 70

// It sticks to an end of the nearest strand, if there's one within this many centimeters.
const sticking_reach: F32 = 6

// `ticks` counts from the start of its stage. `thrash` is 1 at each kick, and then fades.
// `rested` counts the ticks since that kick, and by itself it would kick again after `own_rest`.
// While it's being eaten, `shares` has the portions that each of its holders got.
pub type Insect {
  pub readonly kind: Kind,
  pub readonly portions: Size,
  pub readonly at: Vec2,
  pub readonly angle: F32,
  pub readonly stage: Stage = :falling,
  pub readonly thrash: F32 = 1,
  pub readonly grip: Grip = Grip(),
  pub readonly shares: List<Size> = [],
  knot: KnotId = 0,
  ticks: Size = 0,
  rested: Size = 0,
  own_rest: Size = 0,
  twist: F32 = 0,
}
  claim @own_rest <= @kind.kick_ticks + 8
  claim if @stage == :falling or (@stage == :struggling and @ticks == 0) { @rested == 0 }

pub fn Insect.new(kind: Kind, at: Vec2, edit rng: Rng) -> Insect {
  portions = kind.portions * (85 + rng.below(31)) / 100
  Insect { kind, portions, at, angle: between(edit rng, 0, tau) }
}

fn Insect.stage_ticks(self) -> Size {
  match @stage {
    :falling => falling_ticks
    :struggling => @kind.stamina
    :wrapped => wrapping_ticks
    :eaten => eating_ticks
    :fleeing => fleeing_ticks
  }
}

// How much of its stage has gone by, from 0 to 1.
pub fn Insect.progress(self) -> F32 { F32(@ticks) / F32(@stage_ticks()) }

fn Insect.is_stage_over(self) -> Bool { @ticks >= @stage_ticks() }

pub fn Insect.is_gone(self) -> Bool { @stage is :eaten | :fleeing and @is_stage_over() }

// Whether it has stuck to the silk in this very tick, and so has yet to kick.
pub fn Insect.is_newcomer(self) -> Bool { @stage == :struggling and @ticks == 0 }

pub fn Insect.source(self) -> Source { Source { rested: @rested, period: @kind.kick_ticks } }

fn Insect.begin(edit self, stage: Stage) {
  proved require stage is not :falling | :struggling or @stage == :falling

  (@stage, @ticks) = (stage, 0)
}

// Whether its holders really are holding, and there are as many as its stage calls for.
pub spec fn Insect.is_in_step_with(self, colony: Colony) -> Bool {
  @grip.is_held_in(colony) and match @stage {
    :falling | :fleeing => @grip.holders.is_empty()
    :struggling => @grip.holders.size < @kind.holders
    :wrapped => @grip.holders.size >= @kind.holders
    :eaten => true
  }
}

pub spec fn Insect.is_about_to_be_shared(self) -> Bool {
  @stage == :wrapped and @ticks + 1 >= wrapping_ticks
}

// An insect never goes back a stage, and only one that has been overcome is eaten.
spec fn can_become(from: Stage, to: Stage) -> Bool {
  match from {
    :falling => to is :falling | :struggling | :fleeing
    :struggling => to is :struggling | :wrapped | :fleeing
    :wrapped => to is :wrapped | :eaten
    :eaten | :fleeing => to == from
  }
}

pub spec fn Insect.kicks_on(self, cue: Cue) -> Bool {
  @is_newcomer() or cue.calls_on(@rested, @rested + 1 >= @own_rest)
}

pub fn Insect.step(edit self, cue: Cue, edit sheet: Sheet, edit colony: Colony, edit rng: Rng) {
  proved require @is_in_step_with(colony)
  claim @is_in_step_with(colony) and @grip.accounts_for(old @grip, colony, old colony)
  claim can_become(old @stage, @stage) and @kind == old @kind and @portions == old @portions
  claim if @is_gone() { @grip.holders.is_empty() }
  claim sheet.web.is_tied_like(old sheet.web)

  // It stays on the knot that it stuck to, and shakes no other. It does so only while it struggles.
  claim old @stage == :falling or @knot == old @knot
  claim every knot, was in old sheet.vibration.knots {
    sheet.vibration.knots.get(knot) == was or (knot == @knot and old @stage == :struggling)
  }

  // It kicks as soon as it has stuck, and then on cue. A kick is at full strength, and is seen.
  claim @is_newcomer() == (old @stage == :falling and @stage == :struggling)
  claim if old @stage == :struggling and (old self).kicks_on(cue) {
    @rested == 0
      and @thrash == 1
      and (sheet.vibration.knots.get(@knot)?.tremor.loudness() else 0) >= @kind.kick
  } else {
    sheet.vibration == old sheet.vibration
      and @rested == old @rested + Int(old @stage == :struggling)
  }

  claim if (old sheet).vibration.dies_within(longest_pulse) {
    sheet.vibration.dies_within(longest_pulse)
  }

  // Only those that whole silk joins to it count toward the catch, which nobody then joins or
  // leaves.
  claim if old @stage == :struggling { @grip.is_joined_to(@knot, old sheet.web, colony) }
  claim if old @stage == :wrapped { @grip.holders == old @grip.holders }

  // Its holders are fed as it goes from wrapped to eaten, which it can do only once.
  claim (old @stage == :wrapped and @stage == :eaten) == (old self).is_about_to_be_shared()
  claim if (old self).is_about_to_be_shared() {
    colony.larder.has_fed(@grip.holders, @portions, old colony.larder)
  } else {
    identical(colony.larder, old colony.larder)
  }

  @ticks += 1
  @thrash *= 0.93
  match @stage {
    :falling => if @is_stage_over() { @land(sheet) }
    :struggling => @struggle(cue, edit sheet, edit colony, edit rng)
    :wrapped => if @is_stage_over() { @be_shared(edit colony) }
    :eaten => if @is_stage_over() { @grip.release(edit colony) }
    :fleeing => @flee()
  }
}

fn Insect.land(edit self, sheet: Sheet) {
  proved require @stage == :falling

  @knot = sheet.knot_near(@at, sticking_reach) else return @begin(:fleeing)
  @begin(:struggling)
}

fn Insect.struggle(edit self, cue: Cue, edit sheet: Sheet, edit colony: Colony, edit rng: Rng) {
  proved require @stage == :struggling and @ticks > 0 and @grip.is_held_in(colony)

  @at = @at.mix(sheet.drape.spots[@knot], 0.3)
  @angle += @twist * @thrash

  // Its first kick waits for nobody.
  if @ticks == 1 or cue.calls_on(@rested, @rested + 1 >= @own_rest) {
    @kick(edit sheet, edit rng)
  } else {
    @rested += 1
  }

  body = (@kind.radius * 0.42 * lengths_per_cm).to_int_clamped(0, 1000)
  @grip.gather(sheet.web, @knot, @at, body, edit colony)
  if @grip.holders.size >= @kind.holders {
    @begin(:wrapped)
  } else if @is_stage_over() or not sheet.is_tied(@knot) {
    @tear_free(edit sheet, edit colony)
  }
}

pub fn Insect.tear_free(edit self, edit sheet: Sheet, edit colony: Colony) {
  proved require @stage == :struggling
  claim @stage == :fleeing and @grip.holders.is_empty() and sheet.web.is_tied_like(old sheet.web)
  claim @grip.accounts_for(old @grip, colony, old colony)
    and identical(colony.larder, old colony.larder)

  sheet.cut(@at, @at, @kind.radius * 0.4)
  @grip.release(edit colony)
  @begin(:fleeing)
}

fn Insect.be_shared(edit self, edit colony: Colony) {
  claim @shares.size == @grip.holders.size and @shares.sum() == @portions
  claim colony.larder.has_fed(@grip.holders, @portions, old colony.larder)

  // The panel and the sparks show `shares`, so they have to be what each holder got.
  claim every place, id in @grip.holders {
    colony.larder.bellies[id] == (old colony.larder.bellies)[id] + @shares[place]
  }

  @shares = colony.feed(@portions, @grip.holders)
  @begin(:eaten)
}

fn Insect.kick(edit self, edit sheet: Sheet, edit rng: Rng) {
  sheet.pluck(@knot, @kind.kick, between(edit rng, 0, tau))
  (@rested, @own_rest) = (0, @kind.kick_ticks + rng.below(17) - 8)
  (@thrash, @twist) = (1, between(edit rng, -0.04, 0.04))
}

fn Insect.flee(edit self) {
  @thrash = 1
  @at += shading.direction(@angle) * (@progress() * 1.6)
}
