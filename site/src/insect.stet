// An insect, from when it falls toward the sheet until it's gone.
import math { tau }
import random { Rng }
import shading { Vec2 }
import ./rules/silk { KnotId }
import ./rules/vibration { Loudness }
import ./sheet { Sheet }
import ./weaving { between }

// An insect kicks about once in `kick_ticks`, and tears free after `stamina` ticks. `radius` is in
// centimeters.
pub table Kind | radius: F32 | kick: Loudness | kick_ticks: Size | stamina: Size {
  fly          | 3.6         | 6000           | 66               | 1500
  moth         | 7.5         | 9500           | 82               | 2100
  dragonfly    | 11          | 13_000         | 104              | 2700
}

pub type Stage = falling | struggling | fleeing

const falling_ticks = 24
const fleeing_ticks = 70

// It sticks to the nearest knot, if there's one within this many centimeters.
const sticking_reach: F32 = 4

// `ticks` counts from the start of its stage. `thrash` is 1 at each kick, and then fades.
pub type Insect {
  pub readonly kind: Kind,
  pub readonly at: Vec2,
  pub readonly angle: F32,
  pub readonly stage: Stage = :falling,
  pub readonly thrash: F32 = 1,
  knot: KnotId = 0,
  ticks: Size = 0,
  next_kick: Size = 0,
  twist: F32 = 0,
}

pub fn Insect.new(kind: Kind, at: Vec2, edit rng: Rng) -> Insect {
  Insect { kind, at, angle: between(edit rng, 0, tau) }
}

fn Insect.stage_ticks(self) -> Size {
  match @stage {
    :falling => falling_ticks
    :struggling => @kind.stamina
    :fleeing => fleeing_ticks
  }
}

// How much of its stage has gone by, from 0 to 1.
pub fn Insect.progress(self) -> F32 { F32(@ticks) / F32(@stage_ticks()) }

fn Insect.is_stage_over(self) -> Bool { @ticks >= @stage_ticks() }

pub fn Insect.is_gone(self) -> Bool { @stage == :fleeing and @is_stage_over() }

fn Insect.begin(edit self, stage: Stage) { (@stage, @ticks) = (stage, 0) }

pub fn Insect.step(edit self, edit sheet: Sheet, edit rng: Rng) {
  @ticks += 1
  match @stage {
    :falling => if @is_stage_over() { @land(sheet) }
    :struggling => @struggle(edit sheet, edit rng)
    :fleeing => @flee()
  }
}

fn Insect.land(edit self, sheet: Sheet) {
  @knot = sheet.knot_near(@at, sticking_reach) else return @begin(:fleeing)
  @begin(:struggling)
}

fn Insect.struggle(edit self, edit sheet: Sheet, edit rng: Rng) {
  @at = @at.mix(sheet.spots[@knot], 0.3)
  @thrash *= 0.93
  @angle += @twist * @thrash
  if @ticks >= @next_kick { @kick(edit sheet, edit rng) }
  if @is_stage_over() { @begin(:fleeing) }
}

fn Insect.kick(edit self, edit sheet: Sheet, edit rng: Rng) {
  sheet.pluck(@knot, @kind.kick)
  @next_kick = @ticks + @kind.kick_ticks + rng.below(17) - 8
  (@thrash, @twist) = (1, between(edit rng, -0.04, 0.04))
}

fn Insect.flee(edit self) {
  @thrash = 1
  @at += shading.direction(@angle) * (@progress() * 1.6)
}
