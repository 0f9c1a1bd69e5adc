// The things that a viewer may do, for tests that generate whole games.
import shading { Vec2, direction, vec2 }
import ../insect { Kind }
import ../world { World }

// A place that's generated.
pub data Spot { x: i8, y: i8 }

// The more steps there are to a centimeter, the nearer to the middle the spots keep.
pub fn Spot.place(self, steps_per_cm: Vec2) -> Vec2 { vec2(F32(@x), F32(@y)) / steps_per_cm }

// A `press` puts a finger down afresh. A `tickle` moves the one that's down, or else puts one down,
// and a `stroke` takes it round a circle.
pub type Move =
  | drop(Kind, Spot)
  | press(Spot)
  | tickle(Spot)
  | stroke(length: u8)
  | lift
  | cut(Spot, Spot)
  | cut_round_prey(size: u8, gaps: u8)

// Takes the finger one tick farther round a circle about the middle, at so many centimeters a tick.
pub fn stroke_round(edit world: World, radius: F32, speed: F32) {
  world.tickle_at(direction(F32(world.ticks) * speed / radius) * radius)
}

// Cuts the sides of a hexagon, all six for an island and fewer for a headland.
pub fn cut_round(edit world: World, middle: Vec2, radius: F32, sides: Int) {
  corners = List.filled_by(7, k => middle + direction(F32(k) * 1.0472) * radius)
  for k in 0..sides { world.cut(corners[k], corners[k + 1]) }
}

pub fn cut_round_prey(edit world: World, size: u8, gaps: u8) {
  middle = world.insects.first()?.at else vec2(0, 0)
  cut_round(edit world, middle, F32(size % 8) + 2, 6 - Int(gaps % 3))
}
