// Random numbers that the world's seed repeats.
import random { Rng }
import shading { mix }

pub fn between(edit rng: Rng, low: F32, high: F32) -> F32 { mix(low, high, F32(rng.float())) }
