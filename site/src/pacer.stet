// Turns the time on the clock into ticks. They're all the same length in the world, so its speed is
// only a matter of how often it gets one.
import ./world { ticks_per_second }

pub type Pace = full | slow | frozen

const slowdown = 10

// A hidden tab gets no frames, so a frame can make up for only so many ticks.
const longest_gap = 6.25

// Slow motion takes a tick early, and then has `lag` of it left to play, from 1 down to 0.
pub type Pacer { unspent: F64 = 0.25, pub readonly lag: F64 = 0.0 }

pub fn Pacer.new() -> Pacer { Pacer {} }

// The number of ticks for a frame that comes this long after the last.
pub fn Pacer.ticks_due(edit self, seconds: F64, pace: Pace) -> Size {
  claim if pace == :frozen { result == 0 }

  var ticks: Size = 0
  match pace {
    :full => {
      (@unspent, @lag) = (min(@unspent + seconds * ticks_per_second, longest_gap), 0.0)
      while @unspent >= 1.0 { (@unspent, ticks) = (@unspent - 1.0, ticks + 1) }
    }
    :slow => {
      @lag -= min(seconds * ticks_per_second / slowdown, longest_gap)
      while @lag < 0.0 { (@lag, ticks) = (@lag + 1.0, ticks + 1) }
    }
    :frozen => @lag = 0.0
  }

  ticks
}
