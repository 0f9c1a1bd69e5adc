// The card of the spider that's being followed.
import ./pacer { Pace }
import ./reading { Reading }
import ./rules/larder { SpiderId }
import ./watch { Watch, trace_ticks }
import ./world { World }

// The top of the trace is at least this loud, so that a stroller's own footsteps don't fill it.
const least_scale = 1000

pub var watched: Watch? = none

pub fn choose(spider: SpiderId, world: World) {
  if edit @watched is some(watch) {
    watch.turn_to(spider, world)
  } else {
    @watched = Watch(spider, world)
  }
}

pub fn let_go() { @watched = none }

pub live pace = @watched.map(watch => watch.pace()) else Pace.full

// Returns how often Step has been pressed since the last call.
pub fn take_steps() -> Size {
  if edit @watched is some(watch) { watch.take_steps() } else { 0 }
}

// The page calls this after each tick.
pub fn observe(world: World) {
  if edit @watched is some(watch) { watch.observe(world) }
}

// A line through some heights, from 0 to 100, which ends at the right edge of the trace.
fn line_through(heights: [Int]) -> Text {
  first = trace_ticks - heights.size
  List.filled_by(heights.size, k => "{first + k},{100 - heights[k]}").join(" ")
}

// A band down the trace for each tick in which the spider ran.
fn bands_of(readings: [Reading]) -> Text {
  first = trace_ticks - readings.size
  var path: Text = ""
  for k, reading in readings {
    if reading.has_run { path.add("M{first + k} 0v100") }
  }

  path
}

view Trace(readings: [Reading]) {
  top = max(readings.map(it => max(it.signal, it.footsteps)).max() else 0, least_scale)

  <svg
    viewBox="0 0 {trace_ticks} 100"
    preserveAspectRatio="none"
    role="img"
    aria-label="The signal and the footsteps over the last four seconds, and when it ran"
  >
    <path class="running" d={bands_of(readings)}/>
    <polyline
      class="footsteps"
      points={line_through(readings.map(it => it.footsteps * 100 / top))}
    />
    <polyline class="signal" points={line_through(readings.map(it => it.signal * 100 / top))}/>
  </svg>
}

pub view Card() {
  watch = @watched else return
  latest = watch.latest()

  <section class="followed" aria-label="The spider that you're following">
    <ul>
      <li class="signal">"Signal {latest.signal.with_commas()}"</li>
      <li class="footsteps">"Footsteps {latest.footsteps.with_commas()}"</li>
      <li class.fed={latest.belly > 0}>{latest.belly_words()}</li>
    </ul>
    <Trace readings={watch.trace}/>
    <p>{latest.sentence()}</p>
    <div class="buttons">
      <button
        class="ghost"
        aria-pressed={watch.is_slow}
        on.click={if edit @watched is some(it) { it.is_slow = not it.is_slow }}
      >
        "Slow"
      </button>
      <button
        class="ghost"
        aria-pressed={watch.is_frozen}
        on.click={if edit @watched is some(it) { it.is_frozen = not it.is_frozen }}
      >
        "Freeze"
      </button>
      <button class="ghost" on.click={if edit @watched is some(it) { it.ask_for_step() }}>
        "Step"
      </button>
      <button class="ghost" on.click={let_go()}>"Let go"</button>
    </div>
  </section>
}
