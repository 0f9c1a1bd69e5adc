// The title, and a trace of the colony's footsteps with what it's doing now.
import ./census { Census }
import ./world { World }

// The trace gets a point this often, and shows the last eight seconds.
const ticks_per_point = 4
const trace_points = 120

var latest = Census {}
var news: Text = ""
var trace = List<Size>.filled(trace_points, 0)

live outline = @trace.map(rushing => 40 - min(F64(rushing).sqrt() * 1.3, 39))

// The page calls this after each tick. The figures can wait for the next point of the trace, but a
// phrase that's no longer true can't.
pub fn observe(world: World) {
  (now, is_point) = (Census.of(world), world.ticks % ticks_per_point == 0)
  if is_point or now.phase() != @latest.phase() { @latest = now }
  if not is_point { return }
  tell_news(world)
  @trace.remove(0)
  @trace.push(@latest.rushing)
}

// While the world is slow or frozen, the next point is too long to wait for.
pub fn catch_up(world: World) {
  @latest = Census.of(world)
  tell_news(world)
}

fn tell_news(world: World) {
  if census.news(world.insects) is some(sentence) { @news = sentence }
}

pub fn clear() {
  (@latest, @news, @trace) = (Census {}, "", List.filled(trace_points, 0))
}

pub view Panel() {
  live points = List.filled_by(trace_points, x => "{x},{@outline[x].to_fixed(1)}").join(" ")

  <header>
    <hgroup>
      <h1>"Everybody Hold Still"</h1>
      <p>
        <span class="signal">"Prey"</span>
        " shakes the silk. "
        <span class="footsteps">"Footsteps"</span>
        " drown it out."
      </p>
    </hgroup>
    <section class="census" aria-label="The colony">
      <p class="phase phase-{@latest.phase().name}">{@latest.phase().words}</p>
      <svg
        viewBox="0 0 119 41"
        preserveAspectRatio="none"
        role="img"
        aria-label="The number of spiders running, over the last eight seconds"
      >
        <polygon points="0,40 {@points} 119,40"/>
      </svg>
      <ul>
        <li class="running">"{@latest.rushing.with_commas()} running"</li>
        <li class="listening">"{@latest.listening.with_commas()} listening"</li>
        <li class="fed">"{@latest.fed.with_commas()} fed"</li>
      </ul>
      <p class="news">{@news}</p>
    </section>
  </header>
}
