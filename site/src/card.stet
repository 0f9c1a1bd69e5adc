// The card of the spider that's being followed.
import ./pacer { Pace }
import ./rules/larder { SpiderId }
import ./watch { Watch }
import ./world { World }

pub var watched: Watch? = none

pub fn choose(spider: SpiderId, world: World) {
  if edit @watched is some(watch) {
    watch.turn_to(spider, world)
  } else {
    @watched = Watch(spider, world)
  }
}

pub fn let_go() { @watched = none }

pub live pace = @watched.map(watch => watch.pace()) else Pace.full

// Returns how often Step has been pressed since the last call.
pub fn take_steps() -> Size {
  if edit @watched is some(watch) { watch.take_steps() } else { 0 }
}

// The page calls this after each tick.
pub fn observe(world: World) {
  if edit @watched is some(watch) { watch.observe(world) }
}

pub view Card() {
  watch = @watched else return

  <section class="followed" aria-label="The spider that you're following">
    <ul>
      <li class="signal">"Signal {watch.latest.signal.with_commas()}"</li>
      <li class="footsteps">"Footsteps {watch.latest.footsteps.with_commas()}"</li>
      <li class.fed={watch.latest.belly > 0}>{watch.latest.belly_words()}</li>
    </ul>
    <p>{watch.latest.sentence()}</p>
    <div class="buttons">
      <button
        class="ghost"
        aria-pressed={watch.is_slow}
        on.click={if edit @watched is some(it) { it.is_slow = not it.is_slow }}
      >
        "Slow"
      </button>
      <button
        class="ghost"
        aria-pressed={watch.is_frozen}
        on.click={if edit @watched is some(it) { it.is_frozen = not it.is_frozen }}
      >
        "Freeze"
      </button>
      <button class="ghost" on.click={if edit @watched is some(it) { it.ask_for_step() }}>
        "Step"
      </button>
      <button class="ghost" on.click={let_go()}>"Let go"</button>
    </div>
  </section>
}
