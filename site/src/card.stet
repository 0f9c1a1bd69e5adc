// The card of the spider that's being followed.
import ./rules/larder { SpiderId }
import ./watch { Watch }
import ./world { World }

pub var watched: Watch? = none

pub fn choose(spider: SpiderId, world: World) { @watched = Watch(spider, world) }

pub fn let_go() { @watched = none }

// The page calls this after each tick.
pub fn observe(world: World) {
  if edit @watched is some(watch) { watch.observe(world) }
}

pub view Card() {
  watch = @watched else return

  <section class="followed" aria-label="The spider that you're following">
    <ul>
      <li class="signal">"Signal {watch.latest.signal.with_commas()}"</li>
      <li class="footsteps">"Footsteps {watch.latest.footsteps.with_commas()}"</li>
      <li class.fed={watch.latest.belly > 0}>{watch.latest.belly_words()}</li>
    </ul>
    <p>{watch.latest.sentence()}</p>
    <div class="buttons">
      <button class="ghost" on.click={let_go()}>"Let go"</button>
    </div>
  </section>
}
