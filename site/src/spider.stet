// One spider, and what it does with each tick.
import random { Rng }
import ./conduct { Turn }
import ./rules/hunting { Hindrance, Stride, Temper }
import ./rules/senses { Feeling, Place }
import ./rules/silk { KnotId, Web }
import ./rules/vibration { Loudness }
import ./sheet { Sheet }

// A spider stays on the alert for this many ticks after the last tremor that it felt.
const patience = 130
const strolling_stride = 12

// Footsteps that are this loud will hide those of a spider that's strolling.
const covering_din = 700

pub table Mood | is_hunting: Bool | is_after_prey: Bool {
  resting      | false            | false
  strolling    | false            | false
  listening    | true             | true
  rushing      | true             | true
  holding      | false            | true
}

// A spider's latest turn. It's kept for the viewer, who may choose any spider while the world is
// frozen. Later in the tick the spider may take or lose a hold, or digest its last portion, so its
// own mood and belly no longer tell of the turn.
pub data Memory {
  feeling: Feeling = Feeling { clues: [], din: 0 },
  was_fed: Bool = false,
  mood_before: Mood = :resting,
  mood_after: Mood = :resting,
}

// `excitement` is how loud the signal was when it last broke into a run.
pub type Spider {
  pub readonly place: Place,
  pub readonly mood: Mood = :resting,
  pub readonly memory: Memory = Memory {},
  temper: Temper,
  home: KnotId,
  alert_ticks: Size = 0,
  excitement: Loudness = 0,
}
  // A listener's memory explains why it held still.
  claim if @mood == :listening {
    hunting.hindrance(@memory.feeling, @temper.caution, @memory.mood_before == :rushing) != :crowd
      or hunting.is_hemmed_in(@memory.feeling)
  }
  // No hungry spider ignored a signal.
  claim @memory.was_fed or @memory.mood_after.is_after_prey or @memory.feeling.signal() == 0

// A spider's home is the knot that it starts out toward.
pub fn Spider.new(place: Place, edit rng: Rng) -> Spider {
  temper = Temper { caution: 4 + rng.below(3), stride: 26 + rng.below(11) }
  Spider { place, temper, home: place.link.to }
}

// A hungry spider hunts for as long as it believes that there's prey about. One that has eaten
// keeps out of it, and only creeps home while the hunters' footsteps cover its own.
pub fn Spider.act(edit self, take feeling: Feeling, is_hungry: Bool, sheet: Sheet, edit rng: Rng) {
  proved require feeling.is_true_at(@place, sheet.web, sheet.vibration)
  proved require @place.is_at_knot() or sheet.web.is_unbroken(@place.link)
  spec turn = Turn {
    place: old @place,
    mood: old @mood,
    is_hungry,
    web: sheet.web,
    vibration: sheet.vibration,
  }

  claim turn.is_fair(self) and @memory.feeling == old feeling
  claim every clue in feeling.clues {
    if turn.has_to_run(clue.way.link, clue.crowd) { @mood == :rushing }
  }

  // A hunter that's rushing has taken the best of its clues.
  claim if @mood == :rushing {
    any clue in feeling.clues {
      @place.link == clue.way.link and hunting.is_best(clue, feeling)
    }
  }

  mood_before = @mood
  if @mood != :holding {
    @alert_ticks = if feeling.signal() > 0 { patience } else { max(@alert_ticks - 1, 0) }
    if @alert_ticks > 0 and is_hungry {
      match @hunt(feeling) {
        some(place) => (@place, @mood) = (place, :rushing)
        none => @mood = :listening
      }
    } else if @alert_ticks > 0 and feeling.din < covering_din {
      @mood = :resting
    } else {
      @potter(sheet, edit rng)
    }
  }

  @memory = Memory { feeling, was_fed: not is_hungry, mood_before, mood_after: @mood }
}

// What kept a listening spider still in its latest turn.
pub fn Spider.hindrance(self) -> Hindrance {
  claim if result is :wary(times) { times == @temper.caution }

  hunting.hindrance(@memory.feeling, @temper.caution, @memory.mood_before == :rushing)
}

// The din that the spider adds in each tick. A louder signal makes for a heavier tread, so a rush
// lasts about as long far from the prey as near it, and the stragglers catch up into a ring.
pub fn Spider.footfall(self) -> Loudness {
  claim (result > 0) == (@mood is :rushing | :strolling)

  match @mood {
    :rushing => 20 + @excitement / 10
    :strolling => 25
    else => 0
  }
}

// If its strand has been cut from under it, a spider scrambles onto the nearer knot.
pub fn Spider.keep_footing(edit self, web: Web) {
  claim identical(self, Spider { ..old self, place: conduct.footing(web, old @place) })

  if web.is_whole(@place.link) { return }
  facing = if @place.nearest_knot() == @place.link.to { @place } else { @place.turned() }
  @place = facing.advanced(facing.link.length)
}

pub fn Spider.take_hold(edit self) { @mood = :holding }

pub fn Spider.let_go(edit self) { (@mood, @alert_ticks) = (:resting, 0) }

// Returns where it runs to, or none if it holds still.
fn Spider.hunt(edit self, feeling: Feeling) -> Place? {
  if @mood != :rushing { @excitement = feeling.signal() }
  hunting.rush(feeling, Temper { ..@temper, stride: @stride() }, @mood == :rushing)
}

// It sprints after a faint signal, and comes up warily on a loud one.
fn Spider.stride(self) -> Stride { (@temper.stride * (9500 - @excitement) / 4000).clamp(19, 54) }

// With nothing to hunt, a spider makes its way home, and now and then takes a turn around it.
// If it comes upon a cut strand, it stays until that's mended.
fn Spider.potter(edit self, sheet: Sheet, edit rng: Rng) {
  if @place.is_at_knot() and sheet.is_frayed(@place.link.to) {
    @mood = :resting
    return
  }

  if @mood != :strolling {
    is_far = (sheet.drape.spots[@place.link.to] - sheet.drape.spots[@home]).length() > 6
    restlessness = if is_far { 0.07 } else { 0.001 }
    @mood = if rng.chance(restlessness) { :strolling } else { :resting }
    return
  }

  if @place.is_at_knot() {
    way = @way_home(sheet, edit rng)
    if way is none or @place.link.to == @home or rng.chance(0.1) { @mood = :resting }
    @place = way else @place
  }

  @place = @place.advanced(strolling_stride)
}

// Its sense of direction is rough, which gets it round small holes.
fn Spider.way_home(self, sheet: Sheet, edit rng: Rng) -> Place? {
  senses.ways_from(sheet.web, @place).min_by(
    way => (sheet.drape.spots[way.link.to] - sheet.drape.spots[@home]).length()
      + F32(rng.below(30)) * 0.1
  )
}
