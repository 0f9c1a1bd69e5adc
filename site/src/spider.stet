// One spider, and what it does with each tick.
import random { Rng }
import ./rules/hunting { Temper }
import ./rules/senses { Feeling, Place }
import ./rules/silk { KnotId }
import ./rules/vibration { Loudness }
import ./sheet { Sheet }

// A spider stays on the alert for this many ticks after the last tremor that it felt.
const patience = 130
const strolling_stride = 9

// `footfall` is the din that a spider adds in each tick.
pub table Mood | footfall: Loudness {
  resting      | 0
  strolling    | 25
  listening    | 0
  rushing      | 900
}

pub type Spider {
  pub readonly place: Place,
  pub readonly mood: Mood = :resting,
  temper: Temper,
  home: KnotId,
  alert_ticks: Size = 0,
}

// A spider's home is the knot that it starts out toward.
pub fn Spider.new(place: Place, edit rng: Rng) -> Spider {
  temper = Temper { caution: 4 + rng.below(3), stride: 30 + rng.below(12) }
  Spider { place, temper, home: place.link.to }
}

// Takes in a feeling, and returns whether the spider still believes that there's prey about.
pub fn Spider.notice(edit self, feeling: Feeling) -> Bool {
  claim @place == old @place
  claim if feeling.signal() > 0 { result }

  @alert_ticks = if feeling.signal() > 0 { patience } else { max(@alert_ticks - 1, 0) }
  @alert_ticks > 0
}

pub fn Spider.hunt(edit self, feeling: Feeling) {
  claim if feeling.signal() <= feeling.din { @mood == :listening and @place == old @place }
  claim @place == old @place or any clue in feeling.clues { @place.link == clue.way.link }

  match hunting.rush(feeling, @temper, @mood == :rushing) {
    some(place) => (@place, @mood) = (place, :rushing)
    none => @mood = :listening
  }
}

// With nothing to hunt, a spider makes its way home, and now and then takes a turn around it.
pub fn Spider.potter(edit self, sheet: Sheet, edit rng: Rng) {
  if @mood != :strolling {
    is_far = (sheet.spots[@place.link.to] - sheet.spots[@home]).length() > 6
    @mood = if rng.below(if is_far { 40 } else { 900 }) == 0 { :strolling } else { :resting }
    return
  }

  if @place.is_at_knot() {
    way = @way_home(sheet, edit rng)
    if way is none or rng.below(if @place.link.to == @home { 1 } else { 9 }) == 0 {
      @mood = :resting
    }

    @place = way else @place
  }

  @place = @place.advanced(strolling_stride)
}

// Its sense of direction is rough, which gets it round small holes.
fn Spider.way_home(self, sheet: Sheet, edit rng: Rng) -> Place? {
  senses.ways_from(sheet.web, @place).min_by(
    way => (sheet.spots[way.link.to] - sheet.spots[@home]).length() + F32(rng.below(30)) * 0.1
  )
}
