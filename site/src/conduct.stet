// What a tick may do to one spider. It's said of the silk itself, and not of a Feeling, so that it
// can't be met by handing a spider the wrong one. Only claims use this file.
import ./rules/hunting { elbow_room }
import ./rules/senses { Place, leads_from, signal_along, start_along }
import ./rules/silk { Link, Web }
import ./rules/vibration { Vibration }
import ./spider { Mood, Spider }

// One spider's turn: how it stood, and the silk as it was while the spider made up its mind.
pub spec data Turn { place: Place, mood: Mood, is_hungry: Bool, web: Web, vibration: Vibration }

pub spec fn Turn.is_fair(self, after: Spider) -> Bool {
  @keeps_to_silk(after)
    and @hunts_what_it_feels(after)
    and @stops_when_masked(after)
    and @runs_up_a_clue(after)
    and @is_remembered(after)
}

spec fn Turn.is_remembered(self, after: Spider) -> Bool {
  after.memory.feeling.is_true_at(@place, @web, @vibration)
    and after.memory.was_fed != @is_hungry
    and after.memory.mood_before == @mood
    and after.memory.mood_after == after.mood
}

// It stays put, or walks on from where it stood, along one whole strand that it was touching.
spec fn Turn.keeps_to_silk(self, after: Spider) -> Bool {
  if @mood == :holding or after.mood == :holding {
    return after.mood == @mood and after.place == @place
  }

  after.place == @place or @has_walked(after.place, 0, if after.mood == :rushing { 54 } else { 12 })
}

spec fn Turn.hunts_what_it_feels(self, after: Spider) -> Bool {
  if not @is_hungry or @mood == :holding { return not after.mood.is_hunting }
  after.mood.is_hunting or not @feels_more_than(0)
}

spec fn Turn.stops_when_masked(self, after: Spider) -> Bool {
  if after.mood == :listening { return after.place == @place }

  // One that gives up the hunt doesn't walk off in the same turn.
  if after.mood != :rushing { return not @mood.is_hunting or after.place == @place }

  // It takes more to start again than to keep going.
  @feels_more_than(if @mood == :rushing { @din() } else { @din() * 2 })
}

// A rush is a real stride, into a pulse that can be felt over the footsteps.
spec fn Turn.runs_up_a_clue(self, after: Spider) -> Bool {
  after.mood != :rushing
    or (@has_walked(after.place, 19, 54) and signal_along(@vibration, after.place.link) > @din())
}

// Whether even the most cautious spider would run along this link. `crowd` is the number of hunters
// that are on its strand or on the knot at its far end.
pub spec fn Turn.has_to_run(self, link: Link, crowd: Int) -> Bool {
  @is_hungry
    and @mood != :holding
    and @is_open(link, crowd)
    and (@mood == :rushing or signal_along(@vibration, link) > @din() * 6)
}

// Whether a pulse can be felt along this link over the footsteps, and there's room to follow it.
pub spec fn Turn.is_open(self, link: Link, crowd: Int) -> Bool {
  leads_from(@web, @place, link)
    and signal_along(@vibration, link) > @din()
    and (crowd < elbow_room or not @place.is_at_knot())
}

// How strongly a link draws a hunter. It depends on nothing but what's on that one strand.
pub spec fn Turn.appeal(self, link: Link, crowd: Int) -> Int {
  signal_along(@vibration, link) - if @place.is_at_knot() { crowd * 60 } else { 0 }
}

spec fn Turn.din(self) -> Int { @vibration.knots.get(@place.nearest_knot())?.din else 0 }

spec fn Turn.feels_more_than(self, loudness: Int) -> Bool {
  any link: Link {
    leads_from(@web, @place, link) and signal_along(@vibration, link) > loudness
  }
}

// A stride is cut short only by reaching a knot.
spec fn Turn.has_walked(self, to: Place, least: Int, most: Int) -> Bool {
  distance = to.along - start_along(@place, to.link)
  leads_from(@web, @place, to.link)
    and 0 <= distance <= most
    and (distance >= least or to.is_at_knot())
}

// Where a spider's turn starts. If its strand has been cut, that's on the nearer of its two knots.
pub spec fn footing(web: Web, place: Place) -> Place {
  if web.is_unbroken(place.link) { return place }
  link = if place.along * 2 < place.link.length { place.link.reversed() } else { place.link }
  Place { link, along: link.length }
}
