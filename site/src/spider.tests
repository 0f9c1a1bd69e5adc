// A spider that waits for five times the footsteps, and has just felt a signal.
pub fn hunter(place: Place, mood: Mood) -> Spider {
  temper = Temper { caution: 5, stride: 30 }
  Spider { place, mood, temper, home: place.link.to, alert_ticks: patience }
}
