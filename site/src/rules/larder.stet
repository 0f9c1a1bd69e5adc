// The colony's food, which is counted in whole portions.

pub type SpiderId = Size

// Divides a catch as evenly as whole portions allow. Those who come first get the odd ones.
pub fn divide(size: Size, sharers: Size) -> List<Size> {
  require sharers > 0
  claim result.size == sharers and result.sum() == size
  claim every share in result { size / sharers <= share <= size / sharers + 1 }
  claim every place in 1..sharers { result[place] <= result[place - 1] }

  var shares = List<Size>()
  for place in 0..sharers {
    invariant shares.sum() == place * (size / sharers) + min(place, size % sharers)

    shares.push(size / sharers + (if place < size % sharers { 1 } else { 0 }))
  }

  shares
}

// Every portion that was ever caught is in a spider's belly, or has been digested.
pub type Larder {
  pub readonly bellies: List<Size>,
  pub readonly caught: Size = 0,
  digested: Size = 0,
}
  claim @bellies.sum() + @digested == @caught

pub fn Larder.new(spider_count: Size) -> Larder { Larder { bellies: List.filled(spider_count, 0) } }

// Whether one catch has gone into the bellies since `before`: all of it, only to its sharers, and
// with none of them getting more than a portion over any other.
pub spec fn Larder.has_fed(self, sharers: [SpiderId], size: Int, before: Larder) -> Bool {
  if sharers.is_empty() or @bellies.size != before.bellies.size { return false }
  is_even = every spider, belly in @bellies {
    gain = belly - before.bellies[spider]
    if sharers.has(spider) { 0 <= gain - size / sharers.size <= 1 } else { gain == 0 }
  }

  is_even and @bellies.sum() == before.bellies.sum() + size and @caught == before.caught + size
}

// Feeds a catch to those who made it, and returns what each of them got.
pub fn Larder.share(edit self, size: Size, sharers: [SpiderId]) -> List<Size> {
  require sharers.size > 0 and sharers.all(spider => spider < @bellies.size)
  proved require sharers.all_distinct(spider => spider)
  claim result == divide(size, sharers.size)
  claim @has_fed(sharers, size, old self)

  // What's returned is what each of them really got.
  claim every place, spider in sharers {
    @bellies[spider] == (old @bellies)[spider] + result[place]
  }

  shares = divide(size, sharers.size)
  for place, spider in sharers { @bellies[spider] += shares[place] }
  @caught += size
  shares
}

// Uses up one of a spider's portions, if it has any.
pub fn Larder.digest(edit self, spider: SpiderId) {
  require spider < @bellies.size
  claim @bellies[spider] == max((old @bellies)[spider] - 1, 0) and @caught == old @caught
  claim @bellies == (old @bellies).with_item_at(spider, @bellies[spider])

  if @bellies[spider] == 0 { return }
  @bellies[spider] -= 1
  @digested += 1
}
