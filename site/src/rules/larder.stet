// The colony's food, which is counted in whole portions.

pub type SpiderId = Size

// Divides a catch as evenly as whole portions allow. Those who come first get the odd ones.
pub fn divide(size: Size, sharers: Size) -> List<Size> {
  require sharers > 0
  claim result.size == sharers and result.sum() == size
  claim every share in result { size / sharers <= share <= size / sharers + 1 }

  var shares = List<Size>()
  for place in 0..sharers {
    invariant shares.sum() == place * (size / sharers) + min(place, size % sharers)

    shares.push(size / sharers + (if place < size % sharers { 1 } else { 0 }))
  }

  shares
}

// Every portion that was ever caught is in a spider's belly, or has been digested.
pub type Larder {
  pub readonly bellies: List<Size>,
  pub readonly caught: Size = 0,
  digested: Size = 0,
}
  claim @bellies.sum() + @digested == @caught

pub fn Larder.new(spider_count: Size) -> Larder { Larder { bellies: List.filled(spider_count, 0) } }

// Feeds a catch to those who made it, and returns what each of them got.
pub fn Larder.share(edit self, size: Size, sharers: [SpiderId]) -> List<Size> {
  require sharers.size > 0 and sharers.all(spider => spider < @bellies.size)
  claim result == divide(size, sharers.size)
  claim @caught == old @caught + size and @bellies.sum() == old @bellies.sum() + size
  claim every spider, belly in old @bellies {
    if sharers.has(spider) {
      @bellies[spider] >= belly + size / sharers.size
    } else {
      @bellies[spider] == belly
    }
  }

  shares = divide(size, sharers.size)
  for place, spider in sharers { @bellies[spider] += shares[place] }
  @caught += size
  shares
}

// Uses up one of a spider's portions, if it has any.
pub fn Larder.digest(edit self, spider: SpiderId) {
  require spider < @bellies.size
  claim @bellies[spider] == max((old @bellies)[spider] - 1, 0) and @caught == old @caught

  if @bellies[spider] == 0 { return }
  @bellies[spider] -= 1
  @digested += 1
}
