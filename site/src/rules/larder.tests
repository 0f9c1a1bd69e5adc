test "the odd portions go to those who came first" {
  expect divide(11, 4) == [3, 3, 3, 2]
  expect divide(12, 4) == [3, 3, 3, 3]
}

test "a catch that's too small to go round still adds up" {
  expect divide(2, 4) == [1, 1, 0, 0]
  expect divide(0, 1) == [0]
}

test "only the sharers are fed, and they digest a portion at a time" {
  var larder = Larder(4)
  expect larder.share(7, [3, 1]) == [4, 3]
  expect larder.bellies == [0, 3, 0, 4]

  larder.digest(3)
  larder.digest(0)
  expect larder.bellies == [0, 3, 0, 3] and larder.caught == 7
}
