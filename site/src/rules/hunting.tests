import ./silk { Link }

const temper = Temper { caution: 3, stride: 20 }

fn clue(to: Size, loudness: u16, crowd: Size = 0) -> Clue {
  way = Place { link: Link { strand: to, from: 0, to, length: 200 }, along: 0 }
  Clue { way, loudness, crowd }
}

fn heading(clues: List<Clue>, din: u16, is_running: Bool = false) -> Size? {
  rush(Feeling { clues, din }, temper, is_running)?.link.to
}

test "a hunter takes one stride along the loudest strand" {
  feeling = Feeling { clues: [clue(1, 800), clue(2, 900), clue(3, 700)], din: 0 }
  expect rush(feeling, temper, false) == Place { ..clue(2, 900).way, along: 20 }
}

test "a running hunter stops as soon as footsteps are as loud as the signal" {
  expect heading([clue(1, 900)], 899, is_running: true) == 1
  expect heading([clue(1, 900)], 900, is_running: true) is none
}

test "a listening hunter waits until the signal is clear" {
  expect heading([clue(1, 900)], 300) is none
  expect heading([clue(1, 900)], 299) == 1
}

test "a hunter goes round a crowd, and waits if it can't" {
  expect heading([clue(1, 900, crowd: 3), clue(2, 850)], 0) == 2
  expect heading([clue(1, 900, crowd: elbow_room)], 0) is none
}

test "a hunter doesn't go round a crowd by a clue that footsteps mask" {
  blocked = clue(1, 900, crowd: elbow_room)
  expect heading([blocked, clue(2, 500)], 500, is_running: true) is none
  expect heading([blocked, clue(2, 501)], 500, is_running: true) == 2
  expect heading([clue(1, 900, crowd: 3), clue(2, 850)], 850, is_running: true) == 1
}

test "silence is no reason to run" { expect heading([], 0, is_running: true) is none }

fn why_still(clues: List<Clue>, is_running: Bool = false) -> Hindrance {
  expect heading(clues, 300, is_running) is none
  hindrance(Feeling { clues, din: 300 }, temper.caution, is_running)
}

test "a hunter is kept still by silence, by footsteps, by its own caution or by a crowd" {
  expect why_still([]) == :silence
  expect why_still([clue(1, 300)], is_running: each(false, true)) == :footsteps
  expect why_still([clue(1, each(301, 900), crowd: each(0, elbow_room))]) == :wary(3)
  expect why_still([clue(1, 901, crowd: elbow_room), clue(2, 300)]) == :crowd
}

test "a running hunter has no caution to overcome, so only a crowd stops it short" {
  expect why_still([clue(1, 301, crowd: elbow_room)], is_running: true) == :crowd
}
