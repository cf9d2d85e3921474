test "a threading is read with spaces, commas or dashes" {
  expect read_threading(" 1 2,3, 4-12 ") == some([0, 1, 2, 3, 11])
  expect read_threading(each("", "  ", "0 1", "1 25", "1234", "1 two", "1.5")) is none
}

test "a threading reads back as it's written" (threading: Threading) {
  expect read_threading(threading_text(threading)) == some(threading)
}

test "every weave ties each of its threads into the cloth" (weave: Weave) {
  frames = frames_needed(weave.threading())
  expect weave.lifts.words().list().all(row => row.size == frames)
  for frame in 0..frames {
    lifted = List.filled_by(8, pick => weave.is_lifted(frame, pick))
    expect lifted.has(true) and lifted.has(false)
  }
}

test "a twill steps one frame along at each pick, on extra frames too" {
  expect List.filled_by(6, frame => Weave.twill.is_lifted(frame, 1))
    == [false, true, true, false, false, true]
}
