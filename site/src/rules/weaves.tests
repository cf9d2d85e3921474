import ./drafts { Draft, is_suited, is_woven }

test "a threading is read with spaces, commas or dashes" {
  expect read_threading(" 1 2,3, 4-12-7 9-11") == some([0, 1, 2, 3, 11, 6, 8, 9, 10])
  expect read_threading(each("", "  ", "0 1", "1 25", "1234", "1 two", "1.5")) is none
}

test "a threading reads back as it's written" (threading: Threading) {
  expect read_threading(threading_text(threading)) == some(threading)
}

type Number = Int where 1 <= it <= 24
type Chain = List<Number> where 1 <= it.size <= 4
type Chains = List<Chain> where 1 <= it.size <= 6

// Two numbers stand for themselves and all that's between them, in the order given.
fn meaning(chain: [Number]) -> List<Int> {
  [from, to] = chain else return chain.map(number => Int(number))
  between = List.filled_by(24, frame => frame + 1).filter(n => from <= n <= to or to <= n <= from)
  between.sorted_by(number => (number - from).abs())
}

test "however numbers are joined by dashes, two are a range and more are a list" (chains: Chains) {
  (dash, gap) = (each("-", " - ", " -", "- "), each(" ", ",", " , "))
  typed = chains.map(chain => chain.map(number => "{number}").join(dash)).join(gap)
  expect read_threading(typed).map(frames => frames.map(frame => frame + 1))
    == some(chains.flat_map(chain => meaning(chain)))

  // One more dash has no number on one of its sides.
  for stray in ["-{typed}", "{typed}-", "{typed},-1", "{typed}-,1", "{typed}--1", "{typed} - - 1"] {
    expect read_threading(stray) is none
  }
}

test "the limit of 400 ends counts ranges written out" {
  expect read_threading("1-24 ".repeat(16) + "16-1").map(frames => frames.size) == 400
  expect read_threading("1-24 ".repeat(16) + "17-1") is none
}

test "every weave ties each of its threads into the cloth" (weave: Weave) {
  frames = frames_needed(weave.threading())
  expect weave.lifts.words().list().all(row => row.size == frames)
  for frame in 0..frames {
    lifted = List.filled_by(8, pick => weave.is_lifted(frame, pick))
    expect lifted.has(true) and lifted.has(false)
  }
}

test "a twill steps one frame along at each pick, on extra frames too" {
  expect List.filled_by(6, frame => Weave.twill.is_lifted(frame, 1))
    == [false, true, true, false, false, true]
}

test "every structure's own threading suits it, and weaves" {
  weave = each(Weave.all)
  expect weave.is_suited_by(weave.threading()) and weave.loose_pick(weave.threading()) is none
}

fn expect_as_modeled(weave: Weave, threading: Threading) {
  expect weave.is_suited_by(threading) == is_suited(weave, threading)
  expect (weave.loose_pick(threading) is none) == is_woven(weave, threading)
}

test "every threading of up to five ends on six frames is judged as the model judges it" {
  set_time_limit(120s)
  weave = each(Weave.all)
  for ends in 1..=5 {
    for number in 0..6.pow(ends) {
      expect_as_modeled(weave, List.filled_by(ends, end => Size(number / 6.pow(end) % 6)))
    }
  }
}

test "so are longer ones, with a slip or without" (draft: Draft) {
  expect_as_modeled(draft.weave, draft.threading())
}

test "one wrong end in the longest threading is noticed, wherever it is" {
  var threading: List<Size> = List.filled_by(400, end => end % 24)
  expect Weave.wide_twill.is_suited_by(threading) and Weave.chevron.is_suited_by(threading)
  end = each(0, 200, 399)
  threading[end] = threading[(end + 1) % 400]
  expect not Weave.wide_twill.is_suited_by(threading) and not Weave.chevron.is_suited_by(threading)
}
