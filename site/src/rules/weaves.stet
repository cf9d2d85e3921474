// Weaves: which frame each thread of a repeat is drawn through, and when each frame lifts.
import json { Json }

pub const max_weave_frames = 24
pub const max_weave_ends = 400

// Frames are counted from 0 here, and from 1 wherever a person sees them.
pub type Threading = List<Size>
  where 1 <= it.size <= max_weave_ends and it.all(frame => frame < max_weave_frames)

// `lifts` has a word for each pick, with an x for each frame that's up.
pub table Weave | label: Str       | usual_threading: Str              | lifts: Str {
  plain         | "Plain weave"    | "1 2 3 4"                         | "x.x. .x.x"
  twill         | "2/2 twill"      | "1 2 3 4"                         | "xx.. .xx. ..xx x..x"
  prunelle      | "2/1 twill"      | "1 2 3"                           | "xx. .xx x.x"
  herringbone   | "Herringbone"    | "1 2 3 4 1 2 3 4 2 1 4 3 2 1 4 3" | "xx.. .xx. ..xx x..x"
  chevron       | "Chevron"        | "1 2 3 4 1 2 3 2 1 4 3 2"         | "xx.. .xx. ..xx x..x"
  diamond       | "Diamond"        | "1 2 3 4 3 2"                     | "xx.. .xx. ..xx x..x ..xx .xx."
  hopsack       | "Hopsack"        | "1 2 3 4"                         | "xx.. xx.. ..xx ..xx"
  satin         | "Five-end satin" | "1 2 3 4 5"                       | ".xxxx xx.xx xxxx. x.xxx xxx.x"
  wide_twill    | "4/4 twill"      | "1 2 3 4 5 6 7 8"                 | "xxxx.... .xxxx... ..xxxx.. ...xxxx. ....xxxx x....xxx xx....xx xxx....x"
}

pub Weave is Json

pub fn Weave.threading(self) -> Threading {
  read_threading(@usual_threading) else panic("a weave's own threading doesn't read")
}

// Whether a thread on this frame passes over this pick. A threading may use more frames than the
// weave needs, to spread the load. The pattern of lifts then starts again on the extra ones.
pub fn Weave.is_lifted(self, frame: Size, pick: Size) -> Bool {
  picks = @lifts.words().list()
  row = picks[pick % picks.size]
  row[frame % row.size] == 'x'
}

// How many picks there are before the lifts start again.
fn Weave.picks(self) -> Size { @lifts.words().list().size }

// However long the weaving goes on, each pick goes under some of these ends and over the others.
pub spec fn binds_every_pick(weave: Weave, frames: [Size]) -> Bool {
  every pick: Size {
    (any frame in frames { weave.is_lifted(frame, pick) })
      and (any frame in frames { not weave.is_lifted(frame, pick) })
  }
}

// A pick that lifts all of some ends or none of them, so that its weft lies loose.
pub data LoosePick { pick: Size, lifts_all: Bool }

// The first such pick for the ends on these frames.
pub fn Weave.loose_pick(self, frames: [Size]) -> LoosePick? {
  require not frames.is_empty()
  claim (result is none) == binds_every_pick(self, frames)
  claim if result is some(loose) {
    every frame in frames { @is_lifted(frame, loose.pick) == loose.lifts_all }
  }

  for pick in 0..@picks() {
    lifts_all = @is_lifted(frames[0], pick)
    if frames.all(frame => @is_lifted(frame, pick) == lifts_all) {
      return LoosePick { pick, lifts_all }
    }
  }

  // The later picks only repeat those.
  prove every pick: Size {
    any frame in frames { @is_lifted(frame, pick) != @is_lifted(frames[0], pick) }
  } by {
    prove any frame in frames {
      @is_lifted(frame, pick % @picks()) != @is_lifted(frames[0], pick % @picks())
    }
  }

  none
}

// These turn back on themselves, in bands that may be any width.
pub fn Weave.has_bands(self) -> Bool { self is :herringbone | :chevron | :diamond }

// Whether a threading gives this structure as it repeats, with its first end following its last.
pub fn Weave.is_suited_by(self, threading: Threading) -> Bool {
  ends = @liftings(threading)
  if @has_bands() {
    return every end in 0..ends.size { ends[end] != ends[(end + 1) % ends.size] }
  }

  own = @liftings(@threading())
  repeats_as(ends, own) or repeats_as(ends, own.reversed())
}

// The picks that lift each end. It's these that make the cloth, whichever frame an end is on.
fn Weave.liftings(self, threading: Threading) -> List<List<Bool>> {
  threading.map(frame => List.filled_by(@picks(), pick => @is_lifted(frame, pick)))
}

// Whether two repeats go on alike, with the second started anywhere. Once they have finished
// together, they only do the same again.
fn repeats_as<T: Equal>(first: [T], second: [T]) -> Bool {
  any start in 0..second.size {
    every end in 0..first.size * second.size {
      first[end % first.size] == second[(start + end) % second.size]
    }
  }
}

// Reads frame numbers with spaces or commas between them, such as "1 2 3 4 3 2". Two that are
// joined by a dash are a range, as in "1-4, 3-2", and three or more are just a list.
pub fn read_threading(text: Str) -> Threading? {
  closed_up = text.words().list().join(" ").replace(" -", "-").replace("- ", "-")
  var frames = List<Size>()
  for word in closed_up.replace(",", " ").words() {
    var joined = List<Size>()
    for number in word.split('-') { joined.push(try read_frame(number)) }
    frames += if joined is [from, to] { frames_between(from, to) } else { joined }
  }

  Threading.of(frames)
}

fn read_frame(text: Str) -> Size? {
  number = try text.parse_digits(10)
  if 1 <= number <= max_weave_frames { number - 1 } else { none }
}

fn frames_between(from: Size, to: Size) -> List<Size> {
  List.filled_by((to - from).abs() + 1, step => if from <= to { from + step } else { from - step })
}

pub fn threading_text(threading: Threading) -> Text {
  threading.map(frame => "{frame + 1}").join(" ")
}

// How many frames the loom needs for this threading, counting any that it skips.
pub fn frames_needed(threading: Threading) -> Size {
  claim every frame in threading { frame < result }
  claim threading.has(result - 1)

  1 + (threading.max() else panic("a threading is never empty"))
}
