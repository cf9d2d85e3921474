// A slow model of the rules for threadings, which spells a threading out and searches the text.
import ./weaves { Threading, Weave }

// Frames that lift alike have the same letter. Then comes a word for each different pick, with the
// letters that are up.
table letters(weave: Weave) -> (Str, Str) {
  :plain                                         => ("ab", "a b")
  :twill or :herringbone or :chevron or :diamond => ("abcd", "ab bc cd da")
  :prunelle                                      => ("abc", "ab bc ca")
  :hopsack                                       => ("aabb", "a b")
  :satin                                         => ("abcde", "bcde abde abcd acde abce")
  :wide_twill                                    => ("abcdefgh", "abcd bcde cdef defg efgh fgha ghab habc")
}

fn spelled(weave: Weave, threading: [Size]) -> List<u8> {
  (frames, _) = letters(weave)
  threading.map(frame => frames[frame % frames.size])
}

pub fn is_woven(weave: Weave, threading: [Size]) -> Bool {
  (_, picks) = letters(weave)
  ends = spelled(weave, threading)
  picks.words().list().all(up => 0 < ends.count(end => up.has(end)) < ends.size)
}

pub fn is_suited(weave: Weave, threading: [Size]) -> Bool {
  (own, _) = letters(weave)
  across = spelled(weave, threading).utf8_lossy().repeat(2 * own.size)
  if weave is :herringbone | :chevron | :diamond {
    return not ["aa", "bb", "cc", "dd"].any(pair => across.contains(pair))
  }

  perfect = own.repeat(2 * threading.size + 1).into_bytes()
  perfect.contains(across) or perfect.reversed().contains(across)
}

type Place = Int where 0 <= it < 24
type Slip = drop(Place) | add(Place, Place) | change(Place, Place)

// Few random threadings suit anything, so this is a structure's own, varied in ways that do no
// harm, and then perhaps with a slip.
pub data Draft { weave: Weave, start: Place, is_reversed: Bool, is_spread: Bool, slip: Slip? }

pub fn Draft.threading(self) -> Threading {
  own = @weave.threading()
  spread = if @is_spread { own.map(frame => Size(frame + weaves.frames_needed(own))) } else { [] }
  whole = own + spread
  var frames: List<Size> = List.filled_by(whole.size, end => whole[(end + @start) % whole.size])
  if @is_reversed { frames.reverse() }
  match @slip {
    some(:drop(end)) => _ = frames.remove(end % frames.size)
    some(:add(end, frame)) => frames.insert(end % frames.size, frame)
    some(:change(end, frame)) => frames[end % frames.size] = frame
    none => {}
  }

  frames
}
