// Laying a repeat across the cloth. A repeat is a list with a number for each thread: its yarn in a
// stripe repeat, and its frame in a weave repeat.

// How a repeat of `size` ends fills a part of the cloth. `left` and `right` are the ends at each
// edge that belong to a repeat which is cut short.
pub data Layout { size: Size, whole: Size, left: Size, right: Size }
  where left < size and right < size

pub fn Layout.ends(self) -> Size { @left + @whole * @size + @right }

pub fn Layout.is_whole(self) -> Bool { @left == 0 and @right == 0 }

// Starts a repeat at the left edge, so that any break is on the right.
pub fn from_left(size: Size, ends: Size) -> Layout {
  require size > 0
  claim result.size == size and result.left == 0 and result.ends() == ends
  claim result.is_whole() == (ends % size == 0)

  Layout { size, whole: ends / size, left: 0, right: ends % size }
}

// Shares the ends that are left over between the edges. If there's an odd one, it's left out.
pub fn centered(size: Size, ends: Size) -> Layout {
  require size > 0
  claim result.size == size and result.left == result.right
  claim ends - 1 <= result.ends() <= ends
  claim if ends % size == 0 { result.is_whole() and result.ends() == ends }

  each_edge = (ends % size) / 2
  Layout { size, whole: ends / size, left: each_edge, right: each_edge }
}

// Leaves out the ends that are left over.
pub fn whole_only(size: Size, ends: Size) -> Layout {
  require size > 0
  claim result.size == size and result.is_whole() and result.ends() <= ends < result.ends() + size

  Layout { size, whole: ends / size, left: 0, right: 0 }
}

// Starts a repeat with `before` ends on its left, and runs on both ways from there.
pub fn from_inside(size: Size, before: Size, after: Size) -> Layout {
  require size > 0
  claim result.size == size and result.ends() == before + after and result.left == before % size

  Layout { size, whole: before / size + after / size, left: before % size, right: after % size }
}

// Where in the repeat the thread at this position falls.
pub fn Layout.place_of(self, position: Size) -> Size {
  claim result < @size
  claim if @left == 0 { result == position % @size }

  (@size - @left + position) % @size
}

pub spec fn is_palindrome(threads: [Size]) -> Bool {
  every i in 0..threads.size { threads[i] == threads[threads.size - 1 - i] }
}

// Every thread, from left to right.
pub fn Layout.spread(self, repeat: [Size]) -> List<Size> {
  require repeat.size == @size
  claim result.size == @ends()
  claim every i, thread in result { thread == repeat[@place_of(i)] }
  claim if @left == @right and is_palindrome(repeat) { is_palindrome(result) }

  List.filled_by(@ends(), position => repeat[@place_of(position)])
}

// How many of the threads have each number from 0 up to `kinds`.
pub fn tally(threads: [Size], kinds: Size) -> List<Size> {
  require every thread in threads { thread < kinds }
  claim result.size == kinds and result.sum() == threads.size
  claim every kind, count in result { count == threads.count(thread => thread == kind) }

  var counts: List<Size> = List.filled(kinds, 0)
  for thread in threads { counts[thread] += 1 }
  counts
}
