// The geometry of the page's pictures, as SVG paths. Across a picture, one unit is one end.

// Neighboring items that are all the same.
pub data Run<T> { from: Size, to: Size, value: T }

pub fn runs<T: Equal + Copy>(items: [T]) -> List<Run<T>> {
  var found = List<Run<T>>(), from = 0
  for i, item in items {
    if i + 1 == items.size or items[i + 1] != item {
      found.push(Run { from, to: i + 1, value: item })
      from = i + 1
    }
  }

  found
}

// A band of a warp of `ends` threads, 100 units tall. It runs straight through the reed, and then
// draws in toward the middle until it's at `kept` of its width.
pub fn tapered_band(from: Size, to: Size, ends: Size, kept: F64) -> Text {
  (left, right) = (drawn_in(from, ends, kept), drawn_in(to, ends, kept))
  "M{from} 0V30C{from} 55 {left} 55 {left} 85V100H{right}V85C{right} 55 {to} 55 {to} 30V0Z"
}

fn drawn_in(position: Size, ends: Size, kept: F64) -> Text {
  middle = F64(ends) / 2.0
  (middle + (F64(position) - middle) * kept).to_fixed(1)
}

pub fn percent(part: Int, whole: Int) -> F64 {
  if whole == 0 { 0.0 } else { 100.0 * F64(part) / F64(whole) }
}

expect runs([7, 7, 8, 7]).map(run => (run.from, run.to, run.value))
  == [(0, 2, 7), (2, 3, 8), (3, 4, 7)]

expect tapered_band(0, 10, 100, 0.8)
  == "M0 0V30C0 55 10.0 55 10.0 85V100H18.0V85C18.0 55 10 55 10 30V0Z"
