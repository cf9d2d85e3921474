// Sharing the ends that whole stripe repeats leave over between two plain borders.
import ./colorway { Colorway }

pub data Sides { left: Size, right: Size }

// `room` is the ends between the selvedges, and `striped` is how many of them the stripes take.
pub fn share(colors: Colorway, room: Size, striped: Size) -> Sides {
  require striped == 0 or striped + 2 * colors.least_border() <= room

  plain = colors.borders else return Sides { left: 0, right: 0 }
  spare = room - striped
  if colors.is_symmetrical { return Sides { left: spare / 2, right: spare / 2 } }
  if striped == 0 { return Sides { left: spare / 2, right: spare - spare / 2 } }
  even_out(spare, plain.least, runs_at_edges(colors.repeat(), plain.yarn))
}

// How many ends of this yarn a repeat begins with, and how many it ends with.
fn runs_at_edges(repeat: [Size], yarn: Size) -> Sides {
  first = repeat.find_where(it => it != yarn) else repeat.size
  last = repeat.find_last_where(it => it != yarn) else -1
  Sides { left: first, right: repeat.size - 1 - last }
}

// Makes each border and the run beside it as near to the other two as the least border allows.
fn even_out(spare: Size, least: Size, runs: Sides) -> Sides {
  require 2 * least <= spare

  left = (spare + runs.right - runs.left).floor_div(2).clamp(least, spare - least)
  Sides { left, right: spare - left }
}
