// Sharing the ends that whole stripe repeats leave over between two plain borders.
import ./colorway { Colorway }

pub data Sides { left: Size, right: Size }

// `room` is the ends between the selvedges, and `striped` is how many of them the stripes take.
pub fn share(colors: Colorway, room: Size, striped: Size) -> Sides {
  require striped == 0 or striped + 2 * colors.least_border() <= room
  claim if colors.borders is none { result == Sides { left: 0, right: 0 } }

  // The borders take all the rest, except that equal ones leave out an odd end.
  spec odd = if colors.is_symmetrical { (room - striped) % 2 } else { 0 }
  claim if colors.borders is not none { result.left + striped + result.right == room - odd }
  claim if colors.is_symmetrical { result.left == result.right }
  claim if striped > 0 { min(result.left, result.right) >= colors.least_border() }

  // Other stripes are centered by their plain ground.
  claim if colors.borders is some(plain) and striped > 0 and not colors.is_symmetrical {
    any runs: Sides {
      are_runs(runs, colors.repeat(), plain.yarn) and is_centered(result, runs, plain.least)
    }
  }

  plain = colors.borders else return Sides { left: 0, right: 0 }
  spare = room - striped
  if colors.is_symmetrical { return Sides { left: spare / 2, right: spare / 2 } }
  if striped == 0 { return Sides { left: spare / 2, right: spare - spare / 2 } }
  even_out(spare, plain.least, runs_at_edges(colors.repeat(), plain.yarn))
}

// A repeat begins with just `runs.left` ends of this yarn, and ends with just `runs.right`.
spec fn are_runs(runs: Sides, repeat: [Size], yarn: Size) -> Bool {
  size = repeat.size
  max(runs.left, runs.right) <= size
    and (every i in 0..runs.left { repeat[i] == yarn })
    and (every i in size - runs.right..size { repeat[i] == yarn })
    and (runs.left == size or repeat[runs.left] != yarn)
    and (runs.right == size or repeat[size - 1 - runs.right] != yarn)
}

// Any other way to share these ends that keeps to the least has grounds that differ more, or else
// as much and with a narrower right border.
spec fn is_centered(sides: Sides, runs: Sides, least: Int) -> Bool {
  total = sides.left + sides.right
  gap = ((sides.left + runs.left) - (sides.right + runs.right)).abs()
  every left in least..=total - least {
    other_gap = ((left + runs.left) - (total - left + runs.right)).abs()
    other_gap > gap or (other_gap == gap and total - left <= sides.right)
  }
}

fn runs_at_edges(repeat: [Size], yarn: Size) -> Sides {
  claim are_runs(result, repeat, yarn)

  first = repeat.find_where(it => it != yarn) else repeat.size
  last = repeat.find_last_where(it => it != yarn) else -1
  Sides { left: first, right: repeat.size - 1 - last }
}

fn even_out(spare: Size, least: Size, runs: Sides) -> Sides {
  require 2 * least <= spare
  claim result.left + result.right == spare and min(result.left, result.right) >= least
  claim is_centered(result, runs, least)

  left = (spare + runs.right - runs.left).floor_div(2).clamp(least, spare - least)
  Sides { left, right: spare - left }
}
