// The yarns of an order, and where each of them goes.
import colors { Color }
import json { Json }
import ./names { Name }
import ./repeats { is_palindrome }

pub const max_yarns = 12
pub const max_stripes = 60

pub type StripeEnds = Int where 1 <= it <= 2000
pub type LeastBorder = Int where 0 <= it <= 2000
pub type MarkEnds = Int where 1 <= it <= 20

// The metric count, Nm, which is how many meters of the yarn weigh a gram.
pub type Count = Decimal(1) where 0.5 <= it <= 200

pub data Yarn is Json { name: Name, color: Color, count: Count }

// `yarn` is a position in the list of yarns. The id lets a stripe be followed as it's moved.
pub data Stripe is Json { id: Size, yarn: Size, ends: StripeEnds }

// Plain ground inside each selvedge, which fills out the width around whole repeats.
pub data Borders is Json { yarn: Size, least: LeastBorder }

// A line in the selvedge, by which buyers know the mill's cloth. There may be room for fewer ends.
pub data SelvedgeMark is Json { yarn: Size, ends: MarkEnds }

pub data Colorway is Json {
  yarns: List<Yarn>,
  stripes: List<Stripe>,
  selvedge: Size,
  weft: Size,
  is_symmetrical: Bool,
  borders: Borders? = none,
  mark: SelvedgeMark? = none,
}
  where 1 <= stripes.size <= max_stripes
    and yarns.size <= max_yarns
    and selvedge < yarns.size
    and weft < yarns.size
    and stripes.all(stripe => stripe.yarn < yarns.size)
    and (if borders is some(plain) { plain.yarn < yarns.size } else { true })
    and (if mark is some(line) { line.yarn < yarns.size } else { true })

// The stripes of one repeat. A symmetrical one turns at its last stripe, so A B C gives A B C B A.
pub fn Colorway.repeat_stripes(self) -> List<Stripe> {
  claim result.size == if @is_symmetrical { 2 * @stripes.size - 1 } else { @stripes.size }
  claim result[..@stripes.size] == @stripes
  claim if @is_symmetrical {
    every i, stripe in @stripes { result[result.size - 1 - i] == stripe }
  }

  if not @is_symmetrical { return @stripes }
  @stripes + @stripes[..@stripes.size - 1].reversed()
}

// The yarn of each thread in one repeat.
pub fn Colorway.repeat(self) -> List<Size> {
  claim result.size > 0 and every yarn in result { yarn < @yarns.size }
  claim if @is_symmetrical {
    is_palindrome(result)
  } else {
    result.size == @stripes.sum(it => it.ends)
  }

  // It's each of the repeat's stripes in turn, with all of its ends.
  claim result == @repeat_stripes().flat_map(stripe => List.filled(stripe.ends, stripe.yarn))

  if not @is_symmetrical { return threads_of(@stripes) }
  middle = @stripes[@stripes.size - 1]
  side = threads_of(@stripes[..@stripes.size - 1])
  proof mirrored_stripes_mirror_threads(@stripes[..@stripes.size - 1])
  side + List.filled(middle.ends, middle.yarn) + side.reversed()
}

proof fn mirrored_stripes_mirror_threads(stripes: [Stripe]) {
  claim stripes.reversed().flat_map(stripe => List.filled(stripe.ends, stripe.yarn))
    == stripes.flat_map(stripe => List.filled(stripe.ends, stripe.yarn)).reversed()

  if stripes.size > 0 {
    mirrored_stripes_mirror_threads(stripes[1..])
    prove stripes == [stripes[0]] + stripes[1..]
  }
}

fn threads_of(stripes: [Stripe]) -> List<Size> {
  claim result == stripes.flat_map(stripe => List.filled(stripe.ends, stripe.yarn))
  claim result.size == stripes.sum(stripe => stripe.ends)
  claim every yarn in result {
    any stripe in stripes { stripe.yarn == yarn }
  }

  var threads = List<Size>()
  for stripe in stripes { threads.grow_by(stripe.ends, stripe.yarn) }
  threads
}

pub fn Colorway.least_border(self) -> Size { @borders?.least else 0 }

// The threads of a border, which can have no ends unless the borders are on.
pub fn Colorway.border(self, ends: Size) -> List<Size> {
  require @borders is not none or ends == 0
  claim result.size == ends
    and every yarn in result { @borders?.yarn == yarn and yarn < @yarns.size }

  if @borders is some(plain) { List.filled(ends, plain.yarn) } else { [] }
}

pub fn Colorway.uses(self, yarn: Size) -> Bool {
  @selvedge == yarn
    or @weft == yarn
    or @borders?.yarn == yarn
    or @mark?.yarn == yarn
    or @stripes.any(stripe => stripe.yarn == yarn)
}

// Does nothing if the list is full.
pub fn Colorway.add_yarn(edit self, yarn: Yarn) {
  if @yarns.size < max_yarns { @yarns.push(yarn) }
}

pub fn Colorway.set_yarn(edit self, position: Size, yarn: Yarn) {
  if position < @yarns.size { @yarns[position] = yarn }
}

pub fn Colorway.set_selvedge(edit self, yarn: Size) {
  if yarn < @yarns.size { @selvedge = yarn }
}

pub fn Colorway.set_weft(edit self, yarn: Size) {
  if yarn < @yarns.size { @weft = yarn }
}

// Borders that are already on stay as they are.
pub fn Colorway.add_borders(edit self) {
  if @borders is none { @borders = Borders { yarn: @stripes[0].yarn, least: 0 } }
}

// This and the next do nothing if the borders are off.
pub fn Colorway.set_border_yarn(edit self, yarn: Size) {
  if @borders is some(plain) and yarn < @yarns.size { @borders = Borders { ..plain, yarn } }
}

pub fn Colorway.set_least_border(edit self, least: LeastBorder) {
  if @borders is some(plain) { @borders = Borders { ..plain, least } }
}

// A mark that's already on stays as it is.
pub fn Colorway.add_mark(edit self) {
  yarn = if @selvedge == 0 and @yarns.size > 1 { 1 } else { 0 }
  if @mark is none { @mark = SelvedgeMark { yarn, ends: 2 } }
}

// This and the next do nothing if the mark is off.
pub fn Colorway.set_mark_yarn(edit self, yarn: Size) {
  if @mark is some(line) and yarn < @yarns.size { @mark = SelvedgeMark { ..line, yarn } }
}

pub fn Colorway.set_mark_ends(edit self, ends: MarkEnds) {
  if @mark is some(line) { @mark = SelvedgeMark { ..line, ends } }
}

// Does nothing if the yarn is in use.
pub fn Colorway.remove_yarn(edit self, yarn: Size) {
  spec is_spare = yarn < old @yarns.size and not old @uses(yarn)
  claim @yarns == if is_spare { (old @yarns).without(yarn) } else { old @yarns }

  // The later yarns move up, and yet no part of the cloth changes color.
  claim @yarns[@weft] == old @yarns[@weft] and @yarns[@selvedge] == old @yarns[@selvedge]
  claim @stripes.size == old @stripes.size
  claim every i, stripe in @stripes { @yarns[stripe.yarn] == (old @yarns)[(old @stripes)[i].yarn] }
  claim @borders.map(it => @yarns[it.yarn]) == (old @borders).map(it => (old @yarns)[it.yarn])
  claim @mark.map(it => @yarns[it.yarn]) == (old @mark).map(it => (old @yarns)[it.yarn])

  // Nor does the pattern change.
  claim @is_symmetrical == old @is_symmetrical and @borders?.least == (old @borders)?.least
  claim every i, stripe in @stripes { stripe.ends == (old @stripes)[i].ends }
  claim @mark?.ends == (old @mark)?.ends

  if yarn >= @yarns.size or @uses(yarn) { return }

  // allow(slow-guard): there are at most 60 stripes to look at.
  self = Colorway {
    yarns: @yarns[..yarn] + @yarns[yarn + 1..],
    stripes: @stripes.map(stripe => Stripe { ..stripe, yarn: moved_up(stripe.yarn, yarn) }),
    selvedge: moved_up(@selvedge, yarn),
    weft: moved_up(@weft, yarn),
    is_symmetrical: @is_symmetrical,
    borders: @borders.map(plain => Borders { ..plain, yarn: moved_up(plain.yarn, yarn) }),
    mark: @mark.map(line => SelvedgeMark { ..line, yarn: moved_up(line.yarn, yarn) }),
  }
}

fn moved_up(position: Size, removed: Size) -> Size {
  if position > removed { position - 1 } else { position }
}

// Adds a stripe like the last one, in the next yarn so that it shows.
pub fn Colorway.add_stripe(edit self) {
  if @stripes.size == max_stripes { return }
  last = @stripes[@stripes.size - 1]
  id = 1 + (@stripes.map(stripe => stripe.id).max() else 0)
  @stripes.push(Stripe { id, yarn: (last.yarn + 1) % @yarns.size, ends: last.ends })
}

// Does nothing to the only stripe.
pub fn Colorway.remove_stripe(edit self, id: Size) {
  position = @stripes.find_where(stripe => stripe.id == id) else return
  if @stripes.size > 1 { _ = @stripes.remove(position) }
}

// Puts this stripe in place of the one that has its id.
pub fn Colorway.set_stripe(edit self, stripe: Stripe) {
  position = @stripes.find_where(other => other.id == stripe.id) else return
  if stripe.yarn < @yarns.size { @stripes[position] = stripe }
}

pub fn Colorway.move_stripe(edit self, id: Size, to: Size) {
  from = @stripes.find_where(stripe => stripe.id == id) else return
  var stripes = @stripes
  moved = stripes.remove(from)
  stripes.insert(min(to, stripes.size), moved)
  @stripes = stripes
}
