// What a designer fills in. Every figure on the page is worked out from this and a loom.
import json { Json }
import ./colorway { Colorway, Stripe, Yarn }
import ./measures { Density, Length, Shrinkage, Width }
import ./names { Name, as_read }
import ./weaves { LoosePick, Threading, Weave, binds_every_pick }

pub type SelvedgeEnds = Int where 0 <= it <= 200

// The width and the length are those of the finished cloth, and the width includes the selvedges.
// Both densities are those on the loom.
pub data Order is Json {
  name: Name,
  width: Width,
  length: Length,
  width_shrinkage: Shrinkage,
  length_shrinkage: Shrinkage,
  ends_per_cm: Density,
  picks_per_cm: Density,
  colors: Colorway,
  weave: Weave,
  threading: Threading,
  selvedge_ends: SelvedgeEnds,  // On each side.
}

// Every field of the form reads the same for both, however they were typed in.
pub spec fn is_same_order(a: Order, b: Order) -> Bool {
  as_read(a.name) == as_read(b.name)
    and (a.width, a.length) == (b.width, b.length)
    and (a.width_shrinkage, a.length_shrinkage) == (b.width_shrinkage, b.length_shrinkage)
    and (a.ends_per_cm, a.picks_per_cm) == (b.ends_per_cm, b.picks_per_cm)
    and (a.weave, a.threading, a.selvedge_ends) == (b.weave, b.threading, b.selvedge_ends)
    and is_same_colorway(a.colors, b.colors)
}

spec fn is_same_colorway(a: Colorway, b: Colorway) -> Bool {
  (a.yarns.size, a.stripes.size) == (b.yarns.size, b.stripes.size)
    and (every i, yarn in a.yarns {
      as_read(yarn.name) == as_read(b.yarns[i].name)
        and (yarn.color, yarn.count) == (b.yarns[i].color, b.yarns[i].count)
    })
    and (every i, stripe in a.stripes {
      (stripe.yarn, stripe.ends) == (b.stripes[i].yarn, b.stripes[i].ends)
    })
    and (a.selvedge, a.weft, a.is_symmetrical) == (b.selvedge, b.weft, b.is_symmetrical)
    and (a.borders, a.mark) == (b.borders, b.mark)
}

pub fn Order.reads_as(self, other: Order) -> Bool {
  claim result == is_same_order(self, other)

  @figures() == other.figures() and @names() == other.names()
}

// The order without its names, or the ids by which its stripes are followed.
fn Order.figures(self) -> Order {
  yarns = @colors.yarns.map(yarn => Yarn { ..yarn, name: "" })
  stripes = @colors.stripes.map(stripe => Stripe { ..stripe, id: 0 })
  Order { ..self, name: "", colors: Colorway { ..@colors, yarns, stripes } }
}

fn Order.names(self) -> (Text, List<Text>) {
  (as_read(@name), @colors.yarns.map(yarn => as_read(yarn.name)))
}

pub fn Order.choose_weave(edit self, weave: Weave) {
  @weave = weave
  @threading = weave.threading()
}

// This is about the whole threading, however few of its ends the warp has room for.
pub spec fn threading_weaves_cloth(order: Order) -> Bool {
  binds_every_pick(order.weave, order.threading)
}

pub fn Order.loose_pick_in_threading(self) -> LoosePick? {
  claim (result is none) == threading_weaves_cloth(self)

  @weave.loose_pick(@threading)
}
