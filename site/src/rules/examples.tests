// Orders for the tests of the rules, with numbers that can be followed by hand.
import colors { rgb }
import ./colorway { Borders, Colorway, LeastBorder, MarkEnds, SelvedgeMark, Stripe, Yarn }
import ./loom { Loom }
import ./measures { Density, Shrinkage, Width }
import ./order { Order }

// 10 cm at 20% shrinkage is 12.5 cm on the loom, and 25 ends. That's 3 for each selvedge, and 19
// for a 5-end stripe repeat and a 4-end twill.
pub fn ribbon() -> Order {
  Order {
    name: "Ribbon",
    width: 10,
    length: 90,
    width_shrinkage: 20,
    length_shrinkage: 10,
    ends_per_cm: 2,
    picks_per_cm: 3,
    colors: Colorway {
      yarns: [
        Yarn { name: "Red", color: rgb(255, 0, 0), count: 10 },
        Yarn { name: "Blue", color: rgb(0, 0, 255), count: 7 },
        Yarn { name: "White", color: rgb(255, 255, 255), count: 20 },
      ],
      stripes: [Stripe { id: 1, yarn: 0, ends: 3 }, Stripe { id: 2, yarn: 1, ends: 2 }],
      selvedge: 2,
      weft: 1,
      is_symmetrical: false,
    },
    weave: :twill,
    threading: [0, 1, 2, 3],
    selvedge_ends: 3,
  }
}

// The ribbon fills this loom's reed and every one of its heddles.
pub fn snug_loom() -> Loom {
  Loom { name: "Snug", reed_width: 12.5, heddles: [5, 5, 5, 4, 4, 2], beam_kg: 0.3, waste: 2 }
}

type Few = Int where 1 <= it <= 9
type Tenths = Int where 10 <= it <= 400

// What a generated test varies. Its cloths are small, so that a slow model can keep up.
pub data Variation {
  width: Tenths,
  density: Few,
  shrinkage: Few,
  stripes: (Few, Few, Few),
  is_symmetrical: Bool,
  threading: (Few, Few?, Few?, Few?),
  selvedge: Few,
}

pub fn Variation.order(self) -> Order {
  (first, second, third, fourth) = @threading
  var order = ribbon()
  order.width = Width.units(@width * 10)
  order.ends_per_cm = Density.units(@density * 7 + 3)
  order.width_shrinkage = Shrinkage.units(@shrinkage * 45 - 45)
  order.selvedge_ends = @selvedge - 1
  order.threading = [some(first), second, third, fourth].filter_map(it => it.map(n => n - 1))
  order.colors.is_symmetrical = @is_symmetrical
  order.colors.stripes = [
    Stripe { id: 1, yarn: 0, ends: @stripes.0 },
    Stripe { id: 2, yarn: 1, ends: @stripes.1 },
    Stripe { id: 3, yarn: 2, ends: @stripes.2 },
  ]
  order
}

type Place = Int where 0 <= it <= 2

// The same with borders. A yarn may be in several stripes, so that its runs are of every kind.
pub data Bordered { base: Variation, yarn: Place, least: Few, later_yarns: (Place, Place) }

pub fn Bordered.order(self) -> Order {
  var order = @base.order()
  order.colors.borders = Borders { yarn: @yarn, least: (@least - 1) * (@least - 1) / 2 }
  order.colors.set_stripe(Stripe { ..order.colors.stripes[1], yarn: @later_yarns.0 })
  order.colors.set_stripe(Stripe { ..order.colors.stripes[2], yarn: @later_yarns.1 })
  order
}

pub fn bordered_ribbon(yarn: Size, least: LeastBorder) -> Order {
  var order = ribbon()
  order.colors.borders = Borders { yarn, least }
  order
}

// Either of those with a mark, which may be wider than the selvedge or in the selvedge's own yarn.
pub data Marked { base: Bordered, has_borders: Bool, yarn: Place, ends: Few }

pub fn Marked.unmarked(self) -> Order {
  if @has_borders { @base.order() } else { @base.base.order() }
}

pub fn Marked.order(self) -> Order {
  var order = @unmarked()
  order.colors.mark = SelvedgeMark { yarn: @yarn, ends: @ends }
  order
}

pub fn marked_ribbon(yarn: Size, ends: MarkEnds) -> Order {
  var order = ribbon()
  order.colors.mark = SelvedgeMark { yarn, ends }
  order
}

// Writes each thread's yarn or frame as a digit.
pub fn spelled(threads: [Size]) -> Text { threads.map(thread => "{thread}").join("") }
