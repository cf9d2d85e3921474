// What the page starts with. The looms, the shades and the cloths are all made up.
import ./rules/colors { Colors, Count, Rgb, Stripe, StripeEnds, Yarn }
import ./rules/loom { Loom }
import ./rules/order { Order }
import ./rules/weaves { Weave }

pub table Shade | label: Str    | rgb: Rgb {
  ecru          | "Ecru"        | 0xeee4cf
  camel         | "Cammello"    | 0xc29a68
  ochre         | "Ocra"        | 0xd9a23a
  terracotta    | "Terracotta"  | 0xc4673f
  madder        | "Robbia"      | 0xa3322f
  wine          | "Barolo"      | 0x642437
  rose          | "Rosa antico" | 0xd3a09a
  sage          | "Salvia"      | 0x9aab8b
  forest        | "Bosco"       | 0x35604c
  sky           | "Celeste"     | 0x93b4cc
  indigo        | "Indaco"      | 0x3c5a8c
  midnight      | "Blu notte"   | 0x222f50
  pearl         | "Perla"       | 0xb5b3ae
  charcoal      | "Antracite"   | 0x3b3c41
  brown         | "Castagna"    | 0x5c4030
}

pub fn Shade.yarn(self, count: Count) -> Yarn { Yarn { name: @label, rgb: @rgb, count } }

pub fn looms() -> List<Loom> {
  [
    Loom {
      name: "Rapier loom",
      reed_width: 190,
      heddles: [900, 900, 900, 900, 700, 700, 700, 700, 300, 300, 300, 300],
      beam_kg: 120,
      waste: 2.5,
    },
    Loom {
      name: "Shuttle loom",
      reed_width: 170,
      heddles: [700, 700, 600, 600, 300, 300],
      beam_kg: 60,
      waste: 1.5,
    },
    Loom {
      name: "Blanket loom",
      reed_width: 260,
      heddles: [800, 800, 800, 800, 400, 400, 200, 200],
      beam_kg: 250,
      waste: 3,
    },
    Loom {
      name: "Sample loom",
      reed_width: 60,
      heddles: List.filled(16, 250),
      beam_kg: 12,
      waste: 0.8,
    },
  ]
}

pub fn blazer() -> Order {
  Order {
    name: "Biella blazer stripe",
    width: 150,
    length: 120,
    width_shrinkage: 8,
    length_shrinkage: 10,
    ends_per_cm: 16,
    picks_per_cm: 15,
    colors: Colors {
      yarns: yarns([:midnight, :ecru, :madder, :ochre], count: 14),
      stripes: stripes([(0, 36), (1, 4), (0, 6), (2, 18), (3, 4), (1, 8)]),
      selvedge: 1,
      weft: 0,
      is_symmetrical: true,
    },
    weave: :herringbone,
    threading: Weave.herringbone.threading(),
    selvedge_ends: 12,
  }
}

fn yarns(shades: [Shade], count: Count = 14) -> List<Yarn> {
  shades.map(shade => shade.yarn(count))
}

fn stripes(rows: [(Size, StripeEnds)]) -> List<Stripe> {
  List.filled_by(rows.size, id => Stripe { id, yarn: rows[id].0, ends: rows[id].1 })
}
