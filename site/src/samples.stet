// What the page starts with. The looms, the shades and the cloths are all made up.
import colors { Color }
import ./rules/colorway { Colorway, Count, Stripe, StripeEnds, Yarn }
import ./rules/loom { Loom }
import ./rules/order { Order }
import ./rules/weaves { Weave }

pub table Shade | label: Str    | hex: Str {
  ecru          | "Ecru"        | "#eee4cf"
  camel         | "Cammello"    | "#c29a68"
  ochre         | "Ocra"        | "#d9a23a"
  terracotta    | "Terracotta"  | "#c4673f"
  madder        | "Robbia"      | "#a3322f"
  wine          | "Barolo"      | "#642437"
  rose          | "Rosa antico" | "#d3a09a"
  sage          | "Salvia"      | "#9aab8b"
  forest        | "Bosco"       | "#35604c"
  sky           | "Celeste"     | "#93b4cc"
  indigo        | "Indaco"      | "#3c5a8c"
  midnight      | "Blu notte"   | "#222f50"
  pearl         | "Perla"       | "#b5b3ae"
  charcoal      | "Antracite"   | "#3b3c41"
  brown         | "Castagna"    | "#5c4030"
}

pub fn Shade.color(self) -> Color { colors.parse(@hex) else panic("a shade isn't a color") }

pub fn Shade.yarn(self, count: Count) -> Yarn { Yarn { name: @label, color: @color(), count } }

pub fn looms() -> List<Loom> {
  [
    Loom {
      name: "Rapier loom",
      reed_width: 190,
      heddles: [900, 900, 900, 900, 700, 700, 700, 700, 300, 300, 300, 300],
      beam_kg: 120,
      waste: 2.5,
    },
    Loom {
      name: "Shuttle loom",
      reed_width: 170,
      heddles: [700, 700, 600, 600, 300, 300],
      beam_kg: 60,
      waste: 1.5,
    },
    Loom {
      name: "Blanket loom",
      reed_width: 260,
      heddles: [800, 800, 800, 800, 400, 400, 200, 200],
      beam_kg: 250,
      waste: 3,
    },
    Loom {
      name: "Sample loom",
      reed_width: 60,
      heddles: List.filled(16, 250),
      beam_kg: 12,
      waste: 0.8,
    },
  ]
}

pub table Sample | loom_name: Str {
  blazer         | "Rapier loom"
  flannel        | "Rapier loom"
  blanket        | "Blanket loom"
  scarf          | "Sample loom"
}

pub fn Sample.loom(self) -> Loom {
  looms().first_where(loom => loom.name == @loom_name) else panic("a sample's loom is made up too")
}

pub fn Sample.order(self) -> Order {
  match self {
    :blazer => blazer()
    :flannel => flannel()
    :blanket => blanket()
    :scarf => scarf()
  }
}

pub fn blazer() -> Order {
  Order {
    name: "Biella blazer stripe",
    width: 150,
    length: 120,
    width_shrinkage: 8,
    length_shrinkage: 10,
    ends_per_cm: 16,
    picks_per_cm: 15,
    colors: Colorway {
      yarns: yarns([:midnight, :ecru, :madder, :ochre], count: 14),
      stripes: stripes([(0, 36), (1, 4), (0, 6), (2, 18), (3, 4), (1, 8)]),
      selvedge: 1,
      weft: 0,
      is_symmetrical: true,
    },
    weave: :herringbone,
    threading: Weave.herringbone.threading(),
    selvedge_ends: 12,
  }
}

fn flannel() -> Order {
  Order {
    name: "Chalk stripe flannel",
    width: 152,
    length: 240,
    width_shrinkage: 12,
    length_shrinkage: 12,
    ends_per_cm: 20,
    picks_per_cm: 19,
    colors: Colorway {
      yarns: yarns([:charcoal, :pearl, :sky], count: 20),
      stripes: stripes([(0, 34), (1, 2), (0, 34), (2, 2)]),
      selvedge: 2,
      weft: 0,
      is_symmetrical: false,
    },
    weave: :twill,
    threading: Weave.twill.threading(),
    selvedge_ends: 16,
  }
}

fn blanket() -> Order {
  Order {
    name: "Casentino blanket",
    width: 200,
    length: 80,
    width_shrinkage: 18,
    length_shrinkage: 15,
    ends_per_cm: 8,
    picks_per_cm: 8,
    colors: Colorway {
      yarns: yarns([:ecru, :terracotta, :ochre, :forest], count: 4.5),
      stripes: stripes([(3, 18), (0, 6), (2, 12), (0, 66), (1, 6), (0, 6), (1, 48)]),
      selvedge: 3,
      weft: 0,
      is_symmetrical: true,
    },
    weave: :diamond,
    threading: Weave.diamond.threading(),
    selvedge_ends: 6,
  }
}

fn scarf() -> Order {
  Order {
    name: "Chianti scarf",
    width: 45,
    length: 20,
    width_shrinkage: 10,
    length_shrinkage: 10,
    ends_per_cm: 10,
    picks_per_cm: 10,
    colors: Colorway {
      yarns: yarns([:wine, :rose, :camel, :sage, :ecru], count: 8),
      stripes: stripes([(0, 24), (4, 3), (1, 15), (2, 9), (4, 3), (3, 18)]),
      selvedge: 0,
      weft: 0,
      is_symmetrical: false,
    },
    weave: :chevron,
    threading: Weave.chevron.threading(),
    selvedge_ends: 4,
  }
}

fn yarns(shades: [Shade], count: Count = 14) -> List<Yarn> {
  shades.map(shade => shade.yarn(count))
}

fn stripes(rows: [(Size, StripeEnds)]) -> List<Stripe> {
  List.filled_by(rows.size, id => Stripe { id, yarn: rows[id].0, ends: rows[id].1 })
}
