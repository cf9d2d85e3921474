// How much of each yarn an order takes. Every weight is rounded up to a whole gram.
import ./colorway { Count }
import ./measures { Centimeters, Density, Meters }

pub data Weight { warp_grams: Int, weft_grams: Int }

pub fn Weight.grams(self) -> Int { @warp_grams + @weft_grams }

// The yarn for this many ends of a warp of this length.
pub fn warp_grams(ends: Size, length: Meters, count: Count) -> Int {
  // It's never too little to wind them, and has less than a gram to spare. Both lengths are in
  // centimeters.
  spec needed = ends * length.units
  spec per_gram = 10 * count.units
  claim needed <= result * per_gram < needed + per_gram

  (ends * length.units).ceil_div(10 * count.units)
}

// The yarn for the picks of a cloth, each of which crosses its whole width on the loom.
pub fn weft_grams(width: Centimeters, length: Meters, picks_per_cm: Density, count: Count) -> Int {
  // Both lengths are in thousandths of a centimeter.
  spec needed = length.units * picks_per_cm.units * width.units
  spec per_gram = 10_000 * count.units
  claim needed <= result * per_gram < needed + per_gram

  (length.units * picks_per_cm.units * width.units).ceil_div(10_000 * count.units)
}

// 1000 ends of 50 m are 50 km, and 25 m of this yarn weigh a gram.
expect warp_grams(1000, 50, 25) == 2000
expect warp_grams(1, 0.01, 200) == 1
expect warp_grams(0, 50, 25) == 0

// 10 m at 20 picks per cm is 20,000 picks of 1.5 m, which is 30 km.
expect weft_grams(150, 10, 20, 15) == 2000
