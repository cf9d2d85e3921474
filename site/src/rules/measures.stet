// The sums between a finished cloth and its threads on the loom. They work in whole units, such as
// hundredths of a centimeter, so that each rounding is on purpose.

pub type Centimeters = Decimal(2)
pub type Meters = Decimal(2)

pub const least_width: Centimeters = 1

pub type Width = Centimeters where least_width <= it <= 600, "Enter a width from 1 to 600 cm."
pub type Length = Decimal(1) where 0.1 <= it <= 5000

// At these two limits a finished cloth has 100 ends in a centimeter. So there's a Width for every
// number of ends, as `width_gives_ends_back` proves.
pub type Density = Decimal(1) where 1 <= it <= 60
pub type Shrinkage = Decimal(1) where 0 <= it <= 40

// How many thousandths of the size on the loom are left in the finished cloth.
fn kept(shrinkage: Shrinkage) -> Int { 1000 - shrinkage.units }

fn divide_to_nearest(amount: Int, divisor: Int) -> Int {
  require amount >= 0 and divisor > 0
  claim 2 * (result * divisor - amount).abs() <= divisor

  (2 * amount + divisor) / (2 * divisor)
}

// The number of warp threads that finishes nearest to this width.
pub fn ends_for(width: Width, density: Density, shrinkage: Shrinkage) -> Size {
  spec left = 1000 - shrinkage.units
  claim 2 * (result * left - width.units * density.units).abs() <= left
  claim result <= 60_000

  divide_to_nearest(width.units * density.units, kept(shrinkage))
}

// The room that these ends take on the loom. It's rounded up, so a warp never looks narrower than
// it is.
pub fn width_on_loom(ends: Size, density: Density) -> Centimeters {
  claim 0 <= result.units * density.units - ends * 1000 < density.units

  Centimeters.units((ends * 1000).ceil_div(density.units))
}

// The width that these ends shrink to, to the nearest hundredth of a centimeter.
pub fn finished_width(ends: Size, density: Density, shrinkage: Shrinkage) -> Centimeters {
  spec left = 1000 - shrinkage.units
  claim 2 * (result.units * density.units - ends * left).abs() <= density.units

  Centimeters.units(divide_to_nearest(ends * kept(shrinkage), density.units))
}

// How much has to be woven to be left with this length.
pub fn length_on_loom(length: Length, shrinkage: Shrinkage) -> Meters {
  // Once it has shrunk it's never short, and a centimeter less would be.
  spec left = 1000 - shrinkage.units
  claim 0 <= result.units * left - length.units * 10_000 < left

  Meters.units((length.units * 10_000).ceil_div(kept(shrinkage)))
}

// Ordering the width that some ends finish at gives exactly those ends.
pub proof fn width_gives_ends_back(ends: Size, density: Density, shrinkage: Shrinkage) {
  claim if Width.of(finished_width(ends, density, shrinkage)) is some(width) {
    ends_for(width, density, shrinkage) == ends
  }
}
