// What a designer fills in. Every figure on the page is worked out from this and a loom.
import json { Json }
import ./colorway { Colorway, Name }
import ./measures { Density, Length, Shrinkage, Width }
import ./weaves { Threading, Weave, is_cloth }

pub type SelvedgeEnds = Int where 0 <= it <= 200

// The width and the length are those of the finished cloth, and the width includes the selvedges.
// Both densities are those on the loom.
pub data Order is Json {
  name: Name,
  width: Width,
  length: Length,
  width_shrinkage: Shrinkage,
  length_shrinkage: Shrinkage,
  ends_per_cm: Density,
  picks_per_cm: Density,
  colors: Colorway,
  weave: Weave,
  threading: Threading,
  selvedge_ends: SelvedgeEnds,  // On each side.
}

pub fn Order.choose_weave(edit self, weave: Weave) {
  @weave = weave
  @threading = weave.threading()
}

pub fn Order.weaves_cloth(self) -> Bool {
  claim result == is_cloth(@weave, @threading)

  @weave.loose_pick(@threading) is none
}
