// A field keeps text that it can't use, and the order keeps the value from before. This finds such
// a field, so that the page can say that its figures are out of date.

// Each field has one of these as its title, to say what it takes.
pub const width = "The width can be 1 to 600\u{a0}cm, with up to two decimals."
pub const length = "The length can be 0.1 to 5000\u{a0}m, with one decimal."
pub const shrinkage = "Shrinkage can be 0 to 40%, with one decimal."
pub const density = "A density can be 1 to 60 threads per cm, with one decimal."
pub const stripe = "A stripe can have 1 to 2000\u{a0}ends."
pub const border = "The least border can be a whole number from 0 to 2000\u{a0}ends."
pub const count = "A yarn's count can be Nm\u{a0}0.5 to 200, with one decimal."
pub const selvedge = "A selvedge can have 0 to 200\u{a0}ends."
pub const mark = "The mark's width can be a whole number from 1 to 20\u{a0}ends."

pub const threading =
  "A threading is up to 400 frame numbers from 1 to 24, with spaces between. 1-4 counts as 1 2 3 4."

// The title of the first such field.
pub var problem: Text? = none

pub fn check() {
  @problem = Window.find("#order input:invalid", "title").first().map(((title, _)) => title)
}

// No event says when Undo, a sample or a click elsewhere replaces a field's text.
task wait_until_mended {
  run while @problem is not none

  loop {
    await sleep(80ms)
    check()
  }
}
