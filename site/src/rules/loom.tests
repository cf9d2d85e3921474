import ./examples { snug_loom }

fn with_heddles(heddles: List<Heddles>) -> Loom { Loom { ..snug_loom(), heddles } }

test "a frame is added to a loom that has lost some meanwhile" {
  edits = Edits { before: with_heddles([1, 2, 3]), after: with_heddles([1, 2, 3, 4]) }
  expect with_heddles([9]).with_edits(edits).heddles == [9, 2, 3, 4]
}

test "where both changed a figure, the later save has its way" {
  edits = Edits { before: with_heddles([1, 2]), after: with_heddles([5, 2]) }
  expect with_heddles([7, 8, 9]).with_edits(edits).heddles == [5, 8, 9]
}
