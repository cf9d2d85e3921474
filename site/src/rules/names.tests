test "each way of comparing names overlooks just what it's meant to" {
  // The flags say whether the name is alike as typed, as read and at a glance.
  (other, expected) = each(
    ("Caff\u{e8} 1", (true, true, true)),
    (" Caff\u{e8}  1 ", (false, true, true)),
    ("Caff\u{e8}\u{a0}1", (false, true, true)),
    ("Caffe\u{300} 1", (false, true, true)),
    ("Caff\u{e8}\u{2009}1", (false, true, false)),
    ("caff\u{e8} 1", (false, false, true)),
    ("Caffe 1", (false, false, false)),
    ("Caff\u{e8}1", (false, false, false)),
  )

  name = "Caff\u{e8} 1"
  expect (
    as_typed(other) == as_typed(name),
    as_read(other) == as_read(name),
    at_a_glance(other) == at_a_glance(name),
  ) == expected
}
