// The names that people type, and the three ways in which two of them can be alike.
//
// - `as_typed` finds a ticket's loom, and overlooks nothing.
// - `as_read` tells whether two orders are the same, and overlooks extra spaces and how an accent
//   was typed.
// - `at_a_glance` tells whether two yarns need their numbers, and overlooks capitals as well.
import unicode

pub type Name = Text where it.char_count() <= 60, "Keep it to 60 characters."

// A loom whose name differs at all may be another loom. It's safer to say that a ticket's wasn't
// found than to move its order to the wrong one.
pub fn as_typed(name: Str) -> Str { name }

// What can't be seen on a ticket doesn't make a new order. A capital can be seen, so it does.
pub fn as_read(name: Str) -> Text { unicode.nfc(unicode.words(name).list().join(" ")) }

// "Perla" and "perla" could be mixed up at the yarn store. Unlike `as_read`, this doesn't take a
// rare space between words, such as a thin one, for a plain one.
pub fn at_a_glance(label: Str) -> Text {
  unicode.name_key(label.replace("\u{a0}", " ").words().list().join(" "))
}
