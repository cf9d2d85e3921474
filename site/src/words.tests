import ./rules/colorway { Yarn }
import ./rules/examples { ribbon }
import ./rules/measures { Centimeters }

// Shows each no-break space as a tilde.
fn tied(text: Str) -> Text { text.replace("\u{a0}", "~") }

expect tied(cm(Centimeters.units(15_000))) == "150~cm"
  and tied(cm(Centimeters.units(250))) == "2.5~cm"

expect short(Centimeters.units(0)) == "0" and short(Centimeters.units(1005)) == "10.05"
expect tied(ends(1)) == "1~end" and tied(ends(2609)) == "2~609~ends"
expect tied(kg(31)) == "0~kg~031~g" and tied(kg(1_234_500)) == "1~234~kg~500~g"
expect tied(kg(999)) == "0~kg~999~g" and tied(kg(1000)) == "1~kg~000~g"

// Names are made of these, which can look alike or like what the page adds.
table Piece      | typed: Str  | seen: Str {
  red            | "Red"       | "red"
  lower_red      | "red"       | "red"
  space          | " "         | " "
  no_break_space | "\u{a0}"    | " "
  accent         | "è"         | "è"
  split_accent   | "e\u{300}"  | "è"
  unnamed        | "Yarn 2"    | "yarn 2"
  numbered       | " (yarn 1)" | " (yarn 1)"
}

type Pieces = List<Piece> where it.size <= 4

// What a reader makes of a label.
fn seen(label: Str) -> Text {
  var text: Text = label
  for piece in Piece.all { text = text.replace(piece.typed, piece.seen) }
  text.words().list().join(" ")
}

test "whatever yarns are called, each has a label of its own" (first: Pieces, second: Pieces) {
  var colors = ribbon().colors
  for position, pieces in [first, second] {
    name = pieces.map(piece => piece.typed).join("")
    colors.set_yarn(position, Yarn { ..colors.yarns[position], name })
  }

  // The third is named after one of the others, or after the label that it has.
  (other, is_labeled) = (each(0, 1), each(false, true))
  third = if is_labeled { yarn_name(colors, other) } else { colors.yarns[other].name }
  colors.set_yarn(2, Yarn { ..colors.yarns[2], name: third })

  labels = List.filled_by(3, yarn => seen(yarn_name(colors, yarn)))
  expect Set.of(labels).size == 3 and not labels.has("")
}
