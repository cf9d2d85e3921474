// How figures are written on the page. A comma or a point before three digits means a thousand
// times more in some countries than in others, so no figure has either.
import unicode
import ./rules/colorway { Colorway }
import ./rules/loom { Loom }
import ./rules/names { at_a_glance }
import ./rules/order { Order }

pub const no_break_space = "\u{a0}"

// Keeps a figure on one line.
pub fn unbroken(figure: Str) -> Text { figure.replace(" ", no_break_space) }

pub fn grouped(number: Int) -> Text { number.with_commas().replace(",", no_break_space) }

// Leaves off the zeros after the point, so 150.00 is "150" and 2.50 is "2.5".
pub fn short<D: Decimal>(number: D) -> Text {
  var text = number.text()
  if not text.has('.') { return text }
  while text.ends_with("0") { text.truncate(text.size - 1) }
  text.strip_suffix(".") else text
}

pub fn cm<D: Decimal>(width: D) -> Text { unbroken("{short(width)} cm") }

pub fn meters<D: Decimal>(length: D) -> Text { unbroken("{short(length)} m") }

pub fn counted(count: Int, noun: Str) -> Text {
  "{grouped(count)}{no_break_space}{noun}{if count == 1 { "" } else { "s" }}"
}

pub fn ends(count: Int) -> Text { counted(count, "end") }

// A yarn that has no name, or could be taken for another, is told apart by its place in the list.
pub fn yarn_names(colorway: Colorway) -> List<Text> {
  names = colorway.yarns.map(yarn => Text(unicode.trim(yarn.name)))
  numbered = List.filled_by(names.size, yarn => with_place(names[yarn], yarn))
  looks = (names + numbered).map(at_a_glance)
  List.filled_by(names.size, yarn => {
    is_unclear = names[yarn].is_empty() or looks.count(look => look == looks[yarn]) > 1
    if is_unclear { numbered[yarn] } else { names[yarn] }
  })
}

pub fn yarn_name(colorway: Colorway, yarn: Size) -> Text { yarn_names(colorway)[yarn] }

fn with_place(name: Str, yarn: Size) -> Text {
  if name.is_empty() { "Yarn {yarn + 1}" } else { "{name} (yarn {yarn + 1})" }
}

// Every gram is shown, so that a column of weights adds up to its total.
pub fn kg(grams: Int) -> Text {
  unbroken("{grouped(grams / 1000)} kg {(grams % 1000).zero_pad(3)} g")
}

pub fn loom_name(loom: Loom) -> Text {
  if loom.name.is_blank() { "Unnamed loom" } else { loom.name }
}

pub fn cloth_name(order: Order) -> Text {
  if order.name.is_blank() { "Unnamed cloth" } else { order.name }
}
