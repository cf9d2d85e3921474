// What can be got from a saved book of tickets that doesn't read as a whole.
import json { Json, RawJson }

const digits = ascii_set("0123456789")

data LooseBook is Json { tickets: List<RawJson>, set_aside: List<Text> = [] }

// The text of each ticket. If they can't be told apart, there's one piece with all of it.
pub fn pieces(saved: Str) -> List<Text> {
  loose = json.try_decode<LooseBook>(saved) else return [saved]
  loose.set_aside + loose.tickets.map(ticket => ticket.json())
}

// The highest `number` or `last_number` in the text, which needn't be JSON. A cloth's name can't be
// taken for one, since a quotation mark in a name is saved with a backslash.
pub fn highest_number(saved: Str) -> Int {
  var highest = 0
  for after_name in saved.split_text(`number":`).list()[1..] {
    value = after_name.trim().bytes
    highest = max(highest, value[..value.skip(0, digits)].parse_digits(10) else continue)
  }

  highest
}
