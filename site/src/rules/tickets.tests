import ./examples { ribbon, snug_loom }
import ./order { Order }

fn day(text: Str) -> time.Date { time.Date.parse(text) else panic("not a date") }

fn named(name: Str) -> Plan { Plan(Order { ..ribbon(), name }, snug_loom()) }

test "an order that doesn't fit gets no ticket" {
  var book = Book()
  expect book.issue(Plan(Order { ..ribbon(), width: 11 }, snug_loom()), day("2027-01-09"))
    == :refused
  expect book.tickets.is_empty()
}

test "the same order gets one ticket a day" {
  var book = Book()
  expect book.issue(named("A"), day("2027-01-09")) == :issued(1)
  expect book.issue(named("B"), day("2027-01-09")) == :issued(2)
  expect book.issue(named("A"), day("2027-01-09")) == :already_issued(1)
  expect book.issue(named("A"), day("2027-01-10")) == :issued(3)
}

test "a removed ticket's number isn't used again" {
  var book = Book()
  for name in ["A", "B"] { _ = book.issue(named(name), day("2027-01-09")) }
  book.remove(2)
  expect book.issue(named("B"), day("2027-01-09")) == :issued(3)
  expect book.tickets.map(ticket => ticket.number) == [1, 3]
}

test "a saved ticket that's been changed so that it doesn't fit isn't loaded" {
  var book = Book()
  _ = book.issue(named("A"), day("2027-01-09"))
  saved = json.encode(book)
  expect json.try_decode<Book>(saved) == book
  expect json.try_decode<Book>(saved.replace(`"width":10`, `"width":11`)) is none
}
