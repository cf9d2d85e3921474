import ./colorway { Borders }
import ./drafts { Draft }
import ./examples { bordered_ribbon, marked_ribbon, ribbon, snug_loom }
import ./loom { Loom }
import ./measures { Width }
import ./order { Order }
import ./weaves { LoosePick }

fn day(text: Str) -> time.Date { time.Date.parse(text) else panic("not a date") }

fn named(name: Str) -> Plan { Plan(Order { ..ribbon(), name }, snug_loom()) }

test "an order that doesn't fit gets no ticket" {
  var book = Book()
  expect book.issue(Plan(Order { ..ribbon(), width: 11 }, snug_loom()), day("2027-01-09"))
    == :refused(:over_limit(:reed))
  expect book.tickets.is_empty()
}

test "nor does one that fits and weaves no cloth" {
  plan = Plan(Order { ..ribbon(), threading: [0, 1, 2, 3], weave: :satin }, snug_loom())
  var book = Book()
  expect plan.fits()
  expect book.issue(plan, day("2027-01-09"))
    == :refused(:loose_threading(LoosePick { pick: 2, lifts_all: true }))
}

// With 3 ends in each selvedge, a width of 2.4 cm has none between them, and each 0.4 adds one.
test "an order is refused just when the ends that it has room for weave no cloth" (draft: Draft) {
  (weave, threading) = (draft.weave, draft.threading())
  loom = Loom { ..snug_loom(), reed_width: 600, heddles: List.filled(26, 99), beam_kg: 100 }
  for ends in 0..=threading.size + 1 {
    plan = Plan(Order { ..ribbon(), weave, threading, width: Width.units(240 + 40 * ends) }, loom)
    var book = Book()
    expect (book.issue(plan, day("2027-01-09")) == :issued(1))
      == drafts.is_woven(weave, threading[..min(ends, threading.size)])
  }
}

test "the same order gets one ticket a day" {
  var book = Book()
  expect book.issue(named("A"), day("2027-01-09")) == :issued(1)
  expect book.issue(named("B"), day("2027-01-09")) == :issued(2)
  expect book.issue(named("A"), day("2027-01-09")) == :already_issued(1)
  expect book.issue(named("A"), day("2027-01-10")) == :issued(3)
}

test "a name is the same whatever its spaces and however its accents were typed, but not its case" {
  (name, outcome) = each(
    (" Caff\u{e8}  1 ", Outcome.already_issued(1)),
    ("Caffe\u{300}\u{a0}1", Outcome.already_issued(1)),
    ("caff\u{e8} 1", Outcome.issued(2)),
    ("Caffe 1", Outcome.issued(2)),
    ("Caff\u{e8}1", Outcome.issued(2)),
  )

  what = each("cloth", "yarn", "loom")
  var book = Book()
  _ = book.issue(with_name(what, "Caff\u{e8} 1"), day("2027-01-09"))
  book = Book.read(json.encode(book))
  expect book.issue(with_name(what, name), day("2027-01-09")) == outcome
}

fn with_name(what: Str, name: Str) -> Plan {
  var order = ribbon(), loom = snug_loom()
  match what {
    "cloth" => order.name = name
    "yarn" => order.colors.yarns[1].name = name
    else => loom.name = name
  }

  Plan(order, loom)
}

test "a removed ticket's number isn't used again" {
  var book = Book()
  for name in ["A", "B"] { _ = book.issue(named(name), day("2027-01-09")) }
  book.remove(2)
  expect book.issue(named("B"), day("2027-01-09")) == :issued(3)
  expect book.tickets.map(ticket => ticket.number) == [1, 3]
}

test "a saved ticket that's been changed so that it doesn't fit isn't loaded" {
  var book = Book()
  _ = book.issue(named("A"), day("2027-01-09"))
  saved = json.encode(book)
  expect json.try_decode<Book>(saved) == book
  expect json.try_decode<Book>(saved.replace(`"width":10`, `"width":11`)) is none
}

fn book_of(names: [Str]) -> Book {
  var book = Book()
  for name in names { _ = book.issue(named(name), day("2027-01-09")) }
  book
}

fn numbers(book: Book) -> List<Int> { book.tickets.map(ticket => ticket.number) }

// Gives the ticket of this name a width that its loom can't take.
fn spoiled(saved: Str, name: Str) -> Text {
  saved.replace("\"{name}\",\"width\":10", "\"{name}\",\"width\":11")
}

test "a ticket that can't be read costs neither the others nor its number" {
  (name, left) = each(("A", [2, 3]), ("B", [1, 3]), ("C", [1, 2]))
  var book = Book.read(spoiled(json.encode(book_of(["A", "B", "C"])), name))
  expect numbers(book) == left and book.set_aside.size == 1
  expect book.issue(named("D"), day("2027-01-09")) == :issued(4)
}

test "a ticket that was set aside comes back in its place once it can be read" {
  whole = book_of(["A", "B", "C"])
  saved_again = json.encode(Book.read(spoiled(json.encode(whole), "B")))
  expect Book.read(saved_again.replace(":11.00", ":10.00")) == whole
}

// What the releases before borders need of a saved ticket. They skip any field that they don't
// know.
data EarlierPlan is Json { order: json.RawJson, loom: Loom }
data EarlierTicket is Json { number: Int, plan: EarlierPlan }

test "a release without borders can't read a ticket that has them, which then comes back whole" {
  var whole = book_of(["A"])
  loom = Loom { ..snug_loom(), heddles: List.filled(6, 9) }
  expect whole.issue(Plan(bordered_ribbon(2, 3), loom), day("2027-01-09")) == :issued(2)
  pieces = salvage.pieces(json.encode(whole))
  expect pieces.map(piece => json.try_decode<EarlierTicket>(piece) is none) == [false, true]

  rolled_back = Book { tickets: whole.tickets[..1], last_number: 2, set_aside: pieces[1..] }
  expect Book.read(json.encode(rolled_back)) == whole
}

// The release before the mark needs one of these two names.
data BorderedPlan is Json { order: Order? = none, bordered_order: Order? = none }
data BorderedTicket is Json { plan: BorderedPlan }

test "nor can a release without the mark read a ticket that has one, with borders or without" {
  var order = marked_ribbon(1, 2)
  order.colors.borders = each(none, some(Borders { yarn: 2, least: 3 }))
  var whole = book_of(["A"])
  loom = Loom { ..snug_loom(), heddles: List.filled(6, 9) }
  expect whole.issue(Plan(order, loom), day("2027-01-09")) == :issued(2)
  pieces = salvage.pieces(json.encode(whole))
  expect json.decode<BorderedTicket>(pieces[0]).plan.order is not none
  expect json.decode<BorderedTicket>(pieces[1]).plan == BorderedPlan {}

  rolled_back = Book { tickets: whole.tickets[..1], last_number: 2, set_aside: pieces[1..] }
  expect Book.read(json.encode(rolled_back)) == whole
}

test "what's set aside outlasts more damage, which is warned of afresh" {
  var book = Book.read(spoiled(json.encode(book_of(["A", "B", "C"])), "A"))
  book.dismiss_warning()
  expect Book.read(json.encode(book)) == book
  worse = Book.read(spoiled(json.encode(book), "C"))
  expect numbers(worse) == [2] and worse.set_aside.size == 2 and not worse.is_set_aside_dismissed
}

test "a book's warning is saved under the names that earlier releases use" {
  var book = Book()
  book.skip_past(3)
  expect json.encode(book)
    == `{"tickets":[],"last_number":3,"set_aside":[],"has_warned":false,"has_lost_tickets":true}`
  book.dismiss_warning()
  expect json.encode(book).ends_with(`"has_warned":true,"has_lost_tickets":false}`)
}

test "tickets that are out of order are sorted, and the second with a number is set aside" {
  saved = json.encode(book_of(["A", "B", "C"]))
  expect numbers(Book.read(saved.replace(`{"number":1`, `{"number":7`))) == [2, 3, 7]
  twice = Book.read(saved.replace(`{"number":3`, `{"number":1`))
  expect twice.tickets.map(ticket => ticket.plan.order.name) == ["A", "B"]
  expect twice.set_aside.size == 1 and twice.last_number == 3
}

test "a last number that's damaged is worked out from the tickets" {
  whole = book_of(["A", "B"])
  damage = each(`"last_number":1`, `"last_number":-5`, `"last_number":"two"`, `"lost":2`)
  expect Book.read(json.encode(whole).replace(`"last_number":2`, damage)) == whole
}

test "a book that's cut short anywhere is kept, with the numbers that are left in it" {
  saved = json.encode(book_of(["A", `"number":99`]))
  for size in 0..saved.size {
    left = saved[..size]
    book = Book.read(left)
    expect book.set_aside == [left]
    expect book.last_number == Int(left.contains(`{"number":1`)) + Int(left.contains(`{"number":2`))
  }
}

// The releases before `caught_up_to` drop it as they save.
fn saved_by_earlier(book: Book) -> Book {
  Book.read(json.encode(Book { ..book, caught_up_to: none }))
}

test "a book that an earlier release saved sets a rival aside once, and doesn't take it in again" {
  first = book_of(["A", "B"])
  var book = book_of(["A", "C"])
  for _ in 0..2 {
    book = saved_by_earlier(book)
    book.catch_up_with(first)
    expect book.tickets == book_of(["A", "C"]).tickets and book.set_aside.size == 1
  }

  for left in [first.tickets, book_of(["A"]).tickets] {
    book.remove(2)
    book = saved_by_earlier(book)
    book.catch_up_with(first)
    expect book.tickets == left and book.set_aside.is_empty()
  }
}

test "a ticket that was removed isn't a rival of the one that its own book had set aside" {
  first = Book.read(json.encode(book_of(["A", "B"])).replace(`{"number":2`, `{"number":1`))
  var book = copy first
  book.remove(1)
  book = saved_by_earlier(book)
  book.catch_up_with(first)
  expect book.tickets.map(ticket => ticket.plan.order.name) == ["B"] and book.set_aside.is_empty()
}

type Cloth = a | b | c
type Step = issue(Cloth) | remove(Cloth) | spoil(Cloth) | reload
type Steps = List<Step> where it.size <= 20

test "a book agrees with a plain list, through removals, damage and reloads" (steps: Steps) {
  var book = Book(), listed = List<(Int, Cloth)>(), issued = 0, lost = 0
  for step in steps {
    match step {
      :issue(cloth) => {
        outcome = book.issue(named(cloth.name), day("2027-01-09"))
        if listed.first_where(it => it.1 == cloth) is some((number, _)) {
          expect outcome == :already_issued(number)
        } else {
          issued += 1
          listed.push((issued, cloth))
          expect outcome == :issued(issued)
        }
      }
      :remove(cloth) => {
        book.remove(listed.first_where(it => it.1 == cloth).map(it => it.0) else 0)
        listed.retain(it => it.1 != cloth)
      }
      :spoil(cloth) => {
        book = Book.read(spoiled(json.encode(book), cloth.name))
        lost += listed.count(it => it.1 == cloth)
        listed.retain(it => it.1 != cloth)
      }
      :reload => book = Book.read(json.encode(book))
    }

    expect numbers(book) == listed.map(it => it.0) and book.set_aside.size == lost
  }
}
