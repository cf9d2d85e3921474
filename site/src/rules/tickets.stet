// The tickets that have been issued. Each keeps its own copy of the plan, so later changes to
// the form can't reach it.
import json { Json }
import time
import ./choices { is_laid_out }
import ./order { is_same_order }
import ./plan { Plan, Refusal, is_issuable, is_within_loom }
import ./salvage

pub type Ticket {
  pub readonly number: Int,
  pub readonly issued_on: time.Date,
  pub readonly plan: Plan,
} where plan.fits()

// No ticket asks more of its loom than the loom can take.
pub proof fn can_be_woven(ticket: Ticket) { claim is_within_loom(ticket.plan) }

// With borders on, a ticket's threads are a selvedge, a border of at least the least, one or more
// whole stripe repeats, another such border and a selvedge.
pub proof fn has_whole_stripes_and_borders(ticket: Ticket) {
  spec order = ticket.plan.order
  spec yarns = ticket.plan.warp.yarns
  spec edge = order.selvedge_ends
  spec repeat = order.colors.repeat()
  spec from = edge + ticket.plan.warp.borders.left
  spec to = yarns.size - edge - ticket.plan.warp.borders.right
  claim if order.colors.borders is some(plain) and is_laid_out(ticket.plan) {
    edge + plain.least <= from < to <= yarns.size - edge - plain.least
      and (to - from) % repeat.size == 0
      and (every i in 0..to - from { yarns[from + i] == repeat[i % repeat.size] })
      and (every i in edge..from { yarns[i] == plain.yarn })
      and (every i in to..yarns.size - edge { yarns[i] == plain.yarn })
  }
}

pub type Book {
  pub readonly tickets: List<Ticket>,
  pub readonly last_number: Int,
  pub readonly set_aside: List<Text> = [],  // What was saved and can't be read, just as it was.
  pub readonly has_warned: Bool = false,    // Whether someone has seen the warning about that.
  has_lost_tickets: Bool = false,           // It's false again once that warning is dismissed.

  // The last number of the other copy, when this one last caught up with it. An earlier release
  // drops this as it saves, and the book's own last number then has to do.
  caught_up_to: Int? = none,
}
  // Numbers only go up, so no two tickets share one, even after some have been removed.
  // allow(slow-guard): a browser's storage holds only a few thousand tickets.
  claim every later in 0..@tickets.size {
    every earlier in 0..later { @tickets[earlier].number < @tickets[later].number }
  }
  claim every ticket in @tickets { ticket.number <= @last_number }
  claim every method { @last_number >= old @last_number }
  claim every method except [read_set_aside, catch_up_with] { @set_aside == old @set_aside }
  // A warning stays until it's dismissed, or what was set aside is back.
  claim every method except [note_warning, read_set_aside] {
    if old @should_warn() { @should_warn() }
  }
  // Nothing changes a ticket, and only `remove` takes one away.
  claim every method except [remove] {
    every ticket in old @tickets { @tickets.has(ticket) }
  }
  // Every new ticket fits its loom, weaves a cloth and isn't turned inside out. These three methods
  // only take in tickets that were issued before.
  claim every method except [read_set_aside, put_back, catch_up_with] {
    every ticket in @tickets { (old @tickets).has(ticket) or is_issuable(ticket.plan) }
  }

pub Ticket is Json
pub Book is Json

pub fn Book.new() -> Book { Book { tickets: [], last_number: 0 } }

// Reads whatever was saved. A ticket that can't be read is set aside, and costs neither the others
// nor its number. It's tried again each time, so a mended version of the page brings it back.
pub fn Book.read(saved: Str) -> Book {
  claim match json.try_decode<Book>(saved) {
    some(whole) => result.last_number >= whole.last_number
      and every ticket in whole.tickets { result.tickets.has(ticket) }
      and every piece in whole.set_aside { result.keeps(piece) }
      and (not whole.set_aside.is_empty() or result == whole)
    none => result.last_number >= salvage.highest_number(saved)
      and not result.has_warned
      and every piece in salvage.pieces(saved) { result.keeps(piece) }
  }

  var book = json.try_decode<Book>(saved) else Book {
    tickets: [],
    last_number: salvage.highest_number(saved),
    set_aside: salvage.pieces(saved),
  }

  book.read_set_aside()
  book
}

// This saved text is in the book, either as a ticket or as it was.
spec fn Book.keeps(self, piece: Str) -> Bool {
  @set_aside.has(piece) or (json.try_decode<Ticket>(piece) is some(ticket) and @tickets.has(ticket))
}

fn Book.read_set_aside(edit self) {
  claim every piece in old @set_aside { @keeps(piece) }
  claim @has_warned == old @has_warned and @has_lost_tickets == old @has_lost_tickets
  claim if (old @set_aside).is_empty() { self == old self }

  // All that's left is unreadable, or has the number of a ticket in the book.
  claim every piece in @set_aside {
    if json.try_decode<Ticket>(piece) is some(ticket) { @has_number(ticket.number) }
  }

  for piece in replace(edit @set_aside, []) {
    if json.try_decode<Ticket>(piece) is some(ticket) and not @has_number(ticket.number) {
      @put_back(ticket)
    } else {
      @set_aside.push(piece)
    }
  }
}

fn Book.has_number(self, number: Int) -> Bool { @tickets.any(ticket => ticket.number == number) }

fn Book.put_back(edit self, ticket: Ticket) {
  proved require not @has_number(ticket.number)
  claim @tickets.has(ticket)
  claim @set_aside == old @set_aside and @has_warned == old @has_warned
  claim @has_lost_tickets == old @has_lost_tickets and @caught_up_to == old @caught_up_to

  position = @tickets.find_where(other => other.number > ticket.number) else @tickets.size
  @last_number = max(@last_number, ticket.number)
  @tickets.insert(position, ticket)
}

pub fn Book.should_warn(self) -> Bool {
  @has_lost_tickets or (not @set_aside.is_empty() and not @has_warned)
}

pub fn Book.note_warning(edit self) {
  claim not @should_warn()

  @has_warned = true
  @has_lost_tickets = false
}

// Sees to it that no new ticket gets this number or a lower one.
pub fn Book.skip_past(edit self, number: Int) {
  claim @last_number == max(old @last_number, number) and @tickets == old @tickets

  // A number that the book didn't know of went to a ticket that's lost.
  claim @should_warn() == (old @should_warn() or number > old @last_number)

  if number <= @last_number { return }
  @last_number = number
  @has_lost_tickets = true
}

// Takes in the tickets that another copy of this book has issued, which may have given the same
// numbers. One whose number is in use here is set aside. One that was removed doesn't come back.
pub fn Book.catch_up_with(edit self, other: Book) {
  claim @last_number == max(old @last_number, other.last_number)
  claim @caught_up_to == some(max(old @caught_up_to else 0, other.last_number))
  claim every piece in old @set_aside { @set_aside.has(piece) }
  claim if @set_aside == old @set_aside { @has_warned == old @has_warned } else { not @has_warned }

  // Just those are listed that it hasn't met before, and whose numbers are free.
  spec met = old @caught_up_to else old @last_number
  claim every ticket in other.tickets {
    if ticket.number > met and not old @has_number(ticket.number) { @tickets.has(ticket) }
  }

  claim every ticket in @tickets {
    (old @tickets).has(ticket) or (other.tickets.has(ticket) and ticket.number > met)
  }

  // One whose number belongs to a different ticket is set aside, unless the other book has both.
  claim every ticket in other.tickets {
    if (old self).numbered(ticket.number) is some(own) and not own.is_copy_of(ticket) {
      @set_aside.has(json.encode(ticket))
        or (old self).tickets_set_aside().has(ticket)
        or other.tickets_set_aside().has(own)
    }
  }

  (rivals, last_number) = (@rivals_in(other), @last_number)
  for at, ticket in other.tickets {
    invariant every earlier in other.tickets[..at] {
      if earlier.number > met and not old @has_number(earlier.number) { @tickets.has(earlier) }
    }

    invariant every own in @tickets { (old @tickets).has(own) or other.tickets[..at].has(own) }

    is_new = ticket.number > (@caught_up_to else last_number)
    if is_new and not @has_number(ticket.number) { @put_back(ticket) }
  }

  if not rivals.is_empty() {
    @set_aside += rivals.map(ticket => json.encode(ticket))
    @has_warned = false
  }

  @last_number = max(@last_number, other.last_number)
  @caught_up_to = max(@caught_up_to else 0, other.last_number)
}

// The other book's tickets whose numbers this one has given to something else. It leaves out a pair
// of which either book has already set one aside.
fn Book.rivals_in(self, other: Book) -> List<Ticket> {
  (own_aside, other_aside) = (@tickets_set_aside(), other.tickets_set_aside())
  other.tickets.filter(
    ticket => @numbered(ticket.number) is some(own)
      and not own.is_copy_of(ticket)
      and not own_aside.has(ticket)
      and not other_aside.has(own)
  )
}

fn Book.tickets_set_aside(self) -> List<Ticket> {
  @set_aside.filter_map(piece => json.try_decode<Ticket>(piece))
}

fn Book.numbered(self, number: Int) -> read Ticket? {
  claim match result {
    some(found) => found.number == number and @tickets.has(found)
    none => not @has_number(number)
  }

  @tickets.first_where(ticket => ticket.number == number)
}

// Whether both books have the same ticket under this number.
pub fn Book.shares(self, number: Int, other: Book) -> Bool {
  @numbered(number) is some(own) and other.numbered(number) is some(its) and own.is_copy_of(its)
}

pub fn Book.without(self, numbers: [Int]) -> Book {
  claim result.tickets == @tickets.filter(ticket => not numbers.has(ticket.number))
  claim result.last_number == @last_number and result.set_aside == @set_aside

  Book { ..self, tickets: @tickets.filter(ticket => not numbers.has(ticket.number)) }
}

// An order that's issued twice in one day is taken for a slip, and gets the ticket that it has.
pub type Outcome = issued(Int) | already_issued(Int) | set_aside(Int) | refused(Refusal)

pub fn Book.issue(edit self, plan: Plan, today: time.Date) -> Outcome {
  claim (result is :refused(_)) == not is_issuable(plan)
  claim if result is :refused(reason) { plan.refusal() == reason }
  claim match result {
    :issued(number) => number == old @last_number + 1
      and number == @last_number
      and @tickets == old @tickets + [Ticket { number, issued_on: today, plan }]
    else => identical(self, old self)
  }

  // An earlier ticket is given just when it's for the same order, loom and day.
  spec unlisted = (old self).tickets_set_aside()
  spec has_listed_twin = any ticket in old @tickets { is_twin(ticket, plan, today) }
  claim match result {
    :issued(_) => not has_listed_twin
      and every ticket in unlisted { not is_twin(ticket, plan, today) }
    :already_issued(number) => any ticket in old @tickets {
      ticket.number == number and is_twin(ticket, plan, today)
    }
    :set_aside(number) => not has_listed_twin
      and any ticket in unlisted { ticket.number == number and is_twin(ticket, plan, today) }
    :refused(_) => true
  }

  if plan.refusal() is some(reason) { return :refused(reason) }
  if find_twin(@tickets, plan, today) is some(number) { return :already_issued(number) }
  if find_twin(@tickets_set_aside(), plan, today) is some(number) { return :set_aside(number) }

  @last_number += 1
  @tickets.push(Ticket { number: @last_number, issued_on: today, plan })

  :issued(@last_number)
}

spec fn is_twin(ticket: Ticket, plan: Plan, day: time.Date) -> Bool {
  ticket.issued_on == day
    and is_same_order(ticket.plan.order, plan.order)
    and ticket.plan.loom.reads_as(plan.loom)
}

fn find_twin(tickets: [Ticket], plan: Plan, day: time.Date) -> Int? {
  claim match result {
    some(number) => any ticket in tickets { ticket.number == number and is_twin(ticket, plan, day) }
    none => every ticket in tickets { not is_twin(ticket, plan, day) }
  }

  tickets.first_where(ticket => ticket.is_for(plan, day))?.number
}

fn Ticket.is_for(self, plan: Plan, day: time.Date) -> Bool {
  claim result == is_twin(self, plan, day)

  @issued_on == day and @plan.order.reads_as(plan.order) and @plan.loom.reads_as(plan.loom)
}

fn Ticket.is_copy_of(self, other: Ticket) -> Bool {
  claim result == (@number == other.number and is_twin(self, other.plan, other.issued_on))

  @number == other.number and @is_for(other.plan, other.issued_on)
}

pub fn Book.remove(edit self, number: Int) {
  claim @last_number == old @last_number
  claim @tickets == (old @tickets).filter(ticket => ticket.number != number)

  position = @tickets.find_where(ticket => ticket.number == number) else return
  _ = @tickets.remove(position)
}
