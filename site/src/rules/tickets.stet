// The tickets that have been issued. Each keeps its own copy of the plan, so later changes to
// the form can't reach it.
import json { Json }
import time
import ./choices { is_laid_out }
import ./order { is_same_order }
import ./plan { Plan, Refusal, is_issuable, is_within_loom }
import ./salvage

part tickets/issuing, tickets/damage, tickets/rollbacks, tickets/warning

pub type Ticket {
  pub readonly number: Int,
  pub readonly issued_on: time.Date,
  pub readonly plan: Plan,
} where plan.fits()

// No ticket asks more of its loom than the loom can take.
pub proof fn can_be_woven(ticket: Ticket) { claim is_within_loom(ticket.plan) }

// With borders on, a ticket's threads are a selvedge, a border of at least the least, one or more
// whole stripe repeats, another such border and a selvedge.
pub proof fn has_whole_stripes_and_borders(ticket: Ticket) {
  spec order = ticket.plan.order
  spec yarns = ticket.plan.warp.yarns
  spec edge = order.selvedge_ends
  spec repeat = order.colors.repeat()
  spec from = edge + ticket.plan.warp.borders.left
  spec to = yarns.size - edge - ticket.plan.warp.borders.right
  claim if order.colors.borders is some(plain) and is_laid_out(ticket.plan) {
    edge + plain.least <= from < to <= yarns.size - edge - plain.least
      and (to - from) % repeat.size == 0
      and (every i in 0..to - from { yarns[from + i] == repeat[i % repeat.size] })
      and (every i in edge..from { yarns[i] == plain.yarn })
      and (every i in to..yarns.size - edge { yarns[i] == plain.yarn })
  }
}

pub type Book {
  pub readonly tickets: List<Ticket>,
  pub readonly last_number: Int,

  // What was saved and isn't listed, as text. Either it can't be read, or it's a ticket whose
  // number another has taken.
  pub readonly set_aside: List<Text> = [],

  // What the book remembers of its warning, for tickets/warning.stet. It takes two fields, since
  // the releases that don't know the second still read the first.
  is_set_aside_dismissed: Bool = false,
  is_loss_undismissed: Bool = false,

  // The last number of the other copy, when this one last caught up with it. An earlier release
  // drops this as it saves, and the book's own last number then has to do.
  caught_up_to: Int? = none,
}
  // Numbers only go up, so no two tickets share one, even after some have been removed.
  // allow(slow-guard): a browser's storage holds only a few thousand tickets.
  claim every later in 0..@tickets.size {
    every earlier in 0..later { @tickets[earlier].number < @tickets[later].number }
  }
  claim every ticket in @tickets { ticket.number <= @last_number }
  claim every method { @last_number >= old @last_number }
  claim every method except [read_set_aside, catch_up_with] { @set_aside == old @set_aside }
  // A warning stays until it's dismissed, or what was set aside is back.
  claim every method except [dismiss_warning, read_set_aside] {
    if old @holds_warning() { @holds_warning() }
  }
  // Nothing changes a ticket, and only `remove` takes one away.
  claim every method except [remove] {
    every ticket in old @tickets { @tickets.has(ticket) }
  }
  // Every new ticket fits its loom, weaves a cloth and isn't turned inside out. These three methods
  // only take in tickets that were issued before.
  claim every method except [read_set_aside, put_back, catch_up_with] {
    every ticket in @tickets { (old @tickets).has(ticket) or is_issuable(ticket.plan) }
  }

pub Ticket is Json

// These are the names that every release saves them under.
pub Book is Json {
  is_set_aside_dismissed as "has_warned"
  is_loss_undismissed as "has_lost_tickets"
}

pub fn Book.new() -> Book { Book { tickets: [], last_number: 0 } }

pub fn Book.remove(edit self, number: Int) {
  claim @last_number == old @last_number
  claim @tickets == (old @tickets).filter(ticket => ticket.number != number)

  position = @tickets.find_where(ticket => ticket.number == number) else return
  _ = @tickets.remove(position)
}

fn Book.has_number(self, number: Int) -> Bool { @tickets.any(ticket => ticket.number == number) }

fn Book.numbered(self, number: Int) -> read Ticket? {
  claim match result {
    some(found) => found.number == number and @tickets.has(found)
    none => not @has_number(number)
  }

  @tickets.first_where(ticket => ticket.number == number)
}

fn Book.tickets_set_aside(self) -> List<Ticket> {
  @set_aside.filter_map(piece => json.try_decode<Ticket>(piece))
}

// Lists a ticket that was issued before, in its place by number.
fn Book.put_back(edit self, ticket: Ticket) {
  proved require not @has_number(ticket.number)
  claim @tickets.has(ticket)
  claim @set_aside == old @set_aside and @is_set_aside_dismissed == old @is_set_aside_dismissed
  claim @is_loss_undismissed == old @is_loss_undismissed and @caught_up_to == old @caught_up_to

  position = @tickets.find_where(other => other.number > ticket.number) else @tickets.size
  @last_number = max(@last_number, ticket.number)
  @tickets.insert(position, ticket)
}
