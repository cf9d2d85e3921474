// The tickets that have been issued. Each keeps its own copy of the plan, so later changes to
// the form can't reach it.
import json { Json }
import time
import ./plan { Plan, is_within_loom }

pub type Ticket {
  pub readonly number: Int,
  pub readonly issued_on: time.Date,
  pub readonly plan: Plan,
} where plan.fits()

// No ticket asks more of its loom than the loom can take.
pub proof fn can_be_woven(ticket: Ticket) { claim is_within_loom(ticket.plan) }

pub type Book { pub readonly tickets: List<Ticket>, pub readonly last_number: Int }
  // Numbers only go up, so no two tickets share one, even after some have been removed.
  // allow(slow-guard): a browser's storage holds only a few thousand tickets.
  claim every later in 0..@tickets.size {
    every earlier in 0..later { @tickets[earlier].number < @tickets[later].number }
  }
  claim every ticket in @tickets { ticket.number <= @last_number }
  claim every method { @last_number >= old @last_number }
  // Nothing changes a ticket, and only `remove` takes one away.
  claim every method except [remove] {
    every ticket in old @tickets { @tickets.has(ticket) }
  }

pub Ticket is Json
pub Book is Json

pub fn Book.new() -> Book { Book { tickets: [], last_number: 0 } }

// An order that's issued twice in one day is taken for a slip, and gets the ticket that it has.
pub type Outcome = issued(Int) | already_issued(Int) | refused

pub fn Book.issue(edit self, plan: Plan, today: time.Date) -> Outcome {
  claim (result == :refused) == not plan.fits()
  claim match result {
    :issued(number) => number == old @last_number + 1
      and number == @last_number
      and @tickets == old @tickets + [Ticket { number, issued_on: today, plan }]
    else => identical(self, old self)
  }

  // An earlier ticket is given just when it's for the same order, loom and day.
  spec twins = (old @tickets).filter(
    ticket => ticket.issued_on == today
      and ticket.plan.order == plan.order
      and ticket.plan.loom == plan.loom
  )
  claim match result {
    :issued(_) => twins.is_empty()
    :already_issued(number) => any ticket in twins { ticket.number == number }
    :refused => true
  }

  if not plan.fits() { return :refused }
  for earlier in @tickets {
    if earlier.is_for(plan) and earlier.issued_on == today {
      return :already_issued(earlier.number)
    }
  }

  @last_number += 1
  @tickets.push(Ticket { number: @last_number, issued_on: today, plan })

  :issued(@last_number)
}

fn Ticket.is_for(self, plan: Plan) -> Bool { @plan.order == plan.order and @plan.loom == plan.loom }

pub fn Book.remove(edit self, number: Int) {
  claim @last_number == old @last_number
  claim @tickets == (old @tickets).filter(ticket => ticket.number != number)

  position = @tickets.find_where(ticket => ticket.number == number) else return
  _ = @tickets.remove(position)
}
