// Giving an order its ticket.
part of tickets

// An order that's issued twice in one day is taken for a slip, and gets the ticket that it has.
pub type Outcome = issued(Int) | already_issued(Int) | set_aside(Int) | refused(Refusal)

pub fn Book.issue(edit self, plan: Plan, today: time.Date) -> Outcome {
  claim (result is :refused(_)) == not is_issuable(plan)
  claim if result is :refused(reason) { plan.refusal() == reason }
  claim match result {
    :issued(number) => number == old @last_number + 1
      and number == @last_number
      and @tickets == old @tickets + [Ticket { number, issued_on: today, plan }]
    else => identical(self, old self)
  }

  // An earlier ticket is given just when it's for the same order, loom and day.
  spec unlisted = (old self).tickets_set_aside()
  spec has_listed_twin = any ticket in old @tickets { is_twin(ticket, plan, today) }
  claim match result {
    :issued(_) => not has_listed_twin
      and every ticket in unlisted { not is_twin(ticket, plan, today) }
    :already_issued(number) => any ticket in old @tickets {
      ticket.number == number and is_twin(ticket, plan, today)
    }
    :set_aside(number) => not has_listed_twin
      and any ticket in unlisted { ticket.number == number and is_twin(ticket, plan, today) }
    :refused(_) => true
  }

  if plan.refusal() is some(reason) { return :refused(reason) }
  if find_twin(@tickets, plan, today) is some(number) { return :already_issued(number) }
  if find_twin(@tickets_set_aside(), plan, today) is some(number) { return :set_aside(number) }

  @last_number += 1
  @tickets.push(Ticket { number: @last_number, issued_on: today, plan })

  :issued(@last_number)
}

spec fn is_twin(ticket: Ticket, plan: Plan, day: time.Date) -> Bool {
  ticket.issued_on == day
    and is_same_order(ticket.plan.order, plan.order)
    and ticket.plan.loom.reads_as(plan.loom)
}

fn find_twin(tickets: [Ticket], plan: Plan, day: time.Date) -> Int? {
  claim match result {
    some(number) => any ticket in tickets { ticket.number == number and is_twin(ticket, plan, day) }
    none => every ticket in tickets { not is_twin(ticket, plan, day) }
  }

  tickets.first_where(ticket => ticket.is_for(plan, day))?.number
}

fn Ticket.is_for(self, plan: Plan, day: time.Date) -> Bool {
  claim result == is_twin(self, plan, day)

  @issued_on == day and @plan.order.reads_as(plan.order) and @plan.loom.reads_as(plan.loom)
}
