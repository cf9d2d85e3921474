// Taking in the tickets of an earlier release, which keeps a book of its own.
part of tickets

// Takes in the tickets that another copy of this book has issued, which may have given the same
// numbers. One whose number is in use here is set aside. One that was removed doesn't come back.
pub fn Book.catch_up_with(edit self, other: Book) {
  claim @last_number == max(old @last_number, other.last_number)
  claim @caught_up_to == some(max(old @caught_up_to else 0, other.last_number))
  claim every piece in old @set_aside { @set_aside.has(piece) }
  claim if @set_aside == old @set_aside {
    @is_set_aside_dismissed == old @is_set_aside_dismissed
  } else {
    not @is_set_aside_dismissed
  }

  // Just those are listed that it hasn't met before, and whose numbers are free.
  spec met = old @caught_up_to else old @last_number
  claim every ticket in other.tickets {
    if ticket.number > met and not old @has_number(ticket.number) { @tickets.has(ticket) }
  }

  claim every ticket in @tickets {
    (old @tickets).has(ticket) or (other.tickets.has(ticket) and ticket.number > met)
  }

  // One whose number belongs to a different ticket is set aside, unless the other book has both.
  claim every ticket in other.tickets {
    if (old self).numbered(ticket.number) is some(own) and not own.is_copy_of(ticket) {
      @set_aside.has(json.encode(ticket))
        or (old self).tickets_set_aside().has(ticket)
        or other.tickets_set_aside().has(own)
    }
  }

  (rivals, last_number) = (@rivals_in(other), @last_number)
  for at, ticket in other.tickets {
    invariant every earlier in other.tickets[..at] {
      if earlier.number > met and not old @has_number(earlier.number) { @tickets.has(earlier) }
    }

    invariant every own in @tickets { (old @tickets).has(own) or other.tickets[..at].has(own) }

    is_new = ticket.number > (@caught_up_to else last_number)
    if is_new and not @has_number(ticket.number) { @put_back(ticket) }
  }

  if not rivals.is_empty() {
    @set_aside += rivals.map(ticket => json.encode(ticket))
    @is_set_aside_dismissed = false
  }

  @last_number = max(@last_number, other.last_number)
  @caught_up_to = max(@caught_up_to else 0, other.last_number)
}

// The other book's tickets whose numbers this one has given to something else. It leaves out a pair
// of which either book has already set one aside.
fn Book.rivals_in(self, other: Book) -> List<Ticket> {
  (own_aside, other_aside) = (@tickets_set_aside(), other.tickets_set_aside())
  other.tickets.filter(
    ticket => @numbered(ticket.number) is some(own)
      and not own.is_copy_of(ticket)
      and not own_aside.has(ticket)
      and not other_aside.has(own)
  )
}

// Whether both books have the same ticket under this number.
pub fn Book.shares(self, number: Int, other: Book) -> Bool {
  @numbered(number) is some(own) and other.numbered(number) is some(its) and own.is_copy_of(its)
}

pub fn Book.without(self, numbers: [Int]) -> Book {
  claim result.tickets == @tickets.filter(ticket => not numbers.has(ticket.number))
  claim result.last_number == @last_number and result.set_aside == @set_aside

  Book { ..self, tickets: @tickets.filter(ticket => not numbers.has(ticket.number)) }
}

fn Ticket.is_copy_of(self, other: Ticket) -> Bool {
  claim result == (@number == other.number and is_twin(self, other.plan, other.issued_on))

  @number == other.number and @is_for(other.plan, other.issued_on)
}
