// Whether to warn that tickets have been lost or set aside.
part of tickets

pub fn Book.should_warn(self) -> Bool {
  @has_lost_tickets or (not @set_aside.is_empty() and not @has_warned)
}

pub fn Book.note_warning(edit self) {
  claim not @should_warn()

  @has_warned = true
  @has_lost_tickets = false
}

// Sees to it that no new ticket gets this number or a lower one.
pub fn Book.skip_past(edit self, number: Int) {
  claim @last_number == max(old @last_number, number) and @tickets == old @tickets

  // A number that the book didn't know of went to a ticket that's lost.
  claim @should_warn() == (old @should_warn() or number > old @last_number)

  if number <= @last_number { return }
  @last_number = number
  @has_lost_tickets = true
}
