// Whether to warn that tickets have been lost or set aside.
part of tickets

// `highest` is the highest number that's known to have been given. If the book doesn't reach it,
// a ticket is lost, though the book itself learns that only from `skip_past`.
pub fn Book.should_warn(self, highest: Int) -> Bool { @holds_warning() or highest > @last_number }

// The book knows of something that nobody has dismissed.
fn Book.holds_warning(self) -> Bool {
  @is_loss_undismissed or (not @set_aside.is_empty() and not @is_set_aside_dismissed)
}

pub fn Book.dismiss_warning(edit self) {
  claim not @holds_warning()

  @is_set_aside_dismissed = true
  @is_loss_undismissed = false
}

// Sees to it that no new ticket gets this number or a lower one.
pub fn Book.skip_past(edit self, number: Int) {
  claim @last_number == max(old @last_number, number) and @tickets == old @tickets

  // A number that the book didn't know of went to a ticket that's lost.
  claim @holds_warning() == (old @holds_warning() or number > old @last_number)

  // So the warning neither comes nor goes as the book learns of it.
  claim @should_warn(number) == old @should_warn(number)

  if number <= @last_number { return }
  @last_number = number
  @is_loss_undismissed = true
}
