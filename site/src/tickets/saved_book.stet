// This release's book of tickets, which is kept in the browser. It starts from an earlier
// release's, and takes in whatever that one issues later.
import storage
import time
import ../rules/plan { Plan }
import ../rules/tickets { Book, Outcome }
import ./earlier_book { read_book }

// Only the `:unsent` area outlasts a crash of the browser.
live slot = storage.slot("ticket-book", earlier_book.book, area: :unsent, from_text: read_book)

live book = {
  var whole = @slot.value
  whole.catch_up_with(earlier_book.book)
  whole
}

// A second copy of the book's last number, in case the book is lost.
live highest_seen = storage.slot("highest-ticket", 0, area: :unsent, shows_notice: false)

task note_highest {
  restart on @book.last_number

  number = @book.last_number
  if number > @highest_seen.value { @highest_seen.change(it => it = max(it, number)) }
}

pub live tickets = @book.tickets
pub live has_set_aside = not @book.set_aside.is_empty()
pub live should_warn = @book.should_warn(@highest_seen.value)

// The tickets that were issued when the browser couldn't save. A later save takes them in.
var issued_unsaved = List<Int>()
pub live unsaved_numbers = if @slot.has_failed { @issued_unsaved } else { [] }

// Every change goes through here, so none starts from a book that has forgotten a number.
fn change<R: Owned>(make_change: pure fn(edit Book) -> R) -> R {
  (earlier, highest) = (earlier_book.book, @highest_seen.value)
  outcome = @slot.change(it => {
    it.catch_up_with(earlier)
    it.skip_past(highest)
    make_change(edit it)
  })

  if not @slot.has_failed { @issued_unsaved.clear() }
  outcome
}

pub fn issue(plan: Plan, today: time.Date) -> Outcome {
  outcome = change(it => it.issue(plan, today))
  if outcome is :issued(number) and @slot.has_failed { @issued_unsaved.push(number) }
  outcome
}

pub fn remove(number: Int) {
  is_inherited = @book.shares(number, earlier_book.book)
  change(it => it.remove(number))
  if is_inherited { earlier_book.note_deleted(number) }
}

pub fn dismiss_warning() { change(it => it.dismiss_warning()) }
