// The book of tickets, which is kept in the browser, and the ticket that's open.
import json { Json }
import locale
import storage
import widgets/dialog
import widgets/toasts
import ../desk
import ../findings
import ../rules/loom
import ../rules/plan { Plan }
import ../rules/tickets { Book, Ticket }
import ../words

data Deleted is Json { numbers: List<Int> = [] }

// The numbers of an earlier release's tickets that have been deleted, since its book is never
// changed. They're kept apart from this one, so that they stay deleted if it's lost.
live deleted = storage.slot("deleted-tickets", Deleted {}, area: :unsent, shows_notice: false)

// Only the `:unsent` area outlasts a crash of the browser. Earlier releases kept the book outside
// it, so this one starts from theirs, and takes in whatever they issue after a rollback.
live earlier = storage.slot("tickets", Book(), from_text: read_book)
live inherited = @earlier.value.without(@deleted.value.numbers)
live saved = storage.slot("ticket-book", @inherited, area: :unsent, from_text: read_book)

live book = {
  var whole = @saved.value
  whole.catch_up_with(@inherited)
  whole
}

// This is for the slots alone, as app.stet claims.
fn read_book(saved: Str) -> Book? { Book.read(saved) }

// A second copy of the book's last number, in case the book is lost.
live highest_seen = storage.slot("highest-ticket", 0, area: :unsent, shows_notice: false)

task note_highest {
  restart on @book.last_number

  number = @book.last_number
  if number > @highest_seen.value { @highest_seen.change(it => it = max(it, number)) }
}

pub live tickets = @book.tickets
pub live has_set_aside = not @book.set_aside.is_empty()

pub live should_warn = @book.should_warn(@highest_seen.value)

pub var is_list_open = false

var open_number: Int? = none
pub live open_ticket = @tickets.first_where(ticket => some(ticket.number) == @open_number)

// The tickets that were issued when the browser couldn't save. A later save takes them in.
var issued_unsaved = List<Int>()
pub live unsaved_numbers = if @saved.has_failed { @issued_unsaved } else { [] }

// Every change goes through here, so none starts from a book that has forgotten a number.
fn change_book<R: Owned>(make_change: pure fn(edit Book) -> R) -> R {
  (earlier_book, highest) = (@inherited, @highest_seen.value)
  outcome = @saved.change(it => {
    it.catch_up_with(earlier_book)
    it.skip_past(highest)
    make_change(edit it)
  })

  if not @saved.has_failed { @issued_unsaved.clear() }
  outcome
}

pub fn issue(plan: Plan) {
  today = locale.local_date(Clock.now()) else panic("the clock is outside the calendar")
  match change_book(it => it.issue(plan, today)) {
    :issued(number) => {
      if @saved.has_failed { @issued_unsaved.push(number) }
      open(number)
    }
    :already_issued(number) => {
      open(number)
      toasts.show("This order already got ticket {number} today.")
    }
    :set_aside(number) => toasts.show(
      "This order already got ticket {number} today, which is set aside since its number is taken."
    )
    :refused(reason) => toasts.show(findings.refusal(plan, reason).0, kind: :error)
  }
}

pub fn dismiss_warning() { change_book(it => it.dismiss_warning()) }

pub fn open(number: Int) { @open_number = number }

pub fn close() { @open_number = none }

pub fn show_list() { @is_list_open = true }

pub fn hide_list() { @is_list_open = false }

// Puts a ticket's order back in the form. The ticket itself stays as it is.
pub fn reuse(ticket: Ticket) {
  desk.start_from(ticket.plan.order, ticket.plan.loom)
  close()
  hide_list()
  caution = if loom.find(desk.looms, ticket.plan.loom) is none {
    " It was for {words.loom_name(ticket.plan.loom)}, which wasn't found, so check the loom."
  } else {
    ""
  }

  toasts.show("The form now has the order from ticket {ticket.number}.{caution}")
}

pub action delete(number: Int) {
  skip if running

  if not await confirm_delete(number) { return }
  is_inherited = @book.shares(number, @inherited)
  change_book(it => it.remove(number))
  if is_inherited { note_deleted(number) }
  close()
}

fn note_deleted(number: Int) { @deleted.change(it => it.numbers.push(number)) }

fn confirm_delete(number: Int) -> Bool {
  claim if succeeds and result {
    dialog.confirm(title: "Delete ticket {number}?") returned true
  }

  await dialog.confirm(
    "Delete ticket {number}?",
    detail: "This can't be undone, and its number won't be used again.",
    accept: "Delete ticket",
    is_destructive: true,
  )
}
