// The book of tickets, which is kept in the browser, and the ticket that's open.
import locale
import storage
import widgets/toasts
import ../rules/plan { Plan }
import ../rules/tickets { Book }

live book = storage.slot("tickets", Book())

pub live tickets = @book.value.tickets

var open_number: Int? = none
pub live open_ticket = @tickets.first_where(ticket => some(ticket.number) == @open_number)

pub fn issue(plan: Plan) {
  today = locale.local_date(Clock.now()) else panic("the clock is outside the calendar")
  match @book.change(it => it.issue(plan, today)) {
    :issued(number) => open(number)
    :already_issued(number) => {
      open(number)
      toasts.show("This order already got ticket {number} today.")
    }
    :refused => toasts.show("This order doesn't fit the loom.", kind: :error)
  }
}

pub fn open(number: Int) { @open_number = number }

pub fn close() { @open_number = none }
