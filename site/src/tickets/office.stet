// What a person does with tickets, and the dialogs and notices that go with that.
import locale
import widgets/dialog
import widgets/toasts
import ../desk
import ../findings
import ../rules/loom
import ../rules/plan { Plan }
import ../rules/tickets { Ticket }
import ../words
import ./saved_book

pub var is_list_open = false

var open_number: Int? = none
pub live open_ticket = saved_book.tickets.first_where(ticket => some(ticket.number) == @open_number)

pub fn issue(plan: Plan) {
  today = locale.local_date(Clock.now()) else panic("the clock is outside the calendar")
  match saved_book.issue(plan, today) {
    :issued(number) => open(number)
    :already_issued(number) => {
      open(number)
      toasts.show("This order already got ticket {number} today.")
    }
    :set_aside(number) => toasts.show(
      "This order already got ticket {number} today, which is set aside since its number is taken."
    )
    :refused(reason) => toasts.show(findings.refusal(plan, reason).0, kind: :error)
  }
}

pub fn open(number: Int) { @open_number = number }

pub fn close() { @open_number = none }

pub fn show_list() { @is_list_open = true }

pub fn hide_list() { @is_list_open = false }

// Puts a ticket's order back in the form. The ticket itself stays as it is.
pub fn reuse(ticket: Ticket) {
  desk.start_from(ticket.plan.order, ticket.plan.loom)
  close()
  hide_list()
  caution = if loom.find(desk.looms, ticket.plan.loom) is none {
    " It was for {words.loom_name(ticket.plan.loom)}, which wasn't found, so check the loom."
  } else {
    ""
  }

  toasts.show("The form now has the order from ticket {ticket.number}.{caution}")
}

pub action delete(number: Int) {
  skip if running

  if not await confirm_delete(number) { return }
  saved_book.remove(number)
  close()
}

fn confirm_delete(number: Int) -> Bool {
  claim if succeeds and result {
    dialog.confirm(title: "Delete ticket {number}?") returned true
  }

  await dialog.confirm(
    "Delete ticket {number}?",
    detail: "This can't be undone, and its number won't be used again.",
    accept: "Delete ticket",
    is_destructive: true,
  )
}
