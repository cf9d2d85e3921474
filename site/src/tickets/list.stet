import icons { Icon }
import locale
import widgets/dialog
import ../rules/tickets { Ticket }
import ../swatch { RepeatBar }
import ../words
import ./office
import ./saved_book

// The tickets that have been issued, newest first.
pub view TicketList() {
  if office.is_list_open {
    <dialog.Sheet
      side={:right}
      class="ticket-list"
      aria-label="Tickets"
      on.close={office.hide_list()}
    >
      <header>
        <h2>"Tickets"</h2>
        <button class="ghost icon" aria-label="Close the list" on.click={office.hide_list()}>
          <Icon name={icons.x}/>
        </button>
      </header>
      if saved_book.has_set_aside {
        <p class="alert warning">"What couldn't be read isn't listed, but is still saved."</p>
      } else if saved_book.tickets.is_empty() {
        <p class="empty">"None yet. When an order fits its loom, press Issue ticket."</p>
      }
      <ul tabindex="-1">
        for ticket in saved_book.tickets.reversed() key ticket.number { <Stub ticket={ticket}/> }
      </ul>
      <p class="hint">"Tickets are kept in this browser only."</p>
    </dialog.Sheet>
  }
}

view Stub(ticket: Ticket) {
  plan = ticket.plan
  grams = plan.weights().sum(weight => weight.grams())

  <li>
    <button class="plain stub" on.click={office.open(ticket.number)}>
      <RepeatBar colorway={plan.order.colors}/>
      <strong>"No. {ticket.number.zero_pad(4)}, {words.cloth_name(plan.order)}"</strong>
      <span class="hint">
        "{words.cm(plan.finished_width())} × {words.meters(plan.order.length)}, "
        "{words.kg(grams)} of yarn"
      </span>
      <span class="hint">{locale.date(ticket.issued_on)}</span>
    </button>
  </li>
}
