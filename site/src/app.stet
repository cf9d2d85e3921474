// A mill's order form, which checks a striped cloth against a loom before any thread is wound.
import storage
import widgets/dialog
import widgets/toasts
import widgets/tooltips
import ./desk
import ./form/borders { BorderFields }
import ./form/entries
import ./form/looms { LoomDialog }
import ./form/size { SizeFields }
import ./form/stripes { StripeFields }
import ./form/weave { WeaveSection }
import ./form/yarns { YarnFields }
import ./masthead { Masthead }
import ./report/edges { Edges }
import ./report/fit { Fit }
import ./report/overview { Overview }
import ./report/widths { Widths }
import ./report/workings { Workings }
import ./report/yarn_table { YarnTable }
import ./rules/plan { Plan }
import ./rules/tickets { Book }
import ./tickets/earlier_book
import ./tickets/list { TicketList }
import ./tickets/office
import ./tickets/saved_book
import ./tickets/ticket { TicketDialog }
import ./undoing
import ./verdict { Verdict }
import ./warnings { Warnings }

// Whichever handler does it, a ticket is removed only after a yes to a question about its number.
claim before Book.remove(_, number) { office.confirm_delete(number) returned true }
claim before earlier_book.note_deleted(number) { office.confirm_delete(number) returned true }

// Nor does a handler go around that, by making another book or by saving in some other way.
claim never uses Book.new except [earlier_book.slot]
claim never uses Book.read except [earlier_book.slot, saved_book.slot]
claim never uses Book.without except [earlier_book.without_deleted]

claim never uses Storage.set except [
  storage.slot,
  saved_book.change,
  earlier_book.note_deleted,
  saved_book.note_highest,
  desk.save,
  desk.dismiss_warning,
]

view Page() {
  <div class="page" on.mount={undoing.listen()} on.keydown={undoing.press(event)}>
    <div><Masthead/><Warnings/></div>
    <main class="workbench">
      <OrderForm key={undoing.form_key}/>
      <Report plan={desk.plan}/>
      <Verdict plan={desk.plan}/>
    </main>
    <LoomDialog/>
    <TicketList/>
    <TicketDialog/>
    <dialog.ConfirmDialog/>
    <toasts.ToastList/>
    <tooltips.Tooltips/>
  </div>
}

view OrderForm() {
  <form
    id="order"
    class="order"
    aria-label="Order"
    on.change={
      entries.check()
      undoing.note_entry()
    }
    on.submit={office.issue(desk.plan)}
  >
    // Enter goes to a form's first button. With this one disabled, it can't issue a ticket.
    <button disabled hidden>"Check"</button>
    <SizeFields/>
    <StripeFields/>
    <BorderFields/>
    <YarnFields/>
    <WeaveSection/>
  </form>
}

view Report(plan: Plan) {
  <div class="report">
    <section class="sheet lead" aria-label="The cloth on the loom">
      <Overview plan={plan}/>
      <Workings plan={plan}/>
    </section>
    <Widths plan={plan}/>
    if plan.warp.inner_ends() > 0 or plan.order.colors.mark is not none { <Edges plan={plan}/> }
    <Fit plan={plan}/>
    <section class="sheet">
      <h2>"Yarn by color"</h2>
      <YarnTable plan={plan}/>
    </section>
  </div>
}
