import icons { Icon }
import locale
import widgets/dialog
import ../findings
import ../report/frames { FrameLoads }
import ../report/shapes
import ../report/yarn_table { YarnTable }
import ../rules/plan { Plan }
import ../rules/tickets { Ticket }
import ../rules/weaves
import ../rules/winding
import ../swatch { RepeatBar, Swatch }
import ../words
import ./office
import ./saved_book

// A click outside leaves it open, or a double click on Issue ticket would close it at once.
pub view TicketDialog() {
  if office.open_ticket is some(ticket) {
    <dialog.AlertDialog
      aria-label="Ticket {ticket.number}"
      class="ticket"
      on.close={office.close()}
    >
      <div class="actions">
        <button
          type="button"
          class="ghost icon delete"
          aria-label="Delete"
          data-tip="Delete"
          on.click={office.delete(ticket.number)}
        >
          <Icon name={icons.trash_2}/>
        </button>
        <button type="button" on.click={office.reuse(ticket)}>"Copy to the form"</button>
        <button type="button" class="primary" on.click={Window.print()}>
          <Icon name={icons.printer}/>"Print"
        </button>
        <button
          type="button"
          class="ghost icon"
          aria-label="Close"
          autofocus
          on.click={office.close()}
        >
          <Icon name={icons.x}/>
        </button>
      </div>
      <Paper ticket={ticket}/>
    </dialog.AlertDialog>
  }
}

// The sheet that goes to the yarn store and the warping room.
view Paper(ticket: Ticket) {
  plan = ticket.plan

  <article>
    <header>
      <div>
        <p class="caption">"Weaving ticket"</p>
        <h2>{words.cloth_name(plan.order)}</h2>
        <p class="issued">"{words.loom_name(plan.loom)}, issued {locale.date(ticket.issued_on)}"</p>
      </div>
      <p class="stamp">"No. {ticket.number.zero_pad(4)}"</p>
    </header>
    if saved_book.unsaved_numbers.has(ticket.number) {
      <p class="alert warning unsaved">
        "This browser couldn't save this ticket, so its number may be given to another."
      </p>
    }
    if findings.no_cloth(plan) is some((headline, why)) {
      <p class="alert warning threading-warning">"{headline} {why}"</p>
    }
    if findings.unsuited(plan) is some(warning) {
      <p class="alert warning threading-warning">{warning}</p>
    }
    <RepeatBar colorway={plan.order.colors}/>
    <Particulars plan={plan}/>
    <div><h3 class="caption">"Yarn by color"</h3><YarnTable plan={plan}/></div>
    <div><h3 class="caption">"Winding, from left to right"</h3><Winding plan={plan}/></div>
    <div class="halves">
      <div><h3 class="caption">"Ends by frame"</h3><FrameLoads plan={plan}/></div>
      <div class="notes"><h3 class="caption">"Drawing in"</h3><Notes plan={plan}/></div>
    </div>
  </article>
}

view Particulars(plan: Plan) {
  order = plan.order
  ends = words.unbroken("{words.short(order.ends_per_cm)} ends")
  picks = words.unbroken("{words.short(order.picks_per_cm)} picks")
  across = "{words.short(order.width_shrinkage)}% in width"
  along = "{words.short(order.length_shrinkage)}% in length"

  <dl class="particulars">
    <div>
      <dt>"Finished"</dt>
      <dd>"{words.cm(plan.finished_width())} × {words.meters(order.length)}"</dd>
    </div>
    <div>
      <dt>"On the loom"</dt>
      <dd>"{words.cm(plan.width_on_loom())} × {words.meters(plan.woven_length())}"</dd>
    </div>
    <div>
      <dt>"Warp"</dt>
      <dd>"{words.ends(plan.warp.ends())} × {words.meters(plan.warp_length())}"</dd>
    </div>
    <div>
      <dt>"Per cm on the loom"</dt>
      <dd>"{ends}, {picks}"</dd>
    </div>
    <div><dt>"Shrinkage"</dt><dd>"{across}, {along}"</dd></div>
    <div><dt>"Weave"</dt><dd>{order.weave.label}</dd></div>
  </dl>
}

view Winding(plan: Plan) {
  colors = plan.order.colors
  names = words.yarn_names(colors)

  <dl class="winding">
    for i, stretch in winding.stretches(plan) key i {
      <dt>
        if stretch.times > 1 { "{stretch.label} × {stretch.times}" } else { {stretch.label} }
      </dt>
      <dd>
        for run in shapes.runs(stretch.yarns) key run.from {
          <span class="bundle">
            <Swatch color={colors.yarns[run.value].color}/>
            "{run.to - run.from} {names[run.value]}"
          </span>
        }
      </dd>
    }
  </dl>
  if findings.borders(plan) is some(sizes) { <p class="borders"><b>"Borders: "</b> {sizes}</p> }
}

view Notes(plan: Plan) {
  <p><b>"Threading: "</b> {weaves.threading_text(plan.order.threading)}</p>
  if plan.order.colors.borders is not none {
    start = words.unbroken("end {winding.threading_start(plan)}")

    <p><b>"Start: "</b> "After the left selvedge, start at {start} of the threading."</p>
  }
  <p><b>"Weave: "</b> {findings.weave(plan)}</p>
  <p><b>"Stripes: "</b> {findings.stripes(plan)}</p>
  if plan.order.colors.is_symmetrical { <p><b>"Symmetry: "</b> {findings.symmetry(plan)}</p> }
}
