import icons { Icon }
import widgets/menus
import ./desk
import ./samples { Sample }
import ./swatch { RepeatBar }
import ./tickets/office
import ./tickets/saved_book

pub view Masthead() {
  <header class="masthead">
    <h1>"Ordito"</h1>
    <p class="wide-only">"Check a striped cloth against the loom, before any thread is wound."</p>
    <div class="tools">
      <button
        class="ghost icon"
        aria-label="Undo"
        data-tip="Undo"
        disabled={not desk.can_undo}
        on.click={desk.step_back()}
      >
        <Icon name={icons.undo_2}/>
      </button>
      <button
        class="ghost icon"
        aria-label="Redo"
        data-tip="Redo"
        disabled={not desk.can_redo}
        on.click={desk.step_forward()}
      >
        <Icon name={icons.redo_2}/>
      </button>
      <SampleMenu/>
      <button class="ghost open-list" on.click={office.show_list()}>
        "Tickets ({saved_book.tickets.size})"
      </button>
    </div>
  </header>
}

view SampleMenu() {
  <menus.Menu class="ghost">
    view label() { "Samples" }
    for sample in Sample.all {
      order = sample.order()

      <menus.MenuItem class="sample" on.click={desk.start_from(order, sample.loom())}>
        <span aria-hidden="true"><RepeatBar colorway={order.colors}/></span>
        {order.name}
      </menus.MenuItem>
    }
  </menus.Menu>
}
