// The order that's being worked on and the mill's looms, which are kept in the browser.
import json { Json }
import storage
import extra/undo
import ./rules/colorway { Colorway }
import ./rules/loom { Edits, Loom }
import ./rules/order { Order }
import ./rules/plan { Plan }
import ./samples

pub data Desk is Json {
  order: Order,
  looms: List<Loom>,
  chosen_loom: Size,
  // It replaced a desk that couldn't be read, and nobody has dismissed that.
  should_warn: Bool = false,
} where chosen_loom < looms.size

var history = undo.History<Desk>.new(max_steps: 200)

// Only the `:unsent` area outlasts a crash of the browser. Earlier releases kept the desk outside
// it, so this one starts from theirs.
live earlier =
  storage.slot("desk", Desk { order: samples.blazer(), looms: samples.looms(), chosen_loom: 0 })

// Undo would erase another tab's work, so a change from there clears the history.
live saved =
  storage.slot("order-desk", @earlier.value, area: :unsent, on.outside_change: @history.clear())

// A save that fails leaves the damage in storage, but this tab's desk then has the warning.
live is_unreadable = (@saved.is_unreadable and not @saved.has_failed)
  or (@saved.found is none and @earlier.is_unreadable)

pub live order = @saved.value.order
pub live looms = @saved.value.looms
pub live chosen_loom = @saved.value.chosen_loom
pub live plan = Plan(@order, @looms[@chosen_loom])
pub live should_warn = @saved.value.should_warn or @is_unreadable
pub live can_undo = @history.can_undo()
pub live can_redo = @history.can_redo()

// Saving replaces what couldn't be read, so the warning about that is saved along with the desk.
fn save(make_change: pure fn(edit Desk)) {
  // This tab may not have heard of the damage, or of a dismissal.
  @saved.read_again()
  is_due = @should_warn
  @saved.change(desk => {
    make_change(edit desk)
    desk.should_warn = is_due
  })
}

pub fn dismiss_warning() {
  // A slot saves only what has changed, so the warning has to be in it before it can be taken out.
  save(_ => {})
  @saved.change(desk => desk.should_warn = false)
}

fn change(make_change: pure fn(edit Desk)) {
  before = Desk { ..@saved.value, should_warn: @should_warn }
  save(make_change)
  if @saved.value != before { @history.record(before) }
}

pub fn step_back() {
  var desk = copy @saved.value
  if @history.undo(edit desk) { save(it => it = copy desk) }
}

pub fn step_forward() {
  var desk = copy @saved.value
  if @history.redo(edit desk) { save(it => it = copy desk) }
}

pub fn change_order(make_change: pure fn(edit Order)) {
  change(desk => make_change(edit desk.order))
}

pub fn change_colors(make_change: pure fn(edit Colorway)) {
  change(desk => make_change(edit desk.order.colors))
}

pub fn choose_loom(position: Size) {
  change(desk => if position < desk.looms.size { desk.chosen_loom = position })
}

pub fn edit_loom(position: Size, edits: Edits) {
  change(desk => if position < desk.looms.size {
    desk.looms[position] = desk.looms[position].with_edits(edits)
  })
}

// Replaces the whole order, and moves to its loom if that can be found.
pub fn start_from(model: Order, its_loom: Loom) {
  change(desk => {
    desk.order = model
    desk.chosen_loom = loom.find(desk.looms, its_loom) else desk.chosen_loom
  })
}
