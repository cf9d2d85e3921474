// Undo and Redo by the keys. The browser's own are never let through, since they rewrite whichever
// field was last typed in, and know nothing of what the page has put there since.
import browser
import widgets/shortcuts
import ./desk

// A field's text before and after some typing that isn't entered yet.
data Typing { field: HTMLInputElement, before: Text, after: Text }

// There can be several, since an entry that's marked in red stays when the focus leaves it.
var typings = List<Typing>()

// What Redo would put back in its field.
var taken_back: Typing? = none

// If the browser undoes something without asking first, this has the order's form drawn afresh.
pub var form_key = 0

pub fn press(event: KeyEvent) {
  match shortcuts.keys_of(event) {
    some("mod+z") => if not undo_typing() and not is_dialog_open() { desk.step_back() }
    some("mod+shift+z") => if not redo_typing() and not is_dialog_open() { desk.step_forward() }
    else => return
  }

  event.prevent_default()
}

// The order's form calls this when a field is entered. A loom's typing lasts until it's saved.
pub fn note_entry() { @typings.retain(typing => not typing.field.validity.valid) }

fn is_dialog_open() -> Bool { not Window.find("dialog[open]", "").is_empty() }

fn focused_field() -> HTMLInputElement? { document.active_element?.as<HTMLInputElement>() }

// It's none once the page has put other text in the field.
fn typing_in(field: HTMLInputElement) -> Typing? {
  @typings.first_where(
    it => it.field == field and field.value == it.after and it.after != it.before
  )
}

fn forget(field: HTMLInputElement) {
  @typings.retain(typing => typing.field != field and typing.field.is_connected)
}

// This and the next return false if the key isn't for the field that has the focus.
fn undo_typing() -> Bool {
  field = focused_field() else return false
  typing = typing_in(field) else return false
  forget(field)
  retype(field, typing.before)
  @taken_back = typing

  // Only leaving a field clears its red mark, and lets in a value that another tab has given it.
  field.blur()
  field.focus()
  true
}

fn redo_typing() -> Bool {
  field = focused_field() else return false
  if typing_in(field) is not none { return true }
  typing = @taken_back else return false
  if typing.field != field { return false }
  forget(field)
  @typings.push(Typing { ..typing, before: field.value })
  retype(field, typing.after)
  @taken_back = none
  true
}

// Text that's assigned to a field is never entered, so the form would show what the order lacks.
fn retype(field: HTMLInputElement, text: Str) {
  field.select()
  _ = document.exec_command(:insert_text, text)
}

task forget_taken_back {
  restart on desk.order

  @taken_back = none
}

// Follows the typing in every field for as long as this element is drawn.
pub fn listen() {
  document.on_beforeinput(event => before_input(event))
  document.on_input(event => if event.as<InputEvent>() is some(input) { after_input(input) })
}

fn before_input(event: InputEvent) {
  // The browser's menu can take back typing, and does nothing else.
  if is_from_history(event) {
    event.prevent_default()
    _ = if event.input_type == "historyUndo" { undo_typing() } else { redo_typing() }
  } else if event.target?.as<HTMLInputElement>() is some(field) and typing_in(field) is none {
    forget(field)
    @typings.push(Typing { field, before: field.value, after: field.value })
    @taken_back = none
  }
}

fn after_input(event: InputEvent) {
  field = event.target?.as<HTMLInputElement>() else return
  if is_from_history(event) { @form_key += 1 }
  for edit typing in @typings {
    if typing.field == field { typing.after = field.value }
  }
}

fn is_from_history(event: InputEvent) -> Bool { event.input_type.starts_with("history") }
