// What she has typed in a field, and hasn't yet entered. To tell that from what she has, a field
// that shows one of the gallery's values also gives it as `data-entered`.
import browser

// The field with the focus, if it holds any such typing.
pub fn unentered_field() -> HTMLInputElement? {
  field = try focused_field()
  if field.value != entered(field) { field } else { none }
}

// This can't change a field that's tied to a var, which has to hear Ctrl+Z itself.
pub fn take_back(field: HTMLInputElement) { field.value = entered(field) }

// Until a field loses the focus, the browser compares it with what it held before she began to
// type. If Undo changed it meanwhile, entering that earlier value would count as no change.
pub fn start_afresh() {
  field = focused_field() else return
  field.blur()
  field.focus(prevent_scroll: true)
}

// A slider acts before it takes the focus, and under a finger it never takes it. So it calls this
// when it's pressed.
pub fn leave_field() {
  if unentered_field() is some(field) { field.blur() }
}

// A number that's entered as 1,200 would stay that way in its field, and pass for new typing.
pub fn respell(change: EventHandle, text: Str) {
  field = browser.event_of(change)?.target?.as<HTMLInputElement>() else return
  field.value = text
}

fn focused_field() -> HTMLInputElement? {
  field = try document.active_element?.as<HTMLInputElement>()
  if field.type == "text" { field } else { none }
}

fn entered(field: HTMLInputElement) -> Text { field.get_attribute("data-entered") else "" }
