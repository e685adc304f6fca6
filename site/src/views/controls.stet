// The page's text fields and sliders. Use these in place of a bare <input>, since they look after
// what she has typed and not yet entered: Ctrl+Z takes it back, and pressing a slider enters it.
import browser
import ../commands

// Shows one of the gallery's values as text. After `on.enter`, it shows `entered` again, whether or
// not that has changed.
pub view TextField(entered: Str, on.enter: Text, ...input) {
  <Field entered={entered} value={entered} on.change={on.enter(value)} .../>
}

// The same for a whole number. Text that isn't one never reaches `on.enter`.
pub view NumberField(entered: Int, on.enter: Int, ...input) {
  <Field
    entered="{entered}"
    inputmode="numeric"
    value={entered}
    on.change={
      respell(event.handle, value)
      on.enter(value)
    }
    ...
  />
}

// Holds text for its form to submit, so all that's in it is unentered. `on.revise` hears each
// change that she makes to it.
pub view DraftField(edit draft: Text, on.revise, ...input) {
  <Field
    entered=""
    value={edit @draft}
    on.input={on.revise()}
    on.take_back={
      @draft = ""
      on.revise()
    }
    ...
  />
}

// A slider acts before it takes the focus, and under a finger it never takes it. So it can't wait
// for the browser to enter her typing.
pub view Slider(...input) {<input type="range" on.pointerdown={enter_typing()} .../>}

// Whatever it holds, other than `entered`, is typing that she hasn't entered.
view Field(entered: Str, on.take_back, ...input) {
  fn press(key: KeyEvent) {
    field = focused_field() else return
    chosen = commands.undo_action(key) else return
    key.stop_propagation()
    if not has_typing(field) {
      refocus(field)
      commands.run(chosen)
    } else if chosen == :undo {
      field.value = entered
      on.take_back()
    }
  }

  <input data-entered={entered} on.keydown={press(event)} .../>
}

fn focused_field() -> HTMLInputElement? {
  field = try document.active_element?.as<HTMLInputElement>()
  if field.type == "text" { field } else { none }
}

fn has_typing(field: HTMLInputElement) -> Bool {
  field.value != field.get_attribute("data-entered")
}

fn enter_typing() {
  if focused_field() is some(field) and has_typing(field) { field.blur() }
}

// Until a field loses the focus, the browser compares it with what it held before she began to
// type. If Undo changed it meanwhile, entering that earlier value would count as no change.
fn refocus(field: HTMLInputElement) {
  field.blur()
  field.focus(prevent_scroll: true)
}

// Stet only rewrites a field whose text doesn't read as its value. Text has just one spelling, but
// the number 1200 would stay as "1,200", and pass for new typing.
fn respell(change: EventHandle, number: Int) {
  field = browser.event_of(change)?.target?.as<HTMLInputElement>() else return
  field.value = "{number}"
}
