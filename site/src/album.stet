// The gallery that's being worked on, which is saved in the browser, and its history.
import storage
import extra/undo
import widgets/toasts
import ./examples { Example }
import ./rules/earlier { is_her_own }
import ./rules/editing { have_own_ids, rearranged, with_own_ids }
import ./rules/gallery { Gallery }
import ./rules/layout
import ./shelf

live saved = storage.slot("gallery", Example.coast.gallery(), on.outside_change: forget_history())

var history = undo.History<Gallery>.new(max_steps: 200)

// The control that made the latest change, while more from it should share one step of Undo.
var open_gesture: Text? = none

var is_notice_dismissed = false

// `found` is none only while the example stands in, unchanged.
pub live shows_unreadable_notice =
  @saved.is_unreadable and @saved.found is none and not @is_notice_dismissed

pub live gallery = with_own_ids(@saved.value)
pub live best = layout.best(@gallery)
pub live greedy = layout.greedy(@gallery)
pub live favorite = @gallery.pictures.find_where(picture => picture.id == @gallery.favorite)
pub live has_least_heights = @gallery.pictures.any(picture => picture.least_height is not none)
pub live emptied = rearranged(@gallery, [])
pub live can_undo = @history.can_undo()
pub live can_redo = @history.can_redo()

// Changes that name the same gesture, such as a slider's drag, are undone together. Returns false
// if the change wasn't made, because another tab has saved a newer gallery.
pub fn replace(next: Gallery, gesture: Text? = none) -> ignorable Bool {
  if next == @gallery { return true }
  before = copy @gallery
  if not save(next) { return false }
  if gesture is none or gesture != @open_gesture { @history.record(before) }
  @open_gesture = gesture
  true
}

// Replaces the whole gallery, and sets it aside if it's her own. Returns false when `replace` does.
pub fn start_from(next: Gallery) -> ignorable Bool {
  before = copy @gallery
  if not replace(next) { return false }
  examples = Example.all.map(example => example.gallery())
  if before == next or not is_her_own(before, examples) { return true }

  if shelf.set_aside(before) {
    toasts.show(
      "Your gallery was set aside. It's in “Start from…”, under “Your earlier galleries”."
    )
  } else {
    toasts.show(
      "The browser couldn't store your gallery, so only Undo can bring it back.",
      kind: :warning,
      duration: 0s,
    )
  }

  true
}

pub fn change(make_change: fn(edit Gallery)) {
  var next = copy @gallery
  make_change(edit next)
  replace(next)
}

// Looking at several pictures in turn is one step of Undo.
pub fn choose_favorite(id: Int) {
  replace(Gallery { ..@gallery, favorite: id }, gesture: "favorite")
}

pub fn end_gesture() { @open_gesture = none }

pub fn dismiss_unreadable_notice() { @is_notice_dismissed = true }

pub fn undo_change() {
  var earlier = copy @gallery
  if @history.undo(edit earlier) { _ = save(earlier) }
  end_gesture()
}

pub fn redo_change() {
  var later = copy @gallery
  if @history.redo(edit later) { _ = save(later) }
  end_gesture()
}

// A tab that's frozen doesn't hear what others save. What she then does in it was meant for the
// gallery that it shows, so that's neither applied to a newer one nor saved over it.
fn save(next: Gallery) -> Bool {
  if not have_own_ids(next.pictures) { panic("no two pictures share an id") }
  shown = copy @saved.value
  was_newest = @saved.change((edit newest) => {
    is_same = newest == shown
    if is_same { newest = copy next }
    is_same
  })

  if not was_newest {
    forget_history()
    toasts.show("Another tab had changed the gallery. This is how it is now.", kind: :warning)
  }

  was_newest
}

// Undo mustn't erase what was done in another tab.
fn forget_history() {
  @history.clear()
  end_gesture()
}
