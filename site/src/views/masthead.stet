import icons { Icon }
import widgets/menus
import widgets/shortcuts
import widgets/toasts
import ../album
import ../commands
import ../examples { Example }
import ../rules/editing
import ../rules/gallery { Gallery }
import ../stepper

pub view Masthead() {
  <header class="masthead">
    <hgroup>
      <h1>"Breaking Photos into Rows"</h1>
      <p>"Every row has to fill the page, so an awkward last row can change the first."</p>
    </hgroup>
    <div class="tools">
      <Examples/>
      <button class="ghost" disabled={not album.can_undo} on.click={album.undo_change()}>
        <Icon name={icons.undo_2}/>"Undo"
      </button>
      <button class="ghost" disabled={not album.can_redo} on.click={album.redo_change()}>
        <Icon name={icons.redo_2}/>"Redo"
      </button>
      <menus.Popover
        class="ghost icon wide-only"
        aria-label="Keys"
        popup_label="Keyboard shortcuts"
      >
        view label() { <Icon name={icons.keyboard}/> }
        <shortcuts.Sheet commands={commands.all}/>
      </menus.Popover>
    </div>
  </header>
}

view Examples() {
  <menus.Menu>
    view label() { "Start from…"<Icon name={icons.chevron_down}/> }
    for example in Example.all {
      <menus.MenuItem on.click={start_from(example.gallery())}>{example.title}</menus.MenuItem>
    }
    <menus.MenuItem on.click={start_from(editing.rearranged(album.gallery, []))}>
      "An empty gallery"
    </menus.MenuItem>
  </menus.Menu>
}

fn start_from(next: Gallery) {
  is_her_own = not album.gallery.pictures.is_empty()
    and Example.all.all(example => example.gallery().pictures != album.gallery.pictures)
  if not album.replace(next) { return }
  if is_her_own { toasts.show("Undo brings back the gallery that you had.") }
  stepper.show_result()
}
