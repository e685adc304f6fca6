import icons { Icon }
import widgets/menus
import widgets/shortcuts
import ../album
import ../commands
import ../examples { Example }
import ../rules/gallery { Gallery }
import ../shelf
import ../stepper
import ../words

pub view Masthead() {
  <header class="masthead">
    <hgroup>
      <h1>"Breaking Photos into Rows"</h1>
      <p>"Every row has to fill the page, so an awkward last row can change the first."</p>
    </hgroup>
    <div class="tools">
      <StartFrom/>
      <button class="ghost" disabled={not album.can_undo} on.click={album.undo_change()}>
        <Icon name={icons.undo_2}/>"Undo"
      </button>
      <button class="ghost" disabled={not album.can_redo} on.click={album.redo_change()}>
        <Icon name={icons.redo_2}/>"Redo"
      </button>
      <menus.Popover
        class="ghost icon wide-only"
        aria-label="Keys"
        popup_label="Keyboard shortcuts"
      >
        view label() { <Icon name={icons.keyboard}/> }
        <shortcuts.Sheet commands={commands.all}/>
      </menus.Popover>
    </div>
  </header>
}

view StartFrom() {
  <menus.Menu>
    view label() { "Start from…"<Icon name={icons.chevron_down}/> }
    for example in Example.all {
      <menus.MenuItem on.click={start_from(example.gallery())}>{example.title}</menus.MenuItem>
    }
    <menus.MenuItem on.click={start_from(album.emptied)}>"An empty gallery"</menus.MenuItem>
    if not shelf.galleries.is_empty() { <EarlierGalleries/> }
  </menus.Menu>
}

view EarlierGalleries() {
  <div class="earlier" role="group" aria-labelledby="earlier-heading">
    <p id="earlier-heading" class="muted">"Your earlier galleries"</p>
    for i, gallery in shelf.galleries key i {
      <menus.MenuItem on.click={start_from(gallery)}>
        <span>{words.summary(gallery)}</span>
      </menus.MenuItem>
    }
  </div>
}

fn start_from(next: Gallery) {
  if album.start_from(next) { stepper.show_result() }
}
