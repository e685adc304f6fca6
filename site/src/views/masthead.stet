import icons { Icon }
import ../album

pub view Masthead() {
  <header class="masthead">
    <hgroup>
      <h1>"Breaking Photos into Rows"</h1>
      <p>"Every row has to fill the page, so an awkward last row can change the first."</p>
    </hgroup>
    <div class="row">
      <button class="ghost" disabled={not album.can_undo} on.click={album.undo_change()}>
        <Icon name={icons.undo_2}/>"Undo"
      </button>
      <button class="ghost" disabled={not album.can_redo} on.click={album.redo_change()}>
        <Icon name={icons.redo_2}/>"Redo"
      </button>
    </div>
  </header>
}
