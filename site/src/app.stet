import uploads
import widgets/toasts
import widgets/tooltips
import ./album
import ./commands
import ./rules/layout { Layout }
import ./stepper
import ./views/adding { AddPictures }
import ./views/attempts { Attempts }
import ./views/comparison { Comparison }
import ./views/explainer { Explainer }
import ./views/favorite_panel { FavoritePanel }
import ./views/filmstrip { Filmstrip }
import ./views/masthead { Masthead }
import ./views/no_layout { NoLayout }
import ./views/picture_list { PictureList }
import ./views/result { Result }
import ./views/settings { Settings }
import ./views/transport { Transport }

view Page() {
  <main on.keydown={commands.press(event)}>
    <Masthead/>
    if album.shows_unreadable_notice { <UnreadableNotice/> }
    <uploads.DropZone class="panel inputs" on.files={adding.add_files(value)}>
      <AddPictures/>
      <PictureList/>
      <Settings/>
    </uploads.DropZone>
    if album.gallery.pictures.is_empty() {
      <NoPictures/>
    } else {
      <Filmstrip/>
      if album.best is some(best) and album.greedy is some(greedy) {
        <Search best={best} greedy={greedy}/>
        <div class="bench closing"><Result best={best}/><Explainer/></div>
      } else {
        <NoLayout/>
      }
    }
    <toasts.ToastList/>
    <tooltips.Tooltips/>
  </main>
}

view Search(best: Layout, greedy: Layout) {
  <div class="search">
    <Transport best={best.route} greedy={greedy.route}/>
    <div class="bench">
      <Comparison best={best} greedy={greedy}/>
      <aside class="panel">
        if stepper.frame is some(frame) {
          <Attempts frame={frame}/>
        } else if album.favorite is some(index) {
          <FavoritePanel index={index} best={best} greedy={greedy}/>
        } else {
          <h2>"★ Have a favorite?"</h2>
          <p>"Click any picture to see why it came out that size, and how to enlarge it."</p>
        }
      </aside>
    </div>
  </div>
}

view UnreadableNotice() {
  <div class="alert warning unreadable" role="alert">
    <p>"Your saved gallery couldn't be read, so this is an example."</p>
    <button class="small" on.click={album.dismiss_unreadable_notice()}>"Dismiss"</button>
  </div>
}

view NoPictures() {
  <div class="panel empty">
    <h2>"No pictures yet"</h2>
    <p>"Type their proportions above, such as 3:2, choose some files, or open an example."</p>
  </div>
}
