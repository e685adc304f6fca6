import uploads
import widgets/toasts
import ./album
import ./views/adding { AddPictures }
import ./views/comparison { Comparison }
import ./views/masthead { Masthead }
import ./views/picture_list { PictureList }
import ./views/settings { Settings }

view Page() {
  <main>
    <Masthead/>
    <uploads.DropZone class="panel inputs" on.files={adding.add_files(value)}>
      <AddPictures/>
      <PictureList/>
      <Settings/>
    </uploads.DropZone>
    if album.gallery.pictures.is_empty() {
      <div class="panel empty">
        <h2>"No pictures yet"</h2>
        <p>"Type their proportions above, such as 3:2, 2:3, 16:9, or choose some files."</p>
      </div>
    } else if album.best is some(best) and album.simple is some(simple) {
      <div class="bench"><Comparison gallery={album.gallery} best={best} simple={simple}/></div>
    }
    <toasts.ToastList/>
  </main>
}
