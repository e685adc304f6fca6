import widgets/toasts
import ./album
import ./views/comparison { Comparison }
import ./views/masthead { Masthead }
import ./views/settings { Settings }

view Page() {
  <main>
    <Masthead/>
    <section class="panel inputs" aria-label="Your gallery"><Settings/></section>
    if album.best is some(best) and album.simple is some(simple) {
      <div class="bench"><Comparison gallery={album.gallery} best={best} simple={simple}/></div>
    }
    <toasts.ToastList/>
  </main>
}
