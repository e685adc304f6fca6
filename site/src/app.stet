import ./examples
import ./rules/layout
import ./views/comparison { Comparison }

var gallery = examples.coast()

view Page() {
  <main>
    <header class="masthead">
      <hgroup>
        <h1>"Breaking Photos into Rows"</h1>
        <p>"Every row has to fill the page, so an awkward last row can change the first."</p>
      </hgroup>
    </header>
    if layout.best(@gallery) is some(best) and layout.simple(@gallery) is some(simple) {
      <div class="bench"><Comparison gallery={@gallery} best={best} simple={simple}/></div>
    }
  </main>
}
