// The best route beside fill-as-you-go.
import ../rules/gallery { Gallery }
import ../rules/layout { Layout }
import ./proof_sheet { ProofSheet }

pub view Comparison(gallery: Gallery, best: Layout, simple: Layout) {
  live room = max(best.height(), simple.height())

  <section id="best" class="panel">
    <Heading title="Best route" note="Weighs every row" total={best.route.total}/>
    <ProofSheet gallery={gallery} layout={best} room={@room}/>
  </section>
  <section id="simple" class="panel">
    <Heading title="Fill as you go" note="Never looks back" total={simple.route.total}/>
    <ProofSheet gallery={gallery} layout={simple} room={@room}/>
  </section>
}

view Heading(title: Str, note: Str, total: Int) {
  <header>
    <hgroup><h2>{title}</h2><p>{note}</p></hgroup>
    <p class="total"><b>{total.with_commas()}</b><small>"total score"</small></p>
  </header>
}
