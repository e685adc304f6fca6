// How the scores and the search work, in a few words.
pub view Explainer() {
  <aside class="panel">
    <h2>"How it works"</h2>
    <p>
      <b>"A row has only one height."</b>
      " Its pictures keep their shapes and have to fill the width, so the only choice is where "
      "the rows break."
    </p>
    <p>
      <b>"Its score is its stretch, squared."</b>
      " A row that's 1.20× too tall, or too short, is 20% off and scores 20² = 400. So one "
      "awkward row costs far more than several that are a little off."
    </p>
    <p>
      <b>"The search goes picture by picture."</b>
      " It tries each row that could end there, adds the best total from where that row starts, "
      "and keeps the lowest. Those totals are the numbers over the filmstrip."
    </p>
    <p>
      <b>"Nothing is settled until the end."</b>
      " The last row decides which of the kept routes is followed, right back to the top. Turn off "
      "“Stretch the last row” to see how much it was deciding."
    </p>
  </aside>
}
