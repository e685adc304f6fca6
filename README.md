# Breaking Photos into Rows

A page that steps through choosing the row breaks of a justified photo gallery, beside a simple
fill-as-you-go layout. It shows how an awkward last row changes the best choice near the top.

It's written in Stet, whose pages are experimental, and has only been tried in Chromium. It has no
server. The gallery is saved in the browser.

    stet run --watch    # serves it at http://127.0.0.1:8080, and needs Node 22.15 or later
    stet test           # runs the tests
    stet prove          # proves the claims

## Using it

1. **Enter pictures** by their proportions, as in `Heron 2:3, 16:9, 6000x4000, 1.85`, or choose
   image files, of which only the names and sizes are kept. Set the page's width, the preferred row
   height and the gap. *Start from…* has examples.
2. **Watch the search,** or step through it with the arrow keys. At each picture it tries every row
   that could end there, and keeps the route with the lowest total.
3. **Click a favorite** to see its height as each later picture arrived, step back to the choice
   that settled it, and see what a pin that enlarges it would cost.
4. **Pin the filmstrip.** The scissors force a break, and the link keeps a pair together.
5. **Read every picture's size** at the bottom, or download them as CSV.

## What the brief left open

- **The score.** A row's stretch is the percentage by which the larger of its height and the
  preferred height exceeds the smaller, to the nearest whole number. Its score is that squared. So
  half the height is as bad as double. Of routes that tie, the one with the shortest last row wins.
- **The last row** fills the width too, unless *Stretch the last row* is off. Then one that would be
  too tall stays at the preferred height, falls short of the edge, and scores 0.
- **Fill as you go** adds pictures to a row until one more would make its score worse. It honors the
  same pins.
- **A row has to fit,** which means that before rounding each of its pictures gets at least a pixel
  each way. If pictures that are kept together don't, the page names them and shows no layout.
- **A pin belongs to two neighbors,** and goes if either is removed or they're moved apart.
- **Limits.** A gallery has up to 100 pictures, each no longer than 20:1 either way. The page is 200
  to 8000 px wide, the preferred height is 40 to 2000, and the gap is up to 100.

## Partway through the search

- **The note over a route** that stops short of the last picture is "If picture N were the last"
  while *Stretch the last row* is on. With it off, the note is "With a break after picture N",
  because a row that has more to follow is stretched, and a last row might not be.
- **A row of fill as you go is unfinished** while the step shows some of its pictures and not all.
  It has a dashed outline and a dashed arc, and its margin reads "filling". It adds nothing to the
  total, which is then labeled "finished rows only". The gallery's last row is finished once all its
  pictures are there, stretched or not.

## The rules

These are **proved** of the finished layouts, for every gallery within those limits. The claims are
in [layout.stet](site/src/rules/layout.stet), in terms that
[tiles.stet](site/src/rules/tiles.stet) and [route.stet](site/src/rules/route.stet) define. They
cover calls that return, and that none panics is only tested.

- **Pictures keep their order.** Each has one place, which is one gap to the right of the picture
  before it, or else at the start of the next row.
- **Nothing is cropped beyond pixel rounding.** Changing a picture's width and height by at most a
  pixel each would give it exactly the proportions that it has in the gallery.
- **Every justified row, with its gaps, fills the width to the exact pixel.** A last row that isn't
  stretched has the preferred height, and never overflows.
- **Pins are honored.** A forced break starts a new row, and a kept pair is side by side.
- **The best route has the lowest total score** of all layouts whose rows fit and honor the pins.
  There's a result whenever there's such a layout, and always if no pair is kept together.

The first four hold for fill-as-you-go too.

These are **proved** of the steps, in the same terms. That the page shows what those functions
return, with the right words, is only tested.

- **"If picture N were the last" is true of a route that the search has kept.** It's a best layout
  for a gallery of just those pictures, with the same row heights and total
  ([ending.stet](site/src/rules/ending.stet)). That it's the very one that such a gallery gets, even
  when several tie, is only tested.
- **Fill as you go's total counts its finished rows, and no others.** When it has no unfinished row,
  the route that the search keeps for that picture never has a higher total
  ([progress.stet](site/src/rules/progress.stet)).

These are **only tested:**

- That the score, the test of whether a row fits, and the pins' effect on which rows may be tried
  are as described above. The proof of the lowest total shares those with the code, so the search is
  also compared with a separate model that tries every set of breaks.
- Where fill-as-you-go breaks, and that it finds a layout whenever the search does.
- The replay's steps, the captions, the favorite's history and the pins that are offered. Those
  offers are single pins within four places of the favorite.
- Reading proportions and files, editing, saving and Undo.
- All that's drawn and listed. Page tests read back the figures, arcs, tiles and the CSV.

## The code

`site/src/rules/` has the rules, with no vars or views. `album.stet` holds the gallery and
`stepper.stet` the step that's showing. `views/` draws them, and each view's styles and tests are
beside it.

It uses Stet's look, data tables, sortable list, undo history, uploads, icons, dialog, menus, toasts,
tooltips and shortcuts. It leaves out extra/zoomable and extra/panes, because the two layouts are
meant to be seen whole and at one scale. The filmstrip isn't an extra/sortable list, since its cells
have to line up with the arcs, so pictures are reordered under *Edit list*.
