# Breaking Photos into Rows

A page that steps through choosing the row breaks of a justified photo gallery, beside a simple
fill-as-you-go layout. It shows how an awkward last row changes the best choice near the top.

It's written in Stet, whose pages are experimental, and has only been tried in Chromium. It has no
server. The gallery is saved in the browser.

    stet run --watch    # serves it at http://127.0.0.1:8080, and needs Node 22.15 or later
    stet test           # runs the tests
    stet prove          # proves the claims

## Using it

1. **Enter pictures** by their proportions, as in `Heron 2:3, 16:9, 6000x4000, 1.85`, or choose
   image files, of which only the names and sizes are kept. Set the page's width, the preferred row
   height and the gap. *Start from…* has examples, and her earlier galleries.
2. **Watch the search,** or step through it with the arrow keys. At each picture it tries every row
   that could end there, and keeps the route with the lowest total.
3. **Click a favorite** to see its height as each later picture arrived, step back to the choice
   that settled it, and see what a pin that enlarges it would cost.
4. **Pin the filmstrip.** The scissors force a break, and the link keeps a pair together.
5. **Give a picture a least height,** in the favorite's panel or under *Edit list*, and it never
   comes out shorter, whatever the page's width.
6. **Read every picture's size** at the bottom, or download them as CSV.

## What the brief left open

- **The score.** A row's stretch is the percentage by which the larger of its height and the
  preferred height exceeds the smaller, to the nearest whole number. Its score is that squared. So
  half the height is as bad as double. Of routes that tie, the one with the shortest last row wins.
  If that's the same, the row before it decides, and so on up.
- **The last row** fills the width too, unless *Stretch the last row* is off. Then one that would be
  too tall stays at the preferred height, falls short of the edge, and scores 0. A least height can
  hold it higher, as is told below.
- **Fill as you go** adds pictures to a row until one more would make its score worse. It honors the
  same pins and least heights.
- **A row has to fit,** which means that before rounding each of its pictures gets at least a pixel
  each way. If pictures that are kept together don't, the page names them and shows no layout.
- **A pin belongs to two neighbors,** and goes if either is removed or they're moved apart. It stays
  if they swap places.
- **The result's caption blames** fill as you go's highest-scoring row among those that the best
  route doesn't have, or the first of them in a tie.
- **Tabs share one gallery.** If a tab has missed another's change, as it can while it's frozen, the
  next change in it isn't made. It shows the newer gallery, and says so.
- **One step of Undo** covers a slider's drag, or all the keys that are pressed on it in a row. It
  also covers several favorites that are chosen one after another.
- **Ctrl+Z and Ctrl+Shift+Z are Undo and Redo,** in a field and under *Edit list* too. But while the
  field with the focus holds typing that she hasn't entered, Ctrl+Z takes back all of that typing,
  and Ctrl+Shift+Z does nothing. Redo doesn't bring typing back.
- **What's typed under *Edit list* is kept** however the drawer is closed, even by Escape. A setting
  or a least height that's typed is entered as soon as she presses a slider.
- **Decimals are kept exactly if they can be:** if each number has up to nine digits, and the sides
  are up to 100,000 in their lowest terms. So `1.33` is 133:100. Whole numbers always have to be
  within those limits.
- **Longer decimals are rounded.** Those after the sixth are ignored. What's left is refused if it's
  longer than 20:1, and otherwise becomes the closest ratio of whole numbers up to 1000, or the
  smaller numbers in a tie. So `1.333333` is 4:3, and `20.0000009` is 20:1.
- **A name can end in a number and a colon,** as in `Photo 3: 0.8` or `Day 2: 3:2`. The colon comes
  directly after the number, then a space, and then what would be a picture's proportions by
  itself. So `16: 9` is one picture, and so is `21: 29.7`, since 29.7 alone is too long.
- **A picture with no name** has just its number on its tiles. Elsewhere on the page it's "Picture
  7", and in the CSV its name is blank.
- **Typed names have two limits.** `1: 1.5` is a 3:2 called "1:", so write `1:1.5` for a 2:3. And
  commas are optional, so anything in a name that looks like proportions is taken for them:
  `Sunset 18:30 3:2` adds two pictures. Any name can be typed under *Edit list*.
- **Proportions are measured to a millionth.** A picture's width over its height is counted in whole
  72,072,000ths, rounded down. That's exact for the usual proportions, but not for 4032×3025. So a
  row whose exact height is 578.4999987 px is drawn and scored at 579, and a sliver that would get
  exactly one pixel can be refused. That can change the breaks. At a width of 1809, a row height of
  790 and no gap, `4032x3025 4032x3025 1179x2556 2:3 1:1 1:1` breaks after the third picture, where
  exact proportions would break after the second.
- **Pins are offered within four places** of the favorite, since each takes a whole search. A pin
  further off can do better: it may cost less, or be the only one that enlarges the favorite.
- **An offer that would replace her pin with the other kind** says so on its button.
- **Limits.** A gallery has up to 100 pictures, each no longer than 20:1 either way. The page is 200
  to 8000 px wide, the preferred height is 40 to 2000, and the gap is up to 100.

## Least heights

- **A least height** is a whole number from 1 to 8000 px, typed as digits alone. Blank clears it,
  and anything else is refused with a message. Each change is one step of Undo. It stays with its
  picture through every other edit, and nothing lowers it unasked.
- **The filmstrip and the list of sizes show it,** and its tiles are marked. The list only has its
  "At least" column while some picture has one. The CSV never does.
- **A row is allowed only if its height, as drawn, reaches every least height in it.**
- **With *Stretch the last row* off,** the last row rests at the preferred height or its greatest
  least height, whichever is more. If filling the width would make it taller than that, before
  rounding, it stays there, falls short of the edge, and scores as any row of that height does.
- **If a picture can't reach its least height** in a row to itself, or with just those that it's
  kept with, there's no layout. The page names the first such picture, any that it's kept with and
  the most that it can get, and a button lowers its least height to that. Pictures that don't fit at
  all are reported first.
- **Rows that a least height rules out aren't tried,** and are counted apart. One that a pin or lack
  of room also rules out counts only there, as does one that would start inside a kept pair.
- **The favorite's panel says what its least height adds** to the total, against the best layout
  with just that one cleared. Its history, the cost of keeping its earlier row and the offered pins
  honor every least height.

## Matching pictures

- **Pictures match** if their proportions are equal as fractions, however they were entered. So 3:2,
  1.5 and 6000×4000 match, and 3001×2000 matches none of them. They needn't be neighbors, but only
  those in one row are compared.
- **A row's widths come from rounding its pictures' edges** to the nearest pixel. They stand unless
  two pictures that match would differ.
- **Any other row is evened out,** and its other pictures take up the difference. It gets the widths
  whose distances from the unrounded ones add up to the least. If that ties, it gets those in which
  the leftmost picture that differs is wider. The unrounded widths go by measured proportions, as
  the row's height does, so with unusual proportions a millionth can settle what's really a tie.
- **A last row that's left unstretched** has no difference to take up. When it's evened out, each
  picture goes to the pixel that's nearest by its exact proportions, and a half goes up. So does a
  row of fill as you go that's unfinished and isn't yet full.
- **This holds in both layouts and at every step of the search,** and changes no break, height or
  score. The favorite's panel, the list of sizes and the CSV give the widths and places as drawn.

Three older rules come first: a justified row fills the width, each width is less than a pixel from
its share, and no row overflows. Where evening out would break one:

- **A justified row gets the closest even widths that keep those rules.** If there are none, its
  rounded edges stand, and matching pictures differ by a pixel. Three squares in 601 px are 200, 201
  and 200. `1:1 1:1 1:1 1:1 2:1` in 1203 px is 201, 200, 201, 200 and 401, since even squares would
  put the last picture two pixels from its share.
- **An unstretched row that its nearest pixels would push over the edge** gets the closest even
  widths that fit. There always are some.

## Keeping her gallery

- **A gallery of her own is set aside** in the browser when anything under *Start from…*, or *Remove
  all*, replaces it. It's kept whole, with its pins, least heights, favorite and four settings. The
  page doesn't ask first, and tells her where to find it.
- **A gallery is her own** unless it's empty, or its pictures' names, proportions and order are an
  example's. Pins, least heights, settings and the favorite don't make an example hers. Proportions
  count as they're shown, so changing an example's 3:2 to 6000×4000 does.
- ***Start from…* lists the last five,** newest first, under "Your earlier galleries". One that's
  the same in every respect as a listed one moves that to the top. Its rectangles' colors, which she
  doesn't choose, aren't compared, and the newer ones are kept. The list outlasts a reload, and tabs
  share it.
- **Choosing one opens it,** as one step of Undo, and leaves it listed. Undo and Redo never change
  the list. Nor does a replacement that isn't made, because another tab had saved a newer gallery.
- **Choosing the fifth can push it off the list,** if the gallery that it replaces is hers and isn't
  listed. That one needs a place, and the other four are still owed theirs. The chosen one is open,
  and is set aside again when it's replaced. Choosing the one that's already open changes nothing.
- **If the browser can't store hers,** it's still replaced, and the list stays as it was. The page
  warns that only Undo can bring it back, until she dismisses that. There's no warning if it's
  already first in the list. Undo's 200 steps are forgotten at a reload, or when another tab makes a
  change.
- **If the saved gallery can't be read,** the example opens with a notice, which stays until she
  dismisses it or changes the gallery. At that change the saved text is copied to the browser's key
  `gallery.unread`. Until then, a reload shows the notice again. A list that can't be read counts as
  empty, and is copied to `earlier.unread` when a gallery is next set aside.

## Partway through the search

- **Play skips the rows that can't win.** Once a row is shorter than preferred, and its own score
  exceeds the lowest total so far at that picture, Play goes on to that picture's choice. Stepping
  by hand reaches every row, and the table lists them all.
- **The filmstrip scrolls to the picture that the search is at,** and shows it whole, with its
  total. She can scroll it away, until the next step or a change in the window's width.
- **The table of attempts scrolls to the row on trial,** or at a choice to the one that's kept. The
  page itself never scrolls for that, so beside the layouts the table is only as tall as the window
  has room for.
- **Both layouts are at one scale.** If a step is too tall for the room, both shrink.
- **The note over a route** that stops short of the last picture is "If picture N were the last"
  while *Stretch the last row* is on. With it off, the note is "With a break after picture N",
  because a row that has more to follow is stretched, and a last row might not be.
- **A row of fill as you go is unfinished** while the step shows some of its pictures and not all.
  It has a dashed outline and a dashed arc, and its margin reads "filling". It adds nothing to the
  total, which is then labeled "finished rows only". The gallery's last row is finished once all its
  pictures are there, stretched or not.

## The rules

The proofs are about the functions that work things out. That the page calls them with the right
values, and shows and saves what they return, is only tested.

### The finished layouts

These are **proved** of both layouts, for every gallery within the limits above. So is that working
out either one always ends, without a panic. The claims are in
[layout.stet](site/src/rules/layout.stet).

- **Pictures keep their order.** Each has one place, which is one gap to the right of the picture
  before it, or else at the start of the next row.
- **Nothing is cropped beyond pixel rounding.** Changing a picture's width and height by at most a
  pixel each would give it exactly the proportions that it has in the gallery.
- **Spare pixels are spread out.** Each picture's width is less than a pixel from its share of the
  row, which is its width before rounding.
- **Every justified row, with its gaps, fills the width to the exact pixel.** A last row that isn't
  stretched has its resting height, and never overflows.
- **No picture is shorter than its least height.**
- **Pins are honored.** A forced break starts a new row, and a kept pair is side by side.
- **The total is the sum of the rows' scores,** at the heights that they're drawn at.
- **Matching pictures in a row have the same width wherever they can.** They differ only in a
  justified row that couldn't otherwise be filled without putting some picture a pixel or more from
  its share.
- **Each row has just the widths that *Matching pictures* gives it:** its rounded edges if those are
  even, and otherwise the nearest pixels or the closest even widths, with ties settled as it says
  ([widths.stet](site/src/rules/widths.stet)).

These are **proved** of how the breaks are chosen:

- **The best route has the lowest total score** of all layouts whose rows fit and honor the pins and
  least heights. Of those that tie, it's the one with the shortest last row, and so on up. There's a
  result whenever there's such a layout, and always if no pair is kept together and no picture has a
  least height.
- **Fill as you go finds a layout just when the search does.** When neither does, there's a reason
  to give ([least.stet](site/src/rules/least.stet)). It's pictures that are kept together and don't
  fit in a row, if there are any, and otherwise the first picture that can't reach its least height.
- **"The most it can get" is true.** No row that her pins let that picture be in is taller. With its
  least height lowered to that, the row of it and those that it's kept with has just that height.
- **Fill as you go breaks where it should.** Nothing that a row took made its score worse, and the
  next picture, with any that are kept with it, would have made it worse or wasn't allowed
  ([greedy.stet](site/src/rules/greedy.stet)). That the finished layout uses those very breaks is
  only tested.

Which layouts count, and each row's height, score and widths, are written out in
[meaning.stet](site/src/rules/meaning.stet), which shares no code with the search. The search's own
versions are proved to agree with it. Both measure proportions to a millionth, and use exact ones
only for matches and an unstretched row's nearest pixels.
[precision.stet](site/src/rules/precision.stet) proves how little that changes:

- **A stretched row's height is the nearest pixel** to its exact height, or to one that's at most a
  millionth greater. A last row is judged too tall to stretch within the same margin.
- **A row fits** if each picture would get 1.000001 px each way, and only if each would get
  0.999999.

So the total is the lowest by measured proportions. Exact ones can give other breaks if a row is
inside those margins. That they otherwise give the same breaks is only tested.

### The steps and the favorite

These are **proved**. Like most under *Editing*, they say that an answer is right, and don't rule out
a panic. Running the search and listing its steps is proved never to panic.

- **"If picture N were the last" is true.** Under it, a route that the search has kept is the very
  one that a gallery of just those pictures gets, even when several tie. That route, or one that's
  being tried, has the same total and the same tiles there
  ([ending.stet](site/src/rules/ending.stet)).
- **The search that she steps through is the one that gave the result.** It tries every allowed row
  that starts where a route has got to ([replay.stet](site/src/rules/replay.stet)). That each of
  those rows gets a step, in order, is only tested.
- **If the gallery has a layout, a route ends at every picture,** except one that's kept together
  with the next ([search.stet](site/src/rules/search.stet)).
- **In any route that's tried, no picture is cropped or shorter than its least height,** and the
  rows are evened out as in a finished layout ([layout.stet](site/src/rules/layout.stet)). For fill
  as you go partway, that's only tested.
- **Play's rule for skipping never rules out a winner.** Each row that it rules out scores more, by
  itself, than the lowest total so far ([replay.stet](site/src/rules/replay.stet)). That Play skips
  just those rows is only tested.
- **What a least height adds** is the best total, less the best with just that one cleared. There's
  such a figure whenever there's a layout, and it's never negative
  ([least.stet](site/src/rules/least.stet)).
- **Fill as you go's total counts its finished rows, and no others.** When it has no unfinished row,
  the route that the search keeps for that picture never has a higher total
  ([progress.stet](site/src/rules/progress.stet)).
- **The row that the result's caption blames** is one of fill as you go's that the best route
  doesn't have, and none of those scores higher ([route.stet](site/src/rules/route.stet)). Which one
  it is in a tie is only tested.
- **The favorite's history has its row and height on each kept route that reaches it**
  ([favorite.stet](site/src/rules/favorite.stet)). Their order is only tested.
- **The favorite's earlier row can always be kept.** That's its row before the last change in its
  history. The total for keeping it is the lowest of the layouts that have that row, and honor the
  pins and least heights. The panel shows that less the best total, which is only tested.
- **The list of sizes has one line for each picture,** in order, with its name, its least height,
  and the row, size and place that the layout gives it ([sizes.stet](site/src/rules/sizes.stet)).
  Writing it out as CSV is only tested.

### Editing

These are **proved** in [editing.stet](site/src/rules/editing.stet),
[pins.stet](site/src/rules/pins.stet), [least.stet](site/src/rules/least.stet) and
[setting.stet](site/src/rules/setting.stet).

- **A pin goes just when its two pictures are parted.** Through adding, removing and reordering, two
  pictures that are still neighbors keep the pin between them, and new neighbors have none.
- **Those edits leave her settings alone,** and her favorite too unless it's removed. Adding never
  panics.
- **Each picture keeps its least height through those edits,** and a new one has none.
- **Setting a pin, a least height, the width, the row height or the gap changes nothing else.** Nor
  does clearing the pins.

[ratio.stet](site/src/rules/ratio.stet) proves that **long decimals become the closest ratio** of
numbers up to 1000, with the smaller numbers in a tie, and are refused just when they're longer than
20:1. Reading their digits, and choosing which proportions to round, are only tested.

Each picture has a hidden id, and the rule about pins needs those to differ. Adding and removing are
proved to keep them so, and every change is checked for it before it's saved. If a saved gallery was
edited by hand to repeat one, its pictures are proved to get new ids and keep all else. That the
favorite is then still the same picture is only tested.

### Her earlier galleries

These are **proved** in [earlier.stet](site/src/rules/earlier.stet). Setting a gallery aside at the
right moments, storing the list and opening from it are only tested.

- **A gallery counts as hers** just when it has pictures, and their names, proportions or order
  differ from each example's. So no pin, least height, setting or favorite makes an example hers.
- **One that's set aside goes first, exactly as it is,** and isn't listed twice. The others keep
  their order, up to five in all, and only the fifth can be pushed off.
- **It can't be pushed off until five different ones have been set aside since,** unless the list
  was edited by hand to have repeats. Each version of a gallery counts as a different one, even if
  only a pin, a setting or the favorite was changed.

### Checked at run time

A gallery's limits are checked wherever it's changed or read from storage, unless the compiler can
prove them there. A saved gallery that breaks them gives way to the example.

### Only tested

- All that the page draws and says. Page tests read back the figures, arcs, tiles and the CSV.
- What each step of the search shows, and the captions.
- The pins that are offered, which are single pins within four places of the favorite, and their
  warnings.
- The counts of rows that are ruled out, and the scrolling of the filmstrip and of the table of
  attempts.
- Reading names, proportions, least heights and files, renaming and reshaping, saving, two tabs,
  Undo and its keys, and that a gallery which was saved before there were least heights still opens.
- The notices that a gallery was set aside, couldn't be stored or couldn't be read.
- The new order after a drag, which comes from extra/sortable.

[model.tests](site/src/rules/model.tests) is a separate, plain version of the rules. Both layouts'
breaks, heights and scores are compared with it on galleries of up to 100 pictures, with sides up to
100,000, and one such gallery is read back from the page. It checks the steps, the favorite and the
offers on smaller ones. Those tests of the rules run both with least heights and without. Widths are
compared with it in rows of up to a dozen pictures, for which it tries every way to round them.

## The code

`site/src/rules/` has the rules, with no vars or views, and their longer proofs are in its
`proofs/`. `album.stet` holds the gallery, `shelf.stet` her earlier ones, and `stepper.stet` the
step that's showing. `views/` draws them, and each view's styles and tests are beside it. A text
field that shows one of the gallery's values has to give it as `data-entered` too, by which
`typing.stet` tells what Ctrl+Z should take back.

It uses Stet's look, data tables, sortable list, undo history, uploads, icons, dialog, menus,
toasts, tooltips and shortcuts. It leaves out extra/zoomable and extra/panes, because the two
layouts are meant to be seen whole and at one scale. The filmstrip isn't an extra/sortable list,
since its cells have to line up with the arcs, so pictures are reordered under *Edit list*.
