# Breaking Photos into Rows

This page is for a photographer who is laying out a justified gallery, in which every row of
pictures fills the page's width. She enters her pictures' proportions, and the page finds the row
breaks that keep the rows closest to the height that she prefers.

It calls a choice of breaks a *route*. It shows the best route beside *fill as you go*, which
finishes one row at a time and never looks back. She can step through the search to see how an
awkward last row changes the best choice near the top, and why a favorite picture came out small.

## Getting started

The page is written in Stet, whose pages are experimental. It has no server, and saves the gallery
in the browser.

    stet run --watch    # serves it at http://127.0.0.1:8080, and needs Node 22.15 or later
    stet test           # runs the tests
    stet prove          # proves the claims

A first visit opens the example "A day on the coast", with a page width of 1000 px, a preferred row
height of 200 px and a gap of 8 px. To lay out a gallery of your own:

1. Open *Start from…*, and choose "An empty gallery".
2. Type this in the field at the top left, and press Enter:

       Bay 3:2, Pier 16:9, Otter 3:2, Heron 2:3, Dunes 3:2, Shell 1:1, Seals 3:2, Dusk 3:2

3. Compare the two layouts, where a lower score is better. The best route has pictures 1–4 at 179 px
   and 5–8 at 177 px, for a total of 313. Fill as you go leaves Dusk alone at 667 px, for a total of
   54,790.
4. Read every picture's size at the bottom, or download the sizes as CSV. The widths are 269, 319,
   269 and 119 in the first row, and 266, 178, 266 and 266 in the second.

From there you can look into the result, and change it:

- Press *Watch the search*, or step with the arrow keys. At each picture, the search tries every row
  that could end there, and keeps the route with the lowest total.
- Click a picture to make it the **favorite**. Its panel shows its height as each later picture
  arrived, leads back to the choice that settled it, and offers ways to enlarge it.
- Set a **pin** in the filmstrip above the layouts. The scissors force a break, and the link keeps a
  pair together.
- Give a picture a **least height**, in the favorite's panel or under *Edit list*, and it never
  comes out shorter. *Edit list* also renames, reshapes, reorders and removes pictures.

## What is proved

The proofs cover every gallery within the limits in [the rules](#the-rules). These hold of both
finished layouts, and [layout.stet](site/src/rules/layout.stet) has the claims:

- **Pictures keep their order.** Each has one place, which is one gap to the right of the picture
  before it, or at the start of the next row.
- **Nothing is cropped beyond pixel rounding.** Changing a picture's width and height by at most a
  pixel each would give it exactly its proportions.
- **Every justified row, with its gaps, fills the width to the exact pixel.** A last row that isn't
  stretched has its resting height, and never overflows.
- **Every pin and least height is honored.**
- **Each height, width and total is the one that the rules give.**
- **Working out a layout always ends, without a panic.**

**The best route has the lowest total** of all layouts whose rows fit and honor her pins and least
heights, and ties are settled by the rules. Both ways find a layout whenever there is one, and there
always is if no pair is kept together and no picture has a least height.

The following are proved too. Most of them say that an answer is right, and don't rule out a panic.

- **Fill as you go** picks its breaks by its rule ([greedy.stet](site/src/rules/greedy.stet)).
  Partway, its total counts just its finished rows. When none is unfinished, it never beats the
  route that the search has kept ([progress.stet](site/src/rules/progress.stet)).
- **When there's no layout,** there's always a reason, and it's one that the rules give. "The
  most it can get" is true: no row that her pins allow gives that picture more, and with its least
  height lowered to that, a row of it and those that it's kept with has just that height
  ([obstacle.stet](site/src/rules/obstacle.stet)).
- **The search that she steps through** is the one that gave the result, and listing its steps never
  panics. It tries every allowed row that starts where a route has got to, and Play's rule for
  skipping never rules out a winner ([replay.stet](site/src/rules/replay.stet)). If there's a
  layout, a route ends at every picture that isn't kept with the next
  ([search.stet](site/src/rules/search.stet)).
- **A route that's being tried** crops nothing, honors the least heights and has the widths that the
  rules give. Under "If picture N were the last", it has the same total and tiles in a gallery of
  just those pictures, and the route that's kept is the very one that such a gallery gets
  ([ending.stet](site/src/rules/ending.stet)).
- **The favorite's history** has its row and height on each kept route that reaches it. The row that
  it had before its last change can always be kept, and the total for that is the lowest of the
  layouts with that row ([favorite.stet](site/src/rules/favorite.stet)). Whenever there's a layout,
  what its least height adds is right, and never negative ([least.stet](site/src/rules/least.stet)).
- **The list of sizes** has a line for each picture, in order, with its name, least height, row, size
  and place ([sizes.stet](site/src/rules/sizes.stet)).
- **Adding, removing and reordering** follow the rule for pins, and give new neighbors no pin and
  new pictures no least height. They keep her settings, her least heights and, unless it's removed,
  her favorite. Adding never panics ([editing.stet](site/src/rules/editing.stet)). Clearing the
  pins, or setting a pin, a least height, the width, the row height or the gap, changes nothing else.
- **Pictures' hidden ids stay different** through adding and removing. If a saved gallery repeats
  one, its pictures get new ids and keep all else.
- **Long decimals** become the ratio that the rules give, and are refused just when they're longer
  than 20:1 ([ratio.stet](site/src/rules/ratio.stet)).
- **Measuring to a millionth changes little.** A stretched row's height is the nearest pixel to its
  exact height, or to one that's at most a millionth greater, and a last row is judged too tall
  within that margin. A row fits if each picture would get 1.000001 px each way, and only if each
  would get 0.999999 ([precision.stet](site/src/rules/precision.stet)).
- **Her earlier galleries** follow the rules for which are hers and how they're listed. One can't be
  pushed off until five different ones have been set aside since, unless the list was edited by hand
  to have repeats ([earlier.stet](site/src/rules/earlier.stet)).

## What is only tested

The proofs are about the functions that work things out. That the page gives them the right values,
and shows and saves what they return, is only tested.

- Everything that the page draws and says is only tested, including each step, the captions, the
  counts of rows that are ruled out, the scrolling, the notices and the CSV. The row that the caption
  blames is proved ([route.stet](site/src/rules/route.stet)), but not which it is in a tie.
- Reading names, digits, least heights and files is only tested, as is choosing which proportions to
  round.
- Renaming, reshaping, the order after a drag, Undo and the keys are only tested.
- Saving, two tabs, setting galleries aside and reopening them are only tested. So is that a gallery
  from before least heights still opens, and that one with repeated ids keeps its favorite.
- In the search, it's only tested that each row gets a step, in order, and that Play skips just the
  rows that its rule names.
- For fill as you go, it's only tested that the finished layout uses the breaks that were picked,
  and that its tiles are right partway.
- For the favorite, the order of its history, the offers and their warnings are only tested, as is
  subtracting the best total from that for keeping its earlier row.
- It's only tested that exact proportions give the same breaks outside the margins above.

[model.tests](site/src/rules/model.tests) is a separate, plain version of the rules. Both layouts
are compared with it on galleries of up to 100 pictures, with and without least heights, and one
such gallery is read back from the page. The steps, the favorite and the offers are compared on
smaller ones, and the widths in rows of up to a dozen pictures.

Two things are checked as the page runs. Every change is checked for repeated ids before it's saved.
A gallery's limits are checked whenever it's changed or read, unless they're proved there.

## The rules

### Pictures and settings

- A gallery has up to 100 pictures, each no longer than 20:1 either way. The page is 200 to 8000 px
  wide, the preferred height is 40 to 2000 px, and the gap is up to 100 px.
- Pictures are typed as in `Heron 2:3, 16:9, 6000x4000, 1.85`, where the commas are optional. They
  can also come from image files, of which only the names and sizes are kept.
- Whole numbers can have up to nine digits, and be up to 100,000. Decimals are kept exactly if each
  has up to nine digits and their lowest terms are up to 100,000, so `1.33` is 133:100.
- Longer decimals are cut after the sixth place. What's left is refused if it's longer than 20:1,
  and otherwise becomes the closest ratio of whole numbers up to 1000, or the smaller numbers in a
  tie. So `1.333333` is 4:3, and `20.0000009` is 20:1.
- A name can end in a number and a colon, as in `Photo 3: 0.8` or `Day 2: 3:2`. The colon comes
  directly after the number, then a space, and then what would be a picture's proportions by itself.
  So `16: 9` is one picture, and so is `21: 29.7`, since 29.7 alone is too long.
- A picture with no name has just its number on its tiles, which are its rectangles in the layouts.
  Elsewhere on the page it's "Picture 7", and in the CSV its name is blank.

### Rows and scores

- A row's stretch is the percentage by which the larger of its height and the preferred height
  exceeds the smaller, to the nearest whole number. So half the height is as bad as double. Its
  score is its stretch squared, and a route's total is the sum of its rows' scores.
- Of routes that tie, the one with the fewest pictures in its last row wins. If that's the same, the
  row before it decides, and so on up.
- A row has to fit, which means that before rounding each picture gets at least a pixel each way.
- With *Stretch the last row* off, the last row has a resting height, which is the preferred height
  or its greatest least height, whichever is more. If filling the width would make it taller, before
  rounding, it rests there, falls short of the edge, and scores as any row of that height does.
- Fill as you go adds pictures to a row until one more, with any that are kept with it, would make
  its score worse or isn't allowed.
- Proportions are measured to a millionth: a picture's width over its height is counted in whole
  72,072,000ths, rounded down. That's exact for the usual proportions, but not for 4032×3025. So a
  row whose exact height is 578.4999987 px is drawn and scored at 579, and a sliver that would get
  exactly one pixel can be refused.

### Pins and least heights

- A pin belongs to two neighbors. It goes if either is removed or they're moved apart, and stays if
  they swap places.
- A least height is a whole number from 1 to 8000 px, typed as digits alone. Blank clears it, and
  anything else is refused with a message. It stays with its picture through every other edit, and
  nothing lowers it unasked.
- A row is allowed only if its height, as drawn, reaches every least height in it.
- The filmstrip shows a least height, and its picture's tiles are marked. The list of sizes has an
  "At least" column while any picture has one, but the CSV never does.
- There's no layout if pictures that are kept together don't fit in a row, and the page names them.
- Otherwise, there's no layout if a picture can't reach its least height in a row with just those
  that it's kept with. The page names the first such picture, any that it's kept with and the most
  that it can get, and a button lowers its least height to that.

### Widths and matching pictures

- Each width is less than a pixel from the picture's share of its row, which is its width before
  rounding. That rule comes first, along with filling a justified row and never overflowing.
- Pictures in one row match if their exact proportions are equal, whether or not they're neighbors.
  So 3:2, 1.5 and 6000×4000 match, and 3001×2000 matches none of them.
- A row's widths come from rounding its pictures' edges to the nearest pixel, unless two pictures
  that match would differ.
- In that case the row is evened out, and its other pictures take up the difference. It gets the
  even widths whose distances from the shares add up to the least. In a tie, the leftmost picture
  that differs is wider. Shares go by measured proportions, so a millionth can settle a real tie.
- If a justified row has no even widths, its rounded edges stand. `1:1 1:1 1:1 1:1 2:1` in 1203 px
  is 201, 200, 201, 200 and 401, since even squares would leave the 2:1 two pixels from its share.
- An unstretched last row is evened out by giving each picture its nearest pixel, by its exact
  proportions, where a half goes up. So is an unfinished row of fill as you go that isn't yet full.
  If that would overflow, the row gets the closest even widths that fit, and there always are some.
- These rules hold in both layouts and at every step, and change no break, height or score. The
  favorite's panel, the list of sizes and the CSV give the widths and places as they're drawn.

### Stepping through the search

- P plays or pauses, and R shows the result. The arrow keys step, or with Shift go by pictures.
- Once a row is shorter than preferred, and its own score exceeds the lowest total so far at that
  picture, Play skips to that picture's choice. Stepping by hand reaches every row, and the table of
  attempts lists them all.
- Rows that are ruled out aren't tried, and are counted under that table. A least height has its own
  count, which leaves out any row that a pin or lack of room also rules out, or that would start
  inside a kept pair.
- The filmstrip scrolls to show the whole of the picture that the search is at, with its total. She
  can scroll it away, until the next step or a change in the window's width.
- The table scrolls to the row on trial, or at a choice to the one that's kept. The page never
  scrolls for that, so beside the layouts the table is only as tall as the window has room for.
- Both layouts are drawn at one scale. If a step is too tall for the room, both shrink.
- The note over a route that stops short of the last picture is "If picture N were the last". With
  *Stretch the last row* off it's "With a break after picture N", because a row that has more to
  follow is stretched, and a last row might not be.
- A row of fill as you go is unfinished while the step shows some of its pictures and not all. It
  has a dashed outline and a dashed arc, and its margin reads "filling". It adds nothing to the
  total, which is then labeled "finished rows only". The last row needn't be stretched to be finished.

### The result and the favorite

- The result's caption blames fill as you go's highest-scoring row among those that the best route
  doesn't have, or the first of them in a tie.
- The favorite's panel says what its least height adds to the total, against the best layout with
  just that one cleared. Its history, the cost of keeping its earlier row and its offers honor every
  least height.
- An offer is one change of pin that enlarges the favorite, shown with its cost. Only pins within
  four places are tried, since each takes a whole search. An offer that would replace her pin with
  the other kind says so on its button.

### Typing and Undo

- Each change is one step of Undo. So is a slider's drag, or all the keys that are pressed on it in
  a row. Choosing several favorites in a row is one step too, which goes back to the favorite that
  she had before them all.
- Ctrl+Z and Ctrl+Shift+Z are Undo and Redo, in a field and under *Edit list* too. But while the
  field with the focus holds typing that she hasn't entered, Ctrl+Z takes back all of that typing,
  and Ctrl+Shift+Z does nothing. Redo doesn't bring typing back.
- Undo keeps 200 steps, and forgets them at a reload or when another tab makes a change.
- What's typed under *Edit list* is kept however that's closed, even by Escape. A setting or a least
  height that's typed is entered as soon as she presses a slider.

### Saving and earlier galleries

- Tabs share one gallery and one list of earlier ones, and both outlast a reload. If a tab has
  missed another's change to the gallery, as it can while it's frozen, its next change isn't made,
  and sets nothing aside. It shows the newer gallery, and says so.
- A gallery is her own unless it's empty, or its pictures' names, proportions and order are an
  example's. Proportions count as they're shown, so changing a 3:2 to 6000×4000 makes it hers. Pins,
  least heights, settings and the favorite don't.
- When *Remove all* or anything under *Start from…* replaces a gallery of her own, it's set aside
  whole, with its pins, least heights, favorite and four settings. The page doesn't ask first, and
  tells her where to find it.
- *Start from…* lists the last five, newest first, under "Your earlier galleries". One that's the
  same in every respect as a listed one moves that to the top. The tiles' colors, which she doesn't
  choose, aren't compared, and the newer ones are kept.
- Choosing one opens it and leaves it listed, and choosing the one that's open changes nothing. But
  the fifth is pushed off if the gallery that it replaces needs a place. It's then set aside again
  when it's replaced in turn. Undo and Redo never change the list.
- If the browser can't store her gallery, it's still replaced, and the list stays as it was. Unless
  it's already first there, the page warns that only Undo can bring it back, until she dismisses that.
- If the saved gallery can't be read, or breaks the limits, the example opens with a notice. That
  stays until she dismisses it or changes the gallery, and a reload before a change shows it again.
  At that change the saved text is copied to the browser's key `gallery.unread`.
- A list that can't be read counts as empty, and is copied to `earlier.unread` when a gallery is next
  set aside.

## Known limits

The page has only been tried in Chromium, and touch and high contrast only in its emulations.

**Controls and display**

- In high contrast, the tiles, the thumbnails and the favorite's bars are invisible.
- "Watch the search" is cut off on a touch phone.
- A double click on an example, or a scroll that starts on a slider, can change a setting.
- A page width of `1200px` or `1200.5` is ignored, with no message but Stet's "This isn't valid."
- One key on its slider brings a large width into the slider's range, so 3840 becomes 1999.
- In a long gallery, the favorite's panel is out of sight when she clicks a tile far down.
- If the layout is lost during Play, the Pause button goes, and the filmstrip plays on. P pauses it.

**Work that can be lost**

- Pins and least heights on an example are dropped without a word when she opens another gallery.
- Near copies, even ones that differ only in the favorite, push other galleries off the list.
- If choosing the fifth earlier gallery pushes it off the list, Undo and a reload lose it.
- Files go to whichever gallery is open when the last of them has been read.

**Typed lists**

Any name can be typed under *Edit list*, but in a list a name can be mistaken.

- Part of a name can be taken for proportions. `Sunset 18:30 3:2` adds two pictures, `Photo 2: 1`
  adds a 2:1, and `Day 1: Heron 2:3` is refused.
- Proportions can be taken for a name. `6000x4000px 3:2` and `Heron (2:3) Otter 3:2` each add one
  picture, and `1: 1.5` is a 3:2 called "1:", so write `1:1.5` for a 2:3.
- A whole number by itself is a name, so `1.5 1 0.8 2 1.33` adds just three pictures.

**Layouts**

- A pin that's too far off to be offered may cost far less, or be the only one that helps.
- Matching pictures can differ by a pixel. Three squares in 601 px are 200, 201 and 200.
- Measuring to a millionth can change the breaks. At a width of 1809, a row height of 790 and no
  gap, `4032x3025 4032x3025 1179x2556 2:3 1:1 1:1` breaks after the third picture, where exact
  proportions would break after the second.

## The code

The code is in `site/src/`, and each file's tests and styles are beside it. It calls fill as you go
`greedy`.

- `rules/` has the rules, with no vars or views, and their longer proofs are in its `proofs/`. Its
  `meaning.stet` writes out the rules for rows a second time, for the claims to use, so it has to
  share no code with the search.
- `album.stet` holds the gallery, `shelf.stet` her earlier ones, and `stepper.stet` the step that's
  showing.
- `views/` draws them. Take any new text field or slider from its `controls.stet`, which looks after
  typing that she hasn't entered.
- `driver.tests` has the helpers that the page tests share.

The page uses Stet's look, data tables, sortable list, undo history, uploads, icons, dialog, menus,
toasts, tooltips and shortcuts. It leaves out extra/zoomable and extra/panes, because the two
layouts are meant to be seen whole and at one scale. The filmstrip isn't an extra/sortable list,
since its cells have to line up with the arcs, so pictures are reordered under *Edit list*.
