# Reviews

## 2027-01-09, at 211921d

No wrong layout, size or total turned up. There are six bugs in the page around them.

### What I tried

I worked the page in Chromium with real clicks and keys, in windows 360 to 2560 px wide.

- 400 random galleries of up to 100 pictures, with pins, least heights, many matches and the
  settings at their limits, against a model written from README.md. Both layouts' tiles and totals
  agreed, and so did 229 offered pins when clicked. At 3,490 steps of their searches, nothing
  overflowed or was shorter than its least height.
- Odd typed text, rotated, cut and repeated files, odd names in the CSV, double clicks, half-typed
  fields, dragging, Undo, two tabs, full storage, and replacing a gallery and getting it back.
- With 100 pictures, a change of width takes about 0.4 s and a step about 0.2 s.

### Bugs, worst first

1. **In a wide window, the filmstrip scrolls the search out of sight.**
   - *Input:* in a window 1920 px wide, open "Forty from a road trip", and step through the search.
   - *Right:* the strip shows the picture that the search is at, as it does up to 1600 px. Its arcs
     and totals are how the page shows the routes.
   - *Seen:* from picture 20 to picture 40, that picture is beyond the strip's right edge. At "Keep
     the route that ends with pictures 23–28", the strip shows 5 to 23. Windows of 1680 and 2560 px
     lose the same pictures.
2. **A double click on "Lower it" also lowers another picture's least height.**
   - *Input:* in the coast, give Bay a least height of 500 and Puffin 700. The page names only Bay.
     Double-click "Lower it to 400 px".
   - *Right:* Bay is at 400, Puffin is still at 700, and the page names Puffin. README.md says that
     nothing lowers a least height unasked.
   - *Seen:* Puffin is lowered to 667 too, and saved. The layouts come back, and nothing says so.
3. **A numbered name can still be taken for a width, without warning.**
   - *Input:* add `Photo 9: 1.77777`, or `Photo 3: 1.42857`.
   - *Right:* "Photo 9:" at about 16:9, or else the refusal that `1.77777` gets by itself, "has too
     many digits". README.md excuses `21: 29.7` because 29.7 can't be a picture, but nobody who
     types this means 9 by 1.77777.
   - *Seen:* it adds "Photo" at 100000×19753, a 5:1 panorama. The second is "Photo" at 100000×47619.
4. **The result's caption can blame a row that both layouts share.**
   - *Input:* in the coast, add `Kite 2:3`, and break after Dusk.
   - *Right:* it names the row 14–15, which is 2.29× too tall and is why fill as you go loses.
     Showing that is the page's purpose.
   - *Seen:* "Fill as you go takes 1–3 for a score of 9, and its last row ends up 7.50× too tall.
     The best route takes 1–4 for 361, and saves 15,852 in all." Each figure is true, but the best
     route has that very same last row, and none of the saving comes from it.
5. **A double click on an example can change its gap.**
   - *Input:* in a window of 1280, 1440 or 1920 px, open *Start from…*, and double-click the middle
     of "Seven squares, the smallest case".
   - *Right:* the example as it is, with a gap of 8 and a total of 1,225.
   - *Seen:* it opens with a gap of 40 and a total of 3,865, and that's saved.
6. **On a phone, the main button's label is cut off.**
   - *Input:* open the page on a touch screen 360 or 390 px wide.
   - *Right:* the button reads "Watch the search".
   - *Seen:* its icon and words run over both its ends. At 360 px it reads "Watch the sea".

### For the owner to decide

These may be meant, but each could hurt her. README.md names the first five.

- **Near copies push real galleries off the list.** With five listed, open one, click a picture in
  it, and open another. The first is now listed twice, and the oldest is gone for good.
- **The fifth gallery can be lost through Undo.** With five listed and a sixth of hers open, choose
  the fifth, press Undo, and reload. The fifth is neither open nor listed.
- **Pins and least heights on an example are dropped without a word** when she opens another, and
  are gone after a reload.
- **A far better pin may not be offered.** In the road trip, picture 1's cheapest offer costs 1,292,
  while a break after picture 5 enlarges it for 75.
- **Matching pictures can differ.** Three squares in 601 px are 200, 201 and 200.
- **A pasted column of ratios loses its whole numbers.** `1.5 1 0.8 2 1.33` adds three pictures, two
  of them named "1" and "2". Likewise `6000x4000px 3:2` and `Heron (2:3) Otter 3:2` each add one.
- **`Day 1: Heron 2:3` is refused,** since "1:" "isn't a width and a height".
- **Files go to whichever gallery is open when the last has been read.** Thirty large ones took 4 s.
  An example that was chosen meanwhile got them all, and hers got none.
- **A page width of `1200px` or `1200.5` is dropped with no message,** though 9000 gets one.

## 2027-01-09, again, at 66d0b21

I looked where the review above didn't, and its bugs aren't repeated here. Again no wrong layout or
figure turned up. There are four more bugs in the page around them.

### What I tried

All of it was in Chromium. Touch and high contrast were its emulations of them.

- 300 random galleries of up to 14 pictures, with pins, least heights and many matches, against a
  model of my own. At all 6,774 steps of their searches, both layouts' tiles and totals, the table
  of attempts and the counts of rows that are ruled out agreed. So did the favorite's history, the
  cost of its earlier row and the cost of its least height.
- About 4,200 random clicks, keys and edits, with Play among them. Nothing panicked.
- The shortcuts from different controls, touch drags, typing and then using another control, Back
  after another tab's change, blocked storage, dropped files and folders, sorting the sizes,
  printing 100 of them, dark mode, high contrast, and short windows.

### Bugs, worst first

1. **Under *Edit list*, Ctrl+Z undoes the wrong change.**
   - *Input:* in the coast, open *Edit list*, type a least height of 200 for Puffin, and click the ×
     that removes Shell. Press Ctrl+Z, and click *Done*.
   - *Right:* Shell is back, and Puffin still has its 200. The page lists Ctrl+Z as Undo, and the
     removal was the last change. At the very least, Puffin keeps its least height.
   - *Seen:* Shell is still gone, Puffin's least height is cleared too, and that's saved with no
     message. A new name or new proportions are lost in the same way. The Undo button can bring them
     back, if she notices.
2. **A typed least height is thrown away by the search's slider.**
   - *Input:* in the coast, type 200 as Puffin's least height in its panel. Without pressing Enter,
     click the middle of the slider under "Watch the search". Then skip to the result.
   - *Right:* Puffin has its least height and is 307 × 205, as it is if she clicks "Watch the
     search" or "Step back" instead.
   - *Seen:* the field is blank, Puffin is still 253 × 168, and there's no message. A finger's drag
     on that slider loses it too.
3. **On a touch screen, a typed width overrides a later drag of its slider.**
   - *Input:* type 1200 as the page width. Without pressing Enter, drag the width's slider to 736,
     and then tap the title.
   - *Right:* the field follows the slider, as it does with a mouse, and the width stays at 736.
   - *Seen:* the gallery is 736 px wide while the field reads 1200. At the tap it jumps to 1200, and
     that's saved.
4. **In high contrast, the pictures are invisible.**
   - *Input:* open the page with forced colors on, as in Windows' contrast themes.
   - *Right:* each picture is a rectangle that she can see. SPEC.md has her see them as rectangles,
     and their sizes are the page's subject.
   - *Seen:* except for the favorite, the tiles have no fill and no edge, so both layouts are just
     numbers and names on a blank panel. The filmstrip's other thumbnails and the bars of the
     favorite's history are blank too.

### For the owner to decide

These may be meant, but each could hurt her. README.md names the first two.

- **Part of a name can be taken for proportions, without warning.** `Sunset 18:30 3:2` adds two
  pictures. In `Photo 1: 1.5, Photo 2: 1, Photo 3: 0.8`, the square becomes a 2:1 called "Photo".
- **Measuring to a millionth can change the breaks.** README.md's case does as it says.
- **An offered pin can replace one of hers, and doesn't say so.** In the wedding, Kiss's first offer
  is "Break after Ada". It parts Ada and Sam, who were kept together, and the strip still says
  "Clear 2 pins".
- **Scrolling on a phone can change a setting.** A swipe up that starts on the gap's slider scrolled
  the page, and also saved a gap of 30 in place of 8.
- **In a long gallery, the favorite's panel is out of sight.** With 100 pictures in a window 900 px
  tall, clicking tile 95 stars it, but the column beside it is blank. The panel is far above.
- **Ctrl+Z directly after adding pictures doesn't remove them.** If she had typed a page width
  before, a second press takes that back instead.
- **One key can take a large width down to 1999.** Type 3840, tab to its slider and press ←.
- **Play can't be paused by a button once there's no layout.** Give Dusk a least height of 900 while
  it plays. The controls go, and the filmstrip plays on.
