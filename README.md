# Bend a World Map

Invent a map projection by dragging its parallels, and see what it does to areas, angles and
routes. It's a web page with no server, written in Stet. Stet's pages are experimental, and this one
has only been tried in Chromium.

    stet run --watch    # serves it at http://127.0.0.1:8080
    stet test           # runs the tests, some of them in Chromium
    stet prove          # proves the claims
    stet release        # writes the site to site/dist

## Using it

- **Start from** one of seven standard projections, and drag the **length** and **spacing** curves.
  On the map, the round handles set a parallel's length and the diamonds set its height. *Reach* is
  how far along the curve a pull is felt: 15°, 35° or 70° each way.
- **Lock equal area,** and whichever curve you drag, the other follows.
- **Read the distortion** from the ellipses, the shading and the three scores. Point at the map, and
  a globe turns to show that place as it really is.
- **Drag the pins** to move three shortest routes. *Center* chooses where the map is cut.
- **Keep design** adds the projection and its lock to **My designs**, under a name. Press an entry
  to open it, which is one step to undo. The list holds 12, and all tabs share it.
- **Compare with** draws a standard or a kept design over your map and your curves, at the same
  scale, and adds the difference to each score. **Blend** bends your map halfway to that one.
- **Export table** gives the parallels or the grid's points as CSV, and **Copy link** gives an
  address that holds the whole projection.

The arrow keys move handles, pins and the globe. Ctrl+Z undoes a change to the projection, and
Undo goes back up to 200 steps.

## The rules that it keeps

A projection is a table with a row for each degree of latitude. It's kept in whole numbers, so the
rules below are exact.

The proofs cover the calculations, and not the page around them. For every rule, it's only tested
that a drag, a key or a button acts on the right handle, pin or design, and that the page then
draws, shows and saves the answer.

**The map never folds.** It's proved that on every projection the page can hold, whatever is further
north is higher up, and whatever is further east of the map's middle is further right along its
parallel. Two places share a point only if they're the same pole. It's also proved that parallels
are level and evenly divided, and that the south mirrors the north. On the screen, two parallels can
still be closer together than a pixel.

**The equal-area label has to be earned.** The page checks each of the 90 bands between one degree
of latitude and the next. It's proved that a map passes just when every band is within 1% of its
true area, that the count of failures is right, and that the shading calls a band "true" just when
it passes. On a map that passes, it's proved that the part of a band between any two meridians is
within 1% too, in either hemisphere. The true areas come from a table of cosines, which is only
tested.

**The lock holds.** It's proved that a locked design always passes that check, that bending,
blending and smoothing never turn the lock off, and that locking keeps the lengths. Without the
lock, it's proved that moving any handle leaves the other curve alone.

**A pull stays within its reach.** It's proved that moving a handle changes no length and no spacing
that's further off than the reach, whether or not area is locked. A height handle pulls the spacing
8° below it, so its reach is counted from there. Heights add up the spacings, so the parallels
beyond a pull still move up or down together. That a curve goes where it's pulled is only tested.

**A blend goes halfway, and can be taken back.** It's proved that every length becomes the mean of
the two, with halves rounded up. So does every spacing, unless area is locked and that mean would
fail the check. Then all that's proved of the spacings is that they pass it. It's only tested that
one Undo brings back exactly the design that you had, and that pressing Blend leaves the other
projection and your kept designs alone.

**A route is split at the edge.** A route is drawn as short strokes through a row of points. It's
proved that the strokes run from one pin to the other through all those points, and that none goes
the long way across the map. It's proved that the line breaks only where it meets the edge, that it
goes on from the same latitude on the other edge, and that a route counts as split just when it
breaks. That the points follow the great circle is only tested.

**A link or a saved design opens exactly as it was.** Both hold the design as a code. It's proved
that every design's code reads back as that design, lock included, and that a made-up code can't get
round the rules above.

**A damaged link opens nothing.** A link has a checksum before its code. It's proved that it's
refused if any one character after the `#` is wrong, added or missing, or if it's cut short. That's
proved of the text that the browser hands the page, which has had escapes such as `%41` decoded and
a space at its end dropped. That the page then says so, and changes nothing, is only tested.

Earlier links have no checksum, and it's proved that they still open. **Damage to an earlier link
can go unnoticed,** so with one wrong character it may open as a different map.

**A kept design stays as it was kept,** until that very entry is replaced or deleted. Nothing else,
in any tab, changes or loses it. Only these parts of that are proved:

- An entry reads back with the same name, place in the list, projection and lock.
- A name is refused just when the rules under "Kept designs" say so.
- The entry that's made for a new name comes last and overwrites no other. One for a name in use
  takes that entry's place. One that's renamed differs only in its name.
- Storing or erasing an entry touches no other, and fails if the browser refuses it. Only the code
  for keeping, renaming and deleting does either.

It's only tested that Keep, Rename and Delete then store or erase the right entry. So are which
names count as the same, asking first, listing the oldest first, noticing damage, and hearing other
tabs.

**The rest is only tested:**

- The standards, against their published coordinates.
- The ellipses, scores, challenges and shortest distances, against worked answers.
- A straight line's length, against the rhumb line and a slow sum, to 1 km on the standards and 0.5%
  on the most jagged maps.
- Undo, Redo and what's saved, against a plain list of designs, in one tab and in two, and with
  links, reloads, runs of arrow keys, blends and kept designs too.
- A run of arrow keys, against one drag.
- Which handle or pin a press takes, against their measured middles, on crowded maps at four widths.
- Names on the chart, in several scripts and at four widths.
- Comparing, the other controls and the export, by page tests.

The proofs say that an answer is right if the page gives one. They don't rule out an error or an
endless loop on the way, as in tracing a route, so that's only tested. The exception is finding a
place's point on the map, which is proved never to stop with an error.

## What was decided

- The south mirrors the north, and parallels are straight and evenly divided.
- Scales are measured against a globe of radius 1. So a map that's evenly too large or too small has
  an area error, and doesn't get the label.
- A length runs from a third of the parallel's true length up to 1.5, and a spacing up to 3. So
  Mercator is only Mercator up to 70°, and its scores are those of the capped map.
- Where handles or pins crowd together, a press takes the one whose middle is nearest, and that's
  the one that lights up under the mouse. If two have the very same middle, it takes the one on
  top.
- A run of arrow keys on one handle is one step to undo, as a drag is, and no step if it ends where
  it began. Any other change to the design, a key on another handle, another Reach, Undo or Redo
  ends the run. Each press is saved at once.
- Within one drag, or one run of arrow keys on a handle, going back brings the map back exactly.
  A second drag isn't an Undo, though. A handle's neighbors slow down as they near a limit, so they
  don't retrace their steps. That shows most near a pole with the lock on, where a little of one
  curve is worth a lot of the other: on Equal Earth with Medium reach, dragging "Spacing at 75°" out
  by 0.01, letting go and dragging it back takes the pole's length from 0.51 to 0.34.
- Longitudes are labeled along the equator, every 30° where there's room, and less often otherwise.
- A route between opposite ends of the globe sets off north. Its card says that it's one of many,
  and not whether it's split.
- The scores are means over the globe, weighted by area. For area and distance, half the true size
  and twice it are both 100% out, and distance is the mean for the ellipse's two axes. The angle
  error is Tissot's ω.
- Choosing a standard that isn't equal-area turns the lock off.
- The browser keeps the projection, but not the pins, the view or the steps to undo. Each tab has
  its own, which outlasts a reload. The last tab to change its design, by Undo too, is what a new
  tab opens with.
- Opening a link doesn't replace your design until you make a change. Undoing that change puts the
  tab's own design back, and so does a run of arrow keys that ends where it began. Going to and from
  a link by Undo and Redo isn't a change.
- A reload shows the map that was showing. If that's a link's, unchanged, it still isn't saved as
  yours, and one Undo brings yours back.

### Kept designs

- A name is trimmed, has 1 to 40 characters as a reader counts them, and is matched ignoring case.
  A standard's name and "Yours" are refused. Accents count, and so does the dash in "Gall–Peters".
- Keeping under a name that's in use asks first. The entry keeps its place, and takes the new
  spelling. Deleting asks too. None of this is undone by Undo, or changes the design that's showing
  or the one that the page reopens with.
- If another tab changes an entry while you're being asked about it, you're asked again. If the name
  has come free by then, the design is kept as a new entry.
- While the projection and its lock are those of an entry, the map's title is its name. The oldest
  match wins, even over a standard. Opening an entry on a narrow screen scrolls to the map.
- Each entry is stored by itself. A damaged one is left out with a notice, and takes up neither a
  place nor a name, but its text is never erased, and there's no button to discard it. A change
  that the browser can't store is refused.
- If two tabs keep a design within the same few milliseconds, both are kept, even if that makes 13
  or repeats a name. If they change the very same entry in that time, the later change wins.
- Kept designs are in the chart and the table, but don't count as standards to beat. The chart
  draws a name in one piece, running the way that its first letter does. One that's too long loses
  its middle, and keeps its end and its first character.

### Comparing

- Both maps share a scale, a middle and a Center, so yours shrinks if the other needs the room.
  Pins, handles and pointing belong to yours.
- A difference is your score minus the other's, as both are shown.
- The comparison follows an entry that's renamed or replaced, and ends if it's deleted. It isn't
  saved, and until Blend is pressed it never affects the design, the label, Undo, a link or an
  export.
- The note on Mercator's cap also shows for a kept copy of Mercator.

### Blending

- Each length and each spacing becomes the mean of the two, to the nearest millionth, with halves
  rounded up. Reach makes no difference, and nor does the lock of the design that you compare with.
- **With your lock on, the lock comes first.** The mean of two maps is seldom equal-area, even if
  both of them are. If it passes the check, it's used as it is. If not, the lengths go halfway and
  the spacings follow them, as in a drag. Blend never turns the lock off, so unlock first to get the
  plain mean.
- A blend is one step to undo, which brings back exactly the design before it, and it's saved like
  any other bend. It never changes the other projection, a kept design or another control.
- Blend is disabled while nothing is compared, or both projections are the same. A press can still
  change nothing, and then isn't a step: when your numbers are at most a millionth above the
  other's, or when area is locked and only the spacings differ. A notice then says so, and names the
  lock if the press would have done something without it.

## The code

In site/src, `rules/` has the mathematics and the claims, and `drawing/` turns that into SVG paths.
Neither has any state. `editor`, `viewer` and `travel` hold the state, `library` stores the kept
designs, `rivals` has what the design is compared with, `sharing` handles links, and `views/` has
the markup, with a style sheet beside each view. `views/presses` decides which handle or pin a press
is for.

It uses Stet's look, data tables, undo, dialog, toasts, tooltips, shortcuts and icons. It leaves out
extra/zoomable, since the whole map has to stay in sight while it's bent, and a drag on it already
moves handles and pins. It also leaves out extra/panes, since the map's height follows its width,
and the columns have to stack on a phone. "Compare with" is the browser's own select, and not the one
in widgets/menus, since its options are plain names. Kept designs don't use `storage.records`, which
shows a change before it's been stored.
