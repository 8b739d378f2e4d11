# Bend a World Map

Invent a map projection by dragging its parallels, and see what it does to areas, angles and
routes. It's a web page with no server, written in Stet. Stet's pages are experimental, and this one
has only been tried in Chromium.

    stet run --watch    # serves it at http://127.0.0.1:8080
    stet test           # runs the tests, some of them in Chromium
    stet prove          # proves the claims
    stet release        # writes the site to site/dist

## Using it

- **Start from** one of seven standard projections, and drag the **length** and **spacing** curves.
  On the map, the round handles set a parallel's length and the diamonds set its height. *Reach* is
  how far along the curve a pull is felt: 15°, 35° or 70° each way.
- **Lock equal area,** and whichever curve you drag, the other follows.
- **Read the distortion** from the ellipses, the shading and the three scores. Point at the map, and
  a globe turns to show that place as it really is.
- **Drag the pins** to move three shortest routes. *Center* chooses where the map is cut.
- **Keep design** adds the projection and its lock to **My designs**, under a name. Press an entry
  to open it, which is one step to undo. The list holds 12, and all tabs share it.
- **Compare with** draws a standard or a kept design over your map and your curves, at the same
  scale, and adds the difference to each score. **Blend** bends your map halfway to that one.
- **Export table** gives the parallels or the grid's points as CSV, and **Copy link** gives an
  address that holds the whole projection.

The arrow keys move handles, pins and the globe. Ctrl+Z undoes a change to the projection.

## The rules that it keeps

A projection is a table with a row for each degree of latitude. It's kept in whole numbers, so the
rules below are exact.

**The map never folds.** It's proved that on every projection the page can hold, whatever is further
north is higher up, and whatever is further east of the map's middle is further right along its
parallel. Two places share a point only if they're the same pole. It's also proved that parallels
are level and evenly divided, and that the south mirrors the north. Turning those points into pixels
is only tested, and two parallels can be closer together than a pixel.

**The equal-area label has to be earned.** The page checks the middle of each of the 90 bands
between whole degrees, which stands for all its longitudes and both hemispheres. It's proved that
the verdict is "equal area" exactly when every band is within 1% of its true area, and that the
count of failures is right. It's proved too that the map's points then enclose that area between any
two meridians, and that a band is classed as "true" for the shading just when it passes. A band's
true area is taken from a table of the cosines at its two sides, which is only tested. So is showing
the verdict and the shading, on maps that pass or fail by a millionth. A kept design's label isn't
stored: the same check is run on its own projection, and showing that is only tested too.

**The lock holds.** It's proved that a locked design always passes that check, that bending,
blending and smoothing never turn the lock off, and that locking keeps the lengths. Without the
lock, it's proved that moving any handle leaves the other curve alone. That a curve goes where it's
pulled is only tested, and so is passing the page's drags and keys on to those rules.

**A pull stays within its reach.** It's proved that moving a handle changes no length and no spacing
that's further off than the reach, whether or not area is locked. A height handle pulls the spacing
8° below it, so its reach is counted from there. Heights add up the spacings, so the parallels
beyond a pull still move up or down together. What happens inside the reach is only tested.

**A blend goes halfway, and can be taken back.** It's proved that every length becomes the mean of
the two, with halves rounded up, and so never passes the other's. It's proved that every spacing
does too, unless area is locked and that mean would fail the check. The compiler checks that
blending stores and erases no kept design. That one Undo brings back exactly the design before it is
only tested. So are saving it, when the button is disabled, and that it blends with the projection
that's chosen and leaves that one as it was.

**A route is split at the edge.** It's proved that a route's strokes start at one pin, reach each of
its points in turn, and end at the other pin, and that none spans more than half the world's
longitudes. They only break from one edge to the same latitude on the other, where the step between
two points meets it, and a route counts as split just when they do. That those points follow the
great circle is only tested. So is drawing the strokes, on your map and on one that you compare it
with, and so are the pins and what the card says.

**A link or a saved design opens exactly as it was.** It's proved that every design's code reads
back as that design, lock included. A code that's been made up can't get round the rules above.
Putting the code in the address or the browser's storage, and fetching it again, is only tested.

**A kept design stays as it was kept,** until that very entry is replaced or deleted. Nothing else,
in any tab, changes or loses it. It's proved that an entry's text reads back with the same name,
place, projection and lock. It's proved that a name is refused just when the rules below say so,
that a new name comes last and overwrites nothing, that a name in use replaces that entry in its
place, and that renaming changes only the name. It's proved too that storing or erasing an entry
writes only that entry's key, and fails unless the browser took it, and the compiler checks that
only keeping, renaming and deleting call for that. The rest is only tested: which names count as the
same, asking first, reading the list back oldest first, noticing damage, and hearing other tabs.

The rest is only tested: the standards, against their published coordinates; the ellipses, scores,
challenges and shortest distances, against worked answers; a straight line's length, against the
rhumb line and a slow sum, to 1 km on the standards and 0.5% on the most jagged maps; Undo, Redo and
what's saved, against a plain list of designs, in one tab and in two, and with blends and kept
designs too; a run of arrow keys, against one drag; and comparing, the other handlers and the
export, by page tests.

The proofs are about calls that return. It's proved that finding a place's point can't panic.
Elsewhere, any sum or index that the compiler couldn't prove safe is checked as the page runs, and
that the loops come to an end, such as the one that traces a route, is only tested.

## What was decided

- The south mirrors the north, and parallels are straight and evenly divided.
- Scales are measured against a globe of radius 1. So a map that's evenly too large or too small has
  an area error, and doesn't get the label.
- A length runs from a third of the parallel's true length up to 1.5, and a spacing up to 3. So
  Mercator is only Mercator up to 70°, and its scores are those of the capped map.
- Within one drag, or one run of arrow keys on a handle, going back brings the map back exactly.
  A second drag isn't an Undo, though. A handle's neighbors slow down as they near a limit, so they
  don't retrace their steps. That shows most near a pole with the lock on, where a little of one
  curve is worth a lot of the other: on Equal Earth with Medium reach, dragging "Spacing at 75°" out
  by 0.01, letting go and dragging it back takes the pole's length from 0.51 to 0.34.
- Longitudes are labeled along the equator, every 30° where there's room, and less often otherwise.
- A route between opposite ends of the globe sets off north. Its card says that it's one of many,
  and not whether it's split.
- The scores are means over the globe, weighted by area. For area and distance, half the true size
  and twice it are both 100% out, and distance is the mean for the ellipse's two axes. The angle
  error is Tissot's ω.
- Choosing a standard that isn't equal-area turns the lock off.
- The browser keeps the projection, but not the pins, the view or the steps to undo. Each tab has
  its own, which outlasts a reload, and the last one to change is what a new tab opens with. Opening
  a link doesn't replace it until you make a change, and undoing that change puts it back. Going to
  and from a link by Undo and Redo isn't a change.

### Kept designs

- A name is trimmed, has 1 to 40 characters as a reader counts them, and is matched ignoring case.
  A standard's name and "Yours" are refused. Accents count, and so does the dash in "Gall–Peters".
- Keeping under a name that's in use asks first. The entry keeps its place, and takes the new
  spelling. Deleting asks too. None of this is undone by Undo, or changes the design that's showing
  or the one that the page reopens with.
- If another tab changes an entry while you're being asked about it, you're asked again. If the name
  has come free by then, the design is kept as a new entry.
- While the projection and its lock are those of an entry, the map's title is its name. The oldest
  match wins, even over a standard. Opening an entry on a narrow screen scrolls to the map.
- Each entry is stored by itself. A damaged one is left out with a notice, and takes up neither a
  place nor a name, but its text is never erased, and there's no button to discard it. A change
  that the browser can't store is refused.
- If two tabs keep a design within the same few milliseconds, both are kept, even if that makes 13
  or repeats a name. If they change the very same entry in that time, the later change wins.
- Kept designs are in the chart and the table, but don't count as standards to beat. A name that's
  too long for the chart loses its middle, and keeps its end.

### Comparing

- Both maps share a scale, a middle and a Center, so yours shrinks if the other needs the room.
  Pins, handles and pointing belong to yours.
- A difference is your score minus the other's, as both are shown.
- The comparison follows an entry that's renamed or replaced, and ends if it's deleted. It isn't
  saved, and until Blend is pressed it never affects the design, the label, Undo, a link or an
  export.
- The note on Mercator's cap also shows for a kept copy of Mercator.

### Blending

- Each length and each spacing becomes the mean of the two, to the nearest millionth, with halves
  rounded up. Reach makes no difference, and nor does the lock of the design that you compare with.
- **With your lock on, the lock comes first.** The mean of two maps is seldom equal-area, even if
  both of them are. If it passes the check, it's used as it is. If not, the lengths go halfway and
  the spacings follow them, as in a drag. Unlock first to get the plain mean.
- A blend is one step to undo, which brings back exactly the design before it, and it's saved like
  any other bend. It never changes the other projection, a kept design or another control.
- Blend is disabled while nothing is compared, or both projections are the same. A press can still
  change nothing, and then isn't a step: when your numbers are at most a millionth above the
  other's, or when area is locked and only the spacings differ.

## The code

In site/src, `rules/` has the mathematics and the claims, and `drawing/` turns that into SVG paths.
Neither has any state. `editor`, `viewer` and `travel` hold the state, `library` stores the kept
designs, `rivals` has what the design is compared with, `sharing` handles links, and `views/` has
the markup, with a style sheet beside each view.

It uses Stet's look, data tables, undo, dialog, toasts, tooltips, shortcuts and icons. It leaves out
extra/zoomable, since the whole map has to stay in sight while it's bent, and a drag on it already
moves handles and pins. It also leaves out extra/panes, since the map's height follows its width,
and the columns have to stack on a phone. "Compare with" is the browser's own select, and not the one
in widgets/menus, since its options are plain names. Kept designs don't use `storage.records`, which
shows a change before it's been stored.
