# Bend a World Map

This page lets a geomatics student learn map projections by inventing one. You bend the parallels,
which are the lines of latitude, and see what that does to areas, angles and routes.

Each parallel has two numbers. Its **length** is how long it's drawn, as a multiple of the globe's
equator. Its **spacing** is how far it's drawn from its neighbors, as a multiple of that distance on
the globe. The spacings below it add up to its height. Areas are true where length × spacing is the
cosine of the latitude.

## Run it, and bend a map

The page is written in Stet and has no server. Stet's pages are experimental, and this one has only
been tried in Chromium.

    stet run --watch    # serves it at http://127.0.0.1:8080
    stet test           # runs the tests, some of them in Chromium
    stet prove          # proves the claims
    stet release        # writes the site to site/dist

1. Under **Start from**, which has seven standard projections, choose Equal Earth.
2. Turn on **Lock equal area**. Now whichever curve you bend, the other follows.
3. On the Length curve, click the handle at 60°, and press Shift+Right. The length goes from 0.65 to
   0.75, and the spacing from 0.77 to 0.67. The errors in area, angle and distance are now 0.0%,
   26.9° and 37.2%, and a notice says "Challenge met: Fair and shapely".
4. Press **Export table**, and then **Download CSV**. The file, projection-parallels-5.csv, has
   these headings, and this row for 60°:

       latitude,length,spacing,x_at_edge,y,area_scale
       60,0.74905,0.668,2.35322,1.05462,1.000

You can also drag the handles. On the map, the round ones set a parallel's length and the diamonds
set its height. The ellipses and the shading show the distortion, and pointing at the map turns a
globe to show that place as it really is. The pins move three shortest routes, and **Center**
chooses where the map is cut. The arrow keys move handles, pins and the globe.

## What's proved, and what's only tested

The proofs cover the calculations, and not the page. That a drag, a key or a button acts on the
right thing, and that the page draws, shows and saves the answer, is always only tested. Nor do the
proofs rule out an error or an endless loop, except that finding a place's point on the map never
stops with an error. The next section gives the rules in full.

| Topic | It's proved that | It's only tested that |
|-|-|-|
| The map | It never folds, and its parallels are level, evenly divided and mirrored. | The standards match their published coordinates, and the ellipses, scores and challenges match worked answers. |
| Equal area | The check, its count of failures and the shading's "true" are right, and a locked design passes. | The table of cosines that gives the true areas is right. |
| Bending | A pull stays within its reach, and without the lock it leaves the other curve alone. Bending, blending and smoothing keep the lock, and locking keeps the lengths. | A curve goes where it's pulled, a run of keys matches one drag, and a press takes the nearest handle or pin. |
| Undo and saving | A design's code reads back exactly, lock included, and no made-up code gets round the rules. | Undo, Redo, reloads and what's saved match a plain model, in one tab and in two. |
| Links | New and earlier links open their own design, and a new one with a character wrong, added or missing, or cut short, opens nothing. | The page then says so, and changes nothing. |
| Kept designs | An entry reads back exactly, just the right names are refused, and the right entry is made for a new name, a name in use or a renaming. Storing or erasing one touches no other, fails if the browser refuses, and is only done by Keep, Rename and Delete. | Those three ask first where they should, and act on the right entry. Matching names, the list's order, noticing damage and hearing other tabs work. |
| Blending | The lengths become the means. So do the spacings, unless the lock prevents it, and then they pass the check. | One Undo takes it back, and it changes nothing else. |
| Routes | The strokes run from pin to pin through all the route's points, and are split just as the rule says. | The points follow the great circle, and the shortest distances are right. A straight line's length matches the rhumb line and a slow sum, to 1 km on the standards and 0.5% on the most jagged maps. |

Comparing, the names on the chart, the export and the other controls are only tested.

## The rules

### The map and its scores

- A projection is a table with a row for each degree of latitude. It's kept in whole numbers, so
  these rules are exact. Parallels are level and evenly divided, and the south mirrors the north.
- The map never folds. Whatever is further north is higher up, and whatever is further east of the
  middle is further right along its parallel. Two places share a point only if they're the same
  pole, though on the screen two parallels can be closer than a pixel.
- A length runs from a third of the parallel's true length up to 1.5, and a spacing up to 3. So
  Mercator is only Mercator up to 70°, and its scores are those of the capped map.
- The equal-area label shows just when all 90 bands between one degree and the next are within 1% of
  their true area. Then so is any band's part between two meridians. The shading calls a band "true"
  just when it passes. Scales are measured against a globe of radius 1, so a map that's evenly too
  large or too small fails.
- The scores are means over the globe, weighted by area. For area and distance, half the true size
  and twice it are both 100% out, and distance is the mean for the ellipse's two axes. The angle
  error is Tissot's ω.
- Longitudes are labeled along the equator, every 30° where there's room, and less often otherwise.

### Bending

- **Reach** is how far a pull is felt: 15°, 35° or 70° each way. No length or spacing changes beyond
  it, though the parallels there may move up or down together. A height handle pulls the spacing 8°
  below it, so its reach is counted from there. Without the lock, the other curve is left alone.
- A locked design always earns the label, and locking keeps the lengths. Bending, blending and
  smoothing never turn the lock off, but choosing a standard that isn't equal-area does.
- Where handles or pins crowd together, the one whose middle is nearest lights up under the mouse,
  and takes the press. If two have the very same middle, that's the one on top.
- Within one drag or one run of arrow keys, going back brings the map back exactly. A second drag
  may not, since a handle's neighbors slow down near a limit. That shows most near a pole with the
  lock on. On Equal Earth with Medium reach, dragging "Spacing at 75°" out by 0.01, letting go and
  dragging it back takes the pole's length from 0.51 to 0.34.

### Undo

- Undo, or Ctrl+Z, goes back through up to 200 steps, and brings each design back exactly. A drag, a
  blend or any other change to the design is one step, and so is opening a kept design or a link.
  Nothing that leaves the design as it was is a step.
- A run of arrow keys on one handle is one step too, and none if it ends where it began. Any other
  change to the design, a key on another handle, another Reach, Undo or Redo ends the run.
- Keeping, renaming, deleting and comparing aren't steps, so Undo doesn't take them back.

### Saving

- The browser saves the projection and its lock at each change, even each key of a run. It doesn't
  save the pins, the view, the comparison or the steps to undo.
- Each tab has its own design, and a reload shows the map that was showing. A new tab opens with the
  design of the last tab to change its own, by Undo too.
- **A browser that's killed can lose the latest bends.**

### Links

- **Copy link** gives an address that holds the whole design, which opens exactly as it was.
- Opening a link doesn't replace your saved design until you make a change. Undoing that change puts
  the tab's own design back, and so does a run of arrow keys that ends where it began. Going to and
  from a link by Undo and Redo isn't a change, and nor is a reload, after which one Undo still
  brings yours back.
- A link has a checksum. If any one character after the `#` is wrong, added or missing, or it's cut
  short, the page says that it's damaged, and changes nothing. That's judged after the browser has
  decoded escapes such as `%41`, and dropped a space at the end.
- Earlier links have no checksum, and still open. **Damage to an earlier link can go unnoticed,** so
  with one wrong character it may open as a different map.

### Kept designs

- **Keep design** adds the projection and its lock to **My designs**, under a name. The list holds
  12, oldest first, and all tabs share it. Press an entry to open it, which on a narrow screen also
  scrolls to the map.
- An entry stays as it was kept, whatever happens in any tab, until that very entry is replaced or
  deleted. Keeping, renaming and deleting leave the shown design and the saved one alone.
- A name is trimmed, has 1 to 40 characters as a reader counts them, and is matched ignoring case.
  A standard's name and "Yours" are refused. Accents count, and so does the dash in "Gall–Peters".
- Keeping under a name that's in use asks first, and the entry keeps its place and takes the new
  spelling. Deleting asks too. If another tab changes the entry meanwhile, you're asked again, and
  if the name has come free, the design is kept as a new entry.
- While the projection and its lock are those of an entry, the map's title is its name. The oldest
  match wins, even over a standard.
- Each entry is stored by itself, and a change that the browser can't store is refused. A damaged
  entry is left out with a notice, and takes up neither a place nor a name. Its text is never
  erased, and there's no button to discard it.
- If two tabs keep a design within the same few milliseconds, both are kept, even if that makes 13
  or repeats a name. If they change the very same entry in that time, the later change wins.
- Kept designs are in the chart and the table, but don't count as standards to beat. The chart draws
  a name in one piece, running the way that its first letter does. One that's too long loses its
  middle, and keeps its end and its first character.

### Comparing and blending

- **Compare with** draws a standard or a kept design over your map and your curves. Both maps share
  a scale, a middle and a Center, so yours shrinks if the other needs the room. Pins, handles and
  pointing belong to yours. Each score gains a difference, which is yours minus the other's, as both
  are shown. The note on Mercator's cap also shows for a kept copy of Mercator.
- The comparison follows an entry that's renamed or replaced, and ends if it's deleted. By itself it
  never affects the design, the label, a link or an export.
- **Blend** makes each length and each spacing the mean of the two, to the nearest millionth, with
  halves rounded up. Reach makes no difference, and nor does the other design's lock. It never
  changes the other projection, a kept design or another control.
- Your own lock comes first. The mean of two maps is seldom equal-area, even if both of them are. If
  it fails the check, the lengths go halfway and the spacings follow them, as in a drag. So unlock
  first to be sure of the plain mean.
- Blend is disabled while nothing is compared, or both projections are the same. It can still change
  nothing, when your numbers are at most a millionth above the other's, or when area is locked and
  only the spacings differ. A notice then says so, and names the lock if that's the reason.

### Routes

- A route is drawn as short strokes, none of which goes the long way across the map. It breaks only
  where it meets the edge, and goes on from the same latitude on the other edge. Its card says that
  it's split just when it breaks.
- A route between opposite ends of the globe sets off north. Its card says that it's one of many,
  and not whether it's split.

### Exporting

- The table gives either the parallels or the grid's points, as CSV.
- **Mercator's export is the capped map's, and the file doesn't say so.** At 80°, y is 2.259, and
  not 2.436.
- **An exported spacing is the mean of the two bands beside its parallel.** So near a pole, length ×
  spacing can miss the cosine by over 10% while area_scale says 1.000.

## The code

The code is in site/src. `rules/` has the mathematics and the claims, `drawing/` turns that into SVG
paths, and neither has any state. `views/` has the markup, with a style sheet beside each view.

- `editor` holds the design, and `editor.apply` decides when it's saved. `rules/history` decides
  what's a step and what ends a run, `saving` has the storage, and `notices` has the messages.
- `viewer` holds the view, `travel` the pins, `library` the kept designs, and `rivals` what's
  compared with. `sharing` handles links, and `views/presses` takes hold of handles and pins.
- sessions.tests has the plain model. helpers.tests and rules/samples.tests have what tests share.

The page uses Stet's look, data tables, undo, dialog, toasts, tooltips, shortcuts and icons. It
leaves out extra/zoomable, since the whole map has to stay in sight while it's bent, and a drag on
it already moves handles and pins. It also leaves out extra/panes, since the map's height follows
its width, and the columns have to stack on a phone. "Compare with" is the browser's own select, and
not the one in widgets/menus, since its options are plain names. Kept designs don't use
`storage.records`, which shows a change before it's been stored.
