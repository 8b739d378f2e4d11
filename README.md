# Bend a World Map

Invent a map projection by dragging its parallels, and see what it does to areas, angles and
routes. It's a web page with no server, written in Stet. Stet's pages are experimental, and this one
has only been tried in Chromium.

    stet run --watch    # serves it at http://127.0.0.1:8080
    stet test           # runs the tests, some of them in Chromium
    stet prove          # proves the claims
    stet release        # writes the site to site/dist

## Using it

- **Start from** one of seven standard projections, and drag the **length** and **spacing** curves.
  On the map, the round handles set a parallel's length and the diamonds set its height. *Reach* is
  how far along the curve a pull is felt.
- **Lock equal area,** and whichever curve you drag, the other follows.
- **Read the distortion** from the ellipses, the shading and the three scores. Point at the map, and
  a globe turns to show that place as it really is.
- **Drag the pins** to move three shortest routes. *Center* chooses where the map is cut.
- **Export table** gives the parallels or the grid's points as CSV, and **Copy link** gives an
  address that holds the whole projection.

The arrow keys move handles, pins and the globe. Ctrl+Z undoes a change to the projection.

## The rules that it keeps

A projection is a table with a row for each degree of latitude. It's kept in whole numbers, so the
rules below are exact.

**The map never folds.** It's proved that on every projection the page can hold, whatever is further
north is higher up, and whatever is further east of the map's middle is further right along its
parallel. Two places share a point only if they're the same pole. Turning those points into pixels
is only tested, and two parallels can be closer together than a pixel.

**The equal-area label has to be earned.** The page checks the middle of each of the 90 bands
between whole degrees, which stands for all its longitudes and both hemispheres. It's proved that
the verdict is "equal area" exactly when every band is within 1% of its true area, and that the
count of failures is right. The table of cosines that gives the true areas is only tested, and so
is showing the verdict.

**The lock holds.** It's proved that a locked design always passes that check, that bending never
turns the lock off, and that locking keeps the lengths. Without the lock, it's proved that bending
one curve leaves the other alone. That a curve goes where it's pulled is only tested.

**A route is split at the edge.** It's proved that no stroke of a route spans more than half the
world's longitudes. It's also proved that splitting a line drops none of its points, and only breaks
it from one edge to the same latitude on the other. That those points follow the great circle is
only tested, and so is drawing the strokes.

The rest is only tested: the standards, against their published coordinates; the ellipses, scores
and distances, against worked answers; and the handlers, the export, saving and links, by page tests.

## What was decided

- The south mirrors the north, and parallels are straight and evenly divided.
- Scales are measured against a globe of radius 1. So a map that's evenly too large or too small has
  an area error, and doesn't get the label.
- A length runs from a third of the parallel's true length up to 1.5, and a spacing up to 3. So
  Mercator is only Mercator up to 70°, and its scores are those of the capped map.
- The scores are means over the globe, weighted by area. For area and distance, half the true size
  and twice it are both 100% out, and distance is the mean for the ellipse's two axes. The angle
  error is Tissot's ω.
- Choosing a standard that isn't equal-area turns the lock off.
- The browser keeps the projection, but not the pins or the view. Each tab has its own, and the last
  one to change is what's kept. Opening a link doesn't replace it until you make a change.

## The code

In site/src, `rules/` has the mathematics and the claims, and `drawing/` turns that into SVG paths.
Neither has any state. `editor`, `viewer` and `travel` hold the state, `sharing` handles links, and
`views/` has the markup, with a style sheet beside each view.

It uses Stet's look, data tables, undo, dialog, toasts, tooltips, shortcuts and icons. It leaves out
extra/zoomable, since the whole map has to stay in sight while it's bent, and a drag on it already
moves handles and pins. It also leaves out extra/panes, since the map's height follows its width,
and the columns have to stack on a phone.
