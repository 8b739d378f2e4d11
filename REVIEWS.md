# Reviews

## 2027-01-09, at 688d91e

One bug, in how the chart draws names. I found no wrong figure, fold, false label or unsplit route.

### What I tried

Except for the pulls, this was on the built page in Chromium, served from a subfolder.

- 321 random drags, keys, locks, smooths, keeps and blends, with Undo, Redo and reloads, and up to
  12 kept designs. I checked the label after each, and all 101 blends, by separate arithmetic.
- 490 routes on the seven standards, with pins on the edge, beside a pole, on the same spot and at
  opposite ends of the globe, at many Centers. The splits and both distances were right.
- The exported 5° grids of all the standards but Robinson, against their formulas (Mercator's to
  65°). x and y were within 0.00004, but for Mollweide's y, which is 0.0014 out at the pole.
- Every handle of every standard, locked and not, at each reach, and 20,000 runs of four pulls,
  through the rules alone. None went the wrong way.
- A double click, a double tap and Enter twice on Keep with a name in use, and a double click on
  Delete. None got past the question.
- Links opened twice, with Back and Forward; Ctrl+Z in dialogs; blocked storage; a killed browser;
  a phone's width; and names with markup, emoji and right-to-left text.

### Bug

**1. The chart scrambles a name that has right-to-left text, even one that fits.**

- *Input:* press Keep design, and name it `خريطة Robinson` (Arabic for "Robinson map"). Look at
  "The trade-off", in a window 1400 px wide.
- *Right answer:* the name as typed, as the table beside the chart shows it. README.md lets only a
  name that's too long lose its middle, and this one has room.
- *What it did:* the label's Latin word reads "binsonRo". Likewise, `מפה Mollweide` reads
  "lweideMol", and in `Map ירושליםשלי` the two parts of the Hebrew word change places. A name
  that's all Arabic, `الإسقاط المتوازن`, has its last word broken in two, with the letters unjoined.
  The stored names are unharmed.

### For the owner to decide

I saw each of these. They're named as gaps, or could fairly have been wanted, but could hurt a user.

1. **Undo holds 200 steps, and each arrow key is one.** Bend a map, choose the plate carrée, and on
   "Spacing at 45°" press Right 100 times and Left 100 times, as a held key soon would. The bent map
   can't be reached any more. Neither the page nor README.md gives the limit.
2. **Undoing a change to a link can lose another tab's newer design.** With the plate carrée saved,
   open a link in a second tab. In the first, choose Mollweide, and close it. In the second, press
   Smooth and then Undo. A new tab opens with the plate carrée, and Mollweide is gone. README.md's
   "undoing that change puts it back" holds only of that tab's own design.
3. **A killed browser loses the latest bends.** Killed a second after a change, it reopened with the
   design from about 14 seconds earlier, without a notice. A keep and a delete from that time held.
4. **A link with one wrong character can open as another map.** In Robinson's link, change the 245th
   character after the `#` to "A". The page says "Opened the projection from the link", and the
   distance error is 169.4%, not 26.7%. A kept design's damage is noticed, but a link's often isn't.
5. **A locked blend isn't the mean that the ticket asks for.** Lock the sinusoidal, and blend it with
   the plate carrée. Both have a spacing of 1.00 everywhere, but the blend has 0.67 at 60° and 0.02
   at 90°. On a locked plate carrée compared with Mercator, Blend is enabled, does nothing, and
   shows no notice. README.md describes both.
6. **With the lock on, a tiny drag and a drag back can reshape the pole.** README.md's case holds:
   on Equal Earth, moving "Spacing at 75°" by 0.01 and back takes the pole from 0.51 to 0.34.
7. **Some names can't be told apart.** "Equal area attempt 10 (wide)" and "Equal area attempt 11
   (wide)" are both "Equal area… (wide)" on the chart. A name that's just a zero-width space is
   accepted, and so are "Nothing" and "Your projection", which the page uses for other things.

## 2027-01-09, a second review, at 11bf09a

One more bug, in the map's handles on a phone. I found no lost design. The code hasn't changed since
the review above, so its bug and its questions are still open.

### What I tried

I looked where that review didn't, on the built page in Chromium. Touch was emulated.

- On 40 randomly bent maps, half of them locked, at random Centers: 2,904 ellipses, the angle
  shading at 1,000 points and 980 readings beside the globe, by separate arithmetic. They agreed as
  closely as I checked, to 3%, 2° and about 6%, except for six readings within 2° of a pole (see 4
  below).
- The exported h, k, area and angle of all the standards but Robinson, against their formulas
  (Mercator's to 70°), and the scores of the five that aren't capped. Scales were within about 0.3%
  and angles within 0.12°, and the scores were right as shown.
- 200 straight-line distances on bent maps, 14 of which left the map. The lands at every Center, and
  on the globe from 121 directions.
- Whether the middle of each handle and pin takes a press, at widths from 320 to 1920 px. Two
  fingers at once, and drags interrupted by a right click, a key, Undo, the wheel or a lost touch.
- Full storage; a frozen tab and one left by Back and Forward, while another changed the list; and a
  browser killed just after a replace and a rename in two tabs.
- Ctrl+Z after each kind of control, and on a Russian keyboard; plain HTTP; sorting the table; dark
  mode; and 12 kept designs on a processor slowed fourfold.

### Bug

**1. On a phone, touching a 60° handle on the map can move the 90° one instead.**

- *Input:* on a touch screen 375 px wide, choose Gall–Peters. Touch the very middle of the round
  handle at the right end of the 60° parallel, and drag it 30 px left.
- *Right answer:* the 60° parallel gets shorter. README.md says that the round handles set a
  parallel's length, and this one is in plain sight. At 390 px, the same drag takes it from 0.71 to
  0.54.
- *What it did:* the length at 60° stayed at 0.71, and the pole's went from 0.71 to 0.54. The diamond
  at 60° likewise moves the height of 90°. Both also take hold of the wrong handle at 360 px, and on
  a locked plate carrée at 390, 412 and 430 px. Undo takes the change back.

### For the owner to decide

I saw each of these. They're named as gaps, or could fairly have been wanted, but could hurt a user.

1. **Mercator's export doesn't say that it's capped.** The 80° parallel has y 2.25895, where
   Mercator's is 2.43625, and the pole has 2.78255. The map and the table of scores mention the cap,
   but neither the export dialog nor the file does.
2. **A reload swaps a link's map for the student's own, without a notice.** Open a link, change
   nothing, and reload. The link is gone from the address bar and from the tab's history, and Undo
   is disabled, so it takes the original link to get it back. Both maps may be titled "Your
   projection".
3. **With the lock on, one pixel on a height handle can reshape the pole.** Lock the plate carrée, in
   a window 1400 px wide, and drag the diamond at 90° up by 1 px. The pole's length goes from 1.00
   to 0.22. On a locked Gall–Peters, dragging it 10 px down takes the length from 0.71 to 1.50, and
   the map shrinks so much that the diamond ends up 74 px from the pointer.
4. **Near a pole, an exported row can disagree with itself.** Lock the sinusoidal, choose Narrow, and
   press Shift+Right five times on "Length at 90°". The row for 89° has length 0.42159, spacing 0.043
   and area_scale 1.000. But the page's own rule, length × spacing against the cosine, gives 1.04.
   The same presses on "Spacing at 75°" of a locked Gall–Peters give 1.14. The label is still earned,
   since it's checked between the degrees.
