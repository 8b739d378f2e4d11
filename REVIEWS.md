# Reviews

## 2027-01-09, at 688d91e

One bug, in how the chart draws names. I found no wrong figure, fold, false label or unsplit route.

### What I tried

Except for the pulls, this was on the built page in Chromium, served from a subfolder.

- 321 random drags, keys, locks, smooths, keeps and blends, with Undo, Redo and reloads, and up to
  12 kept designs. I checked the label after each, and all 101 blends, by separate arithmetic.
- 490 routes on the seven standards, with pins on the edge, beside a pole, on the same spot and at
  opposite ends of the globe, at many Centers. The splits and both distances were right.
- The exported 5° grids of all the standards but Robinson, against their formulas (Mercator's to
  65°). x and y were within 0.00004, but for Mollweide's y, which is 0.0014 out at the pole.
- Every handle of every standard, locked and not, at each reach, and 20,000 runs of four pulls,
  through the rules alone. None went the wrong way.
- A double click, a double tap and Enter twice on Keep with a name in use, and a double click on
  Delete. None got past the question.
- Links opened twice, with Back and Forward; Ctrl+Z in dialogs; blocked storage; a killed browser;
  a phone's width; and names with markup, emoji and right-to-left text.

### Bug

**1. The chart scrambles a name that has right-to-left text, even one that fits.**

- *Input:* press Keep design, and name it `خريطة Robinson` (Arabic for "Robinson map"). Look at
  "The trade-off", in a window 1400 px wide.
- *Right answer:* the name as typed, as the table beside the chart shows it. README.md lets only a
  name that's too long lose its middle, and this one has room.
- *What it did:* the label's Latin word reads "binsonRo". Likewise, `מפה Mollweide` reads
  "lweideMol", and in `Map ירושליםשלי` the two parts of the Hebrew word change places. A name
  that's all Arabic, `الإسقاط المتوازن`, has its last word broken in two, with the letters unjoined.
  The stored names are unharmed.

### For the owner to decide

I saw each of these. They're named as gaps, or could fairly have been wanted, but could hurt a user.

1. **Undo holds 200 steps, and each arrow key is one.** Bend a map, choose the plate carrée, and on
   "Spacing at 45°" press Right 100 times and Left 100 times, as a held key soon would. The bent map
   can't be reached any more. Neither the page nor README.md gives the limit.
2. **Undoing a change to a link can lose another tab's newer design.** With the plate carrée saved,
   open a link in a second tab. In the first, choose Mollweide, and close it. In the second, press
   Smooth and then Undo. A new tab opens with the plate carrée, and Mollweide is gone. README.md's
   "undoing that change puts it back" holds only of that tab's own design.
3. **A killed browser loses the latest bends.** Killed a second after a change, it reopened with the
   design from about 14 seconds earlier, without a notice. A keep and a delete from that time held.
4. **A link with one wrong character can open as another map.** In Robinson's link, change the 245th
   character after the `#` to "A". The page says "Opened the projection from the link", and the
   distance error is 169.4%, not 26.7%. A kept design's damage is noticed, but a link's often isn't.
5. **A locked blend isn't the mean that the ticket asks for.** Lock the sinusoidal, and blend it with
   the plate carrée. Both have a spacing of 1.00 everywhere, but the blend has 0.67 at 60° and 0.02
   at 90°. On a locked plate carrée compared with Mercator, Blend is enabled, does nothing, and
   shows no notice. README.md describes both.
6. **With the lock on, a tiny drag and a drag back can reshape the pole.** README.md's case holds:
   on Equal Earth, moving "Spacing at 75°" by 0.01 and back takes the pole from 0.51 to 0.34.
7. **Some names can't be told apart.** "Equal area attempt 10 (wide)" and "Equal area attempt 11
   (wide)" are both "Equal area… (wide)" on the chart. A name that's just a zero-width space is
   accepted, and so are "Nothing" and "Your projection", which the page uses for other things.
