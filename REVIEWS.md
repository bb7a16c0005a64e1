# Reviews

## 2027-01-08, at 6ad07fc

One bug was found. Places are as in TICKET.md: a center in millimeters, and a clockwise turn.

### What was tried

- **In Chromium,** with mouse, keys and touch: trimming by T and by the button, twice, mid-drag, and
  with Undo, Redo and a reload; two tabs pressing at once; a save cut short; a new floor during a
  finish; and floors of 1,910 tiles by hand and of 7,181 small ones, where no step took 3 seconds.
- **The proved rules, on the page:** about 250 random presses and 250 trims, and four finishes. No
  tiles overlapped or moved, no trim lost stone, and the counts matched the close view.
- **The rules alone,** from a scratch program: 460,000 trims of squares and nipped pieces on all three
  dolphins, 13,000 started rows and 700 finishes. No trim failed, and every finished floor was covered.

### Bug: over a fin's tip, Trim can cut off the side that it should keep

- **Input.** On a bare diving floor, press Diagonal and set Turn to 175°. Hold the 200 mm² triangle
  at (96, 359), on the tip of the lower fluke, and press T. Its center is 3.3 mm inside the dolphin,
  and so is 110 mm² of its stone.
- **Right answer.** Most of that 110 mm² stays in hand. The ticket says that Trim keeps the center's
  side "and cuts away what lies across", and README.md that it's "one straight nip wherever one will
  do". One nip will do here: it can leave 140 mm² that isn't astride, with 106 of the 110. At 173°,
  Trim itself leaves 134 mm² in one nip.
- **What it did.** It made two nips and left a 26 mm² splinter in hand, half of which is in the sea.
  The part that covered the fluke went to the tray, as an offcut of 136 mm² with 98 of the 110.
- **Also seen** with the same triangle on the rising floor at (154, 305, -63°), where 29 mm² is kept
  and one nip could keep 138. It's rare: of 375,000 trims of nipped pieces on the tightest bends,
  about 1 in 1,600 kept under a third of the stone on the center's side. Undo takes it back.

### For the owner to decide

- **A whole square can lose half of its own side too,** which README.md calls "some". On the rising
  floor at (700, 480, 173°), 345 mm² is on the dolphin's side and Trim keeps 162. One nip could keep
  375 mm² that isn't astride, with all of the 345.
- **A trim can leave a speck in the tray.** On the diving floor, press Diagonal three times and trim
  at (59, 130, 74°). The piece looks uncut, still reaches nearly 3 mm over the line, and the tray gains
  "Basalt, 3 corners, 0 mm²". README.md allows slivers, but a nip by hand under 2.5 mm is refused.
- **A trim can take three nips,** and README.md speaks only of a second. On the leaping floor, press
  Wedge, take the other half and trim it at (639, 447, -73°). One piece becomes four.
- **A continued row can tile over your wide gap, which then still costs you.** Lay 14 mm squares on
  the leaping floor at (102, 57, -47°), (113.7, 42.2, -84°) and (114.2, 25.8, -81°), and continue.
  Joints stays at 66%, with the amber ring on one of the page's tiles and no gap to see.
- **The key L doesn't leave a tile where it lay, if the pointer is over it.** Lay a square at
  (724, 135, 12°), point at (728, 130) and press L. It jumps to the pointer and slides out to sea, so
  T can't trim it. After a right click or the Lift button, it stays and can be trimmed.
- **At 390 by 800, the cuts and "Press it in" are below the first screen,** at 830 to 866 pixels.
  Their labels are whole and nothing scrolls sideways, which may be all that the ticket's case 7 asks.
