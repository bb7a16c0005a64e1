# Reviews

## 2027-01-08, at 6ad07fc

One bug was found. Places are as in TICKET.md: a center in millimeters, and a clockwise turn.

### What was tried

- **In Chromium,** with mouse, keys and touch: trimming by T and by the button, twice, mid-drag, and
  with Undo, Redo and a reload; two tabs pressing at once; a save cut short; a new floor during a
  finish; and floors of 1,910 tiles by hand and of 7,181 small ones, where no step took 3 seconds.
- **The proved rules, on the page:** about 250 random presses and 250 trims, and four finishes. No
  tiles overlapped or moved, no trim lost stone, and the counts matched the close view.
- **The rules alone,** from a scratch program: 460,000 trims of squares and nipped pieces on all three
  dolphins, 13,000 started rows and 700 finishes. No trim failed, and every finished floor was covered.

### Bug: over a fin's tip, Trim can cut off the side that it should keep

- **Input.** On a bare diving floor, press Diagonal and set Turn to 175°. Hold the 200 mm² triangle
  at (96, 359), on the tip of the lower fluke, and press T. Its center is 3.3 mm inside the dolphin,
  and so is 110 mm² of its stone.
- **Right answer.** Most of that 110 mm² stays in hand. The ticket says that Trim keeps the center's
  side "and cuts away what lies across", and README.md that it's "one straight nip wherever one will
  do". One nip will do here: it can leave 140 mm² that isn't astride, with 106 of the 110. At 173°,
  Trim itself leaves 134 mm² in one nip.
- **What it did.** It made two nips and left a 26 mm² splinter in hand, half of which is in the sea.
  The part that covered the fluke went to the tray, as an offcut of 136 mm² with 98 of the 110.
- **Also seen** with the same triangle on the rising floor at (154, 305, -63°), where 29 mm² is kept
  and one nip could keep 138. It's rare: of 375,000 trims of nipped pieces on the tightest bends,
  about 1 in 1,600 kept under a third of the stone on the center's side. Undo takes it back.

### For the owner to decide

- **A whole square can lose half of its own side too,** which README.md calls "some". On the rising
  floor at (700, 480, 173°), 345 mm² is on the dolphin's side and Trim keeps 162. One nip could keep
  375 mm² that isn't astride, with all of the 345.
- **A trim can leave a speck in the tray.** On the diving floor, press Diagonal three times and trim
  at (59, 130, 74°). The piece looks uncut, still reaches nearly 3 mm over the line, and the tray gains
  "Basalt, 3 corners, 0 mm²". README.md allows slivers, but a nip by hand under 2.5 mm is refused.
- **A trim can take three nips,** and README.md speaks only of a second. On the leaping floor, press
  Wedge, take the other half and trim it at (639, 447, -73°). One piece becomes four.
- **A continued row can tile over your wide gap, which then still costs you.** Lay 14 mm squares on
  the leaping floor at (102, 57, -47°), (113.7, 42.2, -84°) and (114.2, 25.8, -81°), and continue.
  Joints stays at 66%, with the amber ring on one of the page's tiles and no gap to see.
- **The key L doesn't leave a tile where it lay, if the pointer is over it.** Lay a square at
  (724, 135, 12°), point at (728, 130) and press L. It jumps to the pointer and slides out to sea, so
  T can't trim it. After a right click or the Lift button, it stays and can be trimmed.
- **At 390 by 800, the cuts and "Press it in" are below the first screen,** at 830 to 866 pixels.
  Their labels are whole and nothing scrolls sideways, which may be all that the ticket's case 7 asks.

## 2027-01-08, at 3d4f963

A second review, which left Trim alone. It found three bugs, and saw each in Chromium. None loses work.

### What was tried

- **In Chromium:** windows from 320 to 2,560 pixels wide; keys with Caps Lock, from the slider and
  behind dialogs; drags that end outside a canvas; full storage; an unreadable save followed by new
  floors; flooding again and again; saving the picture; and finishing round three narrow rows.
- **The rules alone,** from a scratch program: about 20,000 well-started rows, many of them thin and
  wobbly; 300 finishes round scattered tiles; and 116,000 presses, each also lifted and pressed again.
  Finishing covered none of 415 amber rings, and no press cleared a gap from over 12 mm away.

### Bug: continue a row in the third lane, and the finished dolphin has no eye

- **Input.** On a bare diving floor, lay lapis squares at (702, 356, 20°), (724, 363, 19°) and
  (746, 371, 18°), which is the third lane inside the back. Continue the row, and finish.
- **Right answer.** An eye with a rim of marble, as README.md promises. The ticket at d39f0cd asked for
  "a neat rim of marble in every posture", in place of "a ragged star of chips". The player has laid
  nothing within 100 mm of it.
- **What it did.** The page's row runs over the eye at (849, 431), and finishing leaves five uneven
  chips of marble there, with no pupil. It gives no warning, though the row's preview shows its path.
- **Also seen** on the other two dolphins, where a row in that lane cuts into the pupil and breaks the
  rim. A row in the fourth lane takes the pupil of both the leaping and the diving one.

### Bug: a well-started row of thin pieces "can go no farther", on bare mortar

- **Input.** On a bare leaping floor, take a square and press Halve three times, for a piece of 10 by
  5 mm. Lay three such at (585, 292, -177°), (573, 295, 167°) and (561, 299, -172°).
- **Right answer.** The page offers to continue it both ways. It's well started by README.md's rule:
  both scores are 100%, the levels are within 6 mm, and nothing is in its way. With the last piece at
  (561, 298), the page offers 112 tiles.
- **What it did.** "Continue the row" is disabled, and the advice says "That row can go no farther.
  Start another in any lane."
- **More often it stops at one end only.** Nip 5 mm off the right of three squares, and lay the strips
  at (872, 71, 115°), (890, 83, 120°) and (909, 96, 131°). The page adds 11 tiles on the right and none
  on the left. Of wobbly rows, that befell about 1 in 90 made of 5 mm strips, and 1 in 23 of 3 mm ones.
  It befell no row of squares, halves, quarters, triangles or wedges.

### Bug: on a phone that's held sideways, the floor hides the start of the advice

- **Input.** Open the page at 844 by 390 pixels, and scroll down to the advice.
- **Right answer.** All of it can be read, as it can at 800 or 1,000 pixels wide. It's the only place
  where a refusal is explained.
- **What it did.** The advice is squeezed into a column 121 pixels wide, and its top goes under the
  floor. "Start in the three white frames" shows as "white frames", and no scrolling brings back the
  rest. At 820 by 1,180, a tablet's size, the advice runs off the bottom of the screen instead.

### For the owner to decide

- **A lifted tile doesn't always go back where it lay.** On the leaping floor, click squares in at
  (413, 60, -24°) and (420, 73, -21°). The second slides to (426, 77), and Flow is 100%. Right-click it
  and choose "Press it in". It slides another 1.2 mm and is crooked, as the close view warns. Among
  crowded tiles, about 1 in 10 moved like that, and 1 in 70 gained a fault or a wide gap.
- **A 10 mm gap goes unmarked if its tiles are over half a side out of step.** Upright squares at
  (100, 100) and (130, 111) face each other for 9 mm, and Joints says "–" with 0 wide gaps. README.md
  warns only of "a small hole at a corner".
- **A double click on a dolphin in "New floor" also lays a tile,** under where the button was.
- **Finishing isn't always the end.** Finish a bare rising floor, drain it and flood it again, and the
  page adds 2 tiles without asking. It added up to 5 on 190 of the 300 floors.
- **Undo goes back 100 steps,** which neither README.md nor the help says.
- **At 320 pixels wide, the toolbar is cut off at both ends,** and the page scrolls sideways.
