# Nip a Mosaic Dolphin

A web page on which you lay a Roman floor. Break colored squares with nippers, press the bits in
along a dolphin's curves, and see the finished floor under rippling water. It's written in Stet,
whose pages are experimental, and it has only been tried in Chromium.

    stet run --watch    # serves it at http://127.0.0.1:8080, with Node 22.15 or later
    stet test           # the page tests need Chromium
    stet prove

## Playing

- **Lay.** Press on the mortar, drag to turn the tile along the chalk lines, and let go.
- **Nip.** Drag a line across the piece in the close view. To fill an awkward gap, click it first,
  and the piece waits there while you cut it to fit. Both parts go to the tray.
- **Continue.** Three straight tiles close together start a row. The page can carry on the row of
  your latest tile, both ways, in your pattern of colors. It leaves the tight corners to you.
- **Finish and flood.** The page lays what's still bare and lets the water in, and you get a rank.

The question mark lists the keys, and how to lift and zoom. The floor is kept in your browser.

## How it's judged

The *flow* at a spot runs parallel to the nearest part of the outline. A tile is *crooked* if none
of its main edges is within 12° of running along the flow at its center, or square across it. A gap
is *wide* if it's over 5 mm but too narrow for a whole 20 mm square. Gaps are measured at three
points of each edge of 6 mm or more, so a small hole at a corner may go unmarked.

The Flow score is the share of your tiles that are straight. The Joints score is the share of the
joints beside your tiles that aren't wide, whoever laid the neighbor. A wide gap between two of the
page's tiles is ringed in white and costs nothing. Finishing doesn't fill your wide gaps.

## Where the brief was open

- **Does the page nip?** Here it doesn't. Its tiles come ready shaped from its own stock, so it
  neither takes from your tray nor fills it with a thousand offcuts.
- **Is every cut a nip?** One that misses, or would leave a sliver under 2.5 mm, is refused, and the
  piece stays whole.
- **When is a floor finished?** When you say so. Laying all 1,900 or so tiles by hand is optional.

## The rules that it keeps

**Every nip turns one piece into exactly two, and both stay available** (work.stet).
- Proved: a nip takes away only the piece that was cut, and puts two of the same stone in the tray.
  A refused nip or press changes nothing. A lifted tile goes to the tray, and the page's rows leave
  the tray alone.
- Only tested: that the two parts are the two sides of the cut and make up the piece, and which
  cuts are refused.

**A tile is called crooked only by comparison with the flow at its own position** (flow.stet and
judge.stet).
- Proved: two flows that agree at a tile's center give it the same verdict. The judge lists every
  hand-laid tile that's crooked, and nothing that's straight.
- Only tested: finding the center, the flow and the angle.
- Checked on every call: the page drops any tile of its own that would be crooked.

**Rows that the page continues never overlap or move a tile laid by hand** (shape.stet, floor.stet
and work.stet).
- Proved: no two tiles on a floor share a point, and each is inside the frame. Corners are whole
  numbers, so that's exact. When the page lays tiles, all that were there stay just as they were.
- Only tested: recognizing a well-started row, and that the page really does lay a good one.

The gaps, the scores, the ranks, saving, Undo, the water, the controls and all that's drawn are
only tested.

## The code, in site/src

| For | Files |
|-|-|
| Stone and the floor | plane, shape, piece, floor, work, fitting, saved |
| The figure and the judging | dolphin, flow, course, joints, judge, rank |
| The page's own tiles | cutter, rows, design, finishing |
| Water | water, sunlight, pool |
| State and input | session, hand, ending, camera, viewpoint, pointer, keys |
| Painting | brush, bed_picture, overlay |
| Views | app, stage, nippers, supplies, toolbar, scores, coach, verdict, new_floor, help |

It uses Stet's look, icons, dialog, tooltips, shortcuts, extra/undo and extra/gestures. It leaves
out extra/zoomable, since there a drag pans and here it has to lay a tile, and toasts, since a
refusal belongs in the line of advice under the floor and a toast would cover the tray.
