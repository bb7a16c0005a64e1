# Nip a Mosaic Dolphin

A web page on which you lay a Roman floor. Break colored squares with nippers, press the bits in
along a dolphin's curves, and see the finished floor under rippling water. It's written in Stet,
whose pages are experimental, and it has only been tried in Chromium.

    stet run --watch    # serves it at http://127.0.0.1:8080, with Node 22.15 or later
    stet test           # the page tests need Chromium
    stet prove

## Playing

- **Lay.** Press on the mortar, drag to turn the tile along the chalk lines, and let go.
- **Nip.** Drag a line across the piece in the close view. To fill an awkward gap, click it first,
  and the piece waits there while you cut it to fit. Both parts go to the tray.
- **Trim.** While the close view says "Astride the outline", Trim or the key T nips the held piece
  along the outline. What lay across goes to the tray, and the rest is ready to press in.
- **Continue.** Three straight tiles close together start a row. The page can carry on the row of
  your latest tile, both ways, in your size of tile and pattern of colors. It leaves the tight
  corners to you.
- **Finish and flood.** The page lays what's still bare and lets the water in, and you get a rank.

The question mark lists the keys, and how to lift and zoom. The keyboard can aim a cut too.

The advice under the floor can be read whole in any window from 320 pixels wide, if need be by
scrolling down. A change of advice never moves the floor.

The floor is kept in your browser. If it couldn't be saved, the browser asks before you leave. A tab
that has missed another's save drops its own next step, and shows the newer floor. A browser that's
killed may lose the last minute of work.

If a save can't be read, you get a bare floor, and the old text is kept under "mosaic.unread". The
line of advice warns of it until you nip, press a tile, finish or start a new floor, or a readable
floor comes in from another tab. Meanwhile, the reason for a refused step follows the warning.

## How it's judged

The *flow* at a spot runs parallel to the nearest part of the outline. A tile's *main edges* are
those at least 0.6 as long as its longest. It's *crooked* if none of them is within 12° of running
along the flow at its center of gravity, or square across it.

A tile is *astride* if its rim, anywhere along it, reaches over 3 mm inside the outline and over 3 mm
outside it. That never makes it crooked. Yours are crossed in violet, counted under Flow, and no part
of a row. A held piece that would lie astride slides 4 mm straight away from the outline, if it then
has room and isn't astride. Otherwise the close view says "Astride the outline", and you can still
press it.

A gap is *wide* if it's over 5 mm but too narrow for a whole 20 mm square. Gaps are measured at
three points of each edge that's 6 mm long, or nine tenths as long as its tile is thick. The median
counts, so a small hole at a corner may go unmarked. A point that faces a tight joint in the next
row counts as tight. Wide spots within 11.5 mm of each other are one gap, unless a tile lies between
them.

The Flow score is the share of your tiles that are neither crooked nor astride. The Joints score is
the share of your joints that aren't wide, and is "–" while you have none. Both round down.

What the page lays neither costs nor earns you anything. Continuing a row or finishing the floor
never changes either score, any count of yours, or your rank.
- Every joint, tight or wide, belongs to whoever laid the later of its two tiles, and a joint with
  the frame to whoever laid the tile. So a piece that you fit among the page's tiles earns its joints
  with them. A tile of the page's that you lift and press again is yours.
- A joint of yours is judged as though the tiles that the page laid after it weren't there, both for
  its width and for whether two wide spots are one gap.
- A wide gap of yours stays counted, and ringed in amber, until you lay a piece in it or lift a tile.
  Finishing doesn't fill it. The page's gaps are ringed in white.

An Apprentice has laid 3 tiles by hand. A Journeyman has laid 15 and made 10 tight joints, with both
scores at 75% or more. A Master has laid 45 and made 30, at 95%, and has 10 *fine* tiles: laid by hand,
300 mm² or less, and neither crooked nor astride. Anyone else is a Patron. A save holds no score or
rank, so every floor is judged by these rules, however old it is.

## Trimming

A trim keeps the side of the outline where the piece's center is, or the dolphin's if the center is on
the line. One is enough, wherever the piece lies, and one Undo takes it back. Where the outline runs
nearly straight, the new edge is within 1 mm of it. The tiles around the piece play no part.

Of the stone on the center's side, a trim keeps at least two thirds as much as the best single nip
that leaves a piece not astride.

The trimmed piece isn't astride, and lies within the space that it took up before. It stays in hand,
just where it lay and turned as it was, until you move it. Trimming lays no tile and moves none.

## Lifting

However you lift a tile, it stays in hand exactly where it lay, and doesn't slide, until you move,
turn or nip it. From then on it behaves as any held piece does.

## What the page lays

A tile's *length* is its extent along the flow and its *width* its extent across it, both measured
square to the main edge that best follows the flow. A row's length and width are each the median of
its hand-laid tiles (the lower of two middles), kept between 8 and 20 mm, and the page continues it in
tiles of that size.

A row under 18 mm wide is *narrow*, and keeps its tiles' mean distance from the outline. Any other is
drawn to the middle of its lane, if that's within 4 mm. Where a narrow row leaves 8 mm or more of its
lane bare, finishing lays an even row there. Behind a narrow row that edges the dolphin, it uses the
body's colors. It gives the eye a rim of marble.

A well-started row goes on from each end that has room, however thin or wobbly its pieces are. It
stops at a tile in its way, at the frame, or where the dolphin gets too slender for a row that deep.

A continued row leaves the eye's place bare, pupil and rim, and goes on beyond it, even if you've
laid tiles there. Tiles that an old save has there stay.

The page never lays a tile astride, but cuts it back. Any that it laid in an old save stay, unmarked.

## Where the brief was open

- **Does the page nip?** Here it doesn't. Its tiles come ready shaped from its own stock, so it
  neither takes from your tray nor fills it with a thousand offcuts.
- **Is every cut a nip?** A cut of your own that misses, or would leave a sliver under 2.5 mm, is
  refused, and the piece stays whole. Trim may leave a sliver. A cut that meets an edge within 0.1 mm
  of a corner goes through that corner.
- **Is a trim a nip?** Yes, so what it cuts away goes to the tray. It's one straight nip wherever one
  will do, which on a tight bend may take some of the kept side too, or leave under 3 mm across. A
  long piece with both ends over a fin's tip takes more nips in the same step, each with its offcut.
- **What if following the outline would keep too little?** If it keeps under 70% of what the best nip
  would, which leaves a margin over two thirds, Trim chooses among the cuts that keep that much. On a
  gentle curve that only befalls a few small chips, which are then cut less deep.
- **What if a trim would leave a sliver?** It cuts a little deeper if that helps. Otherwise it's made
  anyway, since one Trim has to be enough, and the sliver is kept like any other piece.
- **What if a trimmed piece still has no room?** It stays where it lay, and can't be pressed in until
  you move it or nip it. Sliding off a neighbor could put it astride again.
- **What moves a lifted or trimmed piece?** The arrows, a turn, or moving the pointer over the floor.
  A click with the pointer still presses it in where it lies, and it goes back there if the pointer
  leaves. After the arrows or a turn it can slide, even if you move or turn it back.
- **What's a well-started row?** Three straight tiles of yours, none astride, each with a tight joint
  to the next and no wide one, whose centers' distances from the outline are within 6 mm of the
  latest one's.
- **What if a saved piece is misshapen?** If its corners are out of order or dent inward, it loads
  as the smallest convex shape around them. A piece with no area, or a tile with no room, is left out.
- **What if the page laid a tile between two wide spots of yours, after one and before the other?**
  It was there when you left the second, so they're two gaps. A tile that covers one doesn't part them.
- **When is a floor finished?** When you say so. Laying all 1,900 or so tiles by hand is optional. The
  advice calls it covered once 98% of the bed is within 2.5 mm of a tile.
- **How exact are the sizes?** Turning a piece rounds its corners. So lengths and widths go by tenths
  of a millimeter, and a fine tile's area by the whole number that the tray shows. A center within
  0.01 mm of the outline is on it, and a trimmed piece keeps within its old space to 0.05 mm.
- **Which main edge best follows the flow?** The one that's nearest to running along it or square
  across it, as for crookedness.
- **How far is a tile cut back?** To 2 mm over the outline, so that it stays nearly as wide as the rest
  of its row. On a tight bend, a narrow tile is laid as two short ones.
- **How does finishing know a narrow row?** By how the tiles lie, whoever laid them: three or more
  straight ones within 55 mm and at much the same level, whose median width is under 18 mm. To allow
  for a row's wobble, it may lay an even row in as little as 6.5 mm.
- **Which rows edge the dolphin?** Those whose centers are in the first lane inside. What's between
  such a row and the outline is still basalt, and so is that lane behind a narrow row in the sea.

## Limits

- Undo goes back 100 steps.
- A trim can take three nips, and can leave a speck that the tray lists as 0 mm².
- A continued row can cover a wide gap of yours, which still counts.
- A gap between two tiles that are over half a side out of step isn't judged.
- Finishing a floor again can add a few tiles, without asking.
- On a touch screen 320 pixels wide, the toolbar is cut off.

## The rules that it keeps

*Proved* holds for every input. *Checked on every call* means that the page tests its own answer
before it uses it, and it's proved that nothing gets round that check.

The measuring behind "crooked", "astride" and "fine" is only tested, and all the proofs take it on
trust. That's finding the flow at a spot, a piece's center, area, main edges and angle, and how far
its rim reaches over the outline, which is good to 0.1 mm. It's also only tested that turning and
moving a piece keeps its shape.

**Every nip turns one piece into exactly two, and both stay available** (piece.stet, work.stet,
trim.stet and saved.stet).
- Proved: a nip takes away only the piece that was cut, and puts two of the same stone in the tray.
  A refused nip or press changes nothing. A lifted tile goes to the tray, and the page's rows leave
  the tray alone.
- Proved: a trim takes away only the piece that was cut, and puts the trimmed piece and its offcuts,
  all of the same stone, in the tray. A refused trim changes nothing. (Over a fin's tip, there can be
  two or three offcuts, one for each nip.)
- Proved: a press succeeds just when the piece has room. The one new tile has the held piece's stone,
  and the shape that turning and moving it gives. No other piece leaves the tray.
- Proved: a held piece slides only to where it has room, and is never found to have none if it fits
  where it's held.
- Proved: restoring a save gives back the same floor and tray, however full they are.
- Only tested: that the parts of a nip or a trim are the sides of its cuts and make up the whole
  piece, and which cuts are refused.
- Only tested: that the tray shows every piece, that a save gets into the browser's storage and back,
  and that one tab doesn't save over another's work.

**A tile is called crooked only by comparison with the flow at its own position** (flow.stet,
judge.stet and needle.stet).
- Proved: two flows that agree at a tile's center give it the same verdict. The judge lists every
  hand-laid tile that's crooked and nothing else, and counts each once.
- Proved: a press adds one to that count if the close view's verdict was "crooked", and none if it
  was "straight". The angle beside that verdict is over 12° just when it's "crooked". The advice goes
  by the same verdict on your latest tile as the judge does.
- Checked on every call: in continuing a row or finishing, the page drops any tile of its own that
  would be crooked.

**The page never lays a tile astride the outline** (flow.stet, cutter.stet, rows.stet and
finishing.stet).
- Checked on every call: in continuing a row or finishing, the page drops any tile of its own that's
  still astride after it's cut back.
- Only tested: that cutting back leaves no hole.

**A pressed tile is counted as astride just when the close view said so** (needle.stet, judge.stet
and fitting.stet).
- Proved: a press adds one to that count if the close view's verdict was "astride", and none if it
  wasn't. The judge lists the hand-laid tiles that are astride, and no others. The advice goes by the
  same verdict on your latest tile, but "crooked" comes first if it's both.
- Proved: the outline makes a held piece slide only if it's astride, and only to where it isn't.
- Only tested: that it does slide, how far and which way.

**A trimmed piece isn't astride and lies within its old space, and trimming lays no tile and moves
none** (trim.stet and work.stet).
- Proved: a trim leaves the floor just as it was, and only a piece that's astride is trimmed.
- Checked on every call: the part that's kept isn't astride where it lay, and is within the space
  that the whole took up. If it's still astride, it's nipped again.
- Only tested: that every astride piece can be trimmed, which side is kept, how close the new edge is
  to the outline, that it keeps two thirds of what the best nip would, and that the part stays just
  where it lay.

**A tile that you lift and press straight back lies exactly where it did** (hand.stet).
- Only tested: for tiles of any shape, and on the page for each way to lift and to press.

**Rows that the page continues never overlap or move a tile laid by hand** (shape.stet, floor.stet,
work.stet and rows.stet).
- Proved: no two tiles on a floor share a point, and each is inside the frame. Corners are whole
  numbers, so that's exact. When the page lays tiles, all that were there stay just as they were, and
  it leaves out only those of its pieces that have no room.
- Only tested: that a piece which is clear of its neighbors is found to have room, recognizing a
  well-started row, and that the page really does come up with a good row or a whole floor. So are a
  row's size and level, its going on from both ends, the even rows beside a narrow one, their colors,
  and the eye's rim.

**No row that the page continues takes any of the eye's place** (eye.stet and rows.stet).
- Checked on every call: the page drops any tile of a row that would touch that place.
- Only tested: where the place is, that the row goes on beyond it, and that finishing then sets the
  same nine tiles as on a bare floor.

**Every piece is convex and clockwise,** which cuts and gaps rely on (shape.stet).
- Checked on every call: each shape that comes from a cut, a press or a save.
- Proved: corners that are already right are kept as they are.
- Only tested: putting right the corners that aren't.

**The scores and the ranks are as given above** (judge.stet and rank.stet).
- Proved: each follows from the judge's counts, and a score is 100% only if it counts no fault.
- Proved: no one is a Journeyman unless the judge counts 10 tight joints as theirs, or a Master
  unless it counts 30.
- Proved: no one is a Master unless the floor has 10 fine tiles that they laid by hand.
- Proved: whatever tiles the page adds to a floor, both scores, the counts of your crooked, astride
  and fine tiles, tight joints and wide gaps, and the rank stay as they were.
- Only tested: measuring the joints, counting the tight and the wide ones, saying whose they are,
  and mending a gap. So is that your joints stay as they were once you lay more tiles elsewhere.

Undo, the warning of an unreadable save, the water, the controls and all that's shown are only tested.
That includes the advice's words and layout, and that the close view judges the very piece and place
that a press would lay.

## The code, in site/src

| For | Files |
|-|-|
| Stone and the floor | plane, shape, piece, floor, work, fitting, trim, saved |
| The figure and the judging | dolphin, flow, course, joints, judge, needle, rank |
| The page's own tiles | cutter, rows, narrow_rows, eye, design, finishing |
| Water | water, sunlight, pool |
| State and input | session, hand, ending, camera, viewpoint, pointer, keys |
| Painting | brush, bed_picture, overlay |
| Views | app, stage, nippers, supplies, toolbar, scores, coach, verdict, new_floor, help |

It uses Stet's look, icons, dialog, tooltips, shortcuts, extra/undo and extra/gestures. It leaves
out extra/zoomable, since there a drag pans and here it has to lay a tile, and toasts, since a
refusal belongs in the line of advice under the floor and a toast would cover the tray.
