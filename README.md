# Nip a Mosaic Dolphin

This is a web page on which you lay a Roman floor. You break colored squares with nippers and press
the bits in along a dolphin's curves. The page judges how well your rows flow and how tight your
joints are, helps with the rest, and shows the finished floor under rippling water.

It's written in Stet, whose pages are experimental, and it has only been tried in Chromium.

    stet run --watch    # serves it at http://127.0.0.1:8080, with Node 22.15 or later
    stet test           # runs the tests, some of which need Chromium
    stet prove          # proves the claims

## A first floor

On your first visit, the floor is bare but for three white frames on the dolphin's back.

1. Choose **Halve**. The tray gets two pieces of 200 mm², and one of them is in your hand.
2. Drag **Turn** to about -75°, and click the middle of the left frame. The half is laid there, and
   you now hold a fresh square.
3. Click the middle of the other two frames. Both scores are 100%, and the advice under the floor
   says "A well-started row."
4. Choose **Continue the row**. The page carries it round the dolphin, to about 135 tiles.
5. Choose **Finish and flood**, and then **Lay the rest**. The water comes in, and the guild names
   you Apprentice.

The question mark on the page lists the keys, and tells how to lift a tile, zoom, and aim a cut with
the keyboard.

## The rules

### Flow and the outline

The *flow* at a spot runs parallel to the nearest part of the dolphin's outline, and the chalk lines
divide the floor into *lanes* that follow it. A tile's *main edges* are those at least 0.6 as long
as its longest. The tile is *crooked* if none of them is within 12° of running along the flow at its
center of gravity, or square across it.

A tile is *astride* if its rim reaches over 3 mm inside the outline and over 3 mm outside it. That
never makes it crooked. Your astride tiles are crossed in violet.

### Laying and lifting

To lay a piece, press on the mortar, drag to turn it, and let go. It slides a little to clear a
neighbor, and if it has no room, it waits there so that you can nip it to fit. A held piece that
would lie astride slides 4 mm straight away from the outline, if it then has room and isn't astride.
Otherwise the *close view*, under Nippers, says "Astride the outline", and you can still press it
in.

A piece that you've lifted or trimmed stays in hand exactly where it lay, and doesn't slide. If you
click without moving the pointer, it's pressed in there. It follows a pointer that moves, and goes
back if that leaves the floor. Once you nip it, turn it or use the arrows, it slides like any held
piece, even if you put it back.

### Nipping

To nip, drag a line across the piece in the close view. Every nip turns one piece into exactly two,
and both go to the tray. Your cut is refused, and the piece stays whole, if it misses or would leave
a sliver under 2.5 mm. A cut that meets an edge within 0.1 mm of a corner goes through that corner.

### Trimming

Trim, or the key T, nips an astride piece along the outline, and the offcuts go to the tray. It
keeps the side where the piece's center is, or the dolphin's if the center is within 0.01 mm of the
line. One trim is enough wherever the piece lies, and one Undo takes it back. What's left isn't
astride, and lies within its old space, to 0.05 mm.

The tiles around the piece play no part, and a trim lays no tile and moves none. So if the piece
still has no room, you have to move it or nip it.

Where the outline runs nearly straight, the new edge is within 1 mm of it. On a tight bend, a trim
may take some of the kept side too, or leave under 3 mm across. Of the stone on the center's side,
it always keeps at least two thirds as much as the best single nip that leaves a piece not astride.
If following the outline would keep under 70% of that, it chooses among the cuts that keep 70%. On a
gentle curve that only affects a few small chips, which are cut less deep.

A trim is one nip wherever one will do. It takes more, sometimes three, if a long piece has both
ends over a fin's tip, or if one nip would keep too little or leave the center across the line.

Unlike your own cuts, a trim can leave a sliver. It cuts a little deeper if that avoids one, and
otherwise the sliver is kept like any other piece, even a speck that the tray lists as 0 mm².

### Joints and gaps

A joint is *tight* up to 5 mm, and beyond that it's a *wide gap* until a whole 20 mm square would
fit. It's measured at three points of each edge that's 6 mm long, or nine tenths as long as its tile
is thick. A point that faces a tight joint in the next row counts as tight. The median of the three
counts, so a small hole at a corner may go unmarked, and so does a gap between tiles that are over
half a side out of step.

A joint belongs to whoever laid the later of its two tiles, and a joint with the frame to whoever
laid the tile. A tile of the page's becomes yours if you lift it and press it again. A joint of
yours is judged as though the tiles that the page laid after it weren't there.

Wide spots within 11.5 mm of each other are one gap, unless a tile lies between them and covers
neither. A tile of the page's parts two spots of yours only if it was there when you left the
second.

A wide gap of yours is ringed in amber, and counts until you lay a piece in it or lift a tile.
Finishing leaves it open. A continued row may cover it, and then it still counts. The page's own
gaps are ringed in white.

### Scores and ranks

The Flow score is the share of your tiles that are neither crooked nor astride. The Joints score is
the share of your joints that aren't wide. Both round down, and show "–" while there's nothing to
judge. A *fine* tile is one of yours that's neither crooked nor astride, and is 300 mm² or less by
the whole number that the tray shows.

| Rank | Tiles by hand | Tight joints | Fine tiles | Both scores |
|-|-|-|-|-|
| Apprentice | 3 | | | |
| Journeyman | 15 | 10 | | 75% |
| Master | 45 | 30 | 10 | 95% |

Anyone else is a Patron. What the page lays never changes either score, any count of yours, or your
rank.

### Continuing a row

The page can continue the row of your latest tile once it's *well started*. That takes three tiles
of yours that are neither crooked nor astride, each with a tight joint to the next and no wide one.
Their centers' distances from the outline have to be within 6 mm of the latest one's.

The page keeps your pattern of colors and your size of tile. A tile's *length* runs along the flow
and its *width* across it. Both are measured to a tenth of a millimeter, square to the main edge
that's least crooked. The row takes the median of each over your tiles, or the lower of two middles,
kept between 8 and 20 mm. A row under 18 mm wide is *narrow*, and keeps its tiles' mean distance
from the outline. Any other is drawn to the middle of its lane, if that's within 4 mm.

A row goes on from each end that has room, however thin or wobbly its pieces are, and leaves the
tight corners to you. It stops at a tile in its way, at the frame, or where the dolphin gets too
slender for a row that deep. It leaves the eye's place bare, pupil and rim, and goes on beyond it
even if there are tiles there.

### Finishing

A floor is finished when you say so, and you needn't lay all 1,900 or so tiles by hand. The advice
calls it covered once 98% of the bed is within 2.5 mm of a tile. Finishing lays what's still bare,
gives the eye a rim of marble, and lets the water in. The page asks first only if it would add 25
tiles or more. If you drain a floor and finish it again, it may add a few more.

Where a narrow row leaves 8 mm or more of its lane bare, finishing lays an even row there. To allow
for wobble, it may do so in as little as 6.5 mm. It knows a narrow row by how the tiles lie, whoever
laid them: three or more straight ones within 55 mm and at much the same level, whose median width
is under 18 mm.

Finishing fills the first lane inside the outline with basalt. Where a narrow row has its centers in
that lane, the part behind the row gets the body's colors instead.

### The page's own tiles

The page doesn't nip. Its tiles come ready shaped from its own stock, so it neither takes from your
tray nor adds to it. It never overlaps or moves a tile that's there, and it lays none that's crooked
or astride. A tile that would be astride is cut back to 2 mm over the outline, and on a tight bend a
narrow tile is laid as two short ones.

### Undo and saving

Undo goes back 100 steps at most. The floor and the tray are kept in your browser, though a browser
that's killed may lose the last minute of work. If they couldn't be saved, the browser asks before
you leave. A tab that has missed another's save drops its own next step, and shows the newer floor.

A save holds no score or rank, so every floor is judged by today's rules. Tiles that the page once
laid astride or in the eye's place stay, unmarked. A saved piece whose corners are out of order or
dent inward loads as the smallest convex shape around them. A piece with no area, or a tile with no
room, is left out.

If a save can't be read, you get a bare floor, and the old text is kept under "mosaic.unread". The
advice warns of it until you nip, press a tile, finish or start a new floor, or a readable floor
comes in from another tab. Meanwhile, the reason for a refused step follows the warning.

### Small screens

The advice can be read whole in any window from 320 pixels wide, if need be by scrolling down, and a
change of advice never moves the floor. On a touch screen 320 pixels wide, the toolbar is cut off at
both ends.

## What's proved, and what's only tested

*Proved* means that it holds for every input. *Checked on every call* means that the page tests its
own answer before it uses it, and it's proved that nothing gets round that check.

All the proofs take the measuring on trust. Finding the flow at a spot, a piece's center, area, main
edges and angle, and how far its rim reaches over the outline (to 0.1 mm) is only tested. So is that
turning and moving a piece keeps its shape.

**These are proved.**
- A nip or a trim takes away only the piece that was cut, puts its parts in the tray in the same
  stone, and leaves the floor alone. A nip has two parts, and only an astride piece is trimmed. A
  lifted tile goes to the tray, and the page's tiles leave the tray alone. A refused nip, trim or
  press changes nothing (piece.stet, trim.stet and work.stet).
- A press succeeds just when the piece has room. The one new tile has the held piece's stone and the
  shape that turning and moving it gives, and no other piece leaves the tray (work.stet).
- A held piece slides only to where it has room, and is never found to have none if it fits where
  it's held. The outline moves it only if it's astride, and only to where it isn't (fitting.stet).
- No two tiles share a point, and each is inside the frame. When the page lays tiles, all that were
  there stay as they were, and it leaves out only those of its own that have no room (shape.stet and
  floor.stet).
- Two flows that agree at a tile's center agree on whether it's crooked. The judge lists just your
  crooked tiles and just your astride ones, each once (flow.stet and judge.stet).
- A press adds one to the crooked or astride count just when the close view's verdict said so, and
  the angle beside that verdict is over 12° just when it's "crooked". The advice goes by the judge's
  verdict on your latest tile, with "crooked" first if it's both (needle.stet and rows.stet).
- The scores and ranks follow from the judge's counts, and a score is 100% only if it counts no
  fault. A Master's floor has 10 fine tiles. No tiles that the page adds change a score, a count of
  yours or the rank (judge.stet and rank.stet).
- Restoring a save gives back the same floor and tray, however full they are (saved.stet).

**These are checked on every call.**
- Every shape from a cut, a press or a save is convex and clockwise. It's also proved that corners
  which are already right are kept as they are (shape.stet).
- A trimmed piece isn't astride where it lay, and is within its old space (trim.stet).
- The page drops any tile of its own that would be crooked or astride, and any tile of a continued
  row that would touch the eye's place (cutter.stet, continuation.stet and finishing.stet).

**Everything else is only tested.** That includes:
- which cuts are refused, that a cut's parts are its two sides and make up the whole, and putting
  misshapen corners right;
- that every astride piece can be trimmed, which side is kept, how close the new edge is, and the
  two thirds;
- that a piece which is clear of its neighbors has room, how it slides, that a lifted or trimmed
  piece stays where it lay, and that the close view judges the very piece and place that a press
  would lay;
- measuring and counting the joints, saying whose they are, mending a gap, and that your joints stay
  as they were when you lay tiles elsewhere;
- recognizing a row, where the eye's place is, that cutting back leaves no hole, and that the page
  really comes up with a good row, a whole eye and a whole floor;
- Undo, the browser's storage, two tabs at once, the water, the controls and all that's shown.

## The code, in site/src

| For | Files |
|-|-|
| Stone and the floor | plane, shape, piece, floor, work, fitting, saved |
| Trimming | trim, trim_job, neat_trim, thrifty_trim |
| The figure and the judging | dolphin, flow, course, joints, ownership, judge, needle, rank, rows |
| The page's own tiles | cutter, continuation, road, narrow_rows, eye, design, finishing |
| Water | water, sunlight, pool |
| State and input | session, hand, grip, ending, camera, viewpoint, pointer, keys |
| Painting | brush, bed_picture, overlay |
| Views | app, stage, nippers, supplies, toolbar, scores, coach, verdict, new_floor, help |

Each file's tests are beside it. They share the figures and tiles in samples.tests, and the player's
steps in player.tests.

The page uses Stet's look, icons, dialog, tooltips, shortcuts, extra/undo and extra/gestures. It
leaves out extra/zoomable, since there a drag pans and here it has to lay a tile. It also leaves out
toasts, since a refusal belongs in the advice and a toast would cover the tray.
