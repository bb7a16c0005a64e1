import widgets/dialog
import widgets/shortcuts
import ./flow { most_overhang, most_skew }
import ./joints { widest_joint }
import ./judge { largest_fine_tile }
import ./keys
import ./rank { Rank }

pub view Help(on.close) {
  <dialog.Dialog class="help" aria-label="How to play" on.close={on.close()}>
    <h2 tabindex="-1" autofocus>"How to play"</h2>
    <div class="columns">
      <div class="stack">
        <p>
          <b>"Lay. "</b>
          "Press on the mortar, drag to turn the tile, and let go. The wheel turns it too. "
          "The dashed needle shows the flow there, and is green when the tile follows it."
        </p>
        <p>
          <b>"Nip. "</b>
          "Drag a line across the piece in the close view. To fill an awkward gap, click it first: "
          "the piece waits there, and you can see where to cut."
        </p>
        <p>
          <b>"Continue. "</b>
          "Three straight tiles close together in a lane start a row, which the page will carry on "
          "in the same size and colors, with tiles of 8 to 20 mm. A row under 18 mm wide keeps its "
          "distance from the outline. Finishing lays an even row beside it, in the body's colors "
          "if it edges the dolphin."
        </p>
        <p>
          <b>"Edge. "</b>
          "A tile that reaches over {most_overhang.to_fixed(0)} mm to both sides of the outline is "
          "astride, and gets a violet cross. It can't be part of a row, and the page lays none. A "
          "held piece slides clear if 4 mm is enough. If it doesn't, Trim nips it back to the side "
          "that its center is on."
        </p>
        <p>
          <b>"Mend. "</b>
          "A tile outlined in red is over {most_skew.to_fixed(0)}° off the flow. An amber ring is "
          "a gap of over {widest_joint.to_fixed(0)} mm that you left, which counts until you lay a "
          "piece in it or lift a tile. A white ring is one that the page left, and costs you "
          "nothing. A right click lifts a tile."
        </p>
        <p>
          <b>"Score. "</b>
          "Flow is the share of your tiles that are neither crooked nor astride. "
          "A joint is yours if you laid the later of its two tiles, or the tile that meets the frame. "
          "Only your joints count, so what the page lays neither costs nor earns you anything. "
          "A Journeyman needs {Rank.journeyman.joints} tight joints, and a Master {Rank.master.joints}. "
          "A Master also needs {Rank.master.fine} fine tiles: laid by hand, "
          "{largest_fine_tile.to_fixed(0)} mm² or less, and neither crooked nor astride."
        </p>
      </div>
      <div class="stack">
        <p>
          <b>"Look. "</b>
          "Pinch, or hold Ctrl and scroll, to zoom. Drag with two fingers, or with Shift, to move."
        </p>
        <p>
          <b>"Keys. "</b>
          "On the floor, the arrows move the piece, a tile at a time with Shift. Enter presses it in. "
          "In the close view, Left and Right move a cut, Up and Down turn it, and Enter nips."
        </p>
        <shortcuts.Sheet commands={keys.commands}/>
      </div>
    </div>
    <footer><button on.click={on.close()}>"Close"</button></footer>
  </dialog.Dialog>
}
