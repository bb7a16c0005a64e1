import icons { Icon }
import widgets/tooltips
import ./coach { Coach }
import ./hand
import ./nippers { Nippers }
import ./scores { Scores }
import ./session
import ./stage { Stage }
import ./supplies { Bowl, Tray }

view Page() {
  <div class="workshop dark">
    <header><h1>"Nip a Mosaic Dolphin"</h1><Scores/></header>
    <main>
      <Stage/>
      <footer>
        <Coach/>
        <button
          class="primary"
          disabled={session.outlook is not :ready(_)}
          on.click={hand.continue_row()}
        >
          <Icon name={icons.spline}/>
          "Continue the row"
        </button>
      </footer>
    </main>
    <aside><Nippers/><Bowl/><Tray/></aside>
    <tooltips.Tooltips/>
  </div>
}
