import icons { Icon }
import widgets/dialog
import widgets/tooltips
import ./coach { Coach }
import ./ending
import ./hand
import ./keys
import ./nippers { Nippers }
import ./pool { Pool }
import ./scores { Scores }
import ./session
import ./stage { Stage }
import ./supplies { Bowl, Tray }
import ./toolbar { Toolbar }
import ./verdict { Verdict }

view Page() {
  <div class="workshop dark" on.keydown={keys.press_anywhere(event)}>
    <header><h1>"Nip a Mosaic Dolphin"</h1><Toolbar/><Scores/></header>
    <main>
      <div class="basin">
        <div inert={ending.phase != :working}><Stage/></div>
        if ending.phase == :flooded { <Pool/> }
      </div>
      <footer><Coach/><NextSteps/></footer>
    </main>
    <aside inert={ending.phase == :finishing}>
      if ending.phase == :flooded { <Verdict/> } else { <Nippers/><Bowl/><Tray/> }
    </aside>
    <dialog.ConfirmDialog/>
    <tooltips.Tooltips/>
  </div>
}

view NextSteps() {
  if ending.phase == :flooded {
    <button on.click={ending.drain()}><Icon name={icons.hammer}/>"Drain and keep working"</button>
    return
  }

  <button
    class="primary"
    disabled={session.outlook is not :ready(_) or ending.phase != :working}
    on.click={hand.continue_row()}
  >
    <Icon name={icons.spline}/>
    "Continue the row"
  </button>
  <button aria-busy={ending.phase == :finishing} on.click={ending.finish()}>
    <Icon name={icons.droplets}/>
    "Finish and flood"
  </button>
}
