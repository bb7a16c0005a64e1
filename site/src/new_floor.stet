import widgets/dialog
import ./dolphin { Dolphin, Posture }
import ./floor
import ./session

pub view NewFloor(on.close) {
  <dialog.Dialog aria-label="New floor" on.close={on.close()}>
    <h2>"Choose a dolphin"</h2>
    if not session.laid.tiles.is_empty() or not session.work.tray.is_empty() {
      <p class="warning">"This breaks up your floor and empties the tray, and can't be undone."</p>
    }
    <div class="postures">
      for posture in Posture.all {
        <button
          on.click={
            session.start_over(posture)
            on.close()
          }
        >
          <Silhouette posture={posture}/>
          {posture.label}
        </button>
      }
    </div>
    <footer><button autofocus on.click={on.close()}>"Keep this floor"</button></footer>
  </dialog.Dialog>
}

view Silhouette(posture: Posture) {
  <svg viewBox="0 0 {floor.width} {floor.height}" aria-hidden="true">
    <polygon points={Dolphin(posture).flow.outline.svg_points()}/>
  </svg>
}
