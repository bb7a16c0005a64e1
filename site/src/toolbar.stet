import icons { Icon }
import ./camera { most_zoom }
import ./ending
import ./hand
import ./help { Help }
import ./new_floor { NewFloor }
import ./session
import ./viewpoint

pub view Toolbar() {
  var is_choosing = false
  var is_reading = false

  <div class="tools">
    <WorkTools/>
    <Tool label="New floor" on.click={@is_choosing = true}><Icon name={icons.square_plus}/></Tool>
    <Tool label="How to play" on.click={@is_reading = true}>
      <Icon name={icons.circle_question_mark}/>
    </Tool>
    if @is_reading { <Help on.close={@is_reading = false}/> }
    if @is_choosing { <NewFloor on.close={@is_choosing = false}/> }
  </div>
}

view WorkTools() {
  <fieldset class="tools" aria-label="Tools" disabled={ending.phase != :working}>
    <button class="ghost" aria-pressed={hand.is_lifting} on.click={hand.toggle_lifting()}>
      <Icon name={icons.pickaxe}/>
      "Lift"
    </button>
    <Tool label="Undo" disabled={not session.can_undo} on.click={hand.undo()}>
      <Icon name={icons.undo_2}/>
    </Tool>
    <Tool label="Redo" disabled={not session.can_redo} on.click={hand.redo()}>
      <Icon name={icons.redo_2}/>
    </Tool>
    <Tool
      label="Zoom out"
      disabled={viewpoint.camera.zoom <= 1.0}
      on.click={viewpoint.zoom_by(0.5)}
    >
      <Icon name={icons.zoom_out}/>
    </Tool>
    <Tool label="Zoom in" disabled={viewpoint.camera.zoom >= most_zoom} on.click={zoom_in()}>
      <Icon name={icons.zoom_in}/>
    </Tool>
  </fieldset>
}

// From the whole floor, this goes to where the player is working.
fn zoom_in() {
  was_whole = viewpoint.camera.zoom <= 1.0
  viewpoint.zoom_by(2.0)
  if was_whole { viewpoint.look_at(hand.aim?.at else hand.starting_spot()) }
}

view Tool(label: Str, children: view(), ...button) {
  <button class="ghost icon" aria-label={label} data-tip={label} ...>children()</button>
}
