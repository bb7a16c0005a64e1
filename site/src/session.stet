// The mosaic that's being made.
import json
import router
import storage
import extra/undo { History }
import ./dolphin { Dolphin, Posture }
import ./ending
import ./hand
import ./judge { judge }
import ./piece { Piece, Pose }
import ./plane { Segment }
import ./rows
import ./saved { Saved }
import ./work { Parts, Source, Work }

live slot = storage.slot("mosaic", Saved {}, on.outside_change: load())

pub var posture = @slot.value.posture
pub var work = @slot.value.restored()
var history = History<Work>.new(max_steps: 100)

// Whether this floor stands in for a save that couldn't be read. It ends with the player's first
// step, even if that can't be saved.
pub var is_stand_in = @slot.is_unreadable

pub live can_undo = @history.can_undo()
pub live can_redo = @history.can_redo()

pub live dolphin = Dolphin(@posture)
pub live laid = @work.floor
pub live report = judge(@laid, @dolphin.flow)
pub live outlook = rows.outlook(@laid, @dolphin)

task guard_unsaved_work {
  run while @slot.has_failed

  await router.ask_before_leaving("Your floor couldn't be saved. Leave it anyway?")
}

// These return none, or false, if the step has been dropped for a newer floor from another tab.
pub fn nip(source: Source, cut: Segment) -> Parts? { change(it => it.nip(source, cut)) }

pub fn trim(source: Source, pose: Pose) -> Source? {
  change(it => it.trim(source, pose, @dolphin.flow))
}

pub fn lift(index: Int) -> Source? { change(it => it.lift(index)) }

pub fn press(source: Source, pose: Pose) -> Bool {
  change(it => it.press(source, pose)) is not none
}

pub fn lay_for_page(pieces: [Piece]) -> Bool { change(it => it.lay_for_page(pieces)) is not none }

fn change<T, E>(step: fn(edit Work) -> T fails E) -> T? fails E {
  var outcome: T? = none
  @history.change(edit @work, it => { outcome = step(edit it) })
  if save() { outcome } else { none }
}

pub fn step_back() {
  @history.undo(edit @work)
  _ = save()
}

pub fn step_forward() {
  @history.redo(edit @work)
  _ = save()
}

pub fn start_over(chosen: Posture) {
  open(Saved { posture: chosen })
  if save() and @slot.is_unreadable { replace_unreadable() }
}

// The slot takes its default floor for no change, and won't write that over text it can't read.
fn replace_unreadable() {
  if not Storage.set(:local, "mosaic.unread", Storage.get(:local, "mosaic")) { return }
  _ = Storage.set(:local, "mosaic", json.encode(Saved(@posture, @work)))
}

// If this tab has missed another's save, that one is loaded instead, and this returns false.
fn save() -> Bool {
  @is_stand_in = false
  (known, latest) = (@slot.value, Saved(@posture, @work))
  @slot.change(it => {
    if it != known { return false }
    it = latest
    true
  })
}

fn load() {
  open(@slot.value)
  @is_stand_in = @slot.is_unreadable
}

fn open(mosaic: Saved) {
  hand.take_fresh_square()
  ending.drain()
  @history.clear()
  (@posture, @work) = (mosaic.posture, mosaic.restored())
}
