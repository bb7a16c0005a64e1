// The mosaic that's being made.
import ./dolphin { Dolphin, Posture }
import ./judge { judge }
import ./piece { Piece, Pose }
import ./plane { Segment }
import ./rows
import ./work { Source, Work }

pub var posture = Posture.leaping
pub var work = Work()

pub live dolphin = Dolphin(@posture)
pub live laid = @work.floor
pub live report = judge(@laid, @dolphin.flow)
pub live outlook = rows.outlook(@laid, @dolphin.flow)

pub fn nip(source: Source, cut: Segment) { @work.nip(source, cut) }
pub fn press(source: Source, pose: Pose) { @work.press(source, pose) }

pub fn lay_for_page(pieces: [Piece]) { @work.lay_for_page(pieces) }
