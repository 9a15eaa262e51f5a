// What the kernel tells an observer.

import ./machine { CoreId, Features }

// Tasks are numbered from 0, in the order they were spawned.
pub type TaskId = Size

// Each task's events come in order of time, and so do each core's instructions. The cores aren't in
// step with each other.
pub data Event { task: TaskId, core: CoreId, start: Int, end: Int, action: Action }

// An instruction takes effect in exactly one `ran` or `emulated`. The time of an `emulated`
// includes its faults. How instructions are grouped into events isn't fixed.
pub type Action =
  | ran(Instructions)
  | emulated(Instructions)
  | moved(Move)
  | ended_frame(Frame)
  | slept
  | finished
  | failed(Unserved)

// Consecutive instructions of one task, which numbers its instructions from 0.
pub data Instructions { first: Int, count: Int }

// A task numbers its frames from 0, through its whole script. `beat` is when the frame began, and
// `missed` counts the beats strictly between then and its end. It was late if there were any.
pub data Frame { number: Int, beat: Int, missed: Int }

pub data Move { to: CoreId, reason: MoveReason }
pub type MoveReason = fault | quiet | balance

// An instruction that nothing could serve. It had no effect. `not_emulable` is the part of `needs`
// that a core would have had to have.
pub data Unserved { instruction: Int, needs: Features, not_emulable: Features }

pub Unserved is Shown {
  fn text(self) -> Text {
    "instruction {@instruction} needs features {@not_emulable}, which can't be emulated, "
      + "and no allowed core has them all"
  }
}
