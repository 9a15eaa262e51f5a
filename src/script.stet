// Scripted instruction mixes, and a task's place in one.

import ./machine { Features }
import ./time { Ticks }

// `run` is a number of instructions in a row that each need the same features.
pub type Step = run(Features, Size) | sleep(Ticks)

// A mix of steps that's repeated. A script is a list of these.
pub data Phase { mix: List<Step>, rounds: Size = 1 }

// A phase as the range of its steps in one flat list.
type Loop { start: Size, end: Size, rounds: Size }

// The program counter of a task. Only `retire` moves it past an instruction, so an instruction that
// faults is still the next one wherever the task resumes.
pub type Cursor {
  steps: List<Step>,
  loops: List<Loop>,
  loop_index: Size = 0,
  step_index: Size = 0,
  round: Size = 0,

  // What's left of the current step, or none at the end of the script.
  pub readonly next: Step?,

  // The number of instructions that have taken effect, which is also the number of the next one.
  pub readonly position: Int = 0,
}

// Empty steps and phases are dropped here, so that repeating nothing takes no time.
pub fn Cursor.new(script: [Phase]) -> Cursor {
  claim result.position == 0

  var steps = List<Step>(), loops = List<Loop>()
  for phase in script {
    if phase.rounds == 0 { continue }
    start = steps.size
    for step in phase.mix {
      if step is not (:run(_, 0) | :sleep(0)) { steps.push(step) }
    }

    if steps.size > start {
      loops.push(Loop { start, end: steps.size, rounds: phase.rounds })
    }
  }

  Cursor { next: steps.first(), steps, loops }
}

// Moves past instructions of the current step, which have now taken effect.
pub inline fn Cursor.retire(edit self, count: Int) {
  claim @position == old @position + count

  some(:run(needs, left)) = @next else panic("only instructions can be retired")
  @position += count
  if count == left { @start_next_step() } else { @next = :run(needs, left - count) }
}

pub fn Cursor.end_sleep(edit self) {
  require @next is some(:sleep(_))
  claim @position == old @position

  @start_next_step()
}

inline fn Cursor.start_next_step(edit self) {
  current = @loops[@loop_index]
  @step_index += 1
  if @step_index == current.end {
    @round += 1
    if @round < current.rounds {
      @step_index = current.start
    } else {
      @round = 0
      @loop_index += 1
    }
  }

  @next = @steps.get(@step_index)
}
