// Scripted instruction mixes, and a task's place in one.

import ./machine { Features }
import ./time { Ticks, max_ticks }

// `run` is a number of instructions in a row that each need the same features.
pub type Step = run(Features, Size) | sleep(Ticks)

// A mix of steps that's repeated. A script is a list of these.
pub data Phase { mix: List<Step>, rounds: Size = 1 }

// A phase as the range of its steps in one flat list.
type Loop { start: Size, end: Size, rounds: Size, whole_round: Round? }

// One round of a phase that never sleeps: all the features that it needs, and its instructions.
pub data Round { needs: Features, instructions: Int } where 1 <= instructions <= max_ticks

// The program counter of a task. Only retiring an instruction moves it past, so an instruction that
// faults is still the next one wherever the task resumes.
pub type Cursor {
  steps: List<Step>,
  loops: List<Loop>,
  loop_index: Size = 0,
  step_index: Size = 0,
  round: Size = 0,

  // What's left of the current step, or none at the end of the script.
  pub readonly next: Step?,

  // The number of instructions that have taken effect, which is also the number of the next one.
  pub readonly position: Int = 0,
}

// Empty steps and phases are dropped here, so that repeating nothing takes no time.
pub fn Cursor.new(script: [Phase]) -> Cursor {
  claim result.position == 0

  var steps = List<Step>(), loops = List<Loop>()
  for phase in script {
    if phase.rounds == 0 { continue }
    start = steps.size
    for step in phase.mix {
      if step is not (:run(_, 0) | :sleep(0)) { steps.push(step) }
    }

    if steps.size == start { continue }
    whole_round = as_round(steps[start..])
    loops.push(Loop { start, end: steps.size, rounds: phase.rounds, whole_round })
  }

  Cursor { next: steps.first(), steps, loops }
}

// Returns none if the steps sleep, or are too many instructions to fit in any slice.
fn as_round(steps: [Step]) -> Round? {
  var needs = Features.empty(), instructions = 0
  for step in steps {
    :run(features, count) = step else return none
    needs = needs.union(features)
    instructions += count
    if instructions > max_ticks { return none }
  }

  Round { needs, instructions }
}

// If the current phase never sleeps, returns its round, and how many whole ones follow this one.
pub inline fn Cursor.rounds_ahead(self) -> (Round, Int)? {
  current = try @loops.get(@loop_index)
  (try current.whole_round, current.rounds - @round - 1)
}

// Moves to the same place in a later round, and returns the number of instructions passed.
pub fn Cursor.retire_rounds(edit self, rounds: Int) -> Int {
  claim @position == old @position + result

  (round, ahead) = @rounds_ahead() else panic("only rounds that never sleep can be retired")
  if not 0 <= rounds <= ahead { panic("only the current phase's rounds can be retired") }
  @round += rounds
  @position += rounds * round.instructions
  rounds * round.instructions
}

// Moves past instructions of the current step, which have now taken effect.
pub inline fn Cursor.retire(edit self, count: Int) {
  claim @position == old @position + count

  some(:run(needs, left)) = @next else panic("only instructions can be retired")
  @position += count
  if count == left { @start_next_step() } else { @next = :run(needs, left - count) }
}

pub fn Cursor.end_sleep(edit self) {
  require @next is some(:sleep(_))
  claim @position == old @position

  @start_next_step()
}

inline fn Cursor.start_next_step(edit self) {
  current = @loops[@loop_index]
  @step_index += 1
  if @step_index == current.end {
    @round += 1
    if @round < current.rounds {
      @step_index = current.start
    } else {
      @round = 0
      @loop_index += 1
    }
  }

  @next = @steps.get(@step_index)
}
