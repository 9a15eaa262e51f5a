// A task's place in its script.

part skipping, proofs/cursor

import ./machine { Features }
import ./outline { Outline }
import ./script { Phase, mix_instructions, repeated, script_instructions }
import ./time { PositiveTicks, Ticks, end_of_time }

// A step as a cursor holds it. In a phase with a period, one more ends each round, and has that
// period.
pub type Op = run(Features, Size) | sleep(Ticks) | end_frame(PositiveTicks)

spec fn op_instructions(steps: [Op]) -> [Features] {
  steps.flat_map(step => step_instructions(step))
}

spec fn step_instructions(step: Op) -> [Features] {
  claim if step is :run(needs, count) {
    result.size == count and every each in result { each == needs }
  }

  if step is :run(needs, count) { repeated([needs], count) } else { [] }
}

// A phase as the range of its steps in one flat list.
type Loop {
  start: Size,
  end: Size,
  rounds: Size,
  shortcut: Shortcut?,
  body: ProofOnly<List<Features>>,
}

// The program counter of a task. Only retiring an instruction moves it past, so an instruction that
// faults is still the next one wherever the task resumes.
pub type Cursor {
  steps: List<Op>,
  loops: List<Loop>,
  loop_index: Size = 0,
  step_index: Size = 0,
  round: Size = 0,

  // What's left of the current step, or none at the end of the script.
  pub readonly next: Op?,

  // The number of instructions that have taken effect, which is also the number of the next one.
  pub readonly position: Int = 0,

  // The whole script, written out.
  pub readonly instructions: ProofOnly<List<Features>>,
}
  claim 0 <= @position <= @instructions.size

  // The position is the place in the script: the instructions there are the ones in `next`.
  claim if @next is none { @position == @instructions.size }
  claim if @next is some(:run(needs, left)) {
    1 <= left <= @instructions.size - @position
      and every at in @position..@position + left { @instructions[at] == needs }
  }

  claim is_laid_out(@steps, @loops)
  claim @is_in_a_loop() and @instructions[@position..] == @remaining()
  claim every method { @instructions == old @instructions }

// Empty steps and phases are dropped here, so that repeating nothing takes no time.
pub fn Cursor.new(script: [Phase]) -> Cursor {
  claim result.position == 0 and result.instructions == script_instructions(script)
  claim if script.is_empty() { result.holds_nothing() }

  var steps = List<Op>(), loops = List<Loop>()
  for at, phase in script {
    invariant loop_instructions(loops) == script_instructions(script[..at])

    add_phase(edit steps, edit loops, phase)
  }

  proof first_round(steps, loops, 0)
  proof first_step(steps, loops, 0, 0, 0)

  Cursor {
    next: steps.first(),
    steps,
    loops,
    instructions: proof_only(script_instructions(script)),
  }
}

// These are the only fields whose memory grows with the script.
pub spec fn Cursor.holds_nothing(self) -> Bool { @steps.is_empty() and @loops.is_empty() }

fn add_phase(edit steps: List<Op>, edit loops: List<Loop>, phase: Phase) {
  proved require is_laid_out(steps, loops)
  claim is_laid_out(steps, loops)
  claim loop_instructions(loops)
    == loop_instructions(old loops) + repeated(mix_instructions(phase.mix), phase.rounds)

  if phase.rounds == 0 { return }
  start = steps.size
  for at, step in phase.mix {
    invariant start <= steps.size and steps[..start] == old steps
    invariant every each in steps { each is not :run(_, 0) }
    invariant op_instructions(steps[start..]) == mix_instructions(phase.mix[..at])

    match step {
      :run(_, 0) | :sleep(0) => {}
      :run(needs, count) => steps.push(:run(needs, count))
      :sleep(ticks) => steps.push(:sleep(ticks))
    }
  }

  if steps.size == start { return }
  if phase.period is some(period) { steps.push(:end_frame(period)) }
  loops.push(Loop {
    start,
    end: steps.size,
    rounds: phase.rounds,
    shortcut: shortcut_for(steps[start..], phase.rounds),
    body: proof_only(mix_instructions(phase.mix)),
  })
}

// Where a cursor has got to, once it has moved.
pub type Reached = same_phase | next_phase

// Instructions that begin at a cursor, and that it can move past at once.
pub type Batch = of_step(Int) | rounds(Rounds) | stretch(Stretch)

pub inline fn Batch.size(self) -> Int {
  match self {
    :of_step(count) => count
    :rounds(rounds) => rounds.instructions
    :stretch(stretch) => stretch.instructions
  }
}

pub spec fn Cursor.can_retire(self, batch: Batch) -> Bool {
  match batch {
    :of_step(count) => @next is some(:run(_, left)) and 1 <= count <= left
    :rounds(rounds) => @has_rounds(rounds)
    :stretch(stretch) => @has_ahead(stretch)
  }
}

// Moves past instructions that have now taken effect.
pub inline fn Cursor.retire(edit self, batch: Batch) -> Reached {
  proved require @can_retire(batch)
  claim @position == old @position + batch.size()

  match batch {
    :of_step(count) => return @retire_in_step(count)
    :rounds(rounds) => @retire_rounds(rounds)
    :stretch(stretch) => @retire_stretch(stretch)
  }

  :same_phase
}

inline fn Cursor.retire_in_step(edit self, count: Int) -> Reached {
  proved require @next is some(:run(_, most)) and 1 <= count <= most
  claim @position == old @position + count

  some(:run(needs, left)) = @next else panic("only instructions can be retired")
  if count == left { return @finish_step(left) }
  @position += count
  @next = :run(needs, left - count)
  :same_phase
}

pub fn Cursor.end_sleep(edit self) -> Reached {
  require @next is some(:sleep(_))
  claim @position == old @position

  @finish_step(left: 0)
}

// Moves past the end of a frame. If there's time until the next beat, a sleep takes its place.
pub fn Cursor.end_frame(edit self, until_beat: Ticks) {
  require @next is some(:end_frame(_))
  claim @position == old @position
  claim if until_beat > 0 { @next == :sleep(until_beat) }

  if until_beat == 0 { _ = @finish_step(left: 0) } else { @next = :sleep(until_beat) }
}

// Moves past the instructions that are left of the current step, and starts the next one.
inline fn Cursor.finish_step(edit self, left: Int) -> Reached {
  proved require @next is some(step) and left == step_instructions(step).size
  claim @position == old @position + left

  proof after_round(@steps, @loops, @loop_index, @round)
  current = @loops[@loop_index]
  @position += left
  @step_index += 1
  var reached = Reached.same_phase
  if @step_index == current.end {
    @round += 1
    if @round < current.rounds {
      @step_index = current.start
    } else {
      @round = 0
      @loop_index += 1
      reached = :next_phase
    }
  }

  proof first_step(@steps, @loops, @loop_index, @round, @step_index)
  @next = @steps.get(@step_index)
  reached
}
