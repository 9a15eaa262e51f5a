// Scripted instruction mixes, and a task's place in one.

part proofs/script

import ./machine { Features }
import ./outline { Outline }
import ./time { PositiveTicks, Ticks, end_of_time }

// `run` is a number of instructions in a row that each need the same features.
pub type Step = run(Features, Size) | sleep(Ticks)

// A mix of steps that's repeated. A script is a list of these. If it has a period, each round is a
// frame, which begins on a beat and is followed by a sleep until the next one.
pub data Phase { mix: List<Step>, rounds: Size = 1, period: PositiveTicks? = none }

// A step as a cursor holds it. In a phase with a period, one more ends each round, and has that
// period.
pub type Op = run(Features, Size) | sleep(Ticks) | end_frame(PositiveTicks)

// What a script means: the features that each of its instructions needs, in order.
pub spec fn script_instructions(script: [Phase]) -> [Features] {
  script.flat_map(phase => repeated(mix_instructions(phase.mix), phase.rounds))
}

spec fn mix_instructions(mix: [Step]) -> [Features] {
  mix.flat_map(step => if step is :run(needs, count) { repeated([needs], count) } else { [] })
}

spec fn op_instructions(steps: [Op]) -> [Features] {
  steps.flat_map(step => step_instructions(step))
}

spec fn step_instructions(step: Op) -> [Features] {
  claim if step is :run(needs, count) {
    result.size == count and every each in result { each == needs }
  }

  if step is :run(needs, count) { repeated([needs], count) } else { [] }
}

spec fn repeated(items: [Features], times: Int) -> [Features] {
  claim result.size == items.size * max(times, 0)
  claim every item in result { items.has(item) }

  if times <= 0 { [] } else { items + repeated(items, times - 1) }
}

// A phase as the range of its steps in one flat list.
type Loop {
  start: Size,
  end: Size,
  rounds: Size,
  has_period: Bool,
  whole_round: Round?,
  outline: Outline?,
  body: ProofOnly<List<Features>>,
}

// One round of a phase with no sleep or period: all the features that it needs, and its
// instructions.
pub data Round { needs: Features, instructions: Int } where 1 <= instructions <= end_of_time

// What's left of a cursor's current step, and any whole steps that follow it up to `last`, which is
// counted from the beginning of the mix. It never takes in the last step of a round.
pub data Stretch { last: Size, last_needs: Features, instructions: Int }

// It's quicker to run this many steps one by one than to search an outline.
const few_steps = 8

// The program counter of a task. Only retiring an instruction moves it past, so an instruction that
// faults is still the next one wherever the task resumes.
pub type Cursor {
  steps: List<Op>,
  loops: List<Loop>,
  loop_index: Size = 0,
  step_index: Size = 0,
  round: Size = 0,

  // What's left of the current step, or none at the end of the script.
  pub readonly next: Op?,

  // Whether that step's phase has a period. It's kept here since every instruction asks.
  pub readonly has_period: Bool,

  // The number of instructions that have taken effect, which is also the number of the next one.
  pub readonly position: Int = 0,

  // The whole script, written out.
  pub readonly instructions: ProofOnly<List<Features>>,
}
  claim 0 <= @position <= @instructions.size

  // The position is the place in the script: the instructions there are the ones in `next`.
  claim if @next is none { @position == @instructions.size }
  claim if @next is some(:run(needs, left)) {
    1 <= left <= @instructions.size - @position
      and every at in @position..@position + left { @instructions[at] == needs }
  }

  claim is_laid_out(@steps, @loops)
  claim @is_in_a_loop() and @instructions[@position..] == @remaining()
  claim every method { @instructions == old @instructions }

// Empty steps and phases are dropped here, so that repeating nothing takes no time.
pub fn Cursor.new(script: [Phase]) -> Cursor {
  claim result.position == 0 and result.instructions == script_instructions(script)
  claim if script.is_empty() { result.holds_nothing() }

  var steps = List<Op>(), loops = List<Loop>()
  for at, phase in script {
    invariant loop_instructions(loops) == script_instructions(script[..at])

    add_phase(edit steps, edit loops, phase)
  }

  proof first_round(steps, loops, 0)
  proof first_step(steps, loops, 0, 0, 0)

  Cursor {
    next: steps.first(),
    has_period: has_period_at(loops, 0),
    steps,
    loops,
    instructions: proof_only(script_instructions(script)),
  }
}

// These are the only fields whose memory grows with the script.
pub spec fn Cursor.holds_nothing(self) -> Bool { @steps.is_empty() and @loops.is_empty() }

fn has_period_at(loops: [Loop], index: Size) -> Bool { loops.get(index)?.has_period else false }

fn add_phase(edit steps: List<Op>, edit loops: List<Loop>, phase: Phase) {
  proved require is_laid_out(steps, loops)
  claim is_laid_out(steps, loops)
  claim loop_instructions(loops)
    == loop_instructions(old loops) + repeated(mix_instructions(phase.mix), phase.rounds)

  if phase.rounds == 0 { return }
  start = steps.size
  for at, step in phase.mix {
    invariant start <= steps.size and steps[..start] == old steps
    invariant every each in steps { each is not :run(_, 0) }
    invariant op_instructions(steps[start..]) == mix_instructions(phase.mix[..at])

    match step {
      :run(_, 0) | :sleep(0) => {}
      :run(needs, count) => steps.push(:run(needs, count))
      :sleep(ticks) => steps.push(:sleep(ticks))
    }
  }

  if steps.size == start { return }
  if phase.period is some(period) { steps.push(:end_frame(period)) }
  whole_round = as_round(steps[start..])
  is_long_loop = whole_round is not none and phase.rounds > 1 and steps.size - start > 2 * few_steps
  loops.push(Loop {
    start,
    end: steps.size,
    rounds: phase.rounds,
    has_period: phase.period is not none,
    whole_round,
    outline: if is_long_loop { outline_of(steps[start..]) } else { none },
    body: proof_only(mix_instructions(phase.mix)),
  })
}

// Returns none if the steps sleep, end a frame, or are too many instructions to end in time.
fn as_round(steps: [Op]) -> Round? {
  claim if result is some(round) { sums_up(round, op_instructions(steps)) }

  var needs = Features.empty(), instructions = 0
  for at, step in steps {
    invariant every each in op_instructions(steps[..at]) { needs.has_all(each) }

    :run(features, count) = step else return none
    needs = needs.union(features)
    instructions += count
    if instructions > end_of_time { return none }
  }

  Round { needs, instructions }
}

fn outline_of(steps: [Op]) -> Outline {
  claim outlines(result, steps)

  var outline = Outline(), end = 0
  for at, step in steps {
    invariant outlines(outline, steps[..at]) and end == op_instructions(steps[..at]).size

    :run(needs, count) = step else panic("only instructions are outlined")
    end += count
    outline.push(needs, end)
  }

  outline
}

// If the current phase has no sleep or period, returns its round, and how many whole ones follow
// this one.
pub inline fn Cursor.rounds_ahead(self) -> (Round, Int)? {
  current = try @loops.get(@loop_index)
  (try current.whole_round, current.rounds - @round - 1)
}

// Moves to the same place in a later round, and returns the number of instructions passed.
pub fn Cursor.retire_rounds(edit self, rounds: Int) -> Int {
  claim @position == old @position + result
  claim if (old self).rounds_ahead() is some((round, _)) {
    result == rounds * round.instructions
      and every at in old @position..@position { round.needs.has_all(@instructions[at]) }
  }

  (round, ahead) = @rounds_ahead() else panic("only rounds that never sleep can be retired")
  if not 0 <= rounds <= ahead { panic("only the current phase's rounds can be retired") }
  proof skips_rounds(self, rounds)
  @round += rounds
  @position += rounds * round.instructions
  rounds * round.instructions
}

// Returns the longest stretch that ends within this time, if each instruction takes `each`. It's
// none unless the phase has an outline, and more than a few steps would be passed.
pub inline fn Cursor.stretch_within(self, ticks: Int, each: PositiveTicks) -> Stretch? {
  claim if result is some(stretch) { @has_ahead(stretch) and stretch.instructions * each <= ticks }

  outline = try @outline()
  shortest = @step_in_mix() + few_steps
  if shortest >= outline.size() - 1 { return none }
  limit = @passed_in_round(outline) + ticks / each
  if outline.end(shortest) > limit { return none }
  @stretch_to(outline, min(outline.steps_within(limit), outline.size() - 1) - 1)
}

// Cuts a stretch short after the last of its steps that needs any of these features, if one does.
pub fn Cursor.last_needing(self, features: Features, stretch: Stretch) -> Stretch? {
  proved require @has_ahead(stretch)
  claim if result is some(shorter) {
    @has_ahead(shorter)
      and shorter.last_needs.has_any(features)
      and shorter.instructions <= stretch.instructions
      and (shorter.last < stretch.last or shorter == stretch)
  }

  claim if result is none {
    every at in @position..@position + stretch.instructions {
      not @instructions[at].has_any(features)
    }
  }

  proof comes_first(self, stretch.last)
  outline = @outline() else panic("a stretch has an outline")
  @stretch_to(outline, try outline.last_needing(features, @step_in_mix(), stretch.last))
}

// Moves past a stretch, whose instructions have now taken effect.
pub fn Cursor.retire_stretch(edit self, stretch: Stretch) {
  proved require @has_ahead(stretch)
  claim @position == old @position + stretch.instructions

  proof comes_first(self, stretch.last)
  @position += stretch.instructions
  @step_index = @loops[@loop_index].start + stretch.last + 1
  proof first_step(@steps, @loops, @loop_index, @round, @step_index)
  @next = @steps[@step_index]
}

inline fn Cursor.outline(self) -> read Outline? {
  current = try @loops.get(@loop_index)
  try current.outline
}

inline fn Cursor.step_in_mix(self) -> Size { @step_index - @loops[@loop_index].start }

inline fn Cursor.passed_in_round(self, outline: Outline) -> Int {
  some(:run(_, left)) = @next else panic("only instructions are outlined")
  outline.end(@step_in_mix()) - left
}

inline fn Cursor.stretch_to(self, outline: Outline, last: Size) -> Stretch {
  proved require @can_reach(last) and identical(@loops[@loop_index].outline, some(outline))
  claim @has_ahead(result)

  instructions = outline.end(last) - @passed_in_round(outline)
  Stretch { last, last_needs: outline.needs(last), instructions }
}

// Moves past instructions of the current step, which have now taken effect.
pub inline fn Cursor.retire(edit self, count: Int) {
  proved require @next is some(:run(_, most)) and 1 <= count <= most
  claim @position == old @position + count

  some(:run(needs, left)) = @next else panic("only instructions can be retired")
  if count == left { return @finish_step(left) }
  @position += count
  @next = :run(needs, left - count)
}

pub fn Cursor.end_sleep(edit self) {
  require @next is some(:sleep(_))
  claim @position == old @position

  @finish_step(left: 0)
}

// Moves past the end of a frame. If there's time until the next beat, a sleep takes its place.
pub fn Cursor.end_frame(edit self, until_beat: Ticks) {
  require @next is some(:end_frame(_))
  claim @position == old @position
  claim if until_beat > 0 { @next == :sleep(until_beat) }

  if until_beat == 0 { @finish_step(left: 0) } else { @next = :sleep(until_beat) }
}

// Moves past the instructions that are left of the current step, and starts the next one.
inline fn Cursor.finish_step(edit self, left: Int) {
  proved require @next is some(step) and left == step_instructions(step).size
  claim @position == old @position + left

  proof after_round(@steps, @loops, @loop_index, @round)
  current = @loops[@loop_index]
  @position += left
  @step_index += 1
  if @step_index == current.end {
    @round += 1
    if @round < current.rounds {
      @step_index = current.start
    } else {
      @round = 0
      @loop_index += 1
      @has_period = has_period_at(@loops, @loop_index)
    }
  }

  proof first_step(@steps, @loops, @loop_index, @round, @step_index)
  @next = @steps.get(@step_index)
}
