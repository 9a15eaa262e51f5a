// Two ways for a cursor to pass many steps at once, in a phase that only runs instructions. It can
// pass whole rounds, and in a long mix it can also pass a stretch of one round.

part of cursor

// What lets a phase be skipped through. Only a long mix that's repeated has an outline.
type Shortcut { round: Round, outline: Outline? }

// One round of a phase: all the features that it needs, and its instructions.
pub data Round { needs: Features, instructions: Int } where 1 <= instructions <= end_of_time

// Some whole rounds from a cursor's place, and the instructions in all of them.
pub data Rounds { count: Int, instructions: Int }

// What's left of a cursor's current step, and any whole steps that follow it up to `last`, which is
// counted from the beginning of the mix. It never takes in the last step of a round.
pub data Stretch { last: Size, last_needs: Features, instructions: Int }

// It's quicker to run this many steps one by one than to search an outline.
const few_steps = 8

// An outline takes memory for every step, and a stretch has to pass more than a few of them. In a
// mix that's no longer than this, one could only begin in the first half, and would save little.
const longest_short_mix = 2 * few_steps

fn shortcut_for(steps: [Op], rounds: Size) -> Shortcut? {
  claim if result is some(shortcut) { fits(shortcut, steps) }

  round = try as_round(steps)
  is_long_loop = rounds > 1 and steps.size > longest_short_mix
  Shortcut { round, outline: if is_long_loop { outline_of(steps) } else { none } }
}

// Returns none if the steps sleep, end a frame, or are too many instructions to end in time.
fn as_round(steps: [Op]) -> Round? {
  claim if result is some(round) { sums_up(round, op_instructions(steps)) }

  var needs = Features.empty(), instructions = 0
  for at, step in steps {
    invariant every each in op_instructions(steps[..at]) { needs.has_all(each) }

    :run(features, count) = step else return none
    needs = needs.union(features)
    instructions += count
    if instructions > end_of_time { return none }
  }

  Round { needs, instructions }
}

fn outline_of(steps: [Op]) -> Outline {
  claim outlines(result, steps)

  var outline = Outline(), end = 0
  for at, step in steps {
    invariant outlines(outline, steps[..at]) and end == op_instructions(steps[..at]).size

    :run(needs, count) = step else panic("only instructions are outlined")
    end += count
    outline.push(needs, end)
  }

  outline
}

// Returns the current phase's round, and how many whole ones follow this one. It's none if the
// phase has a sleep or a period, or if its round is too long to end before the clock stops.
pub inline fn Cursor.rounds_ahead(self) -> (Round, Int)? {
  current = try @loops.get(@loop_index)
  shortcut = try current.shortcut
  (shortcut.round, current.rounds - @round - 1)
}

// Moves to the same place in a later round.
inline fn Cursor.retire_rounds(edit self, rounds: Rounds) {
  proved require @has_rounds(rounds)
  claim @position == old @position + rounds.instructions

  proof skips_rounds(self, rounds.count)
  @round += rounds.count
  @position += rounds.instructions
}

// Returns the longest stretch that ends within this time, if each instruction takes `each`. It's
// none unless the phase has an outline, and more than a few steps would be passed.
pub inline fn Cursor.stretch_within(self, ticks: Int, each: PositiveTicks) -> Stretch? {
  claim if result is some(stretch) { @has_ahead(stretch) and stretch.instructions * each <= ticks }

  outline = try @outline()
  shortest = @step_in_mix() + few_steps
  if shortest >= outline.size() - 1 { return none }
  limit = @passed_in_round(outline) + ticks / each
  if outline.end(shortest) > limit { return none }
  @stretch_to(outline, min(outline.steps_within(limit), outline.size() - 1) - 1)
}

// Cuts a stretch short after the last of its steps that needs any of these features, if one does.
pub fn Cursor.last_needing(self, features: Features, stretch: Stretch) -> Stretch? {
  proved require @has_ahead(stretch)
  claim if result is some(shorter) {
    @has_ahead(shorter)
      and shorter.last_needs.has_any(features)
      and shorter.instructions <= stretch.instructions
      and (shorter.last < stretch.last or shorter == stretch)
  }

  claim if result is none {
    every at in @position..@position + stretch.instructions {
      not @instructions[at].has_any(features)
    }
  }

  proof comes_first(self, stretch.last)
  outline = @outline() else panic("a stretch has an outline")
  @stretch_to(outline, try outline.last_needing(features, @step_in_mix(), stretch.last))
}

fn Cursor.retire_stretch(edit self, stretch: Stretch) {
  proved require @has_ahead(stretch)
  claim @position == old @position + stretch.instructions

  proof comes_first(self, stretch.last)
  @position += stretch.instructions
  @step_index = @loops[@loop_index].start + stretch.last + 1
  proof first_step(@steps, @loops, @loop_index, @round, @step_index)
  @next = @steps[@step_index]
}

inline fn Cursor.outline(self) -> read Outline? {
  current = try @loops.get(@loop_index)
  shortcut = try current.shortcut
  try shortcut.outline
}

inline fn Cursor.step_in_mix(self) -> Size { @step_index - @loops[@loop_index].start }

inline fn Cursor.passed_in_round(self, outline: Outline) -> Int {
  some(:run(_, left)) = @next else panic("only instructions are outlined")
  outline.end(@step_in_mix()) - left
}

inline fn Cursor.stretch_to(self, outline: Outline, last: Size) -> Stretch {
  proved require @can_reach(last) and identical(@loops[@loop_index].outline(), some(outline))
  claim @has_ahead(result)

  instructions = outline.end(last) - @passed_in_round(outline)
  Stretch { last, last_needs: outline.needs(last), instructions }
}
