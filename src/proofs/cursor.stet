// Why a cursor's position is its place in the script.

part of cursor

// The loops divide the steps between them, in order, and no step is an empty run.
spec fn is_laid_out(steps: [Op], loops: [Loop]) -> Bool {
  (every step in steps { step is not :run(_, 0) })
    and steps.size == start_of(loops, loops.size)
    and every index, each in loops {
      each.start == start_of(loops, index) and describes(each, steps)
    }
}

spec fn start_of(loops: [Loop], index: Int) -> Int {
  if 1 <= index <= loops.size { loops[index - 1].end } else { 0 }
}

spec fn describes(each: Loop, steps: [Op]) -> Bool {
  each.start < each.end <= steps.size
    and each.rounds >= 1
    and each.body == op_instructions(steps[each.start..each.end])
    and if each.shortcut is some(shortcut) {
      fits(shortcut, steps[each.start..each.end])
    } else {
      true
    }
}

spec fn fits(shortcut: Shortcut, mix: [Op]) -> Bool {
  sums_up(shortcut.round, op_instructions(mix))
    and if shortcut.outline is some(outline) { outlines(outline, mix) } else { true }
}

spec fn Loop.outline(self) -> Outline? {
  if @shortcut is some(shortcut) { shortcut.outline } else { none }
}

spec fn outlines(outline: Outline, mix: [Op]) -> Bool {
  outline.size() == mix.size and every at, step in mix {
    step is :run(needs, _)
      and outline.needs(at) == needs
      and outline.end(at) == op_instructions(mix[..at + 1]).size
  }
}

spec fn sums_up(round: Round, body: [Features]) -> Bool {
  round.instructions == body.size and every needs in body { round.needs.has_all(needs) }
}

spec fn loop_instructions(loops: [Loop]) -> [Features] {
  loops.flat_map(each => repeated(each.body, each.rounds))
}

// Until the script ends, the indexes are in range and `next` is the end of the step that they name.
spec fn Cursor.is_in_a_loop(self) -> Bool {
  next = @next else return @loop_index == @loops.size
  current = @loops.get(@loop_index) else return false
  current.start <= @step_index < current.end <= @steps.size
    and @round < current.rounds
    and if next is :run(needs, left) {
      @steps[@step_index] is :run(whole, count) and whole == needs and left <= count
    } else {
      @steps[@step_index] == next or @steps[@step_index] is :end_frame(_) and next is :sleep(_)
    }
}

spec fn Cursor.remaining(self) -> [Features] {
  next = @next else return []
  step_instructions(next) + onward(@steps, @loops, @loop_index, @round, @step_index + 1)
}

// The instructions from this step on: the rest of its round and of its loop, and the later loops.
spec fn onward(steps: [Op], loops: [Loop], index: Int, round: Int, step: Int) -> [Features] {
  opaque
  current = loops.get(index) else return []
  if not 0 <= step <= current.end <= steps.size { return [] }
  op_instructions(steps[step..current.end])
    + repeated(current.body, current.rounds - round - 1)
    + loop_instructions(loops[index + 1..])
}

proof fn first_step(steps: [Op], loops: [Loop], index: Int, round: Int, step: Int) {
  claim if loops.get(index) is some(current) and 0 <= step < current.end <= steps.size {
    onward(steps, loops, index, round, step)
      == step_instructions(steps[step]) + onward(steps, loops, index, round, step + 1)
  }
}

proof fn first_round(steps: [Op], loops: [Loop], index: Int) {
  require is_laid_out(steps, loops), 0 <= index <= loops.size
  claim loop_instructions(loops[index..]) == onward(steps, loops, index, 0, start_of(loops, index))

  if index < loops.size { prove loops[index..] == [loops[index]] + loops[index + 1..] }
}

// What follows a round's last step is the next round, or else the next loop.
proof fn after_round(steps: [Op], loops: [Loop], index: Int, round: Int) {
  require is_laid_out(steps, loops), 0 <= index < loops.size

  spec current = loops[index]
  claim onward(steps, loops, index, round, current.end)
    == if round + 1 < current.rounds {
      onward(steps, loops, index, round + 1, current.start)
    } else {
      onward(steps, loops, index + 1, 0, current.end)
    }

  first_round(steps, loops, index + 1)
}

// Going round from the middle of a round passes its end and then its beginning.
proof fn rotates(head: [Features], tail: [Features], times: Int, ahead: Int) {
  require 0 <= times <= ahead
  claim tail + repeated(head + tail, ahead)
    == repeated(tail + head, times) + tail + repeated(head + tail, ahead - times)

  if times > 0 { rotates(head, tail, times - 1, ahead - 1) }
}

// Whole rounds from anywhere in a round hold only the loop's instructions, and end at the same
// place.
proof fn skips_rounds(cursor: Cursor, times: Int) {
  require cursor.next is not none,
    0 <= times < cursor.loops[cursor.loop_index].rounds - cursor.round

  spec (steps, loops) = (cursor.steps, cursor.loops)
  spec (loop_index, round, step_index) = (cursor.loop_index, cursor.round, cursor.step_index)
  spec current = loops[loop_index]
  spec passed = times * current.body.size
  claim passed <= cursor.remaining().size
  claim every needs in cursor.remaining()[..passed] { current.body.has(needs) }
  claim if cursor.next is some(next) {
    cursor.remaining()[passed..]
      == step_instructions(next) + onward(steps, loops, loop_index, round + times, step_index + 1)
  }

  if cursor.next is some(next) {
    tail = step_instructions(next) + op_instructions(steps[step_index + 1..current.end])
    prove steps[current.start..current.end]
      == steps[current.start..step_index] + [steps[step_index]] + steps[step_index + 1..current.end]

    head = current.body[..current.body.size - tail.size]
    prove current.body == head + tail
    rotates(head, tail, times, current.rounds - round - 1)

    // So what remains is some whole turns of the rotated round, and then the same place again.
    prove cursor.remaining()
      == repeated(tail + head, times)
        + step_instructions(next)
        + onward(steps, loops, loop_index, round + times, step_index + 1)
  }
}

// Whether the current phase has this many more rounds.
pub spec fn Cursor.has_rounds(self, rounds: Rounds) -> Bool {
  @rounds_ahead() is some((round, ahead))
    and 1 <= rounds.count <= ahead
    and rounds.instructions == rounds.count * round.instructions
}

// Whole rounds only have instructions of the current phase.
pub proof fn are_in_phase(cursor: Cursor, rounds: Rounds) {
  require cursor.has_rounds(rounds)
  claim 1 <= rounds.instructions <= cursor.instructions.size - cursor.position
  claim if cursor.rounds_ahead() is some((round, _)) {
    every at in cursor.position..cursor.position + rounds.instructions {
      round.needs.has_all(cursor.instructions[at])
    }
  }

  skips_rounds(cursor, rounds.count)
}

// Whether a stretch could end with this step of the mix.
spec fn Cursor.can_reach(self, last: Int) -> Bool {
  @next is some(:run(_, _))
    and @loops.get(@loop_index) is some(current)
    and current.outline() is not none
    and @step_index <= current.start + last < current.end - 1
}

// The instructions from here to the end of this step of the mix.
spec fn Cursor.up_to(self, last: Int) -> [Features] {
  next = @next else return []
  current = @loops.get(@loop_index) else return []
  if not @step_index <= current.start + last < @steps.size { return [] }
  step_instructions(next) + op_instructions(@steps[@step_index + 1..current.start + last + 1])
}

// Whether this is a stretch that begins at the cursor.
pub spec fn Cursor.has_ahead(self, stretch: Stretch) -> Bool {
  @can_reach(stretch.last)
    and 1 <= stretch.instructions == @up_to(stretch.last).size
    and @loops[@loop_index].outline()?.needs(stretch.last) == stretch.last_needs
}

// A stretch is the first part of what remains, and the outline knows its length and its features.
proof fn comes_first(cursor: Cursor, last: Size) {
  require cursor.can_reach(last)

  spec (steps, loops) = (cursor.steps, cursor.loops)
  spec current = loops[cursor.loop_index]
  spec first = cursor.step_index - current.start
  spec after = current.start + last + 1
  claim cursor.remaining()
    == cursor.up_to(last) + onward(steps, loops, cursor.loop_index, cursor.round, after)
  claim if current.outline() is some(outline) and cursor.next is some(:run(_, left)) {
    cursor.up_to(last).size == left + outline.end(last) - outline.end(first)
  }

  claim if current.outline() is some(outline) {
    every needs in cursor.up_to(last) {
      any step in first..=last { outline.needs(step) == needs }
    }
  }

  claim every needs in cursor.up_to(last) { current.body.has(needs) }

  mix = steps[current.start..current.end]
  between = steps[cursor.step_index + 1..after]
  prove steps[cursor.step_index + 1..current.end] == between + steps[after..current.end]
  prove mix[..last + 1] == mix[..first + 1] + between
  prove mix == mix[..first] + [steps[cursor.step_index]] + between + mix[last + 1..]
}

// A stretch only has instructions of the current round.
pub proof fn is_in_round(cursor: Cursor, stretch: Stretch) {
  require cursor.has_ahead(stretch)
  claim 1 <= stretch.instructions <= cursor.instructions.size - cursor.position
  claim if cursor.rounds_ahead() is some((round, _)) {
    every at in cursor.position..cursor.position + stretch.instructions {
      round.needs.has_all(cursor.instructions[at])
    }
  }

  comes_first(cursor, stretch.last)
}
