// An index of a long mix, which finds a step by its instructions or its features without reading
// the steps on the way. Either search takes time in proportion to the logarithm of their number.

import ./machine { Features }

// Each step has a mark, which also sums up a span of steps that ends with it. A span is either that
// step alone, or joins it to the two spans before it if they're the same size. So spans have 1, 3,
// 7, 15 and so on steps, and a search can pass a whole one at once.
type Mark { needs: Features, end: Size, span_start: Size, span_needs: Features }

pub type Outline { marks: List<Mark> = [] }
  claim every step, mark in @marks {
    mark.span_start <= step
      and every other in mark.span_start..=step { mark.span_needs.has_all(@marks[other].needs) }
  }

pub fn Outline.new() -> Outline {
  claim result.size() == 0

  Outline {}
}

pub inline fn Outline.size(self) -> Size { @marks.size }
pub inline fn Outline.needs(self, step: Size) -> Features { @marks[step].needs }

// Returns the number of instructions from the beginning of the mix to the end of this step.
pub inline fn Outline.end(self, step: Size) -> Size { @marks[step].end }

// Adds a step, with the number of instructions up to its end.
pub fn Outline.push(edit self, needs: Features, end: Size) {
  spec before = old self
  claim @size() == before.size() + 1
    and @needs(before.size()) == needs
    and @end(before.size()) == end
  claim every step in 0..before.size() {
    @needs(step) == before.needs(step) and @end(step) == before.end(step)
  }

  step = @marks.size
  var mark = Mark { needs, end, span_start: step, span_needs: needs }
  if @marks.last() is some(near)
      and @marks.get(near.span_start - 1) is some(far)
      and step - near.span_start == near.span_start - far.span_start {
    mark.span_start = far.span_start
    mark.span_needs = needs.union(near.span_needs).union(far.span_needs)
  }

  @marks.push(mark)
}

// Returns how many steps end within this many instructions of the beginning.
pub fn Outline.steps_within(self, instructions: Int) -> Size {
  claim result <= @size()
  claim result == 0 or @end(result - 1) <= instructions
  claim result == @size() or @end(result) > instructions

  @marks.partition_point(mark => mark.end <= instructions)
}

// Returns the latest of the steps from `first` to `last` that needs any of these features.
pub fn Outline.last_needing(self, features: Features, first: Size, last: Size) -> Size? {
  require last < @size()
  claim if result is some(step) { first <= step <= last and @needs(step).has_any(features) }
  claim every step in first..=last {
    if @needs(step).has_any(features) { result is some(latest) and step <= latest }
  }

  var step: Int = last
  while step >= first {
    // Passing a whole span misses nothing, since its mark has every feature that its steps need.
    invariant step <= last
      and every passed in step + 1..=last { not @needs(passed).has_any(features) }
    decreases step + 1

    mark = @marks[step]
    if mark.needs.has_any(features) { return step }
    step = if mark.span_needs.has_any(features) { step - 1 } else { mark.span_start - 1 }
  }

  none
}
