// Scripted instruction mixes, as a user writes them.

import ./machine { Features }
import ./time { PositiveTicks, Ticks }

// `run` is a number of instructions in a row that each need the same features.
pub type Step = run(Features, Size) | sleep(Ticks)

// A mix of steps that's repeated. A script is a list of these. If it has a period, each round is a
// frame, which begins on a beat and is followed by a sleep until the next one.
pub data Phase { mix: List<Step>, rounds: Size = 1, period: PositiveTicks? = none }

// What a script means: the features that each of its instructions needs, in order.
pub spec fn script_instructions(script: [Phase]) -> [Features] {
  script.flat_map(phase => repeated(mix_instructions(phase.mix), phase.rounds))
}

pub spec fn mix_instructions(mix: [Step]) -> [Features] {
  mix.flat_map(step => if step is :run(needs, count) { repeated([needs], count) } else { [] })
}

pub spec fn repeated(items: [Features], times: Int) -> [Features] {
  claim result.size == items.size * max(times, 0)
  claim every item in result { items.has(item) }

  if times <= 0 { [] } else { items + repeated(items, times - 1) }
}
