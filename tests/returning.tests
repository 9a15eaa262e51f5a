// A task returns to a small core after the quiet period, and is kept until then.

import coremix { CoreSet, Phase, Tally }
import ./features { crypto, matrix, plain, vector }
import ./helpers { kernel_with, outcome_of, small_and_large }

test "a task is emulated, moved, kept and sent back" {
  var kernel = small_and_large()
  kernel.spawn("hands", [
    Phase { mix: [:run(vector, 5), :run(plain, 16)] },
    Phase { mix: [:sleep(7)] },
  ])
  outcome = outcome_of(kernel)

  // Two emulations use up a slice each, and the third fault ends at 22. After warming up, the task
  // runs from 42 to 61, and is kept at 52. It's quiet when it wakes at 68.
  expect outcome.moves() == [(22, 1, :fault), (68, 0, :quiet)]
  expect outcome.first().status == :finished(88)
  expect outcome.first().tally
    == Tally { native: 19, emulated: 2, faults: 3, fault_moves: 1, quiet_moves: 1, keeps: 1 }
}

// The owner worked this one out.
test "emulating matrices doesn't keep a task on a vector core, whether or not it may use theirs" {
  var kernel = kernel_with([plain, vector, matrix], [(matrix, 50)])
  script = [
    Phase { mix: [:run(vector, 1)] },
    Phase { mix: [:run(plain, 20_000), :run(matrix, 1)], rounds: 10 },
  ]

  kernel.spawn("task", script, allowed: each(CoreSet.full(), CoreSet.of([0, 1])))
  outcome = outcome_of(kernel)
  expect outcome.moves() == [(200, 1, :fault), (65_200, 0, :quiet)]
  expect outcome.first().status == :finished(212_701)
  tally = outcome.first().tally
  expect (tally.keeps, tally.faults, tally.emulated) == (5, 11, 10)
}

// The owner worked this one out.
test "an instruction that's partly emulated keeps a task on the core that runs the rest" {
  var kernel = kernel_with([plain, vector], [(crypto, 50)])
  kernel.spawn("task", [
    Phase { mix: [:run(vector.union(crypto), 1), :run(plain, 20_000)], rounds: 10 },
  ])

  outcome = outcome_of(kernel)
  expect outcome.moves() == [(200, 1, :fault)]
  expect outcome.first().status == :finished(207_700)
}
