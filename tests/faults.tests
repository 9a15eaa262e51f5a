// A fault is emulated until that would cost more than a move.

import coremix { CoreSet, Phase, Policy, Step }
import ./features { crypto, matrix, plain, vector }
import ./helpers { kernel_with, outcome_of, run_alone, runs }

// The owner worked this one out.
test "a task moves at once to save the slow part of an emulation" {
  kernel = kernel_with([plain, vector], [(vector, 5_800), (crypto, 50)])
  outcome = run_alone(kernel, runs(vector.union(crypto), 1_000))
  expect outcome.moves() == [(200, 1, :fault)]
  expect outcome.first().status == :finished(255_200)
  tally = outcome.first().tally
  expect (tally.faults, tally.emulated) == (1_001, 1_000)
}

// The owner worked this one out.
test "only the ticks that a move would save count toward it" {
  kernel = kernel_with([plain, vector], [(vector, 100), (crypto, 5_000)])
  outcome = run_alone(kernel, runs(vector.union(crypto), 100))
  expect outcome.moves() == [(265_200, 1, :fault)]
  expect outcome.first().status == :finished(530_200)
}

// The owner worked this one out.
test "a task that has to move goes straight to the core that emulates least" {
  kernel = kernel_with([plain, matrix, vector.union(matrix)], [(vector, 1_000), (crypto, 50)])
  outcome = run_alone(kernel, runs(vector.union(matrix).union(crypto), 100))
  expect outcome.moves() == [(200, 2, :fault)]
  expect outcome.first().status == :finished(30_200)
}

test "a crowd on one feature's core doesn't keep a task from another feature's idle core" {
  var kernel = kernel_with([plain, vector, matrix], [(vector, 50), (matrix, 50)])
  kernel.spawn("hands", [
    Phase { mix: [:run(matrix, 1), :run(vector, 38), :sleep(10_000)], rounds: 100 },
  ])

  for _ in 0..5 {
    kernel.spawn("crowd", runs(matrix, 1_000_000), allowed: CoreSet.of([2]))
  }

  // Twenty faults cost as much as a move to core 1. After it, only the matrices are emulated.
  hands = kernel.run().tasks[0]
  expect (hands.core, hands.tally.fault_moves, hands.tally.emulated) == (1, 1, 20 + 99)
}

test "a price isn't reused once an instruction has changed which cores the task prefers" {
  // No core has both vectors and crypto, and the cheapest are those with vectors. Core 2 is
  // crowded.
  both = vector.union(crypto)
  var kernel = kernel_with(
    [plain, vector, vector.union(matrix), crypto],
    [(vector, 100), (matrix, 100), (crypto, 50)],
    Policy { move_ticks: 1_000, slice_ticks: 100_000 },
  )

  // They're either new to the task, or were needed before the matrix.
  mix: List<Step> = [:run(both, each(0, 1)), :run(matrix, 1), :run(both, 100)]
  kernel.spawn("task", [Phase { mix }])
  kernel.spawn("crowd", runs(plain, 1_000_000), allowed: CoreSet.of([2]))

  // The matrix makes it prefer core 2, but only until it has needed crypto, which that lacks.
  // Then the matrix's 300 ticks and seven savings of 100 come to the price of a move to core 1.
  expect outcome_of(kernel).moves() == [(300 + 7 * 350 + 200, 1, :fault)]
}
