// Whole runs whose answers the owner worked out, with the default policy.

import coremix { CoreSet, Phase }
import ./features { crypto, matrix, plain, vector }
import ./helpers { Outcome, kernel_with, outcome_of, run_alone, runs }

fn beside_a_matrix_crowd(phase: Phase) -> Outcome {
  var kernel = kernel_with([plain, vector, vector.union(matrix)], [(vector, 50)])
  kernel.spawn("task", [phase])
  for _ in 0..4 {
    kernel.spawn("crowd", runs(matrix, 400_000), allowed: CoreSet.of([2]))
  }

  outcome_of(kernel)
}

test "a task that needed matrices once leaves their crowded core for an idle vector core" {
  outcome = beside_a_matrix_crowd(Phase { mix: [:run(matrix, 1), :run(vector, 300_000)] })
  expect outcome.moves() == [(200, 2, :fault), (305_000, 1, :balance)]
  expect outcome.first().status == :finished(550_001)
}

test "a task that keeps needing matrices stays on their crowded core" {
  outcome =
    beside_a_matrix_crowd(Phase { mix: [:run(matrix, 1), :run(vector, 30_000)], rounds: 10 })
  expect outcome.moves() == [(200, 2, :fault)]
  expect outcome.first().status == :finished(1_545_010)
}

test "emulating matrices doesn't keep a task on a vector core, whether or not it may use theirs" {
  var kernel = kernel_with([plain, vector, matrix], [(matrix, 50)])
  script = [
    Phase { mix: [:run(vector, 1)] },
    Phase { mix: [:run(plain, 20_000), :run(matrix, 1)], rounds: 10 },
  ]

  kernel.spawn("task", script, allowed: each(CoreSet.full(), CoreSet.of([0, 1])))
  outcome = outcome_of(kernel)
  expect outcome.moves() == [(200, 1, :fault), (65_200, 0, :quiet)]
  expect outcome.first().status == :finished(212_701)
  tally = outcome.first().tally
  expect (tally.keeps, tally.faults, tally.emulated) == (5, 11, 10)
}

test "an instruction that's partly emulated keeps a task on the core that runs the rest" {
  var kernel = kernel_with([plain, vector], [(crypto, 50)])
  kernel.spawn("task", [
    Phase { mix: [:run(vector.union(crypto), 1), :run(plain, 20_000)], rounds: 10 },
  ])

  outcome = outcome_of(kernel)
  expect outcome.moves() == [(200, 1, :fault)]
  expect outcome.first().status == :finished(207_700)
}

test "a task moves at once to save the slow part of an emulation" {
  kernel = kernel_with([plain, vector], [(vector, 5_800), (crypto, 50)])
  outcome = run_alone(kernel, runs(vector.union(crypto), 1_000))
  expect outcome.moves() == [(200, 1, :fault)]
  expect outcome.first().status == :finished(255_200)
  tally = outcome.first().tally
  expect (tally.faults, tally.emulated) == (1_001, 1_000)
}

test "only the ticks that a move would save count toward it" {
  kernel = kernel_with([plain, vector], [(vector, 100), (crypto, 5_000)])
  outcome = run_alone(kernel, runs(vector.union(crypto), 100))
  expect outcome.moves() == [(265_200, 1, :fault)]
  expect outcome.first().status == :finished(530_200)
}

test "a task that has to move goes straight to the core that emulates least" {
  kernel = kernel_with([plain, matrix, vector.union(matrix)], [(vector, 1_000), (crypto, 50)])
  outcome = run_alone(kernel, runs(vector.union(matrix).union(crypto), 100))
  expect outcome.moves() == [(200, 2, :fault)]
  expect outcome.first().status == :finished(30_200)
}
