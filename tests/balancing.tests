// A task is only balanced away from a feature once it has forgotten it.

import coremix { CoreSet, Phase }
import ./features { matrix, plain, vector }
import ./helpers { Outcome, kernel_with, outcome_of, runs }

fn beside_a_matrix_crowd(phase: Phase) -> Outcome {
  var kernel = kernel_with([plain, vector, vector.union(matrix)], [(vector, 50)])
  kernel.spawn("task", [phase])
  for _ in 0..4 {
    kernel.spawn("crowd", runs(matrix, 400_000), allowed: CoreSet.of([2]))
  }

  outcome_of(kernel)
}

// The owner worked this one out.
test "a task that needed matrices once leaves their crowded core for an idle vector core" {
  outcome = beside_a_matrix_crowd(Phase { mix: [:run(matrix, 1), :run(vector, 300_000)] })
  expect outcome.moves() == [(200, 2, :fault), (305_000, 1, :balance)]
  expect outcome.first().status == :finished(550_001)
}

// The owner worked this one out.
test "a task that keeps needing matrices stays on their crowded core" {
  outcome =
    beside_a_matrix_crowd(Phase { mix: [:run(matrix, 1), :run(vector, 30_000)], rounds: 10 })
  expect outcome.moves() == [(200, 2, :fault)]
  expect outcome.first().status == :finished(1_545_010)
}
