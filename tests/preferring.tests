// A move for a fault prefers the cores with the features that were needed most lately.

import coremix { CoreId, CoreSet, Features, Phase, Step }
import ./features { crypto, matrix, plain, vector }
import ./helpers { kernel_with, run_alone }

const five_cores = [plain, vector, matrix, vector.union(matrix), crypto]

// The owner worked this one out.
test "one stray instruction doesn't keep a task from the core with both of its loop's features" {
  script = [
    Phase { mix: [:run(crypto, 1)] },
    Phase { mix: [:run(vector, 100), :run(matrix, 100)], rounds: 1_000 },
  ]

  has_emulators = each(false, true)
  emulable = if has_emulators { vector.union(matrix).union(crypto) } else { plain }
  outcome = run_alone(kernel_with(five_cores, [(emulable, 50)]), script)
  if has_emulators {
    expect outcome.moves() == [(5_200, 1, :fault), (15_481, 3, :fault)]
    expect outcome.first().status == :finished(220_361)
  } else {
    expect outcome.moves() == [(200, 4, :fault), (5_401, 1, :fault), (10_701, 3, :fault)]
    expect outcome.first().status == :finished(215_601)
  }
}

// The owner worked this one out.
test "a feature that no allowed core has plays no part, however lately it was needed" {
  mix: List<Step> = [:run(vector, 100), :run(crypto, 1), :run(matrix, 100), :run(crypto, 1)]
  kernel = kernel_with(five_cores, [(crypto, 50)])
  outcome = run_alone(kernel, [Phase { mix, rounds: 1_000 }], CoreSet.of([0, 1, 2, 3]))
  expect (outcome.first().tally.emulated, outcome.first().status) == (2_000, :finished(710_400))
  expect outcome.moves() == [(200, 1, :fault), (5_750, 3, :fault)]
}

// The owner worked this one out.
test "the feature needed longest ago is left out first, and one instruction's go together" {
  (earlier, core, end) = each<(List<Features>, CoreId, Int)>(
    ([vector, crypto], 2, 5_203),
    ([crypto, vector], 3, 5_203),
    ([vector.union(crypto)], 1, 5_202),
  )

  mix = (earlier + [matrix]).map(needs => Step.run(needs, 1))
  cores = [vector.union(crypto), matrix, matrix.union(crypto), matrix.union(vector)]
  outcome = run_alone(kernel_with(cores), [Phase { mix }])
  expect outcome.moves() == [(end - 5_001, core, :fault)]
  expect outcome.first().status == :finished(end)
}
