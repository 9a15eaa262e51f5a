// Whole runs that show which cores a move for a fault prefers. The owner worked out the first
// three.

import coremix {
  Core, CoreId, CoreSet, Emulator, Features, Kernel, Machine, Phase, Step, TaskReport,
}

const plain = Features.empty()
const vector = Features.of([0])
const matrix = Features.of([1])
const crypto = Features.of([2])

const five_cores = [plain, vector, matrix, vector.union(matrix), crypto]

// Runs one task, with emulators of 50 ticks. Returns each move's time and core, and its report.
fn run_alone(
  cores: [Features],
  emulable: Features,
  script: [Phase],
  allowed: CoreSet = CoreSet.full(),
) -> (List<(Int, CoreId)>, TaskReport) {
  emulators = emulable.list().map(feature => Emulator { feature, ticks: 50 })
  var kernel = Kernel(Machine(cores.map(features => Core { features }), emulators))
  var moves = List<(Int, CoreId)>()
  kernel.spawn("task", script, allowed)
  report =
    kernel.watch(event => if event.action is :moved(move) { moves.push((event.start, move.to)) })

  (moves, report.tasks[0])
}

test "one stray instruction doesn't keep a task from the core with both of its loop's features" {
  script = [
    Phase { mix: [:run(crypto, 1)] },
    Phase { mix: [:run(vector, 100), :run(matrix, 100)], rounds: 1_000 },
  ]

  has_emulators = each(false, true)
  (moves, task) =
    run_alone(five_cores, if has_emulators { Features.of([0, 1, 2]) } else { plain }, script)
  if has_emulators {
    expect task.status == :finished(220_361) and moves == [(5_200, 1), (15_481, 3)]
  } else {
    expect task.status == :finished(215_601) and moves == [(200, 4), (5_401, 1), (10_701, 3)]
  }
}

test "a feature that no allowed core has plays no part, however lately it was needed" {
  mix: List<Step> = [:run(vector, 100), :run(crypto, 1), :run(matrix, 100), :run(crypto, 1)]
  (moves, task) =
    run_alone(five_cores, crypto, [Phase { mix, rounds: 1_000 }], CoreSet.of([0, 1, 2, 3]))
  expect (task.tally.emulated, task.status) == (2_000, :finished(710_400))
  expect moves == [(200, 1), (5_750, 3)]
}

test "the feature needed longest ago is left out first, and one instruction's go together" {
  (earlier, core, end) = each<(List<Features>, CoreId, Int)>(
    ([vector, crypto], 2, 5_203),
    ([crypto, vector], 3, 5_203),
    ([vector.union(crypto)], 1, 5_202),
  )

  mix = (earlier + [matrix]).map(needs => Step.run(needs, 1))
  cores = [vector.union(crypto), matrix, matrix.union(crypto), matrix.union(vector)]
  (moves, task) = run_alone(cores, plain, [Phase { mix }])
  expect moves == [(end - 5_001, core)] and task.status == :finished(end)
}
