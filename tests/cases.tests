// Whole runs whose answers the owner worked out, with the default policy.

import coremix {
  Core, CoreSet, Emulator, Features, Kernel, Machine, MoveReason, Phase, Status, Tally,
}

const plain = Features.empty()
const vector = Features.of([0])
const matrix = Features.of([1])

// What became of task 0. Each move has its tick, its new core and its reason.
data Outcome { moves: List<(Int, Int, MoveReason)>, status: Status, tally: Tally }

// Each emulator is a feature and its ticks.
fn kernel_with(cores: [Features], emulators: [(Int, Int)]) -> Kernel {
  Kernel(
    Machine(
      cores.map(features => Core { features }),
      emulators.map(((feature, ticks)) => Emulator { feature, ticks }),
    )
  )
}

fn outcome_of(take kernel: Kernel) -> Outcome {
  var moves = List<(Int, Int, MoveReason)>()
  report = kernel.watch(event => {
    if event.task == 0 and event.action is :moved(move) {
      moves.push((event.start, move.to, move.reason))
    }
  })

  Outcome { moves, status: report.tasks[0].status, tally: report.tasks[0].tally }
}

fn beside_a_matrix_crowd(phase: Phase) -> Outcome {
  var kernel = kernel_with([plain, vector, vector.union(matrix)], [(0, 50)])
  kernel.spawn("task", [phase])
  for _ in 0..4 {
    kernel.spawn("crowd", [Phase { mix: [:run(matrix, 400_000)] }], allowed: CoreSet.of([2]))
  }

  outcome_of(kernel)
}

test "a task that needed matrices once leaves their crowded core for an idle vector core" {
  outcome = beside_a_matrix_crowd(Phase { mix: [:run(matrix, 1), :run(vector, 300_000)] })
  expect outcome.moves == [(200, 2, :fault), (305_000, 1, :balance)]
  expect outcome.status == :finished(550_001)
}

test "a task that keeps needing matrices stays on their crowded core" {
  outcome =
    beside_a_matrix_crowd(Phase { mix: [:run(matrix, 1), :run(vector, 30_000)], rounds: 10 })
  expect outcome.moves == [(200, 2, :fault)]
  expect outcome.status == :finished(1_545_010)
}
