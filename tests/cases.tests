// Whole runs whose answers the owner worked out, with the default policy.

import coremix {
  Core, CoreSet, Emulator, Features, Kernel, Machine, MoveReason, Phase, Status, Tally,
}

const plain = Features.empty()
const vector = Features.of([0])
const matrix = Features.of([1])
const legacy = Features.of([2])  // No core has this.

// What became of task 0. Each move has its tick, its new core and its reason.
data Outcome { moves: List<(Int, Int, MoveReason)>, status: Status, tally: Tally }

// Each emulator is a feature and its ticks.
fn kernel_with(cores: [Features], emulators: [(Int, Int)]) -> Kernel {
  Kernel(
    Machine(
      cores.map(features => Core { features }),
      emulators.map(((feature, ticks)) => Emulator { feature, ticks }),
    )
  )
}

fn outcome_of(take kernel: Kernel) -> Outcome {
  var moves = List<(Int, Int, MoveReason)>()
  report = kernel.watch(event => {
    if event.task == 0 and event.action is :moved(move) {
      moves.push((event.start, move.to, move.reason))
    }
  })

  Outcome { moves, status: report.tasks[0].status, tally: report.tasks[0].tally }
}

fn beside_a_matrix_crowd(phase: Phase) -> Outcome {
  var kernel = kernel_with([plain, vector, vector.union(matrix)], [(0, 50)])
  kernel.spawn("task", [phase])
  for _ in 0..4 {
    kernel.spawn("crowd", [Phase { mix: [:run(matrix, 400_000)] }], allowed: CoreSet.of([2]))
  }

  outcome_of(kernel)
}

test "a task that needed matrices once leaves their crowded core for an idle vector core" {
  outcome = beside_a_matrix_crowd(Phase { mix: [:run(matrix, 1), :run(vector, 300_000)] })
  expect outcome.moves == [(200, 2, :fault), (305_000, 1, :balance)]
  expect outcome.status == :finished(550_001)
}

test "a task that keeps needing matrices stays on their crowded core" {
  outcome =
    beside_a_matrix_crowd(Phase { mix: [:run(matrix, 1), :run(vector, 30_000)], rounds: 10 })
  expect outcome.moves == [(200, 2, :fault)]
  expect outcome.status == :finished(1_545_010)
}

test "emulating matrices doesn't keep a task on a vector core, whether or not it may use theirs" {
  var kernel = kernel_with([plain, vector, matrix], [(1, 50)])
  script = [
    Phase { mix: [:run(vector, 1)] },
    Phase { mix: [:run(plain, 20_000), :run(matrix, 1)], rounds: 10 },
  ]

  kernel.spawn("task", script, allowed: each(CoreSet.full(), CoreSet.of([0, 1])))
  Outcome { moves, status, tally } = outcome_of(kernel)
  expect moves == [(200, 1, :fault), (65_200, 0, :quiet)]
  expect status == :finished(212_701)
  expect (tally.keeps, tally.faults, tally.emulated) == (5, 11, 10)
}

test "an instruction that's partly emulated keeps a task on the core that runs the rest" {
  var kernel = kernel_with([plain, vector], [(2, 50)])
  kernel.spawn("task", [
    Phase { mix: [:run(vector.union(legacy), 1), :run(plain, 20_000)], rounds: 10 },
  ])

  outcome = outcome_of(kernel)
  expect outcome.moves == [(200, 1, :fault)]
  expect outcome.status == :finished(207_700)
}

fn alone_with(take kernel: Kernel, needs: Features, count: Size) -> Outcome {
  kernel.spawn("task", [Phase { mix: [:run(needs, count)] }])
  outcome_of(kernel)
}

test "a task moves at once to save the slow part of an emulation" {
  kernel = kernel_with([plain, vector], [(0, 5_800), (2, 50)])
  Outcome { moves, status, tally } = alone_with(kernel, vector.union(legacy), 1_000)
  expect moves == [(200, 1, :fault)]
  expect status == :finished(255_200)
  expect (tally.faults, tally.emulated) == (1_001, 1_000)
}

test "only the ticks that a move would save count toward it" {
  kernel = kernel_with([plain, vector], [(0, 100), (2, 5_000)])
  outcome = alone_with(kernel, vector.union(legacy), 100)
  expect outcome.moves == [(265_200, 1, :fault)]
  expect outcome.status == :finished(530_200)
}

test "a task that has to move goes straight to the core that emulates least" {
  kernel = kernel_with([plain, matrix, vector.union(matrix)], [(0, 1_000), (2, 50)])
  outcome = alone_with(kernel, vector.union(matrix).union(legacy), 100)
  expect outcome.moves == [(200, 2, :fault)]
  expect outcome.status == :finished(30_200)
}
