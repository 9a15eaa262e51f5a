import ./crowding { Crowding }
import ./event { Action, Instructions, Move }
import ./machine { Core, Emulator, Features }
import ./script { Step }
import ./task { Tally }
import ./time { max_ticks }

const plain = Features.empty()
const vector = Features.of([0])
const matrix = Features.of([1])

// Core 0 is small and core 1 is capable. Only vectors can be emulated.
fn small_and_large() -> Kernel {
  cores = [Core { ticks_per_instruction: 2 }, Core { features: vector.union(matrix) }]
  policy = Policy { fault_ticks: 2, move_ticks: 20, slice_ticks: 10, quiet_ticks: 15 }
  Kernel(Machine(cores, [Emulator { feature: 0, ticks: 8 }]), policy)
}

test "a task is emulated, moved, kept and sent back" {
  var kernel = small_and_large(), moves = List<(Int, Action)>()
  kernel.spawn("hands", [
    Phase { mix: [:run(vector, 5), :run(plain, 16)] },
    Phase { mix: [:sleep(7)] },
  ])
  report =
    kernel.watch(event => if event.action is :moved(_) { moves.push((event.start, event.action)) })

  // Two emulations use up a slice each, and the third fault ends at 22. After warming up, the task
  // runs from 42 to 61, and is kept at 52. It's quiet when it wakes at 68.
  expect moves
    == [(22, :moved(Move { to: 1, reason: :fault })), (68, :moved(Move { to: 0, reason: :quiet }))]
  expect report.tasks[0].status == :finished(88)
  expect report.tasks[0].tally
    == Tally { native: 19, emulated: 2, faults: 3, fault_moves: 1, quiet_moves: 1, keeps: 1 }
}

test "tasks that need the same core take turns, and crowd it" {
  var kernel = small_and_large()
  for name in ["left", "right"] { kernel.spawn(name, [Phase { mix: [:run(matrix, 15)] }]) }
  report = kernel.run()
  expect report.tasks.map(task => task.status) == [:finished(67), :finished(72)]
  expect report.capable
    == Crowding { peak_tasks: 2, task_ticks: 133, busy_ticks: 70, shared_ticks: 63 }
  expect report.cores[1].crowding == report.capable
}

test "a task that nothing can serve fails, and the others go on" {
  var kernel = small_and_large()
  script = [Phase { mix: [:run(plain, 3), :run(vector.union(matrix), 1)] }]
  kernel.spawn("pinned", script, allowed: CoreSet.of([0]))
  kernel.spawn("free", script)
  report = kernel.run()
  :failed(unserved) = report.tasks[0].status else panic("it should have failed")
  expect "{unserved}"
    == "instruction 3 needs features [1], which can't be emulated, and no allowed core has them all"
  expect report.tasks[1].status is :finished(_)
}

test "a task needs an allowed core that exists" {
  var kernel = small_and_large()
  expect kernel.spawn("lost", [], allowed: CoreSet.of([2])) fails NoAllowedCore { task: "lost" }
  expect kernel.run().tasks.is_empty()
}

test "a task can join partway through" {
  var kernel = small_and_large()
  kernel.run_until(100)
  kernel.run_until(50)
  kernel.spawn("late", [Phase { mix: [:run(plain, 4)] }])
  expect kernel.report().tasks[0].status == :active
  expect kernel.run().tasks[0].status == :finished(108)
}

test "a task that joins partway through is held to its allowed cores" {
  var kernel = small_and_large()
  kernel.run_until(100)
  kernel.spawn("large only", [Phase { mix: [:run(plain, 40)] }], allowed: CoreSet.of([1]))
  kernel.spawn("small only", [Phase { mix: [:run(matrix, 1)] }], allowed: CoreSet.of([0]))
  expect kernel.spawn("lost", [], allowed: CoreSet.of([2])) fails NoAllowedCore { task: "lost" }
  report = kernel.watch(event => expect event.core == 1 - event.task)
  expect report.tasks[0].status == :finished(140) and report.tasks[1].status is :failed(_)
}

test "a pause tells of the instructions that have begun, and the next call goes on from there" {
  var kernel = small_and_large(), actions = List<Action>()
  kernel.spawn("task", [Phase { mix: [:run(plain, 4)] }])
  for (time, begun) in [(0, 0), (3, 2), (4, 2), (1, 2), (5, 3)] {
    kernel.watch_until(time, event => actions.push(event.action))
    expect kernel.report().tasks[0].tally.native == begun
  }

  _ = kernel.watch(event => actions.push(event.action))
  expect actions == [
    :ran(Instructions { first: 0, count: 2 }),
    :ran(Instructions { first: 2, count: 1 }),
    :ran(Instructions { first: 3, count: 1 }),
    :finished,
  ]
}

test "a run that outlasts the clock says so" {
  var kernel = small_and_large()
  kernel.spawn("hibernator", [Phase { mix: [:sleep(max_ticks)], rounds: 300 }])
  expect kernel.run() fails OutOfTime {}
}

test "a crowd on one feature's core doesn't keep a task from another feature's idle core" {
  cores = [Core {}, Core { features: vector }, Core { features: matrix }]
  emulators = [Emulator { feature: 0, ticks: 50 }, Emulator { feature: 1, ticks: 50 }]
  var kernel = Kernel(Machine(cores, emulators))
  kernel.spawn("hands", [
    Phase { mix: [:run(matrix, 1), :run(vector, 38), :sleep(10_000)], rounds: 100 },
  ])

  for _ in 0..5 {
    kernel.spawn("crowd", [Phase { mix: [:run(matrix, 1_000_000)] }], allowed: CoreSet.of([2]))
  }

  // Twenty faults cost as much as a move to core 1. After it, only the matrices are emulated.
  hands = kernel.run().tasks[0]
  expect (hands.core, hands.tally.fault_moves, hands.tally.emulated) == (1, 1, 20 + 99)
}

test "a run that outlasts the clock reports all of its time" {
  var kernel = small_and_large()
  kernel.run_until(end_of_time - 10)
  kernel.spawn("late", [Phase { mix: [:run(plain, 100)] }])
  expect kernel.run() fails OutOfTime {}
  report = kernel.report()
  expect report.tasks[0].tally.native == 5
  expect report.cores[0].crowding.busy_ticks == 10 and report.ticks == end_of_time
}

test "a failure doesn't say that the allowed cores lack a feature which they have" {
  var kernel = Kernel(Machine([Core { features: vector }]))
  kernel.spawn("task", [Phase { mix: [:run(vector.union(matrix), 1)] }])
  expect "{kernel.run().tasks[0].status}"
    == "failed: instruction 0 needs features [0, 1], which can't be emulated, "
      + "and no allowed core has them all"
}

test "a price isn't reused once an instruction has changed which cores the task prefers" {
  // No core has both features 0 and 2, and the cheapest are those with 0. Core 2 is crowded.
  both = Features.of([0, 2])
  cores = [plain, vector, vector.union(matrix), Features.of([2])]
  emulators =
    List.filled_by(3, feature => Emulator { feature, ticks: if feature == 2 { 50 } else { 100 } })
  policy = Policy { move_ticks: 1_000, slice_ticks: 100_000 }
  var kernel = Kernel(Machine(cores.map(features => Core { features }), emulators), policy)

  // They're either new to the task, or were needed before the matrix.
  mix: List<Step> = [:run(both, each(0, 1)), :run(matrix, 1), :run(both, 100)]
  kernel.spawn("task", [Phase { mix }])
  kernel.spawn("crowd", [Phase { mix: [:run(plain, 1_000_000)] }], allowed: CoreSet.of([2]))

  // The matrix makes it prefer core 2, but only until it has needed feature 2, which that lacks.
  // Then the matrix's 300 ticks and seven savings of 100 come to the price of a move to core 1.
  var moves = List<(Int, Action)>()
  _ = kernel.watch(event => if event.action is :moved(_) {
    moves.push((event.start, event.action))
  })

  expect moves == [(300 + 7 * 350 + 200, :moved(Move { to: 1, reason: :fault }))]
}
