// The poor answers that README.md gives as the policy's limits.

import coremix {
  Core, CoreSet, Emulator, Kernel, Machine, Phase, Policy, Priority, Step, TaskReport, Timing,
}
import ./features { crypto, matrix, plain, vector }
import ./helpers { kernel_with, outcome_of, run_alone, runs }

const emulators = [(vector.union(matrix).union(crypto), 50)]

test "with no small cores, a quiet task stays on the core that it once needed" {
  var kernel = kernel_with([vector, matrix], emulators)
  kernel.spawn("task", [Phase { mix: [:run(matrix, 100), :run(plain, 1_000_000)] }])
  report = kernel.run()
  expect report.cores.all(core => not core.is_small)
  expect (report.tasks[0].core, report.tasks[0].tally.moves()) == (1, 1)
}

test "one feature's history pays for moves that only help with others" {
  (allowed, moves, end) =
    each((CoreSet.full(), 2_000, 50_402_000), (CoreSet.of([0, 1]), 1, 13_861_680))
  var kernel = kernel_with([plain, vector, matrix, crypto], emulators)
  mix: List<Step> = [:run(vector, 80), :run(matrix, 1), :run(vector, 80), :run(crypto, 1)]
  kernel.spawn("task", [Phase { mix, rounds: 1_000 }], allowed)
  for _ in 0..20 {
    kernel.spawn("crowd", runs(vector, 3_000_000), CoreSet.of([1]))
  }

  task = kernel.run().tasks[0]
  expect (task.tally.moves(), task.status) == (moves, :finished(end))
}

test "tasks that never stop faulting all crowd onto the cheapest core" {
  (first_core, end) = each((vector, 99_650_200), (plain, 30_000_000))
  var kernel = kernel_with([first_core, plain, plain, plain, plain], emulators)
  for _ in 0..4 { kernel.spawn("task", runs(vector.union(crypto), 100_000)) }

  expect kernel.run().ticks == end
}

test "an urgent task waits for a less urgent one's turn, even beside an idle core" {
  // With no rivals it isn't balanced, and frames 3, 9, 15 and so on each wait 9,000 ticks.
  (priority, late) = each((3, 17), (0, 0))
  var kernel = kernel_with([plain, plain], emulators)
  script = [Phase { mix: [:run(plain, 1_000)], rounds: 100, period: 8_000 }]
  kernel.spawn("compositor", script, priority: priority)
  kernel.spawn("download", runs(plain, 2_000_000), CoreSet.of([0]))
  expect kernel.run().tasks[0].timing.late_frames == late
}

test "a task that sleeps through the quiet period pays for two moves in each frame" {
  (period, moves, longest) = each((100_000, 20, 16_180), (50_000, 1, 11_180))
  var kernel = kernel_with([plain, vector], emulators)
  kernel.spawn("task", [Phase { mix: [:run(vector, 1_000)], rounds: 10, period }], priority: 3)
  task = kernel.run().tasks[0]
  expect (task.tally.moves(), task.timing.longest_frame) == (moves, longest)
}

// Runs a compositor on two cores, each of which has another task that runs 200 ticks at a time.
fn beside_brief_tasks(take kernel: Kernel, allowed: CoreSet, priority: Priority) -> TaskReport {
  script = [Phase { mix: [:run(plain, 4_000)], rounds: 100, period: 8_000 }]
  kernel.spawn("compositor", script, allowed, priority)
  for core, sleep in [3_900, 23_900] {
    frames = Phase { mix: [:run(plain, 200)], rounds: 70, period: 24_000 }
    kernel.spawn("brief", [Phase { mix: [:sleep(sleep)] }, frames], CoreSet.of([core]))
  }

  kernel.run().tasks[0]
}

// The owner worked this one out.
test "balancing pays for a move however short the wait" {
  (allowed, moves, late, end) =
    each((CoreSet.full(), 50, 50, 1_200_000), (CoreSet.of([0]), 0, 0, 800_100))
  task = beside_brief_tasks(kernel_with([plain, plain]), allowed, priority: 0)
  expect (task.tally.balance_moves, task.timing.late_frames) == (moves, late)
  expect task.status == :finished(end)
}

test "an empty core can cost more than the wait that it saves" {
  (wake_on_empty_core, moves, late) = each((false, 0, 0), (true, 50, 50))
  kernel = kernel_with([plain, plain], policy: Policy { wake_on_empty_core })
  task = beside_brief_tasks(kernel, CoreSet.full(), priority: 3)
  expect (task.tally.moves(), task.timing.late_frames) == (moves, late)
}

test "a loop over features that no core has together can move at every step" {
  // The feature that it needed longest ago is left out, and that's the one that it needs next.
  cores = [vector.union(matrix), matrix.union(crypto), crypto.union(vector)]
  var kernel = kernel_with(cores)
  mix: List<Step> = [:run(vector, 1), :run(matrix, 1), :run(crypto, 1)]
  kernel.spawn("task", [Phase { mix, rounds: 1_000 }])
  expect kernel.run().tasks[0].tally.moves() == 2_998
}

const rare_vectors: List<Phase> = [
  Phase { mix: [:run(vector, 1), :run(plain, 400)], rounds: 1_000 },
]

// The owner worked this one out.
test "a move doesn't look at the new core's speed" {
  cores = [Core {}, Core { features: vector, ticks_per_instruction: 4 }]
  kernel = Kernel(Machine(cores, [Emulator { feature: 0, ticks: 50 }]))
  free = run_alone(kernel, rare_vectors)
  expect free.moves() == [(13_200, 1, :fault)] and free.first().status == :finished(1_590_120)
  expect run_alone(kernel, rare_vectors, CoreSet.of([0])).first().status == :finished(650_000)
}

// The owner worked this one out.
test "a more urgent rival counts as one task, though it takes most of the turns" {
  var kernel = kernel_with([plain, vector], emulators)
  kernel.spawn("task", rare_vectors)
  kernel.spawn("urgent", runs(vector, 4_000_000), CoreSet.of([1]), priority: 3)
  outcome = outcome_of(kernel)
  expect outcome.moves() == [(55_450, 1, :fault)]
  expect outcome.first().status == :finished(3_751_915)
}

// The owner worked this one out.
test "a quiet task returns however crowded the small cores are" {
  is_patient = each(false, true)
  policy = if is_patient { Policy { quiet_ticks: 1_000_000 } } else { Policy {} }
  var kernel = kernel_with([plain, vector], policy: policy)
  kernel.spawn("task", [Phase { mix: [:run(vector, 1), :run(plain, 100_000)] }])
  for _ in 0..10 { kernel.spawn("crowd", runs(plain, 200_000), CoreSet.of([0])) }
  outcome = outcome_of(kernel)
  if is_patient {
    expect outcome.moves() == [(200, 1, :fault)] and outcome.first().status == :finished(105_201)
  } else {
    expect outcome.moves() == [(200, 1, :fault), (65_200, 0, :quiet)]
    expect outcome.first().status == :finished(605_201)
  }
}

// The owner worked this one out.
test "a frame that ends with a sleep queues again to end" {
  (count, sleep, late, end) = each((1_000, 500, 10, 160_000), (1_500, 0, 4, 115_000))
  var kernel = kernel_with([plain])
  script = [Phase { mix: [:run(plain, count), :sleep(sleep)], rounds: 10, period: 8_000 }]
  kernel.spawn("compositor", script, priority: 3)
  kernel.spawn("download", runs(plain, 1_000_000))
  task = kernel.run().tasks[0]
  expect (task.timing.late_frames, task.status) == (late, :finished(end))
}

// The owner worked this one out.
test "half-lives count from the spawn, so a cost can be halved a tick after it was paid" {
  (before, emulated, end) = each((19_999, 30, 27_500), (20_000, 20, 30_211))
  mix: List<Step> = [:run(plain, before), :run(vector, 20), :run(plain, 1), :run(vector, 10)]
  outcome = run_alone(kernel_with([plain, vector], emulators), [Phase { mix }])
  moves = outcome.moves()
  expect if emulated == 30 { moves.is_empty() } else { moves == [(25_201, 1, :fault)] }
  expect (outcome.first().tally.emulated, outcome.first().status) == (emulated, :finished(end))
}

test "time spent emulating fades nothing, so even faults that are far apart add up to a move" {
  (between, moves) = each((Step.run(crypto, 1_000), 47), (Step.run(plain, 250_000), 0))
  script = [Phase { mix: [between, :run(vector, 1)], rounds: 1_000 }]
  tally = run_alone(kernel_with([plain, vector], emulators), script).first().tally
  expect tally.fault_moves == moves
}

test "a long slice makes a stale price costly" {
  (policy, end) = each((Policy { slice_ticks: 10_000_000 }, 10_065_200), (Policy {}, 115_160))
  var kernel = kernel_with([plain, vector], emulators, policy)
  kernel.spawn("task", runs(vector, 100_000))
  kernel.spawn("brief", runs(vector, 1_000), CoreSet.of([1]))
  expect kernel.run().tasks[0].status == :finished(end)
}

test "a frame that never ends is never late" {
  script = [Phase { mix: [:run(plain, 1_000_000), :run(vector, 1)], period: 8_000 }]
  task = run_alone(kernel_with([plain]), script).first()
  expect task.status is :failed(_) and task.timing == Timing {}
}

test "waking on an empty core can take a more urgent sleeper's" {
  (wake_on_empty_core, missed) = each((true, 3), (false, 0))
  var kernel = kernel_with([plain, plain], policy: Policy { wake_on_empty_core })
  mix: List<Step> = [:run(plain, 1_000), :sleep(2_000), :run(plain, 20_000)]
  kernel.spawn("napper", [Phase { mix }], priority: 1)
  kernel.spawn("download", runs(plain, 100_000), CoreSet.of([0]))
  frames = [Phase { mix: [:run(plain, 1_000)], rounds: 10, period: 4_000 }]
  kernel.spawn("compositor", frames, CoreSet.of([1]), priority: 3)
  expect kernel.run().tasks[2].timing.missed_beats == missed
}
