// The poor answers that README.md gives as the policy's limits.

import coremix { CoreSet, Phase, Policy, Step }
import ./features { crypto, matrix, plain, vector }
import ./helpers { kernel_with, runs }

const emulators = [(vector.union(matrix).union(crypto), 50)]

test "with no small cores, a quiet task stays on the core that it once needed" {
  var kernel = kernel_with([vector, matrix], emulators)
  kernel.spawn("task", [Phase { mix: [:run(matrix, 100), :run(plain, 1_000_000)] }])
  report = kernel.run()
  expect report.cores.all(core => not core.is_small)
  expect (report.tasks[0].core, report.tasks[0].tally.moves()) == (1, 1)
}

test "one feature's history pays for moves that only help with others" {
  (allowed, moves, end) =
    each((CoreSet.full(), 2_000, 50_402_000), (CoreSet.of([0, 1]), 1, 13_861_680))
  var kernel = kernel_with([plain, vector, matrix, crypto], emulators)
  mix: List<Step> = [:run(vector, 80), :run(matrix, 1), :run(vector, 80), :run(crypto, 1)]
  kernel.spawn("task", [Phase { mix, rounds: 1_000 }], allowed)
  for _ in 0..20 {
    kernel.spawn("crowd", runs(vector, 3_000_000), CoreSet.of([1]))
  }

  task = kernel.run().tasks[0]
  expect (task.tally.moves(), task.status) == (moves, :finished(end))
}

test "tasks that never stop faulting all crowd onto the cheapest core" {
  (first_core, end) = each((vector, 99_650_200), (plain, 30_000_000))
  var kernel = kernel_with([first_core, plain, plain, plain, plain], emulators)
  for _ in 0..4 { kernel.spawn("task", runs(vector.union(crypto), 100_000)) }

  expect kernel.run().ticks == end
}

test "an urgent task waits for a less urgent one's turn, even beside an idle core" {
  // With no rivals it isn't balanced, and frames 3, 9, 15 and so on each wait 9,000 ticks.
  (priority, late) = each((3, 17), (0, 0))
  var kernel = kernel_with([plain, plain], emulators)
  script = [Phase { mix: [:run(plain, 1_000)], rounds: 100, period: 8_000 }]
  kernel.spawn("compositor", script, priority: priority)
  kernel.spawn("download", runs(plain, 2_000_000), CoreSet.of([0]))
  expect kernel.run().tasks[0].timing.late_frames == late
}

test "a task that sleeps through the quiet period pays for two moves in each frame" {
  (period, moves, longest) = each((100_000, 20, 16_180), (50_000, 1, 11_180))
  var kernel = kernel_with([plain, vector], emulators)
  kernel.spawn("task", [Phase { mix: [:run(vector, 1_000)], rounds: 10, period }], priority: 3)
  task = kernel.run().tasks[0]
  expect (task.tally.moves(), task.timing.longest_frame) == (moves, longest)
}

test "an empty core can cost more than the wait that it saves" {
  (wake_on_empty_core, moves, late) = each((false, 0, 0), (true, 50, 50))
  var kernel = kernel_with([plain, plain], policy: Policy { wake_on_empty_core })
  script = [Phase { mix: [:run(plain, 4_000)], rounds: 100, period: 8_000 }]
  kernel.spawn("compositor", script, priority: 3)
  for core, sleep in [3_900, 23_900] {
    frames = Phase { mix: [:run(plain, 200)], rounds: 70, period: 24_000 }
    kernel.spawn("brief", [Phase { mix: [:sleep(sleep)] }, frames], CoreSet.of([core]))
  }

  task = kernel.run().tasks[0]
  expect (task.tally.moves(), task.timing.late_frames) == (moves, late)
}

test "a loop over features that no core has together can move at every step" {
  // The feature that it needed longest ago is left out, and that's the one that it needs next.
  cores = [vector.union(matrix), matrix.union(crypto), crypto.union(vector)]
  var kernel = kernel_with(cores)
  mix: List<Step> = [:run(vector, 1), :run(matrix, 1), :run(crypto, 1)]
  kernel.spawn("task", [Phase { mix, rounds: 1_000 }])
  expect kernel.run().tasks[0].tally.moves() == 2_998
}
