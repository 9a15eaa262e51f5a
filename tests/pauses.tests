// What a pause tells the observer, and what a report covers then.

import coremix { Action, Instructions, Kernel }
import ./features { plain, vector }
import ./helpers { kernel_with, runs, small_and_large }

fn crowded_kernel() -> Kernel {
  var kernel = kernel_with([plain, vector])
  for _ in 0..4 { kernel.spawn("task", runs(vector, 20_000)) }

  kernel
}

// The owner worked this one out.
test "a pause after the work is over doesn't water down the crowding" {
  var unpaused = crowded_kernel(), paused = crowded_kernel()
  report = unpaused.run()
  expect report.ticks == 100_200
  expect report.cores[1].crowding.busy_ticks == 100_000
  expect report.capable_load()?.to_fixed(2) == "3.38"

  paused.run_until(1_000_000)
  expect paused.report().ticks == 100_200
  expect paused.report() == report and paused.run() == report
}

// The owner worked this one out.
test "a report covers the time up to now while any task is going" {
  var kernel = crowded_kernel()
  kernel.run_until(50_000)
  expect kernel.report().ticks == 50_000
}

// The owner worked this one out.
test "a task that's spawned after a late pause starts then, and the idle gap counts" {
  var kernel = crowded_kernel()
  kernel.run_until(1_000_000)
  kernel.spawn("late", runs(plain, 1_000))
  expect kernel.report().ticks == 1_000_000
  report = kernel.run()
  expect report.tasks[4].status == :finished(1_001_000) and report.ticks == 1_001_000
}

// The owner worked this one out.
test "a report on no tasks covers no time" {
  var kernel = kernel_with([plain, vector])
  kernel.run_until(1_000_000)
  expect kernel.report().ticks == 0 and kernel.now == 1_000_000
}

test "a task that ends at the very tick of a pause is still on its core, but not after a run" {
  (is_paused, core) = each((true, 1), (false, 0))
  var kernel = kernel_with([plain, plain])
  script = runs(plain, 100)
  kernel.spawn("first", script)
  if is_paused { kernel.run_until(100) } else { _ = kernel.run() }
  kernel.spawn("second", script)
  task = kernel.run().tasks[1]
  expect (task.core, task.status) == (core, :finished(200))
}

test "a pause tells of the instructions that have begun, and the next call goes on from there" {
  var kernel = small_and_large(), actions = List<Action>()
  kernel.spawn("task", runs(plain, 4))
  for (time, begun) in [(0, 0), (3, 2), (4, 2), (1, 2), (5, 3)] {
    kernel.watch_until(time, event => actions.push(event.action))
    expect kernel.report().tasks[0].tally.native == begun
  }

  _ = kernel.watch(event => actions.push(event.action))
  expect actions == [
    :ran(Instructions { first: 0, count: 2 }),
    :ran(Instructions { first: 2, count: 1 }),
    :ran(Instructions { first: 3, count: 1 }),
    :finished,
  ]
}
