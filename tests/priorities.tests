// Priorities decide whose turn is next, and who is a rival.

import coremix { CoreSet, Phase, Policy }
import ./features { plain, vector }
import ./helpers { kernel_with, outcome_of, runs }

// The owner worked this one out.
test "an urgent task keeps its beat in a crowd, where an ordinary one misses it" {
  (priority, ends, missed, finish, waited) = each(
    (1, [4_000, 38_000, 62_000], 0, 82_000, 24_000),
    (0, [34_000, 78_000, 132_000], 1, 172_000, 104_000),
  )

  var kernel = kernel_with([plain])
  for _ in 0..3 { kernel.spawn("crowd", runs(plain, 100_000)) }
  script = [Phase { mix: [:run(plain, 4_000)], rounds: 3, period: 25_000 }]
  kernel.spawn("compositor", script, priority: priority)
  outcome = outcome_of(kernel)
  task = outcome.report.tasks[3]
  expect outcome.frames().map(((_, end, beats)) => (end, beats)) == ends.map(end => (end, missed))
  expect (task.status, task.timing.waited) == (:finished(finish), waited)
}

// The owner worked this one out.
test "the task at the front goes next once it has been passed over enough" {
  (policy, finishes, waits) = each(
    (Policy {}, [220_000, 100_000, 190_000], [20_000, 90_000, 180_000]),
    (Policy { max_passes: 0 }, [220_000, 20_000, 30_000], [20_000, 10_000, 20_000]),
  )

  var kernel = kernel_with([plain], policy: policy)
  kernel.spawn("urgent", runs(plain, 200_000), priority: 3)
  kernel.spawn("low", runs(plain, 10_000), priority: 0)
  kernel.spawn("middle", runs(plain, 10_000), priority: 1)
  for id, task in kernel.run().tasks {
    expect (task.status, task.timing.waited) == (:finished(finishes[id]), waits[id])
  }
}

// The owner worked this one out.
test "an urgent task's move is cheap, if the crowd that it joins is less urgent" {
  (priority, emulated, moved_at, waited, finish) =
    each((1, 20, 5_200, 4_800, 15_980), (0, 180, 45_200, 34_800, 85_820))
  var kernel = kernel_with([plain, vector], [(vector, 50)])
  for _ in 0..4 {
    kernel.spawn("crowd", runs(vector, 100_000), CoreSet.of([1]))
  }

  kernel.spawn("task", runs(vector, 1_000), priority: priority)
  outcome = outcome_of(kernel)
  task = outcome.report.tasks[4]
  expect outcome.moves() == [(moved_at, 1, :fault)]
  expect (task.tally.emulated, task.timing.waited, task.status)
    == (emulated, waited, :finished(finish))
}

// The owner worked this one out.
test "a task starts where it has the fewest rivals, and then the fewest tasks" {
  var kernel = kernel_with([plain, plain])
  for _ in 0..2 { kernel.spawn("pinned", runs(plain, 30_000), CoreSet.of([0])) }
  for priority in [2, 2, 3] {
    kernel.spawn("free", runs(plain, 30_000), priority: priority)
  }

  expect kernel.report().tasks.map(task => task.core) == [0, 0, 1, 0, 1]

  tasks = kernel.run().tasks
  expect tasks.all(task => task.tally.moves() == 0)
  expect tasks.map(task => task.status) == [
    :finished(80_000),
    :finished(90_000),
    :finished(60_000),
    :finished(30_000),
    :finished(30_000),
  ]
}

test "a core chooses its next task before a task that has just left can come back" {
  policy = Policy { fault_ticks: 0, move_ticks: 0, slice_ticks: 10, quiet_ticks: 0 }
  var kernel = kernel_with([plain, vector], policy: policy)
  kernel.spawn("urgent", runs(vector, 20), priority: 3)
  kernel.spawn("low", runs(vector, 10), CoreSet.of([1]))

  // At tick 10 the urgent task returns to core 0, faults and is back, all in no time.
  expect kernel.run().tasks.map(task => task.status) == [:finished(30), :finished(20)]
}

// The owner worked this one out.
test "a task can be passed over more often than the default allows" {
  (policy, waited, end) =
    each((Policy { max_passes: 11 }, 110_000, 120_000), (Policy {}, 80_000, 90_000))
  var kernel = kernel_with([plain], policy: policy)
  kernel.spawn("task", runs(plain, 10_000))
  kernel.spawn("urgent", runs(plain, 200_000), priority: 3)
  task = kernel.run().tasks[0]
  expect (task.timing.waited, task.status) == (waited, :finished(end))
}
