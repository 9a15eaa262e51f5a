// A task can be spawned at any time, on any allowed core that the machine has.

import coremix { CoreSet, NoAllowedCore }
import ./features { matrix, plain }
import ./helpers { runs, small_and_large }

test "a task needs an allowed core that exists" {
  var kernel = small_and_large()
  expect kernel.spawn("lost", [], allowed: CoreSet.of([2])) fails NoAllowedCore { task: "lost" }
  expect kernel.run().tasks.is_empty()
}

test "a task can join partway through" {
  var kernel = small_and_large()
  kernel.run_until(100)
  kernel.run_until(50)
  kernel.spawn("late", runs(plain, 4))
  expect kernel.report().tasks[0].status == :active
  expect kernel.run().tasks[0].status == :finished(108)
}

test "a task that joins partway through is held to its allowed cores" {
  var kernel = small_and_large()
  kernel.run_until(100)
  kernel.spawn("large only", runs(plain, 40), allowed: CoreSet.of([1]))
  kernel.spawn("small only", runs(matrix, 1), allowed: CoreSet.of([0]))
  expect kernel.spawn("lost", [], allowed: CoreSet.of([2])) fails NoAllowedCore { task: "lost" }
  report = kernel.watch(event => expect event.core == 1 - event.task)
  expect report.tasks[0].status == :finished(140) and report.tasks[1].status is :failed(_)
}
