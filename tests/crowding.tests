// The report says how crowded the capable cores became.

import coremix { Crowding }
import ./features { matrix }
import ./helpers { runs, small_and_large }

test "tasks that need the same core take turns, and crowd it" {
  var kernel = small_and_large()
  for name in ["left", "right"] { kernel.spawn(name, runs(matrix, 15)) }
  report = kernel.run()
  expect report.tasks.map(task => task.status) == [:finished(67), :finished(72)]
  expect report.capable
    == Crowding { peak_tasks: 2, task_ticks: 133, busy_ticks: 70, shared_ticks: 63 }
  expect report.cores[1].crowding == report.capable
}
