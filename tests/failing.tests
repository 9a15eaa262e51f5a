// A task fails when nothing can serve its instruction, and says why.

import coremix { CoreSet, Phase }
import ./features { matrix, plain, vector }
import ./helpers { kernel_with, runs, small_and_large }

test "a task that nothing can serve fails, and the others go on" {
  var kernel = small_and_large()
  script = [Phase { mix: [:run(plain, 3), :run(vector.union(matrix), 1)] }]
  kernel.spawn("pinned", script, allowed: CoreSet.of([0]))
  kernel.spawn("free", script)
  report = kernel.run()
  :failed(unserved) = report.tasks[0].status else panic("it should have failed")
  expect "{unserved}"
    == "instruction 3 needs features [1], which can't be emulated, and no allowed core has them all"
  expect report.tasks[1].status is :finished(_)
}

test "a failure doesn't say that the allowed cores lack a feature which they have" {
  var kernel = kernel_with([vector])
  kernel.spawn("task", runs(vector.union(matrix), 1))
  expect "{kernel.run().tasks[0].status}"
    == "failed: instruction 0 needs features [0, 1], which can't be emulated, "
      + "and no allowed core has them all"
}
