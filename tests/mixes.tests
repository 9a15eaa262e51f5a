// Long mixes, such as recorded loops. The kernel's work is counted in events here, and
// test/speed.stet times it.

import coremix { Core, Features, Kernel, Machine, Phase, Step }

test "a long mix's steps don't count again in each round, even if it outlasts a slice" {
  (steps, rounds) = each((6_000, 100_000), (60_000, 10_000))
  vector = Features.of([0])
  var kernel = Kernel(Machine([Core { features: vector }])), events = 0
  mix = List.filled_by(
    steps,
    at => Step.run(if at % 2 == 0 { Features.empty() } else { vector }, 1),
  )
  kernel.spawn("task", [Phase { mix, rounds }])

  // This is the first 100 slices of 60,000.
  kernel.watch_until(1_000_000, _ => events += 1)
  expect events < 1_000
  expect kernel.run().tasks[0].status == :finished(600_000_000)
}
