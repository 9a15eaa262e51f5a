// Long mixes, such as recorded loops. The kernel's work is counted in events here, and
// test/speed.stet times it.

import coremix { Core, CoreSet, Features, Kernel, Machine, Phase, Policy, Step }
import random
import ./features { matrix, plain, vector }
import ./helpers { kernel_with }

test "a long mix's steps don't count again in each round, even if it outlasts a slice" {
  (steps, rounds) = each((6_000, 100_000), (60_000, 10_000))
  var kernel = kernel_with([vector]), events = 0
  mix = List.filled_by(steps, at => Step.run(if at % 2 == 0 { plain } else { vector }, 1))
  kernel.spawn("task", [Phase { mix, rounds }])

  // This is the first 100 slices of 60,000.
  kernel.watch_until(1_000_000, _ => events += 1)
  expect events < 1_000
  expect kernel.run().tasks[0].status == :finished(600_000_000)
}

test "a slice takes a few events, whatever the mix that its core can run" (seed: u64) {
  var rng = random.new(seed), events = 0
  capable = Core { features: Features.full(), ticks_per_instruction: 1 + rng.below(3) }
  slice_ticks = 1 + rng.below(20_000)
  var kernel = Kernel(Machine([Core {}, capable]), Policy { slice_ticks })
  rarity = 1 << rng.below(12)
  mix = List.filled_by(1 + rng.below(1 << rng.below(14)), _ => {
    needs = if rng.below(rarity) == 0 { Features.of([rng.below(64)]) } else { plain }
    Step.run(needs, 1 + rng.below(3))
  })

  kernel.spawn("task", [Phase { mix, rounds: 1 << 40 }], CoreSet.of([1]))
  for slice in 1..=20 {
    events = 0
    kernel.watch_until(slice * slice_ticks, _ => events += 1)
    expect events <= 60
  }
}

// test/memory.stet measures these.
test "tasks with long scripts keep their reports once they've ended" {
  is_served = each(true, false)
  var kernel = kernel_with([plain, vector])
  var mix = List.filled(1_000, Step.run(plain, 1))
  if not is_served { mix.insert(0, :run(matrix, 1)) }
  for id in 0..300 {
    kernel.spawn("task", [Phase { mix }])
    report = kernel.run()
    expect report.tasks[id].tally.native == if is_served { 1_000 } else { 0 }
    expect report.ticks == (id + 1) * if is_served { 1_000 } else { 200 }
  }
}
