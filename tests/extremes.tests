// The largest machine, costs and scripts, which random worlds don't reach.

import coremix {
  Core, CoreSet, Emulator, Features, Kernel, Machine, OutOfTime, Phase, Policy, Step, Timing,
}
import ./features { plain, vector }
import ./helpers { kernel_with, outcome_of, runs, small_and_large }
import ./random_worlds { Conditions, random_world }
import ./run { Run }

const most_ticks = 1 << 48
const most = 1 << 56

const dearest = Policy {
  fault_ticks: most_ticks,
  move_ticks: most_ticks,
  slice_ticks: most_ticks,
  half_life_ticks: most_ticks,
  quiet_ticks: most_ticks,
}

// Has 64 cores, and only the last has any features. It has all 64, and each can be emulated.
fn largest_machine(ticks: Int) -> Machine {
  cores = List.filled_by(64, id => Core {
    features: if id == 63 { Features.full() } else { plain },
    ticks_per_instruction: ticks,
  })

  Machine(cores, List.filled_by(64, feature => Emulator { feature, ticks }))
}

test "the largest costs and counts run out of time, and don't overflow" {
  policy = each(dearest, Policy { ..dearest, fault_ticks: 0 })
  var kernel = Kernel(largest_machine(ticks: each(1, most_ticks)), policy)
  script = [Phase { mix: List.filled(200, :run(Features.full(), most)), rounds: most }]
  for id in 0..130 {
    kernel.spawn("task", script, CoreSet.of([id % 64, 63 - id % 2]))
  }

  expect kernel.run() fails OutOfTime {}
  report = kernel.report()
  expect report.tasks.all(task => task.status is :active and task.tally.instructions() > 0)
  expect "{report}".contains("The capable cores averaged")
}

test "ten thousand tasks compete for one core, and each finishes" {
  var kernel = Kernel(largest_machine(ticks: 1_000))
  for _ in 0..10_000 { kernel.spawn("task", runs(Features.full(), 30)) }

  report = kernel.run()
  expect report.tasks.all(task => task.status is :finished(_) and task.tally.instructions() == 30)
  expect report.capable.peak_tasks > 100
}

test "with no quiet period and the shortest slice, a task still gets past each fault" {
  var kernel = kernel_with([plain, vector], policy: Policy { slice_ticks: 1, quiet_ticks: 0 })
  kernel.spawn("task", runs(vector, 5))
  tally = kernel.run().tasks[0].tally
  expect tally.native == 5 and tally.fault_moves == 5 and tally.quiet_moves == 4
}

test "a run that outlasts the clock says so" {
  var kernel = small_and_large()
  kernel.spawn("hibernator", [Phase { mix: [:sleep(most_ticks)], rounds: 300 }])
  expect kernel.run() fails OutOfTime {}
}

test "a run that outlasts the clock reports all of its time" {
  var kernel = small_and_large()
  kernel.run_until(most - 10)
  kernel.spawn("late", runs(plain, 100))
  expect kernel.run() fails OutOfTime {}
  report = kernel.report()
  expect report.tasks[0].tally.native == 5
  expect report.cores[0].crowding.busy_ticks == 10 and report.ticks == most
}

test "a run that runs out of time is just like one that's paused there" (
  seed: u64,
  conditions: Conditions,
  spare: u8,
) {
  var world = random_world(seed, :varied(conditions))
  start = most - Int(spare) - world.tasks[world.tasks.size - 1].joins_at
  for edit task in world.tasks { task.joins_at += start }
  var run = Run(world)
  run.spawn_before(most + 1)
  var paused = copy run.kernel
  paused.run_until(most)
  if paused.report().tasks.any(task => task.status is :active) {
    expect run.kernel.run() fails OutOfTime {}
    expect run.kernel.report() == paused.report()
  } else {
    expect run.kernel.run().tasks == paused.report().tasks
  }
}

test "a frame can miss any number of beats, and takes no longer to run for it" {
  var kernel = kernel_with([plain], policy: dearest)
  frame = 1 << 54
  kernel.spawn("task", [Phase { mix: [:run(plain, frame)], rounds: 3, period: 1 }])
  task = kernel.run().tasks[0]
  expect task.status == :finished(3 * frame)
  expect task.timing
    == Timing { frames: 3, late_frames: 3, missed_beats: 3 * (frame - 1), longest_frame: frame }
}

test "the longest period runs out of time, and doesn't overflow" {
  (ticks, count, frames) = each((1, 1, 256), (most_ticks, 1, 255), (most_ticks, most, 0))
  var kernel = Kernel(largest_machine(ticks), Policy { ..dearest, max_passes: most })
  script = [Phase { mix: [:run(plain, count)], rounds: most, period: most_ticks }]
  kernel.spawn("task", script, priority: 3)
  expect kernel.run() fails OutOfTime {}
  expect kernel.report().tasks[0].timing.frames == frames
}

test "an urgent task keeps its beat beside ten thousand others, and each of them finishes" {
  var kernel = kernel_with([plain])
  for id in 0..10_000 { kernel.spawn("task", runs(plain, 25_000), priority: id % 3) }

  // At worst it waits for the running task, and for one that has been passed over enough.
  script = [Phase { mix: [:run(plain, 4_000)], rounds: 10_000, period: 24_000 }]
  kernel.spawn("compositor", script, priority: 3)
  tasks = kernel.run().tasks
  expect tasks.all(task => task.status is :finished(_))
  expect (tasks[10_000].timing.frames, tasks[10_000].timing.late_frames) == (10_000, 0)
}

test "an urgent task finds the one empty core of 64, at the largest costs" {
  cores = List.filled_by(64, id => Core { features: Features.of([id % 63]) })
  emulators = List.filled_by(64, feature => Emulator { feature, ticks: most_ticks })
  var kernel = Kernel(Machine(cores, emulators), Policy { ..dearest, wake_on_empty_core: true })
  script = [Phase { mix: [:run(vector, 1), :sleep(1), :run(vector, 1)] }]
  kernel.spawn("task", script, priority: 3)
  for core in 0..63 { kernel.spawn("crowd", runs(plain, 100), CoreSet.of([core])) }

  outcome = outcome_of(kernel)
  expect outcome.moves() == [(2, 63, :balance)]
  expect outcome.first().status == :finished(3 + most_ticks)
}

test "the longest rounds are run in stretches too, and don't overflow" {
  ticks = each(1, 3, most_ticks)
  count = each(1 << 36, 1 << 40)
  var kernel = Kernel(largest_machine(ticks), dearest), events = 0
  mix = List.filled_by(1 << 16, at => Step.run(Features.of([at % 64]), count))
  kernel.spawn("task", [Phase { mix, rounds: most }], CoreSet.of([63]))
  expect kernel.watch(_ => events += 1) fails OutOfTime {}
  expect kernel.report().tasks[0].tally.native == most.ceil_div(ticks)
  expect events < 2_000
}
