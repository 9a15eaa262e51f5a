// With `wake_on_empty_core`, an urgent task may move to an empty core when it wakes.

import coremix { CoreId, CoreSet, Features, Kernel, MoveReason, Phase, Policy }
import ./features { matrix, plain, vector }
import ./helpers { kernel_with, outcome_of, runs }

const setting_on = Policy { wake_on_empty_core: true }

fn add_download(edit kernel: Kernel, core: CoreId, count: Size = 100_000) {
  kernel.spawn("download", runs(plain, count), CoreSet.of([core]))
}

fn add_napper(edit kernel: Kernel, allowed: CoreSet = CoreSet.full()) {
  script = [Phase { mix: [:run(plain, 1_000), :sleep(2_000), :run(plain, 1_000)] }]
  kernel.spawn("napper", script, allowed, priority: 1)
}

// Adds an urgent task that runs 1,000 vector instructions, sleeps and then runs some more.
fn add_vector_task(edit kernel: Kernel, sleep: Int, then: Features, count: Size) {
  script = [Phase { mix: [:run(vector, 1_000), :sleep(sleep), :run(then, count)] }]
  kernel.spawn("task", script, priority: 1)
}

// The owner worked this one out.
test "a compositor moves away from a download once, and is never late" {
  is_on = each(true, false)
  var kernel = kernel_with([plain, plain], policy: if is_on { setting_on } else { Policy {} })
  script = [Phase { mix: [:run(plain, 1_000)], rounds: 100, period: 8_000 }]
  kernel.spawn("compositor", script, priority: 3)
  add_download(edit kernel, 0, 2_000_000)
  outcome = outcome_of(kernel)
  task = outcome.first()
  if is_on {
    expect outcome.moves() == [(8_000, 1, :balance)] and task.status == :finished(800_000)
    expect (task.timing.late_frames, task.timing.longest_frame) == (0, 6_000)
  } else {
    expect outcome.moves().is_empty()
      and (task.timing.late_frames, task.status) == (17, :finished(940_000))
  }
}

// The owner worked this one out.
test "a napper that wakes behind a download takes the lowest empty core that it's allowed" {
  (is_on, has_download, allowed, core, waited, end) = each(
    (true, true, CoreSet.full(), 1, 0, 9_000),
    (true, true, CoreSet.of([0, 2]), 2, 0, 9_000),
    (false, true, CoreSet.full(), 0, 8_000, 12_000),
    (true, false, CoreSet.full(), 0, 0, 4_000),
  )

  policy = if is_on { setting_on } else { Policy {} }
  var kernel = kernel_with([plain, plain, plain], policy: policy)
  add_napper(edit kernel, allowed)
  if has_download { add_download(edit kernel, 0) }
  outcome = outcome_of(kernel)
  moves = outcome.moves()
  expect if core == 0 { moves.is_empty() } else { moves == [(3_000, core, :balance)] }
  expect (outcome.first().timing.waited, outcome.first().status) == (waited, :finished(end))
}

// The owner worked this one out.
test "a task on a small core doesn't take a capable one" {
  var kernel = kernel_with([plain, vector], policy: setting_on)
  add_napper(edit kernel)
  add_download(edit kernel, 0)
  outcome = outcome_of(kernel)
  expect outcome.moves().is_empty() and outcome.first().status == :finished(12_000)
}

// The owner worked this one out.
test "the end of a slice doesn't take a task to an empty core" {
  var kernel = kernel_with([plain, plain], policy: setting_on)
  kernel.spawn("task", runs(plain, 30_000), priority: 1)
  add_download(edit kernel, 0)
  outcome = outcome_of(kernel)
  expect outcome.moves().is_empty()
  expect outcome.report.tasks.map(task => task.status) == [:finished(30_000), :finished(130_000)]
}

// The owner worked this one out.
test "of two tasks that wake at once, only the first gets the empty core" {
  var kernel = kernel_with([plain, plain, plain], policy: setting_on)
  for _ in 0..2 { add_napper(edit kernel) }
  for core in 0..2 { add_download(edit kernel, core) }
  outcome = outcome_of(kernel)
  expect outcome.moves() == [(3_000, 2, :balance)]
  expect outcome.report.tasks[..2].map(task => (task.core, task.status))
    == [(2, :finished(9_000)), (1, :finished(12_000))]
}

// The owner worked this one out.
test "a core with the task's features comes before a lower one that would emulate them" {
  var kernel = kernel_with([vector, matrix, vector], [(vector, 50)], setting_on)
  add_vector_task(edit kernel, sleep: 2_000, then: vector, count: 10)
  add_download(edit kernel, 0)
  outcome = outcome_of(kernel)
  expect outcome.moves() == [(3_000, 2, :balance)] and outcome.first().status == :finished(8_010)
}

// The owner worked this one out.
test "a core without the task's features won't do, even if it can emulate them" {
  emulators: List<(Features, Int)> = if each(true, false) { [(vector, 50)] } else { [] }
  var kernel = kernel_with([vector, matrix], emulators, setting_on)
  add_vector_task(edit kernel, sleep: 2_000, then: vector, count: 10)
  add_download(edit kernel, 0)
  outcome = outcome_of(kernel)
  task = outcome.first()
  expect outcome.moves().is_empty() and (task.tally.emulated, task.status) == (0, :finished(11_010))
}

// The owner worked this one out.
test "an empty core that would have to emulate doesn't make frames late" {
  var kernel = kernel_with([vector, matrix], [(vector, 50)], each(setting_on, Policy {}))
  script = [Phase { mix: [:run(vector, 1_000)], rounds: 100, period: 16_000 }]
  kernel.spawn("compositor", script, priority: 3)
  add_download(edit kernel, 0, 5_000_000)
  outcome = outcome_of(kernel)
  task = outcome.first()
  expect (outcome.moves().size, task.timing.late_frames, task.status)
    == (0, 0, :finished(1_600_000))
}

// The owner worked this one out.
test "a return comes before an empty core, and a task that takes one isn't counted as kept" {
  (sleep, move, balanced, end) = each(
    (2_000, (18_000, 2, MoveReason.balance), 1, 24_000),
    (50_000, (66_000, 0, MoveReason.quiet), 0, 72_000),
  )

  var kernel = kernel_with([plain, vector, vector], policy: setting_on)
  add_vector_task(edit kernel, sleep, then: plain, count: 1_000)
  add_download(edit kernel, 1)
  add_download(edit kernel, 2, 1_000)
  outcome = outcome_of(kernel)
  task = outcome.first()
  expect outcome.moves() == [(200, 1, :fault), move]
  expect (task.tally.balance_moves, task.tally.keeps, task.status) == (balanced, 0, :finished(end))
}

test "an empty small core that could emulate is no way around the quiet period" {
  has_other = each(false, true)
  cores: List<Features> = if has_other { [plain, vector, matrix] } else { [plain, vector] }
  var kernel = kernel_with(cores, [(vector, 50)], setting_on)
  add_vector_task(edit kernel, sleep: 2_000, then: plain, count: 1_000)
  add_download(edit kernel, 1)
  outcome = outcome_of(kernel)
  task = outcome.first()

  // It wakes at 17,980, and passes over core 0 whether or not a capable core is empty too.
  expect outcome.moves() == [(5_200, 1, :fault)]
  expect (task.tally.keeps, task.status) == (1, :finished(26_980))
}

test "a core whose task ends at the very tick of a waking isn't empty yet" {
  (count, core) = each((2_999, 1), (3_000, 0))
  var kernel = kernel_with([plain, plain], policy: setting_on)
  add_napper(edit kernel)
  add_download(edit kernel, 0)
  add_download(edit kernel, 1, count)
  expect kernel.run().tasks[0].core == core
}

test "a core with only a sleeper is empty, and a task that has taken it isn't moved again" {
  var kernel = kernel_with([plain, plain], policy: setting_on)
  add_napper(edit kernel)
  add_download(edit kernel, 0)

  // This wakes at the same tick as the napper, but after it.
  kernel.spawn("sleeper", [Phase { mix: [:sleep(3_000), :run(plain, 1_000)] }], CoreSet.of([1]))
  outcome = outcome_of(kernel)
  expect outcome.moves() == [(3_000, 1, :balance)] and outcome.first().status == :finished(9_000)
}

test "an empty core needn't have a remembered feature that the task's own core lacks" {
  var kernel = kernel_with([matrix, vector, vector], policy: setting_on)
  script = [Phase { mix: [:run(matrix, 1), :run(vector, 1_000), :sleep(2_000), :run(vector, 1)] }]
  kernel.spawn("task", script, priority: 1)
  add_download(edit kernel, 1)
  add_download(edit kernel, 2, 1_000)
  outcome = outcome_of(kernel)
  expect outcome.moves() == [(201, 1, :fault), (18_000, 2, :balance)]
}
