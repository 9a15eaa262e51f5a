// Frames begin on a beat, and are late if they miss one.

import coremix { Action, Frame, Phase, Step, Timing }
import ./features { plain, vector }
import ./helpers { Outcome, kernel_with, outcome_of, run_alone, runs }

fn three_frames(instructions: Size) -> Outcome {
  script = [Phase { mix: [:run(plain, instructions)], rounds: 3, period: 10_000 }]
  run_alone(kernel_with([plain]), script)
}

// The owner worked this one out.
test "a frame that's one tick too long misses a beat" {
  short = three_frames(4_000)
  expect short.frames() == [(0, 4_000, 0), (10_000, 14_000, 0), (20_000, 24_000, 0)]
  expect short.first().status == :finished(30_000)

  exact = three_frames(10_000)
  expect exact.frames() == [(0, 10_000, 0), (10_000, 20_000, 0), (20_000, 30_000, 0)]
  expect exact.events.all(event => event.action is not :slept)
  expect exact.first().status == :finished(30_000)

  long = three_frames(10_001)
  expect long.frames() == [(0, 10_001, 1), (20_000, 30_001, 1), (40_000, 50_001, 1)]
  expect long.first().status == :finished(60_000)
}

// The owner worked this one out.
test "each phase has its own beat, which starts where the step before it ended" {
  outcome = run_alone(kernel_with([plain]), [
    Phase { mix: [:sleep(500)] },
    Phase { mix: [:run(plain, 25_000)], rounds: 2, period: 10_000 },
    Phase { mix: [:run(plain, 1_000), :sleep(500)], rounds: 2, period: 3_000 },
  ])

  expect outcome.frames()
    == [(500, 25_500, 2), (30_500, 55_500, 2), (60_500, 62_000, 0), (63_500, 65_000, 0)]
  expect outcome.first().timing
    == Timing { frames: 4, late_frames: 2, missed_beats: 4, longest_frame: 25_000 }
  expect outcome.first().status == :finished(66_500)
}

fn two_vector_frames(period: Int) -> Outcome {
  script = [Phase { mix: [:run(vector, 1_000)], rounds: 2, period }]
  run_alone(kernel_with([plain, vector]), script)
}

// The owner worked this one out.
test "the sleep until a beat counts toward the quiet period" {
  quiet = two_vector_frames(period: 56_200)
  expect quiet.moves() == [(200, 1, :fault), (56_200, 0, :quiet), (61_400, 1, :fault)]
  expect quiet.frames() == [(0, 6_200, 0), (56_200, 67_400, 0)]
  expect (quiet.first().core, quiet.first().status) == (1, :finished(112_400))

  kept = two_vector_frames(period: 56_199)
  expect kept.moves() == [(200, 1, :fault), (112_398, 0, :quiet)]
  expect kept.frames() == [(0, 6_200, 0), (56_199, 57_199, 0)]
  expect (kept.first().core, kept.first().status, kept.first().tally.keeps)
    == (0, :finished(117_398), 1)
}

// The owner worked this one out.
test "the beat starts when a task is spawned, and a frame that fails isn't reported" {
  var kernel = kernel_with([plain])
  kernel.run_until(700)
  kernel.spawn("task", [
    Phase { mix: [:run(plain, 100)], rounds: 2, period: 1_000 },
    Phase { mix: [:run(plain, 100), :run(vector, 1)], period: 1_000 },
  ])

  outcome = outcome_of(kernel)
  expect outcome.frames() == [(700, 800, 0), (1_700, 1_800, 0)]
  expect outcome.first().status is :failed(unserved) and unserved.instruction == 300
  expect outcome.first().timing == Timing { frames: 2, longest_frame: 100 }
}

test "ninety frames at 90 Hz take a second" {
  script = [Phase { mix: [:run(plain, 740_000)], rounds: 90, period: 11_111_111 }]
  outcome = run_alone(kernel_with([plain]), script)
  expect outcome.first().status == :finished(999_999_990)
}

test "a first frame begins on its beat, even if the task is queued by then" {
  var kernel = kernel_with([plain])
  kernel.spawn("task", [
    Phase { mix: [:run(plain, 10_000)] },
    Phase { mix: [:run(plain, 100)], period: 4_000 },
  ])

  kernel.spawn("other", runs(plain, 10_000))
  expect outcome_of(kernel).frames() == [(10_000, 20_100, 2)]
}

test "a phase that does nothing has no frames, and takes no time" {
  nothing: List<Step> = [:run(plain, 0), :sleep(0)]
  outcome = run_alone(kernel_with([plain]), [
    Phase { mix: nothing, rounds: 1 << 56, period: 1_000 },
    Phase { mix: [:sleep(5)], rounds: 0, period: 1_000 },
    Phase { mix: [:sleep(5)], period: 7 },
  ])

  expect outcome.events.map(event => (event.start, event.end, event.action)) == [
    (0, 5, Action.slept),
    (5, 5, :ended_frame(Frame { number: 0, beat: 0, missed: 0 })),
    (5, 7, :slept),
    (7, 7, :finished),
  ]
}

test "a frame or a wait that ends at the tick of a pause isn't counted yet" {
  var kernel = kernel_with([plain])
  for _ in 0..2 {
    kernel.spawn("task", [Phase { mix: [:run(plain, 100)], period: 30 }])
  }

  kernel.run_until(100)
  expect kernel.report().tasks.map(task => task.timing) == [Timing {}, Timing {}]
  expect "{kernel.report()}".contains("longest frame")

  kernel.run_until(101)
  expect kernel.report().tasks.map(task => task.timing) == [
    Timing { frames: 1, late_frames: 1, missed_beats: 3, longest_frame: 100 },
    Timing { waited: 100 },
  ]
}

// The owner worked this one out.
test "a first beat can be the end of an emulated instruction" {
  script = runs(vector, 1) + [Phase { mix: [:run(plain, 100)], rounds: 2, period: 1_000 }]
  outcome = run_alone(kernel_with([plain, vector], [(vector, 50)]), script)
  expect outcome.frames() == [(250, 350, 0), (1_250, 1_350, 0)]
  expect outcome.first().status == :finished(2_250)
}
