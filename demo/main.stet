// Runs a headset's tasks for a few frames, and draws where each of them ran.

import coremix {
  Core, CoreSet, Emulator, Event, Features, Kernel, Machine, Phase, Policy, Priority, Report,
}

const plain = Features.empty()
const vector = Features.of([0])
const matrix = Features.of([1])

const settings = Policy { quiet_ticks: 60_000 }
const columns = 80

// Cores 0 to 2 are small. Core 3 has vectors, and core 4 has matrices too, which can't be emulated.
fn headset() -> Machine {
  small = Core { ticks_per_instruction: 2 }
  cores = [small, small, small, Core { features: vector }, Core { features: vector.union(matrix) }]
  Machine(cores, [Emulator { feature: 0, ticks: 50 }])
}

fn spawn_tasks(edit kernel: Kernel, compositor_priority: Priority = 3) {
  // This has a frame to draw on each beat. It's never quiet for long, so it moves once and is kept.
  frames = [Phase { mix: [:run(vector, 60_000)], rounds: 8, period: 100_000 }]
  kernel.spawn("compositor", frames, priority: compositor_priority)

  // This has bursts with quiet spells between them, so it goes back and forth.
  kernel.spawn("hands", [Phase { mix: [:run(vector, 50_000), :run(plain, 120_000)], rounds: 3 }])

  // This faults too seldom for a move to pay.
  kernel.spawn("audio", [
    Phase { mix: [:run(plain, 30_000), :run(vector, 6), :sleep(30_000)], rounds: 9 },
  ])

  // These two need matrices, but the second isn't allowed the core that has them.
  gaze = [Phase { mix: [:run(plain, 40_000), :run(matrix, 70_000), :sleep(90_000)], rounds: 3 }]
  kernel.spawn("eyes", gaze)
  kernel.spawn("plugin", gaze, allowed: CoreSet.of([0, 1, 2, 3]))

  // There's background work on each capable core, so the compositor has to share one.
  for core in [3, 4] {
    kernel.spawn("download", [Phase { mix: [:run(vector, 300_000)] }], allowed: CoreSet.of([core]))
  }
}

fn run_without_priority() -> Report {
  var kernel = Kernel(headset(), settings)
  spawn_tasks(edit kernel, compositor_priority: 0)
  kernel.run()
}

fn timeline(report: Report, events: [Event]) -> Text {
  var rows = List.filled(report.tasks.size, List.filled(columns, u8(' ')))
  for event in events {
    mark: u8 = match event.action {
      :ran(_) => if report.cores[event.core].is_small { '-' } else { '#' }
      :emulated(_) => 'e'
      :failed(_) => 'X'
      :ended_frame(frame) => if frame.missed == 0 { 'f' } else { 'L' }
      :moved(_) | :slept | :finished => continue
    }

    for column in column_at(event.start, report)..=column_at(event.end, report) {
      // An emulation and the end of a frame are brief, so they aren't drawn over.
      if rows[event.task][column] is not ('e' | 'f' | 'L') { rows[event.task][column] = mark }
    }
  }

  var text = ""
  for id, row in rows {
    text.add("{report.tasks[id].name.pad_end(11)}|{row.utf8_lossy()}|\n")
  }

  text
    + "- on a small core   # on a capable core   e emulating   X failed\n"
    + "f a frame ended on time   L a frame ended late\n"
}

fn column_at(time: Int, report: Report) -> Int { time * columns / (report.ticks + 1) }

fn main() {
  var kernel = Kernel(headset(), settings), events = List<Event>()
  spawn_tasks(edit kernel)
  report = kernel.watch(event => events.push(event))
  Console.print(timeline(report, events))
  Console.print("{report}")

  urgent = report.tasks[0].timing
  ordinary = run_without_priority().tasks[0].timing
  Console.print(
    "\nThe compositor was late with {urgent.late_frames} of its {urgent.frames} frames. "
      + "At priority 0 it's late with {ordinary.late_frames}."
  )
}
