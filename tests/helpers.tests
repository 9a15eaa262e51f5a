// Sets up a whole run that's written out by hand, and reads what happened in it.

import coremix {
  Core, CoreId, CoreSet, Emulator, Event, Features, Kernel, Machine, MoveReason, Phase, Policy,
  Report, TaskReport,
}
import ./features { matrix, vector }

// Each core is given by its features, and takes 1 tick for an instruction. An emulator is a feature
// and its ticks, or several features that each take that long.
pub fn kernel_with(
  cores: [Features],
  emulators: [(Features, Int)] = [],
  policy: Policy = Policy {},
) -> Kernel {
  machine = Machine(
    cores.map(features => Core { features }),
    emulators.flat_map(((features, ticks)) => {
      features.list().map(feature => Emulator { feature, ticks })
    }),
  )

  Kernel(machine, policy)
}

// Core 0 is small and core 1 is capable. Only vectors can be emulated, and every time is short.
pub fn small_and_large() -> Kernel {
  cores = [Core { ticks_per_instruction: 2 }, Core { features: vector.union(matrix) }]
  policy = Policy { fault_ticks: 2, move_ticks: 20, slice_ticks: 10, quiet_ticks: 15 }
  Kernel(Machine(cores, [Emulator { feature: 0, ticks: 8 }]), policy)
}

// Returns a script of one step.
pub fn runs(needs: Features, count: Size) -> List<Phase> { [Phase { mix: [:run(needs, count)] }] }

// A finished run, with the events of all its tasks.
pub data Outcome { report: Report, events: List<Event> }

pub fn outcome_of(take kernel: Kernel) -> Outcome {
  var events = List<Event>()
  report = kernel.watch(event => events.push(event))
  Outcome { report, events }
}

pub fn run_alone(
  take kernel: Kernel,
  script: [Phase],
  allowed: CoreSet = CoreSet.full(),
) -> Outcome {
  kernel.spawn("task", script, allowed)
  outcome_of(kernel)
}

// Most tests are about the task that was spawned first.
pub fn Outcome.first(self) -> TaskReport { @report.tasks[0] }

// Returns each move's tick, its new core and its reason.
pub fn Outcome.moves(self) -> List<(Int, CoreId, MoveReason)> {
  @events.filter_map(event => {
    if event.action is :moved(move) { (event.start, move.to, move.reason) } else { none }
  })
}

// Returns when each frame began and ended, and the beats that it missed.
pub fn Outcome.frames(self) -> List<(Int, Int, Int)> {
  @events.filter_map(event => {
    if event.action is :ended_frame(frame) { (frame.beat, event.start, frame.missed) } else { none }
  })
}
