// Sets up a whole run that's written out by hand, and reads what happened in it.

import coremix {
  Core, CoreId, CoreSet, Emulator, Event, Features, Kernel, Machine, MoveReason, Phase, Policy,
  Report, TaskReport,
}

// Each core is given by its features, and takes 1 tick for an instruction. An emulator is a feature
// and its ticks, or several features that each take that long.
pub fn kernel_with(
  cores: [Features],
  emulators: [(Features, Int)] = [],
  policy: Policy = Policy {},
) -> Kernel {
  machine = Machine(
    cores.map(features => Core { features }),
    emulators.flat_map(((features, ticks)) => {
      features.list().map(feature => Emulator { feature, ticks })
    }),
  )

  Kernel(machine, policy)
}

// Returns a script of one step.
pub fn runs(needs: Features, count: Size) -> List<Phase> { [Phase { mix: [:run(needs, count)] }] }

// A finished run, with the events of all its tasks.
pub data Outcome { report: Report, events: List<Event> }

pub fn outcome_of(take kernel: Kernel) -> Outcome {
  var events = List<Event>()
  report = kernel.watch(event => events.push(event))
  Outcome { report, events }
}

pub fn run_alone(
  take kernel: Kernel,
  script: [Phase],
  allowed: CoreSet = CoreSet.full(),
) -> Outcome {
  kernel.spawn("task", script, allowed)
  outcome_of(kernel)
}

// Most tests are about the task that was spawned first.
pub fn Outcome.first(self) -> TaskReport { @report.tasks[0] }

// Returns each move's tick, its new core and its reason.
pub fn Outcome.moves(self) -> List<(Int, CoreId, MoveReason)> {
  @events.filter_map(event => {
    if event.action is :moved(move) { (event.start, move.to, move.reason) } else { none }
  })
}

// Returns when each frame began and ended, and the beats that it missed.
pub fn Outcome.frames(self) -> List<(Int, Int, Int)> {
  @events.filter_map(event => {
    if event.action is :ended_frame(frame) { (frame.beat, event.start, frame.missed) } else { none }
  })
}
