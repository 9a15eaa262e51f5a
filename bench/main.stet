// Times the kernel on workloads that each lean on a different part of it.

import coremix { Core, Emulator, Features, Kernel, Machine, Phase, Policy, Step }

const plain = Features.empty()
const vector = Features.of([0])
const legacy = Features.of([1])  // No core has this.

data Workload {
  name: Text,
  cores: Int,
  tasks: Int,
  mix: List<Step>,
  rounds: Size,
  period: Int? = none,
  priorities: Int = 1,
  policy: Policy = Policy {},
}

const workloads: List<Workload> = [
  Workload {
    name: "tight loops",
    cores: 8,
    tasks: 16,
    mix: [:run(plain, 3), :run(vector, 1)],
    rounds: 10_000_000,
  },
  Workload {
    name: "long mixes",
    cores: 8,
    tasks: 32,
    mix: List.filled_by(6_000, at => Step.run(if at % 2 == 0 { plain } else { vector }, 1)),
    rounds: 100_000,
  },
  Workload {
    name: "long emulations",
    cores: 8,
    tasks: 16,
    mix: [:run(legacy, 1_000)],
    rounds: 2_000,
  },
  Workload {
    name: "scattered faults",
    cores: 8,
    tasks: 16,
    mix: [:run(plain, 50), :run(legacy, 1)],
    rounds: 1_000_000,
  },
  Workload { name: "frames", cores: 8, tasks: 32, mix: frame, rounds: 20_000 },
  Workload { name: "a crowd", cores: 64, tasks: 100_000, mix: frame, rounds: 5 },
  Workload {
    name: "beats",
    cores: 8,
    tasks: 32,
    mix: frame,
    rounds: 20_000,
    period: 500_000,
    priorities: 4,
  },
  Workload {
    name: "long queues",
    cores: 8,
    tasks: 100_000,
    mix: frame,
    rounds: 5,
    period: 500_000,
    priorities: 4,
  },
  Workload {
    name: "empty cores",
    cores: 64,
    tasks: 128,
    mix: frame,
    rounds: 5_000,
    period: 500_000,
    priorities: 4,
    policy: Policy { wake_on_empty_core: true },
  },
]

const frame: List<Step> = [:run(vector, 4_000), :run(plain, 30_000), :sleep(100_000)]

fn time(workload: Workload) {
  cores = List.filled_by(workload.cores, id => {
    if id % 4 == 0 { Core { features: vector } } else { Core { ticks_per_instruction: 2 } }
  })

  emulators = [Emulator { feature: 0, ticks: 40 }, Emulator { feature: 1, ticks: 40 }]
  start = Clock.monotonic()
  var kernel = Kernel(Machine(cores, emulators), workload.policy)
  script = [Phase { mix: workload.mix, rounds: workload.rounds, period: workload.period }]
  for id in 0..workload.tasks {
    kernel.spawn("task", script, priority: id % workload.priorities)
  }

  report = kernel.run()
  elapsed = Clock.monotonic() - start

  instructions = report.tasks.sum(task => task.tally.native + task.tally.emulated)
  faults = report.tasks.sum(task => task.tally.faults)
  Console.print(
    "{workload.name}: {instructions.with_commas()} instructions and {faults.with_commas()} faults over {report.ticks.with_commas()} ticks, in {elapsed.ms()} ms"
  )
}

fn main() {
  for workload in workloads { time(workload) }
}
