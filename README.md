# coremix
A simulated kernel for cores that don't all understand the same instructions. Tasks don't say which features they need. When one uses a feature that its core lacks, the kernel catches the fault, and either emulates the instruction or moves the task to a capable core. It keeps the task there until it has been quiet for a while. You give it scripted instruction mixes, and it reports faults, moves and how crowded the capable cores became.

Add it to a project with `stet add DIR headset/coremix`, where DIR is this folder.

```stet
import headset/coremix { Core, Emulator, Features, Kernel, Machine, Phase, Policy }

const plain = Features.empty()
const vector = Features.of([0])  // Features are numbered from 0 to 63, as you like.

fn main() {
  small = Core { ticks_per_instruction: 2 }
  large = Core { features: vector }
  machine = Machine([small, small, large], [Emulator { feature: 0, ticks: 50 }])

  var kernel = Kernel(machine, Policy { quiet_ticks: 30_000 })
  kernel.spawn("hands", [Phase { mix: [:run(vector, 20_000), :run(plain, 90_000)], rounds: 3 }])
  kernel.spawn("audio", [Phase { mix: [:run(vector, 2), :sleep(40_000)], rounds: 10 }])

  report = kernel.run()
  Console.print("{report}")

  // A task that fails doesn't stop the run, so look at each one's status.
  for task in report.tasks {
    if task.status is :failed(why) { Log.line("{task.name}: {why}") }
  }
}
```
```text
task   instructions  faults  emulated  moved  kept  returned  balanced  status
hands        330000      63        60      3    12         3         0  finished at 555480
audio            20      20        20      0     0         0         0  finished at 405000

core  kind     busy  shared  mean tasks  peak tasks
0     small     70%      0%        0.70           1
1     small      1%      0%        0.01           1
2     capable   30%      0%        0.30           1

83 faults and 6 moves in 555,480 ticks.
The capable cores averaged 0.30 tasks each, and held 1 in all at their peak.
```

demo/main.stet is a fuller headset, with a timeline of where each task ran. Build it with `stet build demo/main.stet -o tmp/demo`, and run `tmp/demo`.

## The calls
| Call | What it does |
|-|-|
| `Machine(cores, emulators)` | Describes 1 to 64 cores, and the features that can be emulated. `cores_for(features)` finds the cores that have them. |
| `Kernel(machine, policy)` | Makes a kernel. The Policy has the cost of a fault and of a move, the time slice, the history's half-life and the quiet period (src/policy.stet). |
| `spawn(name, script, allowed)` | Adds a task, at any point in a run. `allowed` is a mask such as `CoreSet.of([0, 2])`, and is all the cores if you leave it out. |
| `run()` | Runs until every task has finished or failed, and returns the Report (src/report.stet). |
| `run_until(time)`, `report()` | Run part of the way, and report on the run so far. |
| `watch(observe)`, `watch_until(time, observe)` | Run, and pass each Event to a closure (src/event.stet). To give instructions an effect of your own, apply it on `ran` and `emulated`, which name each instruction once. |

Time is in ticks of any length. A cost or a sleep can be up to 2^48 of them, and a run up to 2^56.

## How it decides
A *small* core has only the features that every core has, and the others are *capable*. Each core runs its queue round robin. A task starts on the least loaded small core that it's allowed, or on a capable one if it's allowed no small one.

- **Emulate or move.** A fault is emulated until the task's recent emulation, counting this one, would cost more than a move. Then it moves to the least loaded core that has the features, and retries the instruction there. A move's price is `move_ticks`, plus a slice for each extra task that it would wait behind. Past emulation counts half as much after each `half_life_ticks`, so a task whose faults are rare and cheap stays where it is.
- **No choice.** What can't be emulated moves at once. If no allowed core has every feature, one that has those that can't be emulated will do, and the rest are emulated there. If there's none, the task fails, with the instruction's number and its features.
- **Keep or return.** When its slice ends or it wakes, a task on a capable core returns to a small one if it has gone `quiet_ticks` without needing a feature that only some cores have. Otherwise it's kept.
- **Balance.** At those same times, a task may move to a less loaded core of the same kind, if that has the features that it's using.

NOTES.md has the finer points.

## What's proved, and what's tested
These are proved for every machine, policy and load:
- The core that's chosen for a task is always one of its allowed cores.
- Feature masks find exactly the cores that have the features, and exactly the small cores.
- At a fault, the kernel gives up exactly when no allowed core can serve the instruction, even with emulation. Otherwise the task is left on a core that can. If it was moved, the same fault there won't move it again.
- The decision on a fault passes over exactly one instruction if it emulates it, and otherwise leaves the task's place in its script alone. A task's native and emulated counts add up to the instructions that it has passed.
- A fault never moves a task to a small core. When a slice or a sleep ends, a task that's allowed a small core returns to one exactly when its quiet time has reached the full period. Recording an instruction that needs a feature that only some cores have sets that time to zero.

The loop that puts those decisions together is only tested: its queues and clock, walking a script, running many instructions in one step, the times that it records, its events and its report. So are the weighing of emulation against a move, and the choice of the least loaded core. Random runs are checked against the rules in NOTES.md (tests/rules.tests), and compared instruction by instruction with a plain tick-by-tick kernel (tests/model.tests). Indexes and overflow are checked at run time, and tested at the largest costs (tests/limits.tests).

## Speed
A run's time grows with its slices, moves, sleeps and script steps, and not with its instructions, since a stretch of them is run or emulated in one step. On one core of a server, bench/main.stet ran 32 tasks on 8 cores, with 22 billion instructions and 270 million faults, in about half a second. With 100,000 tasks on 64 cores, about as much work took 2 to 3 seconds and 60 MB.
