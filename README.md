# coremix
This package simulates a kernel for cores that don't all understand the same instructions, such as a headset's small cores and its larger ones with vectors. Tasks don't say which features they need. When one uses a feature that its core lacks, the kernel catches the fault, and either emulates the instruction or moves the task. You give it scripted instruction mixes, and it reports the faults, the moves and how crowded the capable cores became.

## Running a simulation
Add the package to your project with `stet add DIR headset/coremix`, where DIR is this folder. Then save this as main.stet, and run `stet run main.stet`.

```stet
import headset/coremix { Core, Emulator, Features, Kernel, Machine, Phase, Policy }

const plain = Features.empty()
const vector = Features.of([0])  // Features are numbered from 0 to 63, as you like.

fn main() {
  small = Core { ticks_per_instruction: 2 }
  large = Core { features: vector }
  machine = Machine([small, small, large], [Emulator { feature: 0, ticks: 50 }])

  var kernel = Kernel(machine, Policy { quiet_ticks: 30_000 })
  kernel.spawn("hands", [Phase { mix: [:run(vector, 20_000), :run(plain, 90_000)], rounds: 3 }])
  kernel.spawn("audio", [Phase { mix: [:run(vector, 2), :sleep(40_000)], rounds: 10 }])

  report = kernel.run()
  Console.print("{report}")

  // A task that fails doesn't stop the run, so look at each one's status.
  for task in report.tasks {
    if task.status is :failed(why) { Log.line("{task.name}: {why}") }
  }
}
```
```text
task   instructions  faults  emulated  moved  kept  returned  balanced  status
hands        330000      63        60      3    12         3         0  finished at 555480
audio            20      20        20      0     0         0         0  finished at 405000

core  kind     busy  shared  mean tasks  peak tasks
0     small     70%      0%        0.70           1
1     small      1%      0%        0.01           1
2     capable   30%      0%        0.30           1

83 faults and 6 moves in 555,480 ticks.
The capable cores averaged 0.30 tasks each, and held 1 in all at their peak.
```

To run frames on a steady beat, give a phase a period. To put a task first, give it a priority.

```stet
import headset/coremix { Core, Features, Kernel, Machine, Phase }

const plain = Features.empty()

fn main() {
  var kernel = Kernel(Machine([Core {}]))
  kernel.spawn("download", [Phase { mix: [:run(plain, 100_000)] }])
  frames = [Phase { mix: [:run(plain, 4_000)], rounds: 3, period: 25_000 }]
  compositor = kernel.spawn("compositor", frames, priority: 1)

  timing = kernel.run().tasks[compositor].timing
  Console.print("{timing.late_frames} of {timing.frames} frames were late.")
  Console.print("The longest took {timing.longest_frame} ticks.")
}
```
```text
0 of 3 frames were late.
The longest took 13000 ticks.
```

For a fuller headset, with a timeline of where each task ran, run `stet run demo/main.stet` in this folder.

| Call | What it does |
|-|-|
| `Machine(cores, emulators)` | It describes 1 to 64 cores, and the features that can be emulated. Its `cores_for(features)` finds the cores that have them. |
| `Kernel(machine, policy)` | It makes a kernel. The policy's costs and settings are described in src/policy.stet. |
| `spawn(name, script, allowed, priority)` | It adds a task, at any point in a run. `allowed` is a mask such as `CoreSet.of([0, 2])`, and defaults to every core. `priority` goes from 0, the default, to 3, the most urgent. |
| `run()` | It runs until every task has finished or failed, and returns the report (src/report.stet). |
| `run_until(time)`, `report()` | These run part of the way, and report on the run so far. |
| `watch(observe)`, `watch_until(time, observe)` | These run too, and pass each event to a closure (src/event.stet). To give instructions an effect of your own, apply it on `ran` and `emulated`. |

Time is counted in ticks of any length. A cost, a sleep or a period can be up to 2^48 of them. The clock stops at 2^56, and if a task hasn't ended by then, `run` fails with OutOfTime and `report()` tells of the run that far.

## How it decides
A *small* core has only the features that every core has, and the others are *capable*. A task's *rivals* are the other tasks on a core with its priority or higher. NOTES.md has the finer points.

- **A task starts** on the least loaded small core that it's allowed, or on a capable one if it's allowed no small one.
- **A fault is emulated** until the task's recent emulation, counting this one, would cost more than a move. A move's price is `move_ticks`, plus a slice for each extra rival that it would wait behind. Past emulation counts half as much after each `half_life_ticks`, so a task whose faults are rare and cheap stays where it is.
- **What can't be emulated moves the task at once.** If no allowed core can serve the instruction, even with emulation's help, the task fails.
- **A task returns** to a small core once it has gone `quiet_ticks` without using a feature that its core has and the small cores lack. Until then it's *kept*. That's decided when its slice ends or it wakes.
- **A task is balanced** at those same times, to a core of the same kind with fewer rivals, if that takes away no feature that it has needed lately.
- **The most urgent task has the next turn,** but a turn is never cut short. Once the task at the front of the queue has been passed over `max_passes` times, it goes next.
- **Each round of a phase with a period is a frame.** A frame begins on a beat, and is *late* if it misses any before it ends. Its work is never dropped, and the task then sleeps until the next beat.
- **With `wake_on_empty_core`,** which is off by default, a task with a priority above 0 that wakes beside another moves to an empty core of the same kind.

## Limits
The policy is simple, and these are the places where that shows. tests/costs.tests has examples.

- If each core has a feature that another lacks, the machine has no small cores, and no task ever drifts back.
- A task has one history for all of its features, so what it spent on one can pay for a move that only helps with another.
- Half-lives count from the spawn, so a cost can be halved a tick after it was paid. Time spent emulating fades nothing, so a task that never stops faulting will move in the end for the smallest saving.
- A price can go stale until the turn ends. With a long slice, a task may emulate for all that time beside an idle core.
- A loop over features that no allowed core has together can move at every step.
- No move looks at a core's speed, and a more urgent rival counts as one task, though it takes most of the turns.
- A quiet task returns however crowded the small cores are. If it sleeps through the quiet period between frames, that costs two moves a frame.
- Balancing and waking on an empty core pay for a move however short the wait would be, which can make frames late. Waking can also take the core of a more urgent sleeper.
- An urgent task can wait for a less urgent one's turn beside an idle core, since that task isn't its rival. `wake_on_empty_core` only helps when it wakes.
- A frame that ends with a sleep has to queue again just to end. A frame that never ends is never late.

## Speed
A run's time grows with its slices, moves, sleeps, frames and script steps, and not with its instructions. A phase's steps count again in each round, unless it has no sleep or period and its core can run all of it.

On one core of a server, bench/main.stet runs 32 tasks with 22 billion instructions in about a second. With 100,000 tasks on 64 cores, about as much work takes 4 to 5 seconds and 82 MB. Until it ends, a task also keeps about 20 bytes for each step of its script, or about 50 in a long mix that's repeated.

Each report covers every task that was ever spawned, so calling `spawn` and `run` in turn takes quadratic time. `run_until` makes no report.

## What's proved
These are proved of whole runs, for every machine, policy and script, whenever tasks are spawned and wherever the run is paused. Most are rules about a task's events (src/trail.stet).

- A task only runs on, or moves to, a core that it's allowed, and it's never in two places at once. `spawn` fails exactly when the machine has none of those cores.
- Its events name each instruction of its script once and in order, and it only finishes after the last. An instruction only runs on a core with all of its features, and is only emulated where some are missing and those have emulators.
- A task only fails at an instruction that no allowed core can serve, and never gets past one. The failure names that instruction and its features.
- A task only returns to a small core after the full quiet period, as measured by the lengths of its events. A fault never moves it to one.
- Frames are numbered from 0, with none skipped or repeated.
- No event or instruction begins at the time of a pause or later.
- If `run` or `watch` returns a report, every task is in it, has finished or failed, and keeps nothing of its script.
- The report agrees with the events about each task's core, instructions, frames and failure, and about when the last task ended.

It's also proved that masks find exactly the small cores, the cores with some features, and the cores that would emulate an instruction least.

These are proved of one decision at a time, from the loads and times that the kernel has recorded.

- A task starts on, or returns to, the least loaded small core that it's allowed. When its slice ends or it wakes, it returns exactly if it may and has been quiet long enough, and it moves at most once.
- A fault only moves a task to one of the allowed cores that would emulate least, and never from one. Of those, it takes one that has the task's recent features as far back as any does.
- Past emulation is halved once for each full half-life, and a task forgets exactly the features that it hasn't needed for the quiet period.
- Balancing only moves a task to fewer rivals, and a task that's still in place on waking takes an empty core exactly when the setting, its priority and the loads allow it. Neither takes away a feature that it remembers.
- A queue gives turns in the order above, and only a bounded number go to others before each task has its own.
- A frame's event counts exactly the beats that it missed, and the task then sleeps until the first beat that it can make.

## What's only tested
- It's only tested that the recorded loads, times and beats are right, that the kernel makes each decision when it should, and that your closure is the one that gets the events.
- So are the clock, the length of each event, where sleeps and frames fall, and that a pause changes nothing.
- So are the weighing of emulation against a move, that a task is balanced whenever it should be, which core a fault or balancing takes among those that will do, and that a task settles in a loop.
- So is the rest of the report, such as its counts of faults and moves, its waits, its crowding and its text.
- No proof says that a run ends, or that it never panics. Indexes and overflow are checked at run time, and tested at the largest costs and counts.

## Working on the package
Run `stet prove --thorough`, and then `stet test --thorough --scripts`. There are three places for tests.

- **src/** has each module's tests beside it.
- **tests/** has tests of whole runs, through the package's public calls. The worked examples are in a file for each rule, such as tests/frames.tests. Random worlds are checked against the rules in NOTES.md (tests/rules.tests), and compared event by event with a plain tick-by-tick kernel (tests/model.tests).
- **test/** has scripts, which are built as programs to measure real time and memory. They only run with `--scripts`.
