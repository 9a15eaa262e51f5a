# coremix
A simulated kernel for cores that don't all understand the same instructions. Tasks don't say which features they need. When one uses a feature that its core lacks, the kernel catches the fault, and either emulates the instruction or moves the task to a capable core. It keeps the task there until it has been quiet for a while. You give it scripted instruction mixes, and it reports faults, moves and how crowded the capable cores became. A task can also run in frames on a steady beat, and have a priority.

Add it to a project with `stet add DIR headset/coremix`, where DIR is this folder.

```stet
import headset/coremix { Core, Emulator, Features, Kernel, Machine, Phase, Policy }

const plain = Features.empty()
const vector = Features.of([0])  // Features are numbered from 0 to 63, as you like.

fn main() {
  small = Core { ticks_per_instruction: 2 }
  large = Core { features: vector }
  machine = Machine([small, small, large], [Emulator { feature: 0, ticks: 50 }])

  var kernel = Kernel(machine, Policy { quiet_ticks: 30_000 })
  kernel.spawn("hands", [Phase { mix: [:run(vector, 20_000), :run(plain, 90_000)], rounds: 3 }])
  kernel.spawn("audio", [Phase { mix: [:run(vector, 2), :sleep(40_000)], rounds: 10 }])

  report = kernel.run()
  Console.print("{report}")

  // A task that fails doesn't stop the run, so look at each one's status.
  for task in report.tasks {
    if task.status is :failed(why) { Log.line("{task.name}: {why}") }
  }
}
```
```text
task   instructions  faults  emulated  moved  kept  returned  balanced  status
hands        330000      63        60      3    12         3         0  finished at 555480
audio            20      20        20      0     0         0         0  finished at 405000

core  kind     busy  shared  mean tasks  peak tasks
0     small     70%      0%        0.70           1
1     small      1%      0%        0.01           1
2     capable   30%      0%        0.30           1

83 faults and 6 moves in 555,480 ticks.
The capable cores averaged 0.30 tasks each, and held 1 in all at their peak.
```

To keep frames on a beat, give a phase a period. To put a task first, spawn it with a priority.

```stet
var kernel = Kernel(Machine([Core {}]))
kernel.spawn("download", [Phase { mix: [:run(plain, 100_000)] }])
frames = [Phase { mix: [:run(plain, 4_000)], rounds: 3, period: 25_000 }]
kernel.spawn("compositor", frames, priority: 1)
```
If any task has either, the report's text gains this table. The numbers are in each task's `timing`.
```text
task        priority  frames  late  missed beats  longest frame  waited
download           0       0     0             0              0   12000
compositor         1       3     0             0          13000   24000
```

demo/main.stet is a fuller headset, whose compositor keeps its beat beside background work, with a timeline of where each task ran. Build it with `stet build demo/main.stet -o tmp/demo`, and run `tmp/demo`.

## The calls
| Call | What it does |
|-|-|
| `Machine(cores, emulators)` | Describes 1 to 64 cores, and the features that can be emulated. `cores_for(features)` finds the cores that have them. |
| `Kernel(machine, policy)` | Makes a kernel. The Policy has the cost of a fault and of a move, the time slice, the history's half-life, the quiet period, how often a task can be passed over and whether urgent tasks wake on empty cores (src/policy.stet). |
| `spawn(name, script, allowed, priority)` | Adds a task, at any point in a run. `allowed` is a mask such as `CoreSet.of([0, 2])`, and is all the cores if you leave it out. `priority` goes from 0, the default, to 3, the most urgent. |
| `run()` | Runs until every task has finished or failed, and returns the Report (src/report.stet). |
| `run_until(time)`, `report()` | Run part of the way, and report on the run so far. Once every task has ended, a report stops when the last one did, however late you paused. |
| `watch(observe)`, `watch_until(time, observe)` | Run, and pass each Event to a closure (src/event.stet). To give instructions an effect of your own, apply it on `ran` and `emulated`, which name each instruction once. `ended_frame` has a frame's number, the beat that it began on and how many beats it missed. |

Time is in ticks of any length. A cost, a sleep or a period can be up to 2^48 of them. The clock stops at 2^56: if a task hasn't ended before then, `run` fails with OutOfTime, and `report()` tells of the run that far.

## How it decides
A *small* core has only the features that every core has, and the others are *capable*. A task starts on the least loaded small core that it's allowed, or on a capable one if it's allowed no small one. Its *rivals* on a core are the other tasks running or queued there with its priority or higher. The *least loaded* core has the fewest rivals, then the fewest tasks in all, then the lowest number.

- **Turns.** A task joins the back of a core's queue, and a turn is never cut short. The next turn goes to the most urgent task, and among equals to the one nearest the front. But once the task at the front has been passed over `max_passes` times, 8 by default, it goes next. With 0, that's plain round robin.
- **Frames.** Each round of a phase with a period is a frame. The first beat is when the task's previous step ended, or when it was spawned, and the others come a period apart. A frame begins on a beat, and is *late* if it misses any before it ends. Its work is never dropped. Then the task sleeps until the next beat, even after the phase's last frame.
- **Emulate or move.** A fault is emulated until the task's recent emulation, counting this one, would cost more than a move. Then it moves to the least loaded core that has the features, and retries the instruction there. It prefers those that also have every feature that the task remembers needing, apart from any that none of its allowed cores has. If there are none, it leaves out the features needed longest ago, until there are. A move's price is `move_ticks`, plus a slice for each extra rival that it would wait behind. Past emulation counts half as much after each `half_life_ticks`, so a task whose faults are rare and cheap stays where it is.
- **Part of an instruction.** If no allowed core has every feature, the *cheapest* cores are the allowed ones that can serve it with the least emulation time. On one of those it's emulated, and adds nothing to the history. Elsewhere a move to them is weighed in the same way, counting only the ticks that it would save.
- **No choice.** What can't be emulated moves at once, to a core with every feature, or else to one of the cheapest. If no allowed core can serve it, the task fails, with the instruction's number and its features.
- **Keep or return.** When its slice ends or it wakes, a task on a capable core returns to a small one if it has gone `quiet_ticks` without using a feature that its core has and the small cores lack. Otherwise it's kept.
- **Forget.** At those same times, a task forgets each feature that it hasn't needed for `quiet_ticks`, whatever else it has needed.
- **Balance.** Then it may move to a core of the same kind with fewer rivals, if that has each feature that it still remembers and that its own core has.
- **Wake on an empty core.** This is off unless you give `Policy { wake_on_empty_core: true }`. If a task with a priority above 0 wakes, and the steps above leave it on a core with another task, it moves to an allowed core of the same kind that has no task running or queued. It takes the lowest with each feature that it remembers and that its own core has. If there's none, it stays. The move counts as balancing.

NOTES.md has the finer points.

## Limits
Each of these has an example in tests/costs.tests.
- **A machine may have no small cores.** They're worked out from the features, and you can't name them. If each core has a feature that another lacks, no task ever drifts back. One that needed a scarce core once stays there, in the way of those that still need it, until balancing finds it a shorter queue. Tasks also start on any core, and the report's crowding of the capable cores covers the whole machine.
- **A task has one history for all of its features.** What it spent on one can pay for a move that only helps with another, and the move clears the history. A task whose main feature's core was crowded made 2,000 moves for two rare features. It took 3.6 times as long as when it wasn't allowed their cores.
- **A loop over features that no allowed core has together can move at every step.** The feature that it needed longest ago is left out first, and in a loop that's the one it needs next. With three features, and a core for each pair, a task made three moves a round where a move at every other step would do.
- **A small saving pays for any move in the end,** if a task never stops faulting, since its history doesn't fade then. Four such tasks all moved to the one core that saved 50 of their 300 ticks an instruction, and took 3.3 times as long as on a machine without it.
- **An urgent task can wait beside an idle core.** Less urgent tasks aren't its rivals, so balancing doesn't move it away from them, but it still waits for their turns to end. With a period shorter than a slice, a compositor beside one download was late with 17 of 100 frames at priority 3. At priority 0 it moved to the idle core, and was never late. With `wake_on_empty_core` it moves once at priority 3, and is never late either. But that setting only acts when a task wakes, and only among cores of its own kind, small or capable (tests/waking.tests).
- **An empty core can cost more than the wait.** `wake_on_empty_core` pays for a move however short the wait would be. Beside two tasks that run 200 ticks at a time, a compositor moved 50 times, and was late with 50 of 100 frames. With the setting off it was never late.
- **A long sleep between frames costs two moves a frame.** If it lasts the quiet period, the task returns to a small core on the beat, however urgent it is, and then has to move again.

## What's proved, and what's tested
These are proved of whole runs, for every machine, policy, script and priority, whenever tasks are spawned and wherever the run is paused. Most are rules about a task's events (src/trail.stet).
- **Allowed cores.** A task only runs on, or moves to, a core in the mask that you gave `spawn`. Its events are on the core that its last move took it to, and it's never queued on another core or in two places at once. `spawn` fails exactly when the machine has none of the allowed cores.
- **Exactly once.** Its `ran` and `emulated` events name the instructions of the script that you gave, in order, with none skipped or repeated. An instruction only runs on a core with all of its features. It's only emulated on a core that lacks some, and only if those have emulators. A task only finishes once all of its instructions have been named.
- **Failing.** A task only fails at an instruction that no allowed core can serve, even with emulation, and it never gets past one. The failure has that instruction's number, its features, and which of those can't be emulated. Nothing happens to a task once it has failed or finished.
- **The quiet period.** A task only returns to a small core after the full period, counted from when it last used a feature that its core had and the small cores lack. That's measured by the lengths of its events, which are only tested. A move's reason is `quiet` exactly when it's such a return, and a fault never moves a task to a small core.
- **Frames are numbered** from 0, with none skipped or repeated, and a frame's event has no length.
- **Pausing.** During `run_until` or `watch_until`, no event or instruction begins at the given time or later.
- **No task is lost.** If `run` or `watch` returns a report, it has every task that was spawned, and each has finished or failed.
- **An ended task** keeps none of its script's steps or phases. That their memory is given back is only tested (test/memory.stet).
- **The report** agrees with each task's events about which core it's on, how many instructions have taken effect, whether it has ended and any failure. So do its frames, late frames, missed beats and longest frame. Its length is the kernel's time while any task is going, and otherwise the time of the last `finished` or `failed` event, or 0 if there's none.

These are proved of the machine:
- It's accepted exactly when it has 1 to 64 cores and no feature has two emulators.
- Masks find exactly the cores that have the features, and exactly the small cores.
- The cheapest cores are exactly the allowed ones that can serve an instruction with the least emulation time, by the emulators that you gave.

These are proved of one decision at a time, from the loads, times and beats that the kernel has recorded. **It's only tested that those records are right, and that the kernel makes each decision when it should.** A *review* is the decision about where a task goes when its slice ends or it wakes.
- **Starting.** A task starts on the least loaded small core that it's allowed. If it's allowed none, it starts on the least loaded of its cores.
- **Faults.** A fault only moves a task to one of the cheapest cores, and never from one, so the same fault won't move it again. Of those, it takes one that has the task's remembered features as far back as any does, apart from those that no allowed core has.
- **History.** The cost of past emulation is halved once for each full half-life.
- **Quiet time.** An instruction sets a task's quiet time to 0 if it uses a feature that its core has and the small cores lack. Any other instruction, or a sleep, adds its time. Where many steps are run at once, it's only proved never to be too long.
- **Returning.** At a review, a task on a capable core returns exactly when it's allowed a small one and its quiet time has reached the period. It takes the least loaded.
- **Forgetting.** At a review, a task forgets exactly the features that it hasn't needed for the quiet period.
- **Balancing** only moves a task to a core with fewer rivals, apart from waking on an empty core, which is next. Neither takes away a feature that the task remembers.
- **Waking on an empty core.** A task only looks for one on waking, once returning and balancing have left it where it was. It then moves exactly if the setting is on, its priority is above 0, its core has another task and an allowed empty core of the same kind has each feature that it remembers and that its own core has. It takes the lowest of those.
- **One move.** A review moves a task at most once, and never counts it as both moved and kept.
- **Turns.** A queue gives the next turn to its front task if that has been passed over `max_passes` times since it got there. Otherwise the turn goes to the most urgent task, and among equals to the one nearest the front.
- **No task is starved in a queue.** At most `max_passes` + 1 turns go to others for each task ahead of it, and `max_passes` more once it's at the front, whichever tasks join later.
- **Beats.** When a frame ends, its event has its beat, and counts exactly the beats that it missed. The next beat is a whole number of periods later, and is the first that isn't before the frame's end. Unless that's at once, the task's next step is a sleep until then.

These are only tested too:
- **Handing events to your closure.** The proofs follow each event as far as the one function that calls the observer. They don't show that it's given your closure, or that nothing else calls it.
- **Time.** That covers the clock, the order of turns, how long each event is, and that a task's events don't overlap. It also covers sleeps coming where the script has them, a quiet task returning as soon as it should, and a pause leaving nothing earlier undone and changing nothing later.
- **When a loop last needed each feature,** if many of its steps are run at once. That's compared with running them one by one.
- **Where frames fall.** That's a frame ending just where the script has one, with its phase's period, and each phase's first beat.
- **Progress.** No proof says that a run ends, or that each turn does, so that a queue's next one comes. Nor does one say that `run` only fails with OutOfTime when a task is still going at 2^56.
- **The rest of the policy.** That's the weighing of emulation against a move, that a task is balanced whenever it should be, which core balancing chooses, and which a fault chooses among those that suit equally well. It's also that a task settles in its loop (rule 10 in NOTES.md), that a queue is given each task's priority and the policy's `max_passes`, and that no review comes between a fault's move and its instruction.
- **The rest of the report,** such as when each task finished, its counts of faults, emulations and moves, its waits, its crowding and its text.

The owner's worked cases are in tests/cases.tests, tests/frames.tests, tests/priorities.tests, tests/waking.tests, tests/preferring.tests, tests/pauses.tests and tests/mixes.tests. Random worlds of up to 64 cores, with and without periods, priorities and waking on empty cores, and with tasks joining at any time, are checked against the rules in NOTES.md (tests/rules.tests). They're compared event by event with a plain tick-by-tick kernel, as are worlds of stray instructions and of long mixes, at the end and at pauses (tests/model.tests), and with themselves at far longer times (tests/scale.tests). Where the loads stay the same, they're also compared with a kernel that looks up the price of a move at every fault.

Indexes and overflow are checked at run time, and tested at the largest costs and the end of time (tests/limits.tests). So are a few things that the kernel takes for granted, such as that a fault it's handling is at an instruction which the core can't run. A failed check panics, and the proofs don't rule that out.

## Speed
A run's time grows with its slices, moves, sleeps, frames and script steps. It doesn't grow with missed beats, or with its instructions, since a stretch of them is run or emulated in one step. A phase's steps count again in each round, unless it has no sleep or period and its core can run all of it. Then the mix can have any length, even one that outlasts a slice. On one core of a server, bench/main.stet ran 32 tasks on 8 cores, with 22 billion instructions and 270 million faults, in about a second. With 100,000 tasks on 64 cores, about as much work took 4 to 5 seconds and 82 MB. Both take about as long with periods and priorities. A task that needs different features at different times takes up to 512 bytes more.

600 million instructions in a mix of 6,000 or 60,000 steps take about 20 ms (test/speed.stet). A slice of a long mix takes a search for each of its features that the small cores lack, which grows with the logarithm of the steps. With all 64, far apart, a slice took 5 microseconds in a mix of 60,000 steps, and 16 in one of a million. A task keeps about 20 bytes for each step of its script, and 32 more in a repeated mix of over 16 steps that has no sleep or period. It gives those up when it finishes or fails, so 300 scripts of 100,000 steps, run one after another, take under 10 MB in all.

Choosing a turn takes the same few steps however long the queue is. A turn took about 55 ns with 10 or 1,000 tasks on a core, and 100 to 240 ns with a million, which no longer fit in the processor's cache.

With `wake_on_empty_core`, an urgent task that wakes beside another looks at each core that would do. With 64 cores and none of them empty, that adds about 110 ns to a waking.

For an instruction that no allowed core runs whole, each step looks at every kind of core to find the cheapest. At worst, with 64 unlike cores and an instruction that needs all 64 features, that takes about 5 microseconds.

If no core has all that a task remembers, a fault works back through those features to find its preferred cores. At worst, with 64 features that were each needed at a different time, that takes about 3 microseconds.
