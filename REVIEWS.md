# Reviews

## 2027-01-09, at 38d5807
One bug, which is about speed. I found no wrong answer and no panic.

### What I tried
All of it went through a separate program that imports the package.
- 40,000 random worlds, against a model that I wrote for this review. They had up to 64 cores and 64 features, costs from 0 to about 2^37, frames, priorities, waking on empty cores, pauses and late spawns. Every event and every number in the report agreed, over 228,000 moves.
- README's two examples, the demo and the benchmark. Also a kernel with no tasks, an empty script, odd task names, running twice, spawning after a run and a pause at an earlier time.
- Large inputs: 200,000 tasks that join one by one, a script of a million phases, and steps of 10^12 instructions. Each took under 2 seconds.
- The gaps that README.md, NOTES.md and the claims name. Those that could hurt are listed below.

The cases use the default policy. Unless they say otherwise, an instruction is plain and takes 1 tick, and tasks have priority 0, may use every core and are spawned at tick 0 in the order given. V is feature 0, and cores are listed from 0 by their features.

### Bug: a phase with a long mix takes minutes, even if its core runs all of it
- **Input.** Eight cores, each with V. 32 tasks, each with one phase of 100,000 rounds and no period. Its mix has 6,000 steps that take turns, `:run(plain, 1)` and `:run(V, 1)`, as a recorded loop might. Call `run()`.
- **Right answer.** A second or so. README's "Speed" says that a run's time doesn't grow with its instructions, and that a phase's steps don't count again in each round if it has no sleep or period and its core can run all of it. This run has 1.9 million slices and 192,000 script steps, and no faults or moves.
- **What it did.** It took 133 seconds, about 7 ns for each instruction. With the mix written as `[:run(plain, 3_000), :run(V, 3_000)]` it took 0.13 seconds, and ended at the same tick.
- **A quick version.** One such core, and one task of 600 million instructions. A mix of 2 steps takes under 0.01 s, 100 take 0.04 s, 1,000 take 0.4 s and 6,000 take 3.9 s.

### For the owner to decide
Each of these follows the written rules, so none is counted as a bug. README's limits have only the first part of 1.

1. **`wake_on_empty_core` can make frames late that were on time.**
   - It takes a core that has to emulate, however long that takes. README's case has 99 of 100 frames late, and none with the setting off.
   - It needs no emulation to do harm, since it pays for a move however short the wait. Cores: none, none. A task at priority 3 runs 100 frames of 4,000, with period 8,000. A task allowed only core 0 sleeps 3,900, and one allowed only core 1 sleeps 23,900. Each then runs 70 frames of 200, with period 24,000. With the setting on, the first task moves 50 times and is late with 50 frames. With it off, it's never late.
   - It can take the core of a more urgent sleeper. Cores: none, none. A task at priority 1 runs 1,000, sleeps 2,000 and runs 20,000. A download allowed only core 0 runs 100,000. A task at priority 3, allowed only core 1, runs 10 frames of 1,000 with period 4,000. It misses 3 beats with the setting on, and none with it off.
2. **A more urgent rival counts as one task, though it takes 9 turns in 10.**
   - Cores: none, V, and V's emulator takes 50. A task runs 10,000 rounds of 1 V and 400 plain. A task at priority 3, allowed only core 1, runs 100 million V. The first moves there for a fault, and finishes at 39,850,915. Allowed only core 0, it finishes at 6,500,000.
   - Cores: none, none. A task runs 1 million. Two tasks allowed only core 0 run 10 million each, and one at priority 3, allowed only core 1, runs 20 million. The first is balanced to core 1, and finishes at 9,905,000. Allowed only core 0, it finishes at 2,980,000.
3. **A quiet task returns however crowded the small cores are.** Cores: none, V. A task runs 1 V and then 1 million plain. Twenty tasks allowed only core 0 run 10 million each. The first returns, leaves core 1 idle and finishes at 20,005,201. With a quiet period too long to end, it finishes at 1,005,201.
4. **No move looks at a core's speed.** Cores: none, and V at 4 ticks an instruction. V's emulator takes 50. A task of 10,000 rounds of 1 V and 400 plain moves, and finishes at 16,026,120. Allowed only core 0, it finishes at 6,500,000. Balancing does the same: it took a task from a shared core to one 8 times slower, and the task took 4 times as long.
5. **NOTES.md's open question has a cost.** Cores: none, V, and V's emulator takes 50. The setting is on. A task at priority 3 runs 1,000 V, and then 100 frames of 2 V and 1,000 plain, with period 8,000. A download allowed only core 1 runs 5 million. The task stays beside it and is late with 37 frames, while core 0 is idle. The ticket's words would move it there, but SPEC.md's quiet period forbids that.
6. **A frame that ends with a sleep has to queue again just to end.** One core. A task at priority 3 runs 10 frames of 1,000 instructions and a sleep of 500, with period 8,000, beside a download of 1 million. All 10 are late. With 1,500 instructions and no sleep, 4 are.

## 2027-01-09, at ff48509
No new bug. The code hasn't changed since the review above, so its bug and its six gaps still stand.

### What I tried
All of it went through a separate program that imports the package. I wrote no model, since the review above did.
- 20,000 random worlds, each run in seven more ways that should change nothing: steps split, rounds unrolled, phases split around empty ones, features renumbered, features added to every core and instruction, the kernel copied at each pause, and a start near 2^56. Every instruction kept its core and its time, and the reports' counts and crowding agreed.
- 100,000 random worlds that mix costs from 0 to 2^48 with steps of up to 2^56 instructions, and spawns at any time. 73% ran out of time. None panicked, skipped or repeated an instruction, or had two overlap on a core.
- Observers that print or run another kernel, which work, and ones that fail or use their own kernel, which don't compile. Also `stet add`, and a release of the importing program.
- A million tasks and their report's text (4 seconds), ten million pauses with 100,000 sleepers (0.2 seconds), and kernels that are used for a long time.
- The earlier tickets' rules, read against the code, and cases where two of them meet.

### For the owner to decide
Each of these follows the written rules, and none is in README's limits. The cases are written as above. M and X are features 1 and 2, and there's no emulator unless one is named.

1. **One instruction can leave a task bouncing between two cores for the rest of its phase.** Cores: none, V, M, V and M, X. A task runs 1 X, and then 10,000 rounds of 100 V and 100 M. It moves 20,001 times and finishes at 106,005,201, while core 3, which has both, is never used. Without the X it moves twice, and finishes at 2,010,400.
   - No core has all that it remembers, so it has no preference. And it never forgets X, though it goes 40 quiet periods without it, since a fault moves it before any slice ends. With a sleep of 50,000 after the X, it finishes at 2,070,601.
   - Emulators of 50 for all three make it worse, at 205,600,001.
   - A core that it isn't allowed can cause it too. With an emulator of 50 for X, and allowed only cores 0 to 3, it finishes at 106,000,250. Take core 4 out of the machine, and it finishes at 2,010,650.
2. **Ordinary balancing makes frames late too,** with no priorities and `wake_on_empty_core` off. Cores: none, none. A task runs 100 frames of 4,000, with period 8,000. A task allowed only core 0 sleeps 3,900, and one allowed only core 1 sleeps 23,900. Each then runs 70 frames of 200, with period 24,000. The first moves 50 times, paying 5,000 to avoid a wait of at most 200, and is late with 50 frames. Allowed only core 0, it's never late.
3. **A pause after the last task has ended waters down the crowding.** Cores: none, V. Four tasks run 20,000 V each, and the last finishes at 100,200. `run()` says that the capable core was 100% busy, and averaged 3.38 tasks. After `run_until(1_000_000)`, it says 10% and 0.34. The comment on `run_until` says that pausing never changes how a run turns out.
4. **Running jobs one after another takes quadratic time.** `run()` is the only call that stops when the tasks have ended, and it reports on every task ever spawned. Cores: none, V, none, V, and V's emulator takes 50. Spawn a task of 3 V and call `run()`, over and over. 10,000 took 2 seconds, 40,000 took 60, and I stopped 100,000 after 500. With `run_until` in its place, which needs a known end, 100,000 took 0.1 seconds.
5. **Each task keeps its own copy of its script, even after it has ended.** 1,000 tasks from one script of 100,000 steps, each spawned after the last had finished, took 2.6 GB.
6. **A long slice makes a stale price costly.** NOTES.md says that a core which empties may not be noticed until the next turn. Cores: none, V, V's emulator takes 50, and the slice is 10 million. A task runs 100,000 V, and one allowed only core 1 runs 1,000 V. The first emulates for its whole slice, beside a core that's idle from tick 1,000, and finishes at 10,065,200. With the default slice it finishes at 115,160.
7. **A frame that never ends is never late.** One core. A task's first frame is 1 million plain and then 1 V, with period 8,000. It runs through 125 beats and then fails. Its timing shows no late frame and no missed beat, both at a pause at 900,000 and at the end.
8. **The history doesn't always fade as README suggests.** Both cases cost little. Cores: none, V, and the emulators for V and X take 50.
   - Half-lives are counted from the spawn, so a cost can be halved a tick after it was paid. A task runs 19,999 plain, 20 V, 1 plain and 10 V, and never moves. With 20,000 plain first, it moves at its 21st V.
   - Time spent emulating counts as quiet, but fades nothing. A task of 1,000 rounds of 1,000 X and 1 V moves to core 1 and back 47 times, though its V faults are 12 half-lives apart. With 250,000 plain in place of the X, it never moves.
