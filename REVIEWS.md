# Reviews

## 2027-01-09, at 38d5807
One bug, which is about speed. I found no wrong answer and no panic.

### What I tried
All of it went through a separate program that imports the package.
- 40,000 random worlds, against a model that I wrote for this review. They had up to 64 cores and 64 features, costs from 0 to about 2^37, frames, priorities, waking on empty cores, pauses and late spawns. Every event and every number in the report agreed, over 228,000 moves.
- README's two examples, the demo and the benchmark. Also a kernel with no tasks, an empty script, odd task names, running twice, spawning after a run and a pause at an earlier time.
- Large inputs: 200,000 tasks that join one by one, a script of a million phases, and steps of 10^12 instructions. Each took under 2 seconds.
- The gaps that README.md, NOTES.md and the claims name. Those that could hurt are listed below.

The cases use the default policy. Unless they say otherwise, an instruction is plain and takes 1 tick, and tasks have priority 0, may use every core and are spawned at tick 0 in the order given. V is feature 0, and cores are listed from 0 by their features.

### Bug: a phase with a long mix takes minutes, even if its core runs all of it
- **Input.** Eight cores, each with V. 32 tasks, each with one phase of 100,000 rounds and no period. Its mix has 6,000 steps that take turns, `:run(plain, 1)` and `:run(V, 1)`, as a recorded loop might. Call `run()`.
- **Right answer.** A second or so. README's "Speed" says that a run's time doesn't grow with its instructions, and that a phase's steps don't count again in each round if it has no sleep or period and its core can run all of it. This run has 1.9 million slices and 192,000 script steps, and no faults or moves.
- **What it did.** It took 133 seconds, about 7 ns for each instruction. With the mix written as `[:run(plain, 3_000), :run(V, 3_000)]` it took 0.13 seconds, and ended at the same tick.
- **A quick version.** One such core, and one task of 600 million instructions. A mix of 2 steps takes under 0.01 s, 100 take 0.04 s, 1,000 take 0.4 s and 6,000 take 3.9 s.

### For the owner to decide
Each of these follows the written rules, so none is counted as a bug. README's limits have only the first part of 1.

1. **`wake_on_empty_core` can make frames late that were on time.**
   - It takes a core that has to emulate, however long that takes. README's case has 99 of 100 frames late, and none with the setting off.
   - It needs no emulation to do harm, since it pays for a move however short the wait. Cores: none, none. A task at priority 3 runs 100 frames of 4,000, with period 8,000. A task allowed only core 0 sleeps 3,900, and one allowed only core 1 sleeps 23,900. Each then runs 70 frames of 200, with period 24,000. With the setting on, the first task moves 50 times and is late with 50 frames. With it off, it's never late.
   - It can take the core of a more urgent sleeper. Cores: none, none. A task at priority 1 runs 1,000, sleeps 2,000 and runs 20,000. A download allowed only core 0 runs 100,000. A task at priority 3, allowed only core 1, runs 10 frames of 1,000 with period 4,000. It misses 3 beats with the setting on, and none with it off.
2. **A more urgent rival counts as one task, though it takes 9 turns in 10.**
   - Cores: none, V, and V's emulator takes 50. A task runs 10,000 rounds of 1 V and 400 plain. A task at priority 3, allowed only core 1, runs 100 million V. The first moves there for a fault, and finishes at 39,850,915. Allowed only core 0, it finishes at 6,500,000.
   - Cores: none, none. A task runs 1 million. Two tasks allowed only core 0 run 10 million each, and one at priority 3, allowed only core 1, runs 20 million. The first is balanced to core 1, and finishes at 9,905,000. Allowed only core 0, it finishes at 2,980,000.
3. **A quiet task returns however crowded the small cores are.** Cores: none, V. A task runs 1 V and then 1 million plain. Twenty tasks allowed only core 0 run 10 million each. The first returns, leaves core 1 idle and finishes at 20,005,201. With a quiet period too long to end, it finishes at 1,005,201.
4. **No move looks at a core's speed.** Cores: none, and V at 4 ticks an instruction. V's emulator takes 50. A task of 10,000 rounds of 1 V and 400 plain moves, and finishes at 16,026,120. Allowed only core 0, it finishes at 6,500,000. Balancing does the same: it took a task from a shared core to one 8 times slower, and the task took 4 times as long.
5. **NOTES.md's open question has a cost.** Cores: none, V, and V's emulator takes 50. The setting is on. A task at priority 3 runs 1,000 V, and then 100 frames of 2 V and 1,000 plain, with period 8,000. A download allowed only core 1 runs 5 million. The task stays beside it and is late with 37 frames, while core 0 is idle. The ticket's words would move it there, but SPEC.md's quiet period forbids that.
6. **A frame that ends with a sleep has to queue again just to end.** One core. A task at priority 3 runs 10 frames of 1,000 instructions and a sleep of 500, with period 8,000, beside a download of 1 million. All 10 are late. With 1,500 instructions and no sleep, 4 are.
