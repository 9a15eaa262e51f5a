# Notes

## Open questions about the spec
- **Which time counts toward the quiet period?** Here it's the time that a task spends running or asleep. Waiting for a core doesn't count, or a crowded core would send back tasks that never had the chance to use it.
- **Which cores are small?** Here they're the ones with only the features that every core has. All others are capable, so no fault can force a task onto a small core before its quiet period is over. But if each core has some feature that another lacks, none is small, and no task ever drifts back. The alternative is for the caller to say which cores are small.
- **When does a task stop needing a feature?** Here it forgets all of its features together, and only once it has been quiet. So a task that uses matrices once, and vectors from then on, is only moved to cores that have both. With six tasks on such a core, it emulated beside an idle vector core for good, and took 4.4 times as long. The alternative is to forget each feature after a quiet period of its own.
- **Should each feature have its own history?** Here a task has one, so what it spent on one feature can pay for a move that only helps with another. A task whose main feature's core was crowded made 2,000 moves for two rare features, and took 23% longer than if it had stayed. The alternative is to count only the emulation that the new core would spare it.
- **Should a feature hold a task on a capable core that lacks it?** Here any feature that only some cores have starts the quiet period again, even if it's emulated, and even if the task isn't allowed those cores. So a task can be kept for good on a core that does nothing for it. The alternative is to count only the features that its core has.
- **Should a task move for a core that can run only part of an instruction?** Here it doesn't, if the instruction can be emulated where it is, however much the move would save. With one slow emulator and one fast one, that took about 25 times as long. The alternative is to weigh the part that would be saved.

## Rules that must always hold
1. Every instruction takes effect exactly once and in order, whether it runs, is emulated or is retried on another core.
2. A task is never on a core outside its allowed ones.
3. A task fails exactly when no allowed core can serve its instruction, even with emulation's help. The failure says which instruction and which features, and the other tasks go on.
4. A task returns to a small core only after the full quiet period, and then it does return, when its slice or its sleep ends.
5. No instruction runs on a core that lacks a feature it needs, unless that feature is emulated.
6. No task is starved, or passed from core to core without getting on.
7. The report tells what really happened.

## Other rules
- A feature that no core has is emulated wherever the task is, if it has an emulator. Such an instruction doesn't add to the history, and that feature doesn't hold the task on a capable core.
- Emulating an instruction takes the fault's time and the time of each missing feature's emulator.
- A move's price is looked up at a turn's first fault, and again whenever the history passes it or a fault would move the task to different cores. So a core that empties may not be noticed until the next turn.
- A move for a fault clears the history. It prefers a core that also has the other features that the task has needed since a slice or a sleep last ended with it quiet.
- The history fades while a task runs without faulting, or sleeps.
- Every move costs `move_ticks` on the new core, before the task's slice begins.
- A quiet task returns however crowded the small cores are, and a task never leaves them just because a capable core is idle.
- An instruction that has begun isn't cut off by the end of a slice, or by `run_until`.
- At a pause, an instruction whose fault is still being caught may or may not have been reported as emulated yet. Either way it's reported once.
- A task that's spawned at a pause is placed before anything else happens at that tick.
- Ties go to the lowest core. At the same tick, sleepers wake first, lowest task first, and then cores act, lowest first.
- Allowed cores that the machine doesn't have are ignored. If that leaves none, the task isn't spawned.
- A task needs a turn on a core to begin a sleep or to finish. So one whose script ends with a sleep wakes, may be moved, and waits in a queue before it finishes.
- A step of no instructions, a sleep of no time and a phase of no rounds do nothing.
- Crowding counts the tasks that are running or queued on a core, and not those asleep.
