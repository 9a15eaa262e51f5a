# Notes

## Rules that must always hold
1. Every instruction takes effect exactly once and in order, whether it runs, is emulated or is retried on another core.
2. A task is never on a core outside its allowed ones.
3. A task fails exactly when no allowed core can serve its instruction, even with emulation's help. The failure says which instruction and which features, and the other tasks go on.
4. A task returns to a small core only after a full quiet period in which it used nothing that its core has and the small cores lack. Then it does return, when its slice or its sleep ends.
5. No instruction runs on a core that lacks a feature it needs, unless that feature is emulated.
6. No task is starved, or passed from core to core without getting on.
7. The report tells what really happened.
8. One instruction moves a task at most once, and never to a small core.

## Other rules
- The small cores are the ones with only the features that every core has, so a machine may have none.
- Quiet time is the time that a task spends asleep, or on instructions that run or are emulated. Waiting for a core doesn't count, and nor does a move or the fault that caused it. The same goes for the time since a feature was needed.
- An instruction starts the quiet period again only if it needs a feature that the small cores lack and that the core where it takes effect has. Any other instruction's time counts as quiet, with its fault and emulation.
- When a slice or a sleep ends, a task forgets each feature that it hasn't needed for `quiet_ticks`, counting from the end of the last instruction that needed it, whether that ran or was emulated. That comes before the balancing at the same moment. Nothing else makes it forget, not even a return, and needing the feature again brings it back.
- If no allowed core has all of an instruction's features, its *cheapest* cores are the allowed ones that can serve it with the least emulation time. A core's ticks per instruction play no part.
  - On one of the cheapest, it's emulated and adds nothing to the history.
  - On another core that can serve it, a move to the cheapest is weighed as for any other fault. Only the emulation that the move would save counts toward the history, and not the fault's own time.
  - On a core that can't serve it, the task moves to one of the cheapest at once.
- A task has one history for all of its features.
- Emulating an instruction takes the fault's time and the time of each missing feature's emulator.
- A move's price is looked up at a turn's first fault, and again whenever the history passes it or a fault would move the task to different cores. So a core that empties may not be noticed until the next turn.
- A move for a fault clears the history. It prefers a core that has every feature that the task remembers from earlier instructions, leaving out those that no core has. If none of the cores that it's choosing among has them all, it has no preference.
- The history fades while a task runs without faulting, or sleeps.
- Every move costs `move_ticks` on the new core, before the task's slice begins.
- A quiet task returns however crowded the small cores are, and a task never leaves them just because a capable core is idle.
- An instruction that has begun isn't cut off by the end of a slice, or by `run_until`.
- At a pause, an instruction whose fault is still being caught may or may not have been reported as emulated yet. Either way it's reported once.
- A task that's spawned at a pause is placed before anything else happens at that tick.
- Ties go to the lowest core. At the same tick, sleepers wake first, lowest task first, and then cores act, lowest first.
- Allowed cores that the machine doesn't have are ignored. If that leaves none, the task isn't spawned.
- A task needs a turn on a core to begin a sleep or to finish. So one whose script ends with a sleep wakes, may be moved, and waits in a queue before it finishes.
- A step of no instructions, a sleep of no time and a phase of no rounds do nothing.
- Crowding counts the tasks that are running or queued on a core, and not those asleep.
