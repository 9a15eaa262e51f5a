# Notes

## Rules that must always hold
1. Every instruction takes effect exactly once and in order, whether it runs, is emulated or is retried on another core.
2. A task is never on a core outside its allowed ones.
3. A task fails exactly when no allowed core can serve its instruction, even with emulation's help. The failure says which instruction and which features, and the other tasks go on.
4. A task returns to a small core only after a full quiet period in which it used nothing that its core has and the small cores lack. Then it does return, when its slice or its sleep ends.
5. No instruction runs on a core that lacks a feature it needs, unless that feature is emulated.
6. No task is starved, whatever the priorities, or passed from core to core without getting on.
7. The report tells what really happened.
8. One instruction moves a task at most once, and never to a small core.
9. Every frame begins on a beat, however late earlier ones were. Once it ends it's reported once, with exactly the beats it missed.
10. If a task loops over features that one of its allowed cores has together, and forgets none of them, faults move it at most once more in that loop after its first round.
11. Pausing with `run_until` or `watch_until` never changes the final report, so long as the same tasks are spawned at the same ticks.

These hold for every task, however urgent or late.

## Other rules
- The small cores are the ones with only the features that every core has, so a machine may have none.
- Quiet time is the time that a task spends asleep, or on instructions that run or are emulated. Waiting for a core doesn't count, and nor does a move or the fault that caused it. The same goes for the time since a feature was needed.
- An instruction starts the quiet period again only if it needs a feature that the small cores lack and that the core where it takes effect has. Any other instruction's time counts as quiet, with its fault and emulation.
- When a slice or a sleep ends, a task forgets each feature that it hasn't needed for `quiet_ticks`, counting from the end of the last instruction that needed it, whether that ran or was emulated. That comes before the balancing at the same moment. Nothing else makes it forget, not even a return, and needing the feature again brings it back.
- If no allowed core has all of an instruction's features, its *cheapest* cores are the allowed ones that can serve it with the least emulation time. A core's ticks per instruction play no part.
  - On one of the cheapest, it's emulated and adds nothing to the history.
  - On another core that can serve it, a move to the cheapest is weighed as for any other fault. Only the emulation that the move would save counts toward the history, and not the fault's own time.
  - On a core that can't serve it, the task moves to one of the cheapest at once.
- A task has one history for all of its features.
- Emulating an instruction takes the fault's time and the time of each missing feature's emulator.
- A move's price is looked up at a turn's first fault, and again whenever the history passes it or a fault would move the task to different cores. So a core that empties may not be noticed until the next turn.
- A move for a fault clears the history. It prefers a core that has every feature that the task remembers from earlier instructions, leaving out those that none of its allowed cores has. If none of the cores that it's choosing among has them all, the feature needed longest ago is left out too, and so on until some do. Features last needed by the same instruction are left out together. Leaving one out doesn't forget it, and the move's price goes by the same cores.
- The history fades while a task runs without faulting, or sleeps.
- Every move costs `move_ticks` on the new core, before the task's slice begins.
- A quiet task returns however crowded the small cores are, and a task never leaves them just because a capable core is idle.
- An instruction that has begun isn't cut off by the end of a slice, or by `run_until`.
- At a pause, an instruction whose fault is still being caught may or may not have been reported as emulated yet. Either way it's reported once.
- A task that's spawned at a pause is placed before anything else happens at that tick. So a task that ends at the very tick of a pause is still on its core, but after `run` or `watch` returns it has left.
- At the same tick, sleepers wake first, lowest task first, and then cores act, lowest first. A core that ends a turn chooses its next task before another core acts.
- Allowed cores that the machine doesn't have are ignored. If that leaves none, the task isn't spawned.
- A task needs a turn on a core to begin a sleep, to end a frame or to finish. So if its frame or its script ends with a sleep, it wakes, may be moved, and waits in a queue first. If it ends with an instruction, it ends with that instruction, even when the slice is over.
- A step of no instructions, a sleep of no time and a phase of no rounds do nothing.
- Crowding counts the tasks that are running or queued on a core, whatever their priorities, and not those asleep.

### Frames
- Each round of a phase with a period is a frame. A phase whose steps all do nothing has no frames, and no effect on the next phase's beat.
- A phase's first beat is when the task's previous instruction, sleep or frame ended, or else when it was spawned. Its first frame begins then, even if the task is queued.
- A frame misses each beat strictly between its beginning and its end, and is late if it misses any. Its work is never dropped.
- After each frame, even the phase's last, the task sleeps until the next beat. That's an ordinary sleep, with a `slept` event. A frame that ends exactly on a beat has no sleep, and the turn goes on with what's left of its slice.
- A frame's event has no length and comes before that sleep. Frames are numbered from 0 through the whole script. A frame in which the task fails never ends, and isn't reported.

### Priorities
- A task joins the back of a queue, and no turn is cut short. The next turn goes to the most urgent waiting task, and among equals to the one nearest the front.
- Once the task at the front has been passed over `max_passes` times, it goes next. Only passes since it reached the front count. With 0, turns are plain round robin, but priorities still decide who is a rival.
- A task's rivals on a core are the other tasks running or queued there with its priority or higher. The least loaded of some cores is the one with the fewest rivals, then the fewest tasks in all, then the lowest.
- A move's price counts only rivals, and balancing moves a task only to a core with fewer rivals, apart from the move below.

### Waking on an empty core
These apply only with `wake_on_empty_core`, which is off by default, and only to a task with a priority above 0.
- When it wakes from any sleep, forgetting, returning and balancing come first. If they leave it on its core, and another task of any priority is running or queued there, it moves to an empty core that it's allowed. So one waking moves it at most once. The end of a slice and a spawn never move it this way.
- A core is empty if no task is running or queued there. Sleepers don't count. A task whose turn ends at that very tick still does, and so does one that has just woken there, or moved there.
- An empty core will do only if it has each feature that the task remembers and that its own core has. Emulators play no part. The task takes the lowest that will do, or else stays.
- A task on a small core only takes a small one, and a task on a capable core only takes a capable one.
- The move has the usual cost, and leaves the history and the quiet time as they were. Its event and the report call it balancing, and the task isn't also counted as kept.

### The report
- Whenever every task has finished or failed, its length and crowding stop at the tick when the last one ended, or at 0 if there are no tasks. Otherwise it covers the time up to now. The clock isn't turned back, so a task that's spawned later starts at the pause's time, and the idle gap then counts.
- A wait lasts from joining a queue until the turn begins, so a move's cost isn't in it. Frames and waits count once they've ended. One that would end at the very tick of a pause hasn't ended yet.
- The text has its table of frames and waits if any task has a priority above 0, or a period on any phase of its script, even a phase that hasn't begun or has no frames.
