# Notes

## Rules that must always hold
These hold for every task, however urgent or late.

1. Every instruction takes effect exactly once and in order, whether it runs, is emulated or is retried on another core.
2. A task is never on a core outside its allowed ones.
3. A task fails exactly when no allowed core can serve its instruction, even with emulation's help. The failure says which instruction and which features, and the other tasks go on.
4. A task returns to a small core only after a full quiet period in which it used nothing that its core has and the small cores lack. Then it does return, when its slice or its sleep ends.
5. No instruction runs on a core that lacks a feature it needs, unless that feature is emulated.
6. No task is starved, whatever the priorities, or passed from core to core without getting on.
7. The report tells what really happened.
8. One instruction moves a task at most once, and never to a small core.
9. Every frame begins on a beat, however late earlier ones were. Once it ends it's reported once, with exactly the beats it missed.
10. If a task loops over features that one of its allowed cores has together, and forgets none of them, faults move it at most once more in that loop after its first round.
11. Pausing with `run_until` or `watch_until` never changes the final report, so long as the same tasks are spawned at the same ticks.

## Other rules

### Faults
- An instruction's *cheapest* cores are the allowed ones that can serve it with the least emulation time, so they're those with all of its features if there are any. A fault on one of the cheapest is emulated, and adds nothing to the task's *history* of recent emulation. Elsewhere it adds what a move to them would save, which leaves out the fault's own time if it would fault there too.
- Emulating an instruction takes the fault's time and the time of each missing feature's emulator.
- A move for a fault goes to the least loaded of the cheapest cores, and retries the instruction there. It prefers those with every feature that the task remembers from earlier instructions, leaving out any that none of its allowed cores has. If there are none, the feature needed longest ago is left out too, and so on until there are. Features last needed by the same instruction are left out together, and the move's price goes by the same cores.
- A move's price is looked up at a turn's first fault, and again whenever the history passes it or a fault would move the task to different cores.
- The history fades while a task runs without faulting, or sleeps. Only a move for a fault clears it.
- Every move costs `move_ticks` on the new core, before the task's slice begins.

### Returning and balancing
- Quiet time, and the time since a feature was needed, count the time that a task spends asleep, or on instructions that run or are emulated, with their faults. Waiting for a core doesn't count, and nor does a move or the fault that caused it.
- Only an instruction starts the quiet period again, and only if it needs a feature that the small cores lack and that the core where it takes effect has.
- A task remembers a feature from the end of the last instruction that needed it, whether that ran or was emulated. It only forgets when a slice or a sleep ends, and then it forgets each feature that it hasn't needed for `quiet_ticks`.
- After forgetting, it makes the first of these moves that it can: a return to the least loaded small core, balancing to its least loaded peer, or waking on its lowest empty peer.
- A task's *peers* are the allowed cores of the same kind as its own, small or capable, that have each feature that it remembers and that its own core has. Emulators play no part.
- Waking on an empty core follows any sleep. Its event and the report call it balancing, and a task that's balanced isn't also counted as kept.

### Loads and turns
- A task is on a core while it's running or queued there, and not while it's asleep. That goes for rivals, empty cores and crowding. One whose turn ends at the very tick of a waking is still there, and so is one that has just woken or moved there.
- The least loaded of some cores is the one with the fewest rivals, then the fewest tasks in all, then the lowest.
- A task joins the back of a queue, and among equally urgent tasks the one nearest the front goes first. Only passes since a task reached the front count toward `max_passes`. With 0, turns are plain round robin.
- An instruction that has begun isn't cut off by the end of a slice, or by a pause.
- At the same tick, sleepers wake first, lowest task first, and then cores act, lowest first. A core that ends a turn chooses its next task before another core acts.
- A task needs a turn on a core to begin a sleep, to end a frame or to finish. But if its frame or its script ends with an instruction, it ends with that instruction, even when the slice is over.

### Scripts and frames
- A step of no instructions, a sleep of no time and a phase of no rounds do nothing. A phase whose steps all do nothing has no frames, and no effect on the next phase's beat.
- A phase's first beat is when the task's previous instruction, sleep or frame ended, or else when it was spawned, and the others come a period apart. Its first frame begins then, even if the task is queued.
- A frame misses each beat strictly between its beginning and its end.
- The sleep until the next beat has a `slept` event, and follows even the phase's last frame. A frame that ends exactly on a beat has no sleep, and the turn goes on with what's left of its slice.
- A frame's event has no length and comes before that sleep. Frames are numbered through the whole script, and one in which the task fails never ends.

### Spawning, pausing and reports
- Allowed cores that the machine doesn't have are ignored.
- A task that's spawned at a pause is placed before anything else happens at that tick. So a task that ends at the very tick of a pause is still on its core, but after `run` or `watch` returns it has left.
- At a pause, an instruction whose fault is still being caught may or may not have been reported as emulated yet.
- Whenever every task has finished or failed, a report's length and crowding stop at the tick when the last one ended, or at 0 if there are no tasks. Otherwise it covers the time up to now. The clock isn't turned back, so a task that's spawned later starts at the pause's time, and the idle gap then counts.
- A wait lasts from joining a queue until the turn begins, so a move's cost isn't in it. Frames and waits count once they've ended, and one that would end at the very tick of a pause hasn't yet.
- A report's text has a table of frames and waits if any task has a priority above 0, or a period on any phase of its script, even a phase that hasn't begun or has no frames.
