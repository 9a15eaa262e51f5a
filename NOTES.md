# Notes

## Open questions about the spec
- **Which time counts toward the quiet period?** Here it's the time that a task spends running or asleep. Waiting for a core doesn't count, or a crowded core would send back tasks that never had the chance to use it.
- **Which cores are small?** Here they're the ones with only the features that every core has. All others are capable, so no fault can force a task onto a small core before its quiet period is over.

## Rules that must always hold
1. Every instruction takes effect exactly once and in order, whether it runs, is emulated or is retried on another core.
2. A task is never on a core outside its allowed ones.
3. A task fails exactly when no allowed core can serve its instruction, even with emulation's help. The failure says which instruction and which features, and the other tasks go on.
4. A task returns to a small core only after the full quiet period, and then it does return.
5. No instruction runs on a core that lacks a feature it needs, unless that feature is emulated.
6. No task is starved, or passed from core to core without getting on.
7. The report tells what really happened.
