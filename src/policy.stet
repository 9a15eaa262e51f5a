// What the kernel's own work costs, and the settings that steer it.

import ./time { PositiveTicks, Ticks }

pub const priority_count = 4

// The higher it is, the more urgent the task.
pub type Priority = Int where 0 <= it < priority_count

pub data Policy {
  // The time to catch a fault and decide what to do about it.
  fault_ticks: Ticks = 200,

  // The time that a task which has moved spends warming up on its new core.
  move_ticks: Ticks = 5_000,

  // How long a task runs before the next in its core's queue has a turn.
  slice_ticks: PositiveTicks = 10_000,

  // The cost of past faults is halved each time that a task has run or slept this long, not
  // counting the time in faults.
  half_life_ticks: PositiveTicks = 20_000,

  // How long a task has to run or sleep without using its core's extra features before it's sent
  // back. It also forgets each feature that it hasn't needed for this long.
  quiet_ticks: Ticks = 50_000,

  // How many times the task at the front of a queue can be passed over for more urgent ones. With
  // 0, turns are plain round robin.
  max_passes: Size = 8,

  // Whether a task with a priority above 0 moves to an empty core when it wakes on one that has
  // another task.
  wake_on_empty_core: Bool = false,
}

// Returns how much a task has to have spent on emulation before it's worth moving: the move itself,
// and a slice for each extra rival that it would then wait behind.
pub fn Policy.price_of_move(self, rivals_here: Size, rivals_there: Size) -> i128 {
  i128(@move_ticks) + i128(@slice_ticks) * i128(max(rivals_there - rivals_here, 0))
}
