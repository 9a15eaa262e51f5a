// How many tasks are running or queued on a core, and searches of the cores by that.

import ./machine { CoreId, CoreSet }
import ./policy { Priority, priority_count }

// The count for each priority takes in the higher ones, so reading it is one lookup.
pub type Load { counts: [Size; priority_count] = [0; priority_count] }

pub fn Load.new() -> Load { Load {} }

pub inline fn Load.tasks(self) -> Size { @counts[0] }

// Returns the number of tasks with this priority or higher. For a task with this priority, those
// are its rivals, and the task itself if it's on this core.
pub inline fn Load.at_least(self, priority: Priority) -> Size { @counts[priority] }

// Orders cores for a task with this priority: by its rivals, and then by all of their tasks.
inline fn Load.rank(self, priority: Priority) -> (Size, Size) { (@at_least(priority), @tasks()) }

// Records that the number of tasks with this priority changes.
pub inline fn Load.add(edit self, priority: Priority, change: Int) {
  claim every level in 0..priority_count {
    @at_least(level) == (old self).at_least(level) + if priority >= level { change } else { 0 }
  }

  for level in 0..=priority { @counts[level] += change }
}

pub fn lowest_empty(cores: CoreSet, loads: [Load]) -> CoreId? {
  claim if result is some(core) { cores.has(core) and loads[core].tasks() == 0 }
  claim every other in 0..(result else 64) {
    if cores.has(other) { other < loads.size and loads[other].tasks() > 0 }
  }

  var rest = cores
  while rest.pop_lowest() is some(core) {
    invariant cores.has_all(rest)
    invariant every other in 0..64 {
      if cores.has(other) and not rest.has(other) {
        other < loads.size and loads[other].tasks() > 0
      }
    }

    if loads[core].tasks() == 0 { return core }
  }

  none
}

pub fn least_loaded(cores: CoreSet, loads: [Load], priority: Priority) -> CoreId? {
  claim (result is none) == cores.is_empty()
  claim if result is some(core) { is_least_loaded(core, cores, loads, priority) }

  var rest = cores, best = try rest.pop_lowest()
  while loads[best].rank(priority) != (0, 0) and rest.pop_lowest() is some(core) {
    invariant cores.has(best) and cores.has_all(rest)
    invariant every other in 0..64 {
      if rest.has(other) { best < other }
    }

    invariant every other in 0..64 {
      if cores.has(other) and not rest.has(other) { goes_before(best, other, loads, priority) }
    }

    if loads[core].rank(priority) < loads[best].rank(priority) { best = core }
  }

  best
}

// This is `least_loaded` where there has to be a core.
pub fn best_of(targets: CoreSet, loads: [Load], priority: Priority) -> CoreId {
  proved require not targets.is_empty()
  claim is_least_loaded(result, targets, loads, priority)

  least_loaded(targets, loads, priority) else panic("there's a core")
}

pub spec fn is_least_loaded(
  core: CoreId,
  cores: CoreSet,
  loads: [Load],
  priority: Priority,
) -> Bool {
  cores.has(core) and every other in 0..64 {
    if cores.has(other) { goes_before(core, other, loads, priority) }
  }
}

// The fewest rivals come first, then the fewest tasks in all, and then the lowest core.
spec fn goes_before(core: Int, other: Int, loads: [Load], priority: Priority) -> Bool {
  if not (0 <= core < loads.size and 0 <= other < loads.size) { return true }
  extra_rivals = loads[core].at_least(priority) - loads[other].at_least(priority)
  extra_tasks = loads[core].tasks() - loads[other].tasks()
  if extra_rivals != 0 {
    extra_rivals < 0
  } else if extra_tasks != 0 {
    extra_tasks < 0
  } else {
    core <= other
  }
}
