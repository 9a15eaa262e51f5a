// How many tasks are running or queued on a core.

import ./policy { Priority, priority_count }

// The count for each priority takes in the higher ones, so reading it is one lookup.
pub type Load { counts: [Size; priority_count] = [0; priority_count] }

pub fn Load.new() -> Load { Load {} }

pub inline fn Load.tasks(self) -> Size { @counts[0] }

// Returns the number of tasks with this priority or higher. For a task with this priority, those
// are its rivals, and the task itself if it's on this core.
pub inline fn Load.at_least(self, priority: Priority) -> Size { @counts[priority] }

// Orders cores for a task with this priority: by its rivals, and then by all of their tasks.
pub inline fn Load.rank(self, priority: Priority) -> (Size, Size) {
  (@at_least(priority), @tasks())
}

// Records that the number of tasks with this priority changes.
pub inline fn Load.add(edit self, priority: Priority, change: Int) {
  claim every level in 0..priority_count {
    @at_least(level) == (old self).at_least(level) + if priority >= level { change } else { 0 }
  }

  for level in 0..=priority { @counts[level] += change }
}
