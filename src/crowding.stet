// Measures how many tasks were on a core, or on a group of cores, over time.

pub data Crowding {
  // The most tasks that were there together for at least a tick.
  peak_tasks: Size = 0,

  // The number of tasks there, added up over every tick. Dividing it by the time gives their mean.
  task_ticks: i128 = 0,

  // The time with at least one task, and with at least two.
  busy_ticks: Int = 0,
  shared_ticks: Int = 0,
}

pub type Gauge { total: Crowding = Crowding {}, tasks: Size = 0, since: Int = 0 }

pub fn Gauge.new() -> Gauge { Gauge {} }

// Records that the number of tasks changes now.
pub fn Gauge.add(edit self, change: Int, now: Int) {
  @total = @read(now)
  @since = now
  @tasks += change
}

pub fn Gauge.read(self, now: Int) -> Crowding {
  require now >= @since

  elapsed = now - @since
  Crowding {
    peak_tasks: max(@total.peak_tasks, if elapsed > 0 { @tasks } else { 0 }),
    task_ticks: @total.task_ticks + i128(@tasks) * i128(elapsed),
    busy_ticks: @total.busy_ticks + if @tasks >= 1 { elapsed } else { 0 },
    shared_ticks: @total.shared_ticks + if @tasks >= 2 { elapsed } else { 0 },
  }
}
