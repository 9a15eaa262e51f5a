// What happened in a run.

import unicode { Align }
import ./crowding { Crowding }
import ./event { Unserved }
import ./machine { CoreId }
import ./policy { Priority }
import ./task { Status, Tally, Timing }

pub data TaskReport {
  name: Text,
  status: Status,
  core: CoreId,
  tally: Tally,
  priority: Priority = 0,

  // Whether any phase of its script has a period.
  has_period: Bool = false,
  timing: Timing = Timing {},
}

pub data CoreReport { is_small: Bool, crowding: Crowding }

pub data Report {
  // The time that it covers, from 0.
  ticks: Int,

  // These are indexed by TaskId and by CoreId.
  tasks: List<TaskReport>,
  cores: List<CoreReport>,

  // All of the capable cores, taken together.
  capable: Crowding,
}

// Returns the mean number of tasks on each capable core, so more than 1 means that some waited.
// It's none if there are no capable cores, or no time has passed.
pub fn Report.capable_load(self) -> F64? {
  count = @cores.count(core => not core.is_small)
  if count == 0 { return none }
  (try @per_tick(@capable.task_ticks)) / F64(count)
}

fn Report.per_tick(self, total: i128) -> F64? {
  if @ticks == 0 { none } else { F64(total) / F64(@ticks) }
}

pub Report is Shown {
  fn text(self) -> Text {
    var parts: List<Text> = [@task_table()]
    if @tasks.any(task => task.has_period or task.priority > 0) { parts.push(@timing_table()) }
    (parts + [@core_table(), @summary()]).join("\n")
  }
}

fn Report.task_table(self) -> Text {
  var rows: List<List<Text>> = [
    [
      "task", "instructions", "faults", "emulated", "moved", "kept", "returned", "balanced",
      "status",
    ],
  ]

  for task in @tasks {
    Tally { faults, emulated, fault_moves, keeps, quiet_moves, balance_moves, .. } = task.tally
    counts = [
      task.tally.instructions(),
      faults,
      emulated,
      fault_moves,
      keeps,
      quiet_moves,
      balance_moves,
    ]
    rows.push([task.name] + counts.map(count => "{count}") + ["{task.status}"])
  }

  unicode.format_table(rows, [Align.left] + List.filled(7, Align.right))
}

fn Report.timing_table(self) -> Text {
  var rows: List<List<Text>> = [
    ["task", "priority", "frames", "late", "missed beats", "longest frame", "waited"],
  ]

  for task in @tasks {
    Timing { frames, late_frames, missed_beats, longest_frame, waited } = task.timing
    counts: List<Int> = [task.priority, frames, late_frames, missed_beats, longest_frame, waited]
    rows.push([task.name] + counts.map(count => "{count}"))
  }

  unicode.format_table(rows, [Align.left] + List.filled(6, Align.right))
}

fn Report.core_table(self) -> Text {
  var rows: List<List<Text>> = [["core", "kind", "busy", "shared", "mean tasks", "peak tasks"]]
  for id, core in @cores {
    rows.push([
      "{id}",
      if core.is_small { "small" } else { "capable" },
      @percent(core.crowding.busy_ticks),
      @percent(core.crowding.shared_ticks),
      two_places(@per_tick(core.crowding.task_ticks)),
      "{core.crowding.peak_tasks}",
    ])
  }

  unicode.format_table(rows, [Align.left, Align.left] + List.filled(4, Align.right))
}

fn Report.summary(self) -> Text {
  faults = @tasks.sum(task => task.tally.faults).with_noun("fault", "faults")
  moves = @tasks.sum(task => task.tally.moves()).with_noun("move", "moves")
  totals = "{faults} and {moves} in {@ticks.with_noun("tick", "ticks")}."
  load = @capable_load() else return totals
  "{totals}\nThe capable cores averaged {load.to_fixed(2)} tasks each, "
    + "and held {@capable.peak_tasks} in all at their peak."
}

fn Report.percent(self, ticks: Int) -> Text {
  if @per_tick(ticks) is some(share) { "{(100.0 * share).to_fixed(0)}%" } else { "-" }
}

fn two_places(number: F64?) -> Text { number.map(value => value.to_fixed(2)) else "-" }
