import ./machine { Features }

const idle_small = CoreReport { is_small: true, crowding: Crowding {} }

test "a report shows each count in its own column" {
  tally = Tally {
    native: 90,
    emulated: 7,
    faults: 12,
    fault_moves: 4,
    keeps: 5,
    quiet_moves: 3,
    balance_moves: 2,
  }

  unserved = Unserved {
    instruction: 97,
    needs: Features.of([0, 1]),
    not_emulable: Features.of([1]),
  }

  crowding = Crowding { peak_tasks: 3, task_ticks: 300, busy_ticks: 180, shared_ticks: 100 }
  report = Report {
    ticks: 200,
    tasks: [
      TaskReport { name: "eyes", status: :failed(unserved), core: 1, tally },
      TaskReport { name: "audio", status: :finished(0), core: 0, tally: Tally {} },
    ],
    cores: [
      idle_small,
      CoreReport { is_small: false, crowding },
      CoreReport { ..idle_small, is_small: false },
    ],
    capable: crowding,
  }

  expect report.capable_load() == 0.75
  expect "{report}".lines() == [
    "task   instructions  faults  emulated  moved  kept  returned  balanced  status",
    "eyes             97      12         7      4     5         3         2  failed: {unserved}",
    "audio             0       0         0      0     0         0         0  finished at 0",
    "",
    "core  kind     busy  shared  mean tasks  peak tasks",
    "0     small      0%      0%        0.00           0",
    "1     capable   90%     50%        1.50           3",
    "2     capable    0%      0%        0.00           0",
    "",
    "12 faults and 9 moves in 200 ticks.",
    "The capable cores averaged 0.75 tasks each, and held 3 in all at their peak.",
  ]
}

test "there are no averages before any time has passed, or without capable cores" {
  report = Report { ticks: 0, tasks: [], cores: [idle_small], capable: Crowding {} }
  expect "{report}".contains("0     small     -       -           -           0")
  expect Report { ..report, ticks: 9 }.capable_load() is none
}

test "one task with a period or a priority adds a table of every task's timing" {
  timing = Timing { frames: 9, late_frames: 4, missed_beats: 5, longest_frame: 70, waited: 80 }
  audio = TaskReport { name: "audio", status: :active, core: 0, tally: Tally {}, timing }
  (priority, has_period) = each((1, false), (0, true))
  eyes = TaskReport { ..audio, name: "eyes", priority, has_period, timing: Timing {} }
  report = Report { ticks: 0, tasks: [audio, eyes], cores: [idle_small], capable: Crowding {} }
  lines = "{report}".lines()
  expect lines[3..8] == [
    "",
    "task   priority  frames  late  missed beats  longest frame  waited",
    "audio         0       9     4             5             70      80",
    "eyes          {priority}       0     0             0              0       0",
    "",
  ]

  expect lines[..4] + lines[8..]
    == "{Report { ..report, tasks: [audio, TaskReport { ..audio, name: "eyes" }] }}".lines()
}
