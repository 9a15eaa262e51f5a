test "each of the demo's tasks does what its comment says" {
  var kernel = Kernel(headset(), settings)
  spawn_tasks(edit kernel)
  [compositor, hands, audio, eyes, plugin, _, _] =
    kernel.run().tasks else panic("there are seven tasks")
  expect compositor.tally.fault_moves == 1 and compositor.tally.quiet_moves == 0
  expect hands.tally.fault_moves == 3 and hands.tally.quiet_moves == 3
  expect audio.tally.emulated == 54 and audio.tally.fault_moves == 0
  expect eyes.status is :finished(_) and eyes.tally.emulated == 0
  expect plugin.status is :failed(_)
}

test "the timeline has a row for each task" {
  var kernel = Kernel(headset(), settings), events = List<Event>()
  spawn_tasks(edit kernel)
  report = kernel.watch(event => events.push(event))
  rows = timeline(report, events).lines()
  expect rows[0].count("f") == 8 and rows[4].starts_with("plugin     |------X ")
}

test "the compositor keeps its beat beside the downloads, but only with its priority" {
  var kernel = Kernel(headset(), settings)
  spawn_tasks(edit kernel)
  tasks = kernel.run().tasks
  expect (tasks[0].timing.frames, tasks[0].timing.late_frames) == (8, 0)
  expect tasks[5..].all(download => download.status is :finished(_))
  expect run_without_priority().tasks[0].timing.late_frames > 0
}
