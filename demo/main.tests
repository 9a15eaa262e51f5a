test "each of the demo's tasks does what its comment says" {
  var kernel = Kernel(headset(), settings)
  spawn_tasks(edit kernel)
  [compositor, hands, audio, eyes, plugin] = kernel.run().tasks else panic("there are five tasks")
  expect compositor.tally.fault_moves == 1 and compositor.tally.quiet_moves == 0
  expect hands.tally.fault_moves == 3 and hands.tally.quiet_moves == 3
  expect audio.tally.emulated == 54 and audio.tally.fault_moves == 0
  expect eyes.status is :finished(_) and eyes.tally.emulated == 0
  expect plugin.status is :failed(_)
}

test "the timeline has a row for each task" {
  var kernel = Kernel(headset(), settings), events = List<Event>()
  spawn_tasks(edit kernel)
  report = kernel.watch(event => events.push(event))
  expect timeline(report, events).lines()[4].starts_with("plugin     |--------X ")
}
