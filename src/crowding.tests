test "a gauge adds up time, and ignores a task that only passes through" {
  var gauge = Gauge()
  gauge.add(1, now: 10)
  gauge.add(1, now: 15)
  gauge.add(1, now: 17)
  gauge.add(-1, now: 17)
  gauge.add(-1, now: 18)
  expect gauge.read(20)
    == Crowding { peak_tasks: 2, task_ticks: 13, busy_ticks: 10, shared_ticks: 3 }
}
