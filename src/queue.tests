type Few = Int where 0 <= it <= 3

// A priority is a task that joins, and none is a turn.
test "a queue agrees with a plain list" (max_passes: Few, changes: List<Priority?>) {
  var queue = Queue(max_passes), line = List<(TaskId, Priority)>(), passes = 0
  for id, change in changes {
    if change is some(priority) {
      queue.push(id, priority, now: 0)
      line.push((id, priority))
    } else if line.find_min_by(((_, priority)) => -priority) is some(most_urgent) {
      at = if passes == max_passes { 0 } else { most_urgent }
      passes = if at == 0 { 0 } else { passes + 1 }
      expect queue.pop()?.id == line.remove(at).0
    } else {
      expect queue.pop() is none
    }

    expect queue.is_empty() == line.is_empty()
  }
}

test "passes only count once a task is at the front" {
  var queue = Queue(max_passes: 2)
  for id, priority in [0, 1, 3, 3, 3, 3, 3] { queue.push(id, priority, now: 0) }
  var order = List<TaskId>()
  while queue.pop() is some(waiter) { order.push(waiter.id) }
  expect order == [2, 3, 0, 4, 5, 1, 6]
}
