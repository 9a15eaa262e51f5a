// The tasks that are waiting for a turn on one core.
//
// It's one queue, kept as a lane for each priority so that finding the next task never takes a
// search. Each task gets a ticket as it joins, and the lowest ticket is the front of the queue.

import ./event { TaskId }
import ./policy { Priority, priority_count }

pub data Waiter { id: TaskId, ticket: Int, since: Int }

pub type Queue {
  lanes: [Deque<Waiter>; priority_count],
  next_ticket: Int = 0,

  // How often the task at the front has been passed over since it got there, and how often it may
  // be.
  passes: Size = 0,
  max_passes: Size,
}

pub spec fn Queue.copies(self, id: Int) -> Int {
  @lanes.sum(lane => lane.items().count(waiter => waiter.id == id))
}

pub fn Queue.new(max_passes: Size) -> Queue {
  Queue { lanes: [Deque(), Deque(), Deque(), Deque()], max_passes }
}

pub fn Queue.is_empty(self) -> Bool { @lanes.all(lane => lane.is_empty()) }

pub fn Queue.push(edit self, id: TaskId, priority: Priority, now: Int) {
  @lanes[priority].push_back(Waiter { id, ticket: @next_ticket, since: now })
  @next_ticket += 1
}

// Removes the task whose turn is next.
pub fn Queue.pop(edit self) -> Waiter? {
  // Most runs have no priorities.
  if @lanes[1].is_empty() and @lanes[2].is_empty() and @lanes[3].is_empty() {
    @passes = 0
    return @lanes[0].pop_front()
  }

  (front, most_urgent) = try @candidates()
  lane = if @passes == @max_passes { front } else { most_urgent }
  @passes = if lane == front { 0 } else { @passes + 1 }
  @lanes[lane].pop_front()
}

// Returns the priority of the task at the front, and the highest that's waiting.
fn Queue.candidates(self) -> (Priority, Priority)? {
  var found: (Priority, Priority)? = none, lowest_ticket = @next_ticket
  for priority in 0..priority_count {
    first = @lanes[priority].first() else continue
    if found is some((front, _)) and lowest_ticket < first.ticket {
      found = (front, priority)
    } else {
      found = (priority, priority)
      lowest_ticket = first.ticket
    }
  }

  found
}
