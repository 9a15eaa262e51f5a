// The tasks that are waiting for a turn on one core.
//
// It's one queue, kept as a lane for each priority so that finding the next task never takes a
// search. Each task gets a ticket as it joins, and the lowest ticket is the front of the queue.

import ./event { TaskId }
import ./policy { Priority, priority_count }

pub data Waiter { id: TaskId, ticket: Int, since: Int }

pub type Queue {
  lanes: [Deque<Waiter>; priority_count],
  next_ticket: Int = 0,

  // How often the task at the front has been passed over since it got there, and how often it may
  // be.
  passes: Size = 0,
  max_passes: Size,
}
  claim @passes <= @max_passes
  claim every method { @max_passes == old @max_passes }

  // Each lane is in the order of joining, and no two tasks have the same ticket.
  claim every priority in 0..priority_count {
    every at, waiter in @lane(priority) {
      waiter.ticket < @next_ticket
        and every earlier in 0..at { @lane(priority)[earlier].ticket < waiter.ticket }
    }
  }

  claim every priority in 0..priority_count {
    every lower in 0..priority {
      every waiter in @lane(priority) {
        every other in @lane(lower) { other.ticket != waiter.ticket }
      }
    }
  }

spec fn Queue.lane(self, priority: Priority) -> [Waiter] { @lanes[priority].items() }
spec fn Queue.waiters(self) -> [Waiter] { @lane(0) + @lane(1) + @lane(2) + @lane(3) }

pub spec fn Queue.copies(self, id: Int) -> Int { @waiters().count(waiter => waiter.id == id) }

spec fn Queue.is_front(self, waiter: Waiter) -> Bool {
  every other in @waiters() { waiter.ticket <= other.ticket }
}

// Whether no task is more urgent than this one, or as urgent and nearer the front.
spec fn Queue.is_most_urgent(self, waiter: Waiter) -> Bool {
  any priority in 0..priority_count {
    @lane(priority).first() == waiter
      and every higher in priority + 1..priority_count { @lane(higher).size == 0 }
  }
}

spec fn Queue.ahead_of(self, ticket: Int) -> Int {
  @waiters().count(other => other.ticket < ticket)
}

// The most turns that can go to other tasks before the one with this ticket has its own.
spec fn Queue.turns_before(self, ticket: Int) -> Int {
  @ahead_of(ticket) * (@max_passes + 1) + @max_passes - @passes
}

pub fn Queue.new(max_passes: Size) -> Queue {
  claim result.max_passes == max_passes and result.passes == 0 and result.is_empty()

  Queue { lanes: [Deque(), Deque(), Deque(), Deque()], max_passes }
}

pub fn Queue.is_empty(self) -> Bool {
  claim result == (@waiters().size == 0)
  claim if result {
    every id: Int { @copies(id) == 0 }
  }

  @lanes.all(lane => lane.is_empty())
}

pub fn Queue.push(edit self, id: TaskId, priority: Priority, now: Int) {
  claim every each: Int { @copies(each) == (old self).copies(each) + Int(each == id) }

  // It joins the back, and puts off no task that's already waiting, however urgent it is.
  claim @lane(priority)
    == (old self).lane(priority) + [Waiter { id, ticket: old @next_ticket, since: now }]
  claim every other in 0..priority_count {
    other == priority or @lane(other) == (old self).lane(other)
  }

  claim every waiter in (old self).waiters() {
    @turns_before(waiter.ticket) == (old self).turns_before(waiter.ticket)
  }

  @lanes[priority].push_back(Waiter { id, ticket: @next_ticket, since: now })
  @next_ticket += 1
}

// Removes the task whose turn is next.
pub fn Queue.pop(edit self) -> Waiter? {
  claim (result is none) == (old self).is_empty()
  claim if result is none { @is_empty() }
  claim every id: Int { @copies(id) == (old self).copies(id) - Int(result?.id == id) }
  claim if result is some(chosen) {
    every priority in 0..priority_count {
      before = (old self).lane(priority)
      @lane(priority) == if before.first() == chosen { before[1..] } else { before }
    }
  }

  claim if result is some(chosen) {
    if old @passes == @max_passes {
      (old self).is_front(chosen)
    } else {
      (old self).is_most_urgent(chosen)
    }
  }

  claim if result is some(chosen) {
    @passes == if (old self).is_front(chosen) { 0 } else { old @passes + 1 }
  }

  claim if result is some(chosen) {
    every waiter in @waiters() { waiter.ticket != chosen.ticket }
  }

  // No task is starved: each turn brings every task that's still waiting nearer to its own.
  claim every waiter in @waiters() {
    0 <= @turns_before(waiter.ticket) < (old self).turns_before(waiter.ticket)
  } by {
    if result is some(chosen) {
      // Either the front went, and one fewer is ahead, or it used up one of its passes.
      prove (old self).waiters().has(waiter)
      prove @ahead_of(waiter.ticket)
        == (old self).ahead_of(waiter.ticket) - Int(chosen.ticket < waiter.ticket)
    }
  }

  // Most runs have no priorities.
  if @lanes[1].is_empty() and @lanes[2].is_empty() and @lanes[3].is_empty() {
    @passes = 0
    return @pop_lane(0)
  }

  (front, most_urgent) = try @candidates()
  lane = if @passes == @max_passes { front } else { most_urgent }
  @passes = if lane == front { 0 } else { @passes + 1 }
  @pop_lane(lane)
}

inline fn Queue.pop_lane(edit self, priority: Priority) -> Waiter? {
  claim every id: Int { @copies(id) == (old self).copies(id) - Int(result?.id == id) } by {
    cases priority
  }

  claim every ticket: Int {
    @ahead_of(ticket)
      == (old self).ahead_of(ticket) - Int(result is some(chosen) and chosen.ticket < ticket)
  } by {
    cases priority
  }

  spec before = @lane(priority)
  chosen = try @lanes[priority].pop_front()
  prove before == [chosen] + @lane(priority)
  chosen
}

// Returns the priority of the task at the front, and the highest that's waiting.
fn Queue.candidates(self) -> (Priority, Priority)? {
  claim (result is none) == @is_empty()
  claim if result is some((front, most_urgent)) {
    @lane(front).first() is some(first)
      and @is_front(first)
      and @lane(most_urgent).size > 0
      and every higher in most_urgent + 1..priority_count { @lane(higher).size == 0 }
  }

  var found: (Priority, Priority)? = none, lowest_ticket = @next_ticket
  for priority in 0..priority_count {
    first = @lanes[priority].first() else continue
    if found is some((front, _)) and lowest_ticket < first.ticket {
      found = (front, priority)
    } else {
      found = (priority, priority)
      lowest_ticket = first.ticket
    }
  }

  found
}
