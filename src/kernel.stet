// The scheduler: a queue on each core, driven by a loop over timed events.
//
// What a task does between faults, sleeps and slice ends can't affect any other task, so a core
// runs all of that at once, ahead of the others. Whatever reads or changes a load waits its turn in
// the agenda, and so happens in order of time. At the same tick, sleepers wake first, lowest task
// first, and then cores act, lowest core first.

import ./agenda { Agenda }
import ./crowding { Gauge }
import ./event { Event, TaskId }
import ./load { Load }
import ./machine { CoreId, CoreSet, Machine }
import ./placement { Occasion, Placement }
import ./policy { Policy, Priority }
import ./queue { Queue, Waiter }
import ./report { CoreReport, Report, TaskReport }
import ./script { Phase, script_instructions }
import ./task { Task }
import ./time { Time, end_of_time }
import ./trail { Terms, last_start, tell }

pub data NoAllowedCore { task: Text }
pub data OutOfTime {}

pub NoAllowedCore is Shown {
  fn text(self) -> Text { "the machine has none of the cores that {@task} is allowed" }
}

pub OutOfTime is Shown {
  fn text(self) -> Text {
    "some tasks hadn't ended after 2^56 ticks, where the clock stops"
  }
}

// `has_period` is whether any phase of its script has one, which the report has to know after the
// task has given its script up.
type Process { name: Text, has_period: Bool, task: Task }
type Sleeper { wakes_at: Int, id: TaskId }

type RunQueue {
  running: TaskId? = none,
  waiting: Queue,
  slice_end: Int = 0,

  // Whether the running task has faulted, so that the core's next event is the decision about it.
  is_in_fault: Bool = false,
  gauge: Gauge = Gauge(),
}

pub type Kernel {
  machine: Machine,
  policy: Policy,
  pub readonly now: Int = 0,
  processes: List<Process> = [],
  sleepers: Heap<Sleeper> = Heap(),
  agenda: Agenda,
  capable_gauge: Gauge = Gauge(),

  // These two are indexed by core. The loads are apart so that a search of them is short.
  queues: List<RunQueue>,
  loads: List<Load>,
}
  claim every id, process in @processes {
    process.task.id == id and process.task.is_in_step() and process.task.is_on(@machine, @policy)
  }

  // A task is in one place at most, and that's never another core's queue. One that has ended is in
  // none.
  claim @queues.size == @machine.cores.size
  claim every core, queue in @queues {
    every id: TaskId {
      queue.copies(id) == 0 or queue.copies(id) == 1 and @belongs_on(id, core) and @asleep(id) == 0
    }
  }

  claim every id: TaskId { @asleep(id) == 0 or @asleep(id) == 1 and @is_active(id) }

  // No task is lost between calls, and a core with a task is never left out of the agenda.
  claim every pub method {
    if (old self).holds_all() { @holds_all() }
  }
  claim @agenda.has_room_for(@queues.size)
  claim every core, queue in @queues {
    if @agenda.is_idle(core) { queue.running is none and queue.waiting.is_empty() }
  }

  // What the kernel was made with, and what a task was spawned with, are never changed.
  claim every method { identical(@machine, old @machine) and @policy == old @policy }
  claim every method {
    @processes.size >= old @processes.size and every id, process in old @processes {
      identical(@processes[id].task.trail.terms, process.task.trail.terms)
    }
  }

spec fn RunQueue.copies(self, id: Int) -> Int { @waiting.copies(id) + Int(@running == id) }

spec fn Kernel.asleep(self, id: Int) -> Int { @sleepers.items().count(sleeper => sleeper.id == id) }

spec fn Kernel.is_active(self, id: Int) -> Bool {
  0 <= id < @processes.size and @processes[id].task.status is :active
}

spec fn Kernel.belongs_on(self, id: Int, core: Int) -> Bool {
  @is_active(id) and @processes[id].task.placement.core == core
}

// Whether the kernel is dealing with this task, and has yet to put it back.
spec fn Kernel.is_in_hand(self, id: Int) -> Bool {
  @is_active(id) and @asleep(id) == 0 and every queue in @queues { queue.copies(id) == 0 }
}

// Whether each task that hasn't ended is asleep or on a core.
spec fn Kernel.holds_all(self) -> Bool {
  every id: TaskId { not @is_in_hand(id) }
}

// Whether no other task has been taken from its place and left in hand.
spec fn Kernel.keeps_others(self, before: Kernel, id: Int) -> Bool {
  every other: TaskId {
    if other != id and @is_in_hand(other) { before.is_in_hand(other) }
  }
}

pub fn Kernel.new(take machine: Machine, policy: Policy = Policy {}) -> Kernel {
  claim identical(result.machine, old machine) and result.policy == policy and result.holds_all()

  count = machine.cores.size
  Kernel {
    machine,
    policy,
    agenda: Agenda(count),
    queues: List.filled(count, RunQueue { waiting: Queue(policy.max_passes) }),
    loads: List.filled(count, Load()),
  }
}

// Adds a task that's ready to run now. Allowed cores that the machine doesn't have are ignored.
pub fn Kernel.spawn(
  edit self,
  name: Str,
  script: [Phase],
  allowed: CoreSet = CoreSet.full(),
  priority: Priority = 0,
) -> ignorable TaskId fails NoAllowedCore {
  claim fails == every core in 0..@machine.cores.size { not allowed.has(core) }
  claim if fails { identical(self, old self) }
  claim if succeeds {
    result == old @processes.size
      and @processes.size == result + 1
      and identical(@processes[result].task.trail.terms, (old self).terms_for(script, allowed))
  }

  placement = Placement.start(@machine, allowed, @loads, priority)
    else fail NoAllowedCore { task: name }
  id = @processes.size
  @processes.push(Process {
    name,
    has_period: script.any(phase => phase.period is not none),
    task: Task(id, script, placement, @now, proof_only(@terms_for(script, allowed))),
  })

  @add_load(id, placement.core, 1)
  @enqueue(id, placement.core)
  id
}

// What the next task's events will be held to.
spec fn Kernel.terms_for(self, script: [Phase], allowed: CoreSet) -> Terms {
  Terms {
    task: @processes.size,
    machine: @machine,
    policy: @policy,
    allowed: allowed.intersection(@machine.all_cores),
    instructions: script_instructions(script),
  }
}

// Runs until every task has finished or failed.
pub fn Kernel.run(edit self) -> Report fails OutOfTime {
  claim if (old self).holds_all() and succeeds {
    every task in result.tasks { task.status is not :active }
  }

  claim if succeeds { identical(result, @report()) }
  claim if fails { @now >= end_of_time }

  @watch(_ => {})
}

// Does everything that begins before this time. Pausing never changes how a run turns out.
pub fn Kernel.run_until(edit self, time: Time) {
  claim @now >= time
  claim before tell(_, event, _) { last_start(event) < time }

  @watch_until(time, _ => {})
}

// These two are `run` and `run_until` with an observer, which is told of each event.
pub fn Kernel.watch(edit self, observe: fn(Event)) -> Report fails OutOfTime {
  claim if (old self).holds_all() and succeeds {
    every task in result.tasks { task.status is not :active }
  }

  claim if succeeds { identical(result, @report()) }
  claim if fails { @now >= end_of_time }

  @handle_events(end_of_time, observe)
  if @agenda.first() is not none or not @sleepers.is_empty() {
    @now = end_of_time
    fail OutOfTime {}
  }

  @report()
}

pub fn Kernel.watch_until(edit self, time: Time, observe: fn(Event)) {
  claim @now >= time
  claim before tell(_, event, _) { last_start(event) < time }

  @handle_events(time, observe)
  @now = max(@now, time)
}

// Reports on the run so far, which stops when the last task ended if they all have. An instruction
// that has begun may already be counted.
pub fn Kernel.report(self) -> Report {
  // It agrees with what the observer has been told.
  claim result.tasks.size == @processes.size
  claim every id, task in result.tasks {
    trail = @processes[id].task.trail
    task.core == trail.core
      and task.tally.native + task.tally.emulated == trail.named
      and (task.status is :active) != trail.has_ended
      and task.status.failure() == trail.failure
      and task.timing.agrees_with(trail)
      and (task.status is not :finished(_) or trail.named == trail.terms.instructions.size)
  }

  // It stops where the last task's events do, however much later the run was paused.
  claim if every process in @processes { process.task.trail.has_ended } {
    (every process in @processes { process.task.trail.ended_at <= result.ticks })
      and (result.ticks == 0
        or any process in @processes { process.task.trail.ended_at == result.ticks })
  } else {
    result.ticks == @now
  }

  ticks = @last_end() else @now
  Report {
    ticks,
    tasks: @processes.map(process => TaskReport {
      name: process.name,
      status: process.task.status,
      core: process.task.placement.core,
      tally: process.task.tally,
      priority: process.task.placement.priority,
      has_period: process.has_period,
      timing: process.task.timing,
    }),
    cores: List.filled_by(@queues.size, core => CoreReport {
      is_small: @machine.small_cores.has(core),
      crowding: @queues[core].gauge.read(ticks),
    }),
    capable: @capable_gauge.read(ticks),
  }
}

// Returns when the last task ended, which is 0 if there are no tasks, or none if any is still
// going.
fn Kernel.last_end(self) -> Int? {
  claim (result is none) == any process in @processes { process.task.status is :active }
  claim if result is some(end) {
    (every process in @processes { process.task.ended_at <= end })
      and (end == 0 or any process in @processes { process.task.ended_at == end })
  }

  var last = 0
  for process in @processes {
    if process.task.status is :active { return none }
    last = max(last, process.task.ended_at)
  }

  last
}

fn Kernel.handle_events(edit self, limit: Time, observe: fn(Event)) {
  claim before tell(_, event, _) { last_start(event) < limit }
  claim if (old self).holds_all() { @holds_all() }

  loop {
    (due, core) = @agenda.first() else (Int.max_value(), 0)
    wakes_at = @sleepers.peek()?.wakes_at else Int.max_value()
    time = min(due, wakes_at)
    if time >= limit { return }

    @now = time
    if wakes_at <= due { @wake_first(observe) } else { @serve(core, limit, observe) }
  }
}

fn Kernel.wake_first(edit self, observe: fn(Event)) {
  claim before tell(_, event, _) { last_start(event) <= old @now }
  claim if (old self).holds_all() { @holds_all() }

  Sleeper { id, .. } = @sleepers.pop(wakes_before) else panic("a sleeper is due")
  core = @processes[id].task.placement.core
  @add_load(id, core, 1)
  @review(:waking, id, core, observe)
}

fn wakes_before(a: Sleeper, b: Sleeper) -> Bool { (a.wakes_at, a.id) < (b.wakes_at, b.id) }

// Deals with whatever stopped a core's task, and then runs that task or the next.
fn Kernel.serve(edit self, core: CoreId, limit: Time, observe: fn(Event)) {
  proved require @now < limit
  claim before tell(_, event, _) { last_start(event) < limit }
  claim if (old self).holds_all() { @holds_all() }

  if @queues[core].running.take() is some(id) {
    if @resume_time(id, core, observe) is some(time) {
      return @run_from(time, id, core, limit, observe)
    }
  }

  edit queue = @queues[core]
  Waiter { id, since, .. } = queue.waiting.pop() else return @agenda.set_idle(core)
  @processes[id].task.note_wait(@now - since)

  // The slice begins after the warm-up, so that even a costly move is followed by some progress.
  start = @now + @processes[id].task.warm_up(@policy)
  queue.slice_end = start + @policy.slice_ticks
  @run_from(start, id, core, limit, observe)
}

// Deals with whatever stopped the running task. Returns when it goes on, or none if its turn is
// over.
fn Kernel.resume_time(edit self, id: TaskId, core: CoreId, observe: fn(Event)) -> Int? {
  proved require @is_in_hand(id) and @belongs_on(id, core)
  claim if result is none { not @is_in_hand(id) } else { @is_in_hand(id) and @belongs_on(id, core) }
  claim @keeps_others(old self, id)
  claim @queues[core].running == old @queues[core].running
  claim before tell(_, event, _) { last_start(event) <= old @now }

  if replace(edit @queues[core].is_in_fault, false) { return @handle_fault(id, core, observe) }

  match @processes[id].task.cursor.next {
    none => {
      @processes[id].task.finish(@now, observe)
      @add_load(id, core, -1)
    }
    some(:end_frame(_)) => {
      @processes[id].task.end_frame(@now, observe)
      return @now
    }
    some(:sleep(_)) => @put_to_sleep(id, core, observe)
    some(:run(_, _)) if @now < @queues[core].slice_end => return @now
    some(:run(_, _)) => @review(:slice_end, id, core, observe)
  }

  none
}

fn Kernel.put_to_sleep(edit self, id: TaskId, core: CoreId, observe: fn(Event)) {
  proved require @is_in_hand(id)
  claim not @is_in_hand(id) and @keeps_others(old self, id)
  claim before tell(_, event, _) { last_start(event) <= old @now }
  claim @queues[core].running == old @queues[core].running

  wakes_at = @processes[id].task.sleep(@now, observe)
  @sleepers.push(Sleeper { wakes_at, id }, wakes_before)
  @add_load(id, core, -1)
}

fn Kernel.handle_fault(edit self, id: TaskId, core: CoreId, observe: fn(Event)) -> Int? {
  proved require @is_in_hand(id) and @belongs_on(id, core)
  claim if result is none { not @is_in_hand(id) } else { @is_in_hand(id) and @belongs_on(id, core) }
  claim @keeps_others(old self, id)
  claim @queues[core].running == old @queues[core].running
  claim before tell(_, event, _) { last_start(event) <= old @now }

  match @processes[id].task.on_fault(@machine, @policy, @loads, @now, observe) {
    :emulate(ticks) => return @now - @policy.fault_ticks + ticks
    :move => @requeue(id, core)
    :give_up => @add_load(id, core, -1)
  }

  none
}

fn Kernel.run_from(
  edit self,
  from: Int,
  id: TaskId,
  core: CoreId,
  limit: Time,
  observe: fn(Event),
) {
  proved require @is_in_hand(id) and @belongs_on(id, core) and @queues[core].running is none
  claim before tell(_, event, _) { last_start(event) < limit }
  claim not @is_in_hand(id) and @keeps_others(old self, id)

  edit queue = @queues[core]
  queue.running = id
  stop = min(queue.slice_end, limit)
  (reached, has_faulted) = @processes[id].task.run(@machine, @policy, from, stop, observe)
  queue.is_in_fault = has_faulted
  @agenda.set(core, if has_faulted { reached + @policy.fault_ticks } else { reached })
}

// Queues a task whose slice or sleep has ended, on whichever core it should now be on.
fn Kernel.review(edit self, occasion: Occasion, id: TaskId, core: CoreId, observe: fn(Event)) {
  proved require @is_in_hand(id) and @belongs_on(id, core)
  claim before tell(_, event, _) { last_start(event) <= old @now }
  claim not @is_in_hand(id) and @keeps_others(old self, id)

  @processes[id].task.review(occasion, @machine, @policy, @loads, @now, observe)
  @requeue(id, core)
}

// Queues a task on the core that its placement has chosen, and moves its load there if need be.
fn Kernel.requeue(edit self, id: TaskId, from: CoreId) {
  proved require @is_in_hand(id)
  claim not @is_in_hand(id) and @keeps_others(old self, id)

  to = @processes[id].task.placement.core
  if to != from {
    @add_load(id, from, -1)
    @add_load(id, to, 1)
  }

  @enqueue(id, to)
}

fn Kernel.enqueue(edit self, id: TaskId, core: CoreId) {
  proved require @is_in_hand(id) and @belongs_on(id, core)
  claim not @is_in_hand(id) and @keeps_others(old self, id)

  @queues[core].waiting.push(id, @processes[id].task.placement.priority, @now)
  if @agenda.is_idle(core) { @agenda.set(core, @now) }
}

fn Kernel.add_load(edit self, id: TaskId, core: CoreId, change: Int) {
  claim every each: TaskId { @is_in_hand(each) == (old self).is_in_hand(each) }

  @loads[core].add(@processes[id].task.placement.priority, change)
  @queues[core].gauge.add(change, @now)
  if not @machine.small_cores.has(core) { @capable_gauge.add(change, @now) }
}
