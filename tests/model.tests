// A plain version of the kernel, to compare the real one with. It steps the clock one tick at a
// time and runs one instruction at a time, with lists in place of masks. It uses the package's
// types to write down what happens, and none of its logic.

import coremix {
  Action, CoreReport, Crowding, Event, Frame, Instructions, Move, MoveReason, Policy, Report,
  Status, Tally, TaskReport, Timing, Unserved,
}
import ./random_worlds { Conditions, paced, random_world, roomy, staggered, steady_until, together }
import ./run { Run, real_features }
import ./worlds { World, WorldCore, WorldFrame, WorldPhase, WorldStep, WorldTask }

data ModelTask {
  steps: List<WorldStep>,
  allowed: List<Int>,
  priority: Int,
  core: Int,
  at: Int = 0,
  wakes_at: Int? = none,
  frames: List<WorldFrame>,
  frames_ended: Int = 0,

  // The latest beat that a frame began on, and the first beat of its phase.
  frame_start: Int = 0,
  first_beat: Int = 0,
  status: Status = :active,
  has_moved: Bool = false,
  quiet: Int = 0,

  // How long it is since each feature that it remembers was needed.
  unneeded_for: Map<Int, Int> = Map(),

  // The last step of the unrolled script that needed each feature.
  needed_by: Map<Int, Int> = Map(),
  cost: Int = 0,
  calm: Int = 0,
  tally: Tally = Tally {},
  events: List<Event> = [],

  // The ticks that it has spent waiting in all, and as of its latest turn.
  waiting: Int = 0,
  waited: Int = 0,
}

// The first task in the queue is the one that's running, if a turn has begun.
data ModelCore {
  queue: List<Int> = [],
  slice_end: Int? = none,
  busy_until: Int = 0,
  is_in_fault: Bool = false,

  // How often each task has been passed over while at the front, since its last turn.
  passes: Map<Int, Int> = Map(),

  // The last price that was looked up in this turn, and the cores that it was for.
  price: (Int, List<Int>)? = none,
  crowding: Crowding = Crowding {},
}

data Model {
  world: World,
  cores: List<ModelCore>,
  tasks: List<ModelTask> = [],
  capable: Crowding = Crowding {},
  now: Int = 0,
  remembers_prices: Bool = true,
}

fn Model.new(world: World) -> Model {
  Model { world, cores: List.filled(world.cores.size, ModelCore {}) }
}

fn run_model(world: World) -> Model {
  var model = Model(world)
  loop {
    model.act()
    if model.tasks.count(task => task.status is not :active) == world.tasks.size { return model }
    model.tick()
  }
}

fn Model.run_until(edit self, time: Int) {
  while @now < time {
    @act()
    @tick()
  }
}

// Does everything that happens at this tick.
fn Model.act(edit self) {
  for task in @world.tasks.filter(task => task.joins_at == @now) { @spawn(task) }
  for id in 0..@tasks.size {
    if @tasks[id].wakes_at == @now { @wake(id) }
  }

  while @ready_core() is some(core) {
    @step(core)
    if @cores[core].slice_end is none and not @cores[core].queue.is_empty() { @begin_turn(core) }
  }
}

fn Model.spawn(edit self, task: WorldTask) {
  small = task.allowed.filter(core => @world.is_small(core))
  cores = if small.is_empty() { task.allowed } else { small }
  core = @least_loaded(@tasks.size, task.priority, cores)
  @cores[core].queue.push(@tasks.size)
  @tasks.push(ModelTask {
    steps: task.unrolled(),
    frames: task.frames(),
    allowed: task.allowed,
    priority: task.priority,
    core,
  })

  @tasks[@tasks.size - 1].reach_step(@now)
}

// Notes when the task came to its next step, in case that's the first of a frame.
fn ModelTask.reach_step(edit self, time: Int) {
  if @frames.get(@frames_ended) is some(frame) and frame.first == @at {
    @frame_start = time
    if frame.opens_phase { @first_beat = time }
  }
}

fn Model.ready_core(self) -> Int? {
  @cores.find_where(core => not core.queue.is_empty() and core.busy_until <= @now)
}

fn Model.tick(edit self) {
  var on_capable = 0
  for id, edit core in @cores {
    count_tick(edit core.crowding, core.queue.size)
    for at in 1..core.queue.size { @tasks[core.queue[at]].waiting += 1 }
    if not @world.is_small(id) { on_capable += core.queue.size }
  }

  count_tick(edit @capable, on_capable)
  @now += 1
}

fn count_tick(edit crowding: Crowding, tasks: Size) {
  crowding.peak_tasks = max(crowding.peak_tasks, tasks)
  crowding.task_ticks += tasks
  if tasks >= 1 { crowding.busy_ticks += 1 }
  if tasks >= 2 { crowding.shared_ticks += 1 }
}

fn Model.begin_turn(edit self, core: Int) {
  queue = copy @cores[core].queue
  front = queue[0]
  highest = queue.map(other => @tasks[other].priority).max()
  var id =
    queue.first_where(other => @tasks[other].priority == highest) else panic("one is highest")
  if (@cores[core].passes.get(front) else 0) >= @world.policy.max_passes { id = front }
  @cores[core].passes.increment(front)
  @cores[core].passes[id] = 0
  @cores[core].queue = [id] + queue.filter(other => other != id)

  start = @now + if @tasks[id].has_moved { @world.policy.move_ticks } else { 0 }
  @tasks[id].has_moved = false
  @tasks[id].waited = @tasks[id].waiting
  @cores[core].busy_until = start
  @cores[core].slice_end = start + @world.policy.slice_ticks
}

fn Model.step(edit self, core: Int) {
  slice_end = @cores[core].slice_end else return
  id = @cores[core].queue[0]
  if @tasks[id].frames.get(@tasks[id].frames_ended) is some(frame) and frame.end == @tasks[id].at {
    return @end_frame(id, frame.period)
  }

  match copy @tasks[id].steps.get(@tasks[id].at) {
    none => {
      @record(id, :finished)
      @end_turn(core)
      @tasks[id].status = :finished(@now)
    }
    some(:sleep(ticks)) => {
      @tasks[id].at += 1
      @sleep(id, ticks)
    }
    some(:run(needs, _)) => if @cores[core].is_in_fault {
      @cores[core].is_in_fault = false
      @handle_fault(id, core, needs)
    } else if @now >= slice_end {
      @end_turn(core)
      @review(id, is_waking: false)
    } else if @world.missing(core, needs).is_empty() {
      ticks = @world.cores[core].ticks
      @pass_calm(id, ticks)
      @take_effect(id, needs, @now, ticks, :ran(@next_instruction(id)))
      @tasks[id].tally.native += 1
    } else {
      @cores[core].is_in_fault = true
      @cores[core].busy_until = @now + @world.policy.fault_ticks
    }
  }
}

fn Model.end_frame(edit self, id: Int, period: Int) {
  ModelTask { first_beat, frame_start, frames_ended, .. } = @tasks[id]
  var missed = 0, next = @now
  for time in frame_start + 1..@now {
    if (time - first_beat) % period == 0 { missed += 1 }
  }

  while (next - first_beat) % period != 0 { next += 1 }
  @record(id, :ended_frame(Frame { number: frames_ended, beat: frame_start, missed }))
  @tasks[id].frames_ended += 1
  if next > @now { @sleep(id, next - @now) } else { @tasks[id].reach_step(@now) }
}

fn Model.sleep(edit self, id: Int, ticks: Int) {
  core = @tasks[id].core
  @tasks[id].events.push(Event { task: id, core, start: @now, end: @now + ticks, action: :slept })
  @end_turn(core)
  @tasks[id].wakes_at = @now + ticks
}

fn Model.end_turn(edit self, core: Int) {
  _ = @cores[core].queue.remove(0)
  @cores[core].slice_end = none
  @cores[core].price = none
}

// Records something that takes no time.
fn Model.record(edit self, id: Int, action: Action) {
  @tasks[id].events.push(Event { task: id, core: @tasks[id].core, start: @now, end: @now, action })
}

fn Model.next_instruction(self, id: Int) -> Instructions {
  Instructions { first: @tasks[id].tally.native + @tasks[id].tally.emulated, count: 1 }
}

fn Model.take_effect(edit self, id: Int, needs: [Int], start: Int, ticks: Int, action: Action) {
  edit task = @tasks[id]
  task.events.push(Event { task: id, core: task.core, start, end: start + ticks, action })
  for feature in needs { task.needed_by[feature] = task.at }
  task.at += 1
  task.reach_step(start + ticks)
  task.quiet = if @world.uses_extra(task.core, needs) { 0 } else { task.quiet + ticks }
  for _, edit age in task.unneeded_for { age += ticks }
  for feature in needs {
    if @world.needs_extra([feature]) { task.unneeded_for[feature] = 0 }
  }

  @cores[task.core].busy_until = start + ticks
}

fn Model.pass_calm(edit self, id: Int, ticks: Int) {
  edit task = @tasks[id]
  for _ in 0..ticks {
    task.calm += 1
    if task.calm % @world.policy.half_life_ticks == 0 { task.cost /= 2 }
  }
}

fn Model.handle_fault(edit self, id: Int, core: Int, needs: [Int]) {
  policy = @world.policy
  priority = @tasks[id].priority
  @tasks[id].tally.faults += 1
  servers = @tasks[id].allowed.filter(other => @world.can_serve(other, needs))
  if servers.is_empty() {
    unserved = Unserved {
      instruction: @next_instruction(id).first,
      needs: real_features(needs),
      not_emulable: real_features(needs.filter(feature => not @world.emulators.has(feature))),
    }

    @record(id, :failed(unserved))
    @end_turn(core)
    @tasks[id].status = :failed(unserved)
    return
  }

  native = servers.filter(other => @world.missing(other, needs).is_empty())
  least = servers.map(other => @emulation(other, needs)).min() else panic("there's a server")
  cheapest = servers.filter(other => @emulation(other, needs) == least)
  targets = @targets_among(id, if native.is_empty() { cheapest } else { native })
  if not servers.has(core) {
    return @move_for_fault(id, @least_loaded(id, priority, targets))
  }

  ticks = policy.fault_ticks + @emulation(core, needs)
  if not cheapest.has(core) {
    target = @least_loaded(id, priority, targets)
    extra_ahead = max(@rivals(id, priority, target) - @rivals(id, priority, core), 0)
    @tasks[id].cost += if native.is_empty() { @emulation(core, needs) - least } else { ticks }
    price_now = policy.move_ticks + extra_ahead * policy.slice_ticks
    is_covered =
      @cores[core].price is some((price, cores)) and cores == targets and @tasks[id].cost <= price
    if not (is_covered and @remembers_prices) {
      @cores[core].price = (price_now, targets)
      if @tasks[id].cost > price_now { return @move_for_fault(id, target) }
    }
  }

  @take_effect(id, needs, @now - policy.fault_ticks, ticks, :emulated(@next_instruction(id)))
  @tasks[id].tally.emulated += 1
}

fn Model.emulation(self, core: Int, needs: [Int]) -> Int {
  @world.missing(core, needs).sum(feature => @world.emulators[feature])
}

fn Model.targets_among(self, id: Int, cores: [Int]) -> List<Int> {
  task = @tasks[id]
  var wanted = task.unneeded_for.keys()
  wanted.retain(feature => task.allowed.any(core => @world.cores[core].features.has(feature)))
  loop {
    preferred = cores.filter(core => @world.missing(core, wanted).is_empty())
    if not preferred.is_empty() { return preferred }
    oldest = wanted.map(feature => task.needed_by[feature]).min()
    wanted.retain(feature => task.needed_by[feature] != oldest)
  }
}

fn Model.rivals(self, id: Int, priority: Int, core: Int) -> Int {
  @cores[core].queue.count(other => other != id and @tasks[other].priority >= priority)
}

fn Model.least_loaded(self, id: Int, priority: Int, cores: [Int]) -> Int {
  cores.min_by(core => (@rivals(id, priority, core), @cores[core].queue.size, core))
    else panic("there's a core to choose")
}

fn Model.move_for_fault(edit self, id: Int, target: Int) {
  @end_turn(@tasks[id].core)
  @tasks[id].cost = 0
  @tasks[id].tally.fault_moves += 1
  @move(id, target, :fault)
}

fn Model.move(edit self, id: Int, to: Int, reason: MoveReason) {
  @record(id, :moved(Move { to, reason }))
  @tasks[id].has_moved = true
  @tasks[id].core = to
  @cores[to].queue.push(id)
}

fn Model.wake(edit self, id: Int) {
  ticks = @now - (@tasks[id].events.last()?.start else panic("it was asleep"))
  @pass_calm(id, ticks)
  @tasks[id].quiet += ticks
  for _, edit age in @tasks[id].unneeded_for { age += ticks }
  @tasks[id].reach_step(@now)
  @review(id, is_waking: true)
}

// Chooses a queue for a task that's in none.
fn Model.review(edit self, id: Int, is_waking: Bool) {
  here = @tasks[id].core
  priority = @tasks[id].priority
  is_quiet = @tasks[id].quiet >= @world.policy.quiet_ticks
  period = @world.policy.quiet_ticks
  @tasks[id].unneeded_for.retain((_, age) => age < period)
  small = @tasks[id].allowed.filter(core => @world.is_small(core))
  may_return = not small.is_empty() and not small.has(here)
  if may_return and is_quiet {
    @tasks[id].tally.quiet_moves += 1
    return @move(id, @least_loaded(id, priority, small), :quiet)
  }

  in_use =
    @tasks[id].unneeded_for.keys().filter(feature => @world.cores[here].features.has(feature))
  target = @least_loaded(id, priority, @tasks[id].allowed.filter(core => {
    small.has(core) == small.has(here) and @world.missing(core, in_use).is_empty()
  }))

  if @rivals(id, priority, target) < @rivals(id, priority, here) {
    @tasks[id].tally.balance_moves += 1
    return @move(id, target, :balance)
  }

  may_leave = is_waking and @world.policy.wake_on_empty_core and priority > 0
  if may_leave and not @cores[here].queue.is_empty() and @empty_core(id, in_use) is some(core) {
    @tasks[id].tally.balance_moves += 1
    return @move(id, core, :balance)
  }

  if may_return { @tasks[id].tally.keeps += 1 }
  @cores[here].queue.push(id)
}

fn Model.empty_core(self, id: Int, in_use: [Int]) -> Int? {
  will_do = @tasks[id].allowed.filter(core => {
    @cores[core].queue.is_empty()
      and @world.missing(core, in_use).is_empty()
      and @world.is_small(core) == @world.is_small(@tasks[id].core)
  })

  will_do.min()
}

fn ModelTask.timing(self) -> Timing {
  frames = @events.filter_map(event => {
    if event.action is :ended_frame(frame) { (frame.missed, event.end - frame.beat) } else { none }
  })

  Timing {
    frames: frames.size,
    late_frames: frames.count(((missed, _)) => missed > 0),
    missed_beats: frames.sum(((missed, _)) => missed),
    longest_frame: frames.map(((_, length)) => length).max() else 0,
    waited: @waited,
  }
}

fn Model.report(self) -> Report {
  is_over = @tasks.all(task => task.status is not :active)
  last_end = @tasks.filter_map(task => task.events.last()?.end).max() else 0
  Report {
    ticks: if is_over { last_end } else { @now },
    tasks: List.filled_by(@tasks.size, id => TaskReport {
      name: "task {id}",
      status: @tasks[id].status,
      core: @tasks[id].core,
      tally: @tasks[id].tally,
      priority: @tasks[id].priority,
      has_period: @world.tasks[id].script.any(phase => phase.period is not none),
      timing: @tasks[id].timing(),
    }),
    cores: List.filled_by(@cores.size, id => CoreReport {
      is_small: @world.is_small(id),
      crowding: @cores[id].crowding,
    }),
    capable: @capable,
  }
}

fn expect_agreement(world: World) {
  var run = Run(world)
  report = run.finish()
  model = run_model(world)
  for id, events in run.single_events() { expect events == model.tasks[id].events }
  expect report == model.report()
}

// At each pause, the observer and the report have just what the model has done by then.
fn expect_agreement_at_pauses(world: World, stride: Int) {
  whole = run_model(world)
  var run = Run(world), model = Model(world)
  for time in 0..=whole.now + 2 * stride by stride {
    run.pause_at(time)
    model.run_until(time)
    var expected = model.report()
    for id, events in run.single_events() {
      done = model.tasks[id].events
      if events == done { continue }

      // The kernel may know that it will emulate an instruction whose fault is still being caught.
      begun = whole.tasks[id].events[done.size]
      expect events == done + [begun] and begun.action is :emulated(_) and begun.start < time
      expected.tasks[id].tally.faults += 1
      expected.tasks[id].tally.emulated += 1
    }

    expect run.kernel.report() == expected
  }

  expect run.finish() == whole.report()
  expect run.single_events() == whole.tasks.map(task => task.events)
}

test "the kernel agrees with the model in a random world" (seed: u64, conditions: Conditions) {
  expect_agreement(random_world(seed, :varied(conditions)))
}

test "the kernel agrees with the model in 500 fixed worlds" {
  conditions = each(together, staggered, paced, roomy)
  for seed in 0..500 {
    expect_agreement(random_world(u64(seed), :varied(conditions)))
  }
}

test "the kernel agrees with the model in 50 large worlds" {
  conditions = each(staggered, paced, roomy).large()
  expect_agreement(random_world(u64(each(0..50)), :varied(conditions)))
}

test "the kernel agrees with the model at each pause in a random world" (
  seed: u64,
  conditions: Conditions,
  stride: u8,
) {
  expect_agreement_at_pauses(
    random_world(seed, :varied(conditions)),
    Int(stride) + if conditions.is_large { 50 } else { 1 },
  )
}

test "the kernel agrees with the model at each pause in 100 fixed worlds" {
  seed = each(0..100)
  conditions = each(staggered, paced, roomy)
  expect_agreement_at_pauses(random_world(u64(seed), :varied(conditions)), stride: 1 + seed % 20)
}

test "the kernel agrees with the model on strays and loops in a random world" (seed: u64) {
  expect_agreement(random_world(seed, :loops))
}

test "the kernel agrees with the model on strays and loops in 500 fixed worlds" {
  expect_agreement(random_world(u64(each(0..500)), :loops))
}

test "the kernel agrees with the model on long mixes in a random world" (seed: u64, stride: u8) {
  expect_agreement_at_pauses(random_world(seed, :long_mixes), Int(stride) + 30)
}

test "the kernel agrees with the model on long mixes in 300 fixed worlds" {
  expect_agreement(random_world(u64(each(0..300)), :long_mixes))
}

// A price is only remembered to save a look at the loads, so it can only matter if they change.
fn expect_fresh_prices(seed: u64) {
  world = random_world(seed, :steady_loads)
  var run = Run(world), model = Model { ..Model(world), remembers_prices: false }
  run.pause_at(steady_until)
  model.run_until(steady_until)
  expect run.single_events()[0].filter(event => event.end < steady_until)
    == model.tasks[0].events.filter(event => event.end < steady_until)
}

test "under steady loads, each fault is weighed at its own price in a random world" (seed: u64) {
  expect_fresh_prices(seed)
}

test "under steady loads, each fault is weighed at its own price in 500 fixed worlds" {
  expect_fresh_prices(u64(each(0..500)))
}

const short_costs = Policy { fault_ticks: 3, move_ticks: 7, half_life_ticks: 27 }

// Random worlds seldom end a slice just as a tight loop's round ends, with the quiet period at
// stake.
test "the kernel agrees with the model on tight loops, wherever their slices end" {
  cores = [WorldCore { features: [], ticks: 1 }, WorldCore { features: [0], ticks: each(1, 2) }]
  policy = Policy { ..short_costs, slice_ticks: each(8..25), quiet_ticks: each(0..5) }
  var script: List<WorldPhase> = [WorldPhase { mix: [:run([0], 1), :run([], 3)], rounds: 20 }]

  // Waking just after the loop shows the quiet time that its last round left.
  if each(false, true) { script.push(WorldPhase { mix: [:sleep(1)], rounds: 1 }) }
  world = World { cores, policy, tasks: [WorldTask { allowed: [0, 1], script }] }
  expect_agreement(world)
  expect_agreement_at_pauses(world, stride: 13)
}

test "the kernel agrees with the model on when a tight loop's features are forgotten" {
  cores = [WorldCore { features: [0, 1], ticks: 1 }, WorldCore { features: [0], ticks: 1 }]
  policy = Policy { ..short_costs, slice_ticks: each(8..25), quiet_ticks: each(0..6) }

  // The second task crowds core 0, so the first is balanced as soon as it forgets feature 1.
  tight = WorldPhase { mix: [:run([1], 1), :run([0], 3)], rounds: 20 }
  busy = WorldPhase { mix: [:run([], 200)], rounds: 1 }
  tasks = [
    WorldTask { allowed: [0, 1], script: [tight] },
    WorldTask { allowed: [0], script: [busy] },
  ]
  world = World { cores, policy, tasks }
  expect_agreement(world)
  expect_agreement_at_pauses(world, stride: 13)
}
