// Checks the rules in NOTES.md against the events of whole runs, knowing nothing of the policy.

import coremix { Event, MoveReason, Policy, Tally, TaskReport }
import ./random_worlds { Conditions, paced, random_world, roomy, staggered, together }
import ./run { Run, real_features }
import ./worlds { World, WorldCore, WorldPhase, WorldTask }

test "every rule holds in a random world" (seed: u64, conditions: Conditions) {
  _ = check_rules(random_world(seed, :varied(conditions)))
}

test "every rule holds in 500 fixed worlds, where everything happens many times" {
  conditions = each(together, staggered, paced, roomy)
  var tasks = List<TaskReport>()
  for seed in 0..500 {
    tasks.append(check_rules(random_world(u64(seed), :varied(conditions))).kernel.report().tasks)
  }

  expect tasks.count(task => task.status is :failed(_)) > 50
  expect tasks.count(task => task.tally.emulated > 0 and task.tally.fault_moves > 0) > 50
  expect tasks.count(task => task.tally.quiet_moves > 0) > 50
  expect tasks.count(task => task.tally.balance_moves > 0) > 50
  expect tasks.count(task => task.tally.keeps > 0) > 50
  if conditions.is_paced {
    expect tasks.count(task => 0 < task.timing.late_frames < task.timing.frames) > 50
    expect tasks.count(task => task.timing.missed_beats > task.timing.late_frames) > 50
    expect tasks.count(task => task.timing.frames > 0 and task.status is :failed(_)) > 10
    expect tasks.count(task => task.priority == 3 and task.tally.quiet_moves > 0) > 20
  }
}

test "every rule holds in 50 large worlds, where tasks reach the high cores for every reason" {
  conditions = each(staggered, paced, roomy).large()
  var reached = Set<(Int, MoveReason)>()
  for seed in 0..50 {
    for event in check_rules(random_world(u64(seed), :varied(conditions))).events {
      if event.action is :moved(move) { reached.add((move.to / 8, move.reason)) }
    }
  }

  expect reached.size == 8 * MoveReason.all.size
}

test "in the fixed roomy worlds, urgent tasks take empty cores of every sort" {
  (conditions, seeds) = each((roomy, 500), (roomy.large(), 50))
  var small = 0, capable = 0, lacking = 0
  for seed in 0..seeds {
    var run = Run(random_world(u64(seed), :varied(conditions)))
    _ = run.finish()
    for (from, to) in check_balancing(run.world, run.events) {
      if run.world.is_small(to) { small += 1 } else { capable += 1 }
      if not run.world.missing(to, run.world.cores[from].features).is_empty() { lacking += 1 }
    }
  }

  expect small > 50 and capable > 50 and lacking > 50
}

test "a task settles in its loop in a random world" (seed: u64) {
  _ = check_settling(random_world(seed, :loops))
}

test "a task settles in its loop in 500 fixed worlds, often after its first round" {
  var late_moves = 0
  for seed in 0..500 {
    late_moves += check_settling(random_world(u64(seed), :loops))
  }

  expect late_moves > 50
}

test "an urgent task settles in its loop too, though it wakes on empty cores" {
  var world = random_world(u64(each(0..500)), :loops)
  world.policy.wake_on_empty_core = true
  for id, edit task in world.tasks { task.priority = id % 4 }
  _ = check_settling(world)
}

// Faults may move each task once after the first round of its last phase. Returns how many did.
fn check_settling(world: World) -> Int {
  events = check_rules(world).single_events()
  var total = 0
  for id, task in world.tasks {
    var shortened = copy task, done = 0, moves = 0
    shortened.script[task.script.size - 1].rounds = 1
    first_round_end = shortened.unrolled().count(step => step is :run(_, _))
    for event in events[id] {
      if event.action is :ran(_) | :emulated(_) { done += 1 }
      if event.action is :moved(move) and move.reason is :fault and done >= first_round_end {
        moves += 1
      }
    }

    expect moves <= 1
    total += moves
  }

  total
}

test "with no priority above 0, waking on empty cores changes nothing" (
  seed: u64,
  conditions: Conditions,
) {
  var world = random_world(seed, :varied(conditions))
  for edit task in world.tasks { task.priority = 0 }
  world.policy.wake_on_empty_core = false
  var off = Run(world)
  world.policy.wake_on_empty_core = true
  var on = Run(world)
  expect on.finish() == off.finish()
  expect on.events == off.events
}

test "pausing doesn't change how a run turns out" (seed: u64, stride: u8) {
  var run = Run(random_world(seed, :varied(together)))
  run.spawn_before(1)
  var whole = copy run.kernel, paused = copy run.kernel
  report = whole.run()
  for time in 0..report.ticks by Int(stride) + 1 { paused.run_until(time) }
  expect paused.run() == report
}

test "no pauses change the final report, even ones between spawns or after the end" (
  seed: u64,
  conditions: Conditions,
  pauses: List<u16>,
) {
  world = random_world(seed, :varied(conditions))
  var whole = Run(world), paused = Run(world)
  for time in pauses.sorted() { paused.pause_at(time) }
  expect paused.finish() == whole.finish()
}

type Few = Int where 0 <= it <= 3
type Crowd = List<Few> where it.size <= 12

// The others stay ready for longer than the bound, so it can't be met just because they finish.
test "no task waits long for a turn, whatever the priorities" (crowd: Crowd, max_passes: Few) {
  script = [WorldPhase { mix: [:run([], 100)], rounds: 1 }]
  world = World {
    cores: [WorldCore { features: [], ticks: 1 }],
    policy: Policy { slice_ticks: 1, max_passes },
    tasks: crowd.map(priority => WorldTask { allowed: [0], script, priority }),
  }

  var ready_since = List.filled(crowd.size, 0)
  for event in check_rules(world).events {
    expect event.start - ready_since[event.task] < crowd.size * (max_passes + 1)
    ready_since[event.task] = event.end
  }
}

// Returns the finished run.
fn check_rules(world: World) -> Run {
  var run = Run(world)
  report = run.finish()
  events = run.events
  for id, task in world.tasks {
    expect report.tasks[id].name == "task {id}"
    own_events = events.filter(event => event.task == id)
    check_task(world, task, own_events, report.tasks[id])
    check_frames(task, own_events, report.tasks[id])
  }

  _ = check_balancing(world, events)

  // A core does one thing at a time. A sleep doesn't use it, and nor does a move on waking.
  var was_asleep = List.filled(world.tasks.size, false), on_cores = List<Event>()
  for event in events {
    is_waking_move = was_asleep[event.task] and event.action is :moved(_)
    was_asleep[event.task] = event.action is :slept
    if not is_waking_move and event.action is not :slept { on_cores.push(event) }
  }

  for core in 0..world.cores.size {
    expect_in_order(on_cores.filter(event => event.core == core))
  }

  run
}

// Works out from the events who is on each core. Balancing has to find a task fewer rivals, or else
// take an urgent one that has just woken from a shared core to an empty one. Returns the cores that
// each move of that second sort was from and to.
fn check_balancing(world: World, events: [Event]) -> List<(Int, Int)> {
  var latest = List<Event?>.filled(world.tasks.size, none), taken = List<(Int, Int)>()
  var cores = List.filled(world.tasks.size, 0)
  for event in reverse events { cores[event.task] = event.core }
  for event in events {
    before = replace(edit latest[event.task], event)
    :moved(move) = event.action else continue
    cores[event.task] = move.to
    if move.reason is not :balance { continue }

    // No waking or end of a slice moves a task twice.
    expect before?.action is not some(:moved(_))
    is_waking = before?.action is some(:slept)
    priority = world.tasks[event.task].priority
    var here = List<Int>(), there = List<Int>()
    for id, other in world.tasks {
      if id == event.task or other.joins_at > event.start { continue }
      if latest[id] is some(last) {
        if last.action is :finished | :failed(_) { continue }
        wakes_later =
          last.end > event.start or last.end == event.start and is_waking and id > event.task
        if last.action is :slept and wakes_later { continue }
      }

      if cores[id] == event.core { here.push(other.priority) }
      if cores[id] == move.to { there.push(other.priority) }
    }

    if there.count(other => other >= priority) < here.count(other => other >= priority) { continue }
    expect world.policy.wake_on_empty_core and priority > 0 and is_waking
    expect there.is_empty() and not here.is_empty()
    taken.push((event.core, move.to))
  }

  taken
}

fn expect_in_order(events: [Event]) {
  for at in 1..events.size { expect events[at - 1].end <= events[at].start }
}

fn check_task(world: World, task: WorldTask, events: [Event], report: TaskReport) {
  program = task.unrolled().filter_map(step => if step is :run(needs, _) { needs } else { none })
  var done = 0, core = events[0].core, quiet_since = 0, is_retrying = false, tally = Tally {}
  expect events[0].start >= task.joins_at
  expect_in_order(events)
  for event in events {
    expect event.core == core and task.allowed.has(core)
    match event.action {
      :ran(batch) | :emulated(batch) => {
        expect batch.first == done and batch.count > 0
        is_native = event.action is :ran(_)
        for at, needs in program[done..done + batch.count] {
          expect world.can_serve(core, needs) and world.missing(core, needs).is_empty() == is_native
          if world.uses_extra(core, needs) {
            quiet_since = event.start + (event.end - event.start) / batch.count * (at + 1)
          }
        }

        done += batch.count
        is_retrying = false
        if is_native { tally.native += batch.count } else { tally.emulated += batch.count }
      }
      :moved(move) => {
        // A task that was moved for an instruction gets past it before it's moved again.
        expect move.to != core and not is_retrying
        is_retrying = move.reason is :fault
        if is_retrying {
          // A move for a fault is never wasted: the new core has something that the old one lacked.
          expect not world.is_small(move.to)
          expect world.missing(core, program[done])
            .any(feature => { world.cores[move.to].features.has(feature) })
        }

        is_return = world.is_small(move.to) and not world.is_small(core)
        expect is_return == (move.reason is :quiet)
        if move.reason is :balance { expect world.is_small(move.to) == world.is_small(core) }
        if is_return { expect event.start - quiet_since >= world.policy.quiet_ticks }
        core = move.to
        match move.reason {
          :fault => tally.fault_moves += 1
          :quiet => tally.quiet_moves += 1
          :balance => tally.balance_moves += 1
        }
      }
      :ended_frame(_) | :slept => {}
      :finished => expect event == events.last() and report.status == :finished(event.start)
      :failed(unserved) => {
        expect event == events.last() and report.status == :failed(unserved)
        expect unserved.instruction == done
        expect unserved.needs == real_features(program[done])
        tally.faults += 1
      }
    }
  }

  // It gets as far as its first instruction that nothing can serve, and no further.
  hopeless = program.find_where(needs => not task.allowed.any(id => world.can_serve(id, needs)))
  expect done == (hopeless else program.size)
  expect if hopeless is none { report.status is :finished(_) } else { report.status is :failed(_) }

  // A keep has no event, so it's left to the model.
  tally.faults += tally.emulated + tally.fault_moves
  expect report.core == core and report.tally == Tally { ..tally, keeps: report.tally.keeps }
}

// Follows a task's events through its script, to see that frames end just where it has them.
fn check_frames(task: WorldTask, events: [Event], report: TaskReport) {
  steps = task.unrolled()
  frames = task.frames()
  var done = 0, ended = 0, last_end = task.joins_at, first_beat = 0, began = 0, is_resting = false
  for event in events {
    if event.action is :moved(_) { continue }
    if is_resting {
      period = frames[ended - 1].period
      expect event.action is :slept and event.start == last_end
      expect event.end - event.start < period and (event.end - first_beat) % period == 0
      last_end = event.end
      is_resting = false
      continue
    }

    if frames.get(ended) is some(next) and next.first == done {
      began = last_end
      if next.opens_phase { first_beat = began }
    }

    expect (event.action is :ended_frame(_)) == (frames.get(ended)?.end == done)
    match event.action {
      :ran(batch) | :emulated(batch) => done += batch.count
      :slept => {
        expect steps[done] == :sleep(event.end - event.start)
        done += 1
      }
      :ended_frame(frame) => {
        period = frames[ended].period
        expect frame.number == ended and event.start == event.end
        expect frame.beat == began and (began - first_beat) % period == 0
        expect began + frame.missed * period < event.end <= began + (frame.missed + 1) * period
        is_resting = (event.end - first_beat) % period != 0
        ended += 1
      }
      :finished => expect ended == frames.size
      :moved(_) | :failed(_) => {}
    }

    last_end = event.end
  }

  expect report.timing.frames == ended
}
