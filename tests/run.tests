// Runs a world on the real kernel.

import coremix {
  Action, Core, CoreSet, Emulator, Event, Features, Instructions, Kernel, Machine, Phase, Report,
  Step,
}
import ./worlds { World, WorldPhase, WorldStep }

// A world on the real kernel, with all that its observer has been told.
pub data Run { world: World, kernel: Kernel, spawned: Size = 0, events: List<Event> = [] }

pub fn Run.new(world: World) -> Run {
  cores = world.cores.map(core => Core {
    features: real_features(core.features),
    ticks_per_instruction: core.ticks,
  })

  emulators = world.emulators.map((feature, ticks) => Emulator { feature, ticks })
  Run { world, kernel: Kernel(Machine(cores, emulators), world.policy) }
}

// Also checks that a kernel with no observer gets just as far.
pub fn Run.pause_at(edit self, time: Int) {
  @spawn_before(time)
  var unwatched = copy @kernel
  unwatched.run_until(time)
  @kernel.watch_until(time, event => @events.push(event))
  expect unwatched.report() == @kernel.report()
}

pub fn Run.finish(edit self) -> Report {
  @spawn_before(Int.max_value())
  @kernel.watch(event => @events.push(event))
}

// Spawns each task that joins before this time, once the kernel has run up to its moment.
pub fn Run.spawn_before(edit self, time: Int) {
  while @world.tasks.get(@spawned) is some(task) and task.joins_at < time {
    @kernel.watch_until(task.joins_at, event => @events.push(event))
    script = task.script.map(real_phase)
    id = @kernel.spawn(
      "task {@spawned}",
      script,
      CoreSet.of_bits(word(task.allowed)),
      task.priority,
    )
    expect id == @spawned
    @spawned += 1
  }
}

// Returns each task's events, with a batch of instructions split into an event for each.
pub fn Run.single_events(self) -> List<List<Event>> {
  var tasks = List.filled(@spawned, List<Event>())
  for event in @events {
    (:ran(batch) | :emulated(batch)) = event.action else {
      tasks[event.task].push(event)
      continue
    }

    ticks = (event.end - event.start) / batch.count
    expect batch.count > 0 and event.end == event.start + batch.count * ticks
    for at in 0..batch.count {
      start = event.start + at * ticks
      single = Instructions { first: batch.first + at, count: 1 }
      action: Action = if event.action is :ran(_) { :ran(single) } else { :emulated(single) }
      tasks[event.task].push(Event { ..event, start, end: start + ticks, action })
    }
  }

  tasks
}

fn real_phase(phase: WorldPhase) -> Phase {
  Phase { mix: phase.mix.map(real_step), rounds: phase.rounds, period: phase.period }
}

fn real_step(step: WorldStep) -> Step {
  match step {
    :run(needs, count) => :run(real_features(needs), count)
    :sleep(ticks) => :sleep(ticks)
  }
}

pub fn real_features(features: [Int]) -> Features { Features.of_bits(word(features)) }

fn word(members: [Int]) -> u64 {
  var bits: u64 = 0
  for member in members { bits |= u64(1) << member }
  bits
}
