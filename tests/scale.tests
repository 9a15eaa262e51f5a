// The model can only follow short runs. But a tick has no set length, so a world with every time
// multiplied has to turn out the same, and that carries the model's word over to large numbers.

import coremix { Event, Frame, Policy, Timing }
import ./random_worlds { Conditions, random_world }
import ./run { Run }
import ./worlds { World }

// A history is rounded down when it's halved, which doesn't scale, so here it never fades.
const longest_half_life = 1 << 48

fn scaled(take world: World, factor: Int) -> World {
  for edit core in world.cores { core.ticks *= factor }
  for _, edit ticks in world.emulators { ticks *= factor }
  for edit task in world.tasks {
    task.joins_at *= factor
    for edit phase in task.script {
      phase.period = phase.period.map(period => period * factor)
      for edit step in phase.mix {
        if step is :sleep(ticks) { step = :sleep(ticks * factor) }
      }
    }
  }

  world.policy = Policy {
    ..world.policy,
    fault_ticks: world.policy.fault_ticks * factor,
    move_ticks: world.policy.move_ticks * factor,
    slice_ticks: world.policy.slice_ticks * factor,
    half_life_ticks: longest_half_life,
    quiet_ticks: world.policy.quiet_ticks * factor,
  }

  world
}

test "a world turns out the same when every time is billions of times longer" {
  factor = 10_000_000_019
  conditions = Conditions {
    is_large: each(false, true),
    is_staggered: each(false, true),
    is_paced: each(false, true),
    is_roomy: each(false, true),
  }

  world = random_world(u64(each(0..60)), :varied(conditions))
  var short = Run(scaled(world, 1)), long = Run(scaled(world, factor))
  expected = short.finish()
  report = long.finish()
  expect long.events.size == short.events.size
  for at, event in short.events {
    var longer = Event { ..event, start: event.start * factor, end: event.end * factor }
    if event.action is :ended_frame(frame) {
      longer.action = :ended_frame(Frame { ..frame, beat: frame.beat * factor })
    }

    expect long.events[at] == longer
  }

  expect report.tasks.map(task => task.tally) == expected.tasks.map(task => task.tally)
  expect report.tasks.map(task => task.timing) == expected.tasks.map(task => Timing {
    ..task.timing,
    longest_frame: task.timing.longest_frame * factor,
    waited: task.timing.waited * factor,
  })

  expect report.capable.task_ticks == expected.capable.task_ticks * i128(factor)
}
