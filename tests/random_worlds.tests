// Draws worlds from seeds. Their times are short, so that the model can follow them tick by tick.

import coremix { Policy }
import random
import ./worlds { World, WorldCore, WorldPhase, WorldStep, WorldTask }

// A varied world has a little of everything. Each other kind leans on something that those seldom
// reach, which its function below describes.
pub type WorldKind = varied(Conditions) | loops | long_mixes | steady_loads

// Any of these can go together.
pub data Conditions {
  // It has 7 to 64 cores, and not 1 to 6.
  is_large: Bool = false,

  // Its tasks join one after another, and not all at the start.
  is_staggered: Bool = false,

  // It has periods and priorities.
  is_paced: Bool = false,

  // Urgent tasks wake on empty cores, and downloads keep some of the cores busy.
  is_roomy: Bool = false,
}

// The tests with fixed seeds add one condition at a time.
pub const together = Conditions {}
pub const staggered = Conditions { is_staggered: true }
pub const paced = Conditions { ..staggered, is_paced: true }
pub const roomy = Conditions { ..paced, is_roomy: true }

pub fn Conditions.large(self) -> Conditions { Conditions { ..self, is_large: true } }

pub fn random_world(seed: u64, kind: WorldKind) -> World {
  var rng = random.new(seed)
  match kind {
    :varied(conditions) => varied_world(edit rng, conditions)
    :loops => world_of_loops(edit rng)
    :long_mixes => world_of_long_mixes(edit rng)
    :steady_loads => world_of_steady_loads(edit rng)
  }
}

// Has three features and more tasks than room, so that tasks often get in each other's way.
fn varied_world(edit rng: random.Rng, conditions: Conditions) -> World {
  is_large = conditions.is_large
  core_count = if is_large { min(7 + rng.below(80), 64) } else { 1 + rng.below(6) }
  cores = List.filled_by(core_count, _ => {
    features = if rng.below(3) == 0 { [] } else { some_features(edit rng, percent: 65) }
    WorldCore { features, ticks: 1 + rng.below(3) }
  })

  emulators = some_emulators(edit rng, three_features)
  policy = random_policy(edit rng)
  task_count = if is_large { core_count + rng.below(core_count) } else { 1 + rng.below(7) }
  tasks = List.filled_by(task_count, _ => varied_task(edit rng, core_count))

  var world = World { cores, emulators, policy, tasks }
  if conditions.is_staggered { stagger(edit world, edit rng, conditions) }
  if conditions.is_paced { add_pace(edit world, edit rng) }
  if conditions.is_roomy { add_room(edit world, edit rng) }
  world
}

fn varied_task(edit rng: random.Rng, core_count: Int) -> WorldTask {
  var allowed: List<Int> = [rng.below(core_count)], script = List<WorldPhase>()
  for core in 0..core_count {
    if rng.below(4) > 0 { allowed.push_unique(core) }
  }

  for _ in 0..rng.below(4) {
    var mix = List<WorldStep>()
    for _ in 0..rng.below(5) {
      mix.push(match rng.below(6) {
        0 => :sleep(rng.below(25))
        1 | 2 => :run([], rng.below(12))
        else => :run(some_features(edit rng, percent: 40), rng.below(7))
      })
    }

    script.push(WorldPhase { mix, rounds: rng.below(3) * rng.below(5) })
  }

  WorldTask { allowed: allowed.sorted(), script }
}

// Some tasks join while the machine is busy, and some after it has gone idle. They come closer
// together where they have to load many cores, or to meet for their priorities to matter.
fn stagger(edit world: World, edit rng: random.Rng, conditions: Conditions) {
  var time = 0
  for edit task in world.tasks {
    time += if conditions.is_large {
      rng.below(2)
    } else if conditions.is_paced {
      rng.below(2) * rng.below(30)
    } else {
      rng.below(4) * rng.below(40)
    }

    task.joins_at = time
  }
}

// Short periods make frames that end exactly on a beat, and long ones make frames that are on time.
fn add_pace(edit world: World, edit rng: random.Rng) {
  world.policy.max_passes = rng.below(4)
  for edit task in world.tasks {
    task.priority = rng.below(4)
    for edit phase in task.script {
      if rng.below(3) > 0 { phase.period = 1 + rng.below(3) * rng.below(40) }
    }
  }
}

// Tasks sleep in every round, and a longer quiet period lets them remember features through it.
fn add_room(edit world: World, edit rng: random.Rng) {
  world.policy.wake_on_empty_core = true
  world.policy.quiet_ticks *= 1 + rng.below(4)
  for edit task in world.tasks {
    for edit phase in task.script {
      phase.mix.push(:sleep(1 + rng.below(15)))
      phase.rounds += 2
    }
  }

  joins_at = world.tasks[world.tasks.size - 1].joins_at
  for core in 0..world.cores.size {
    script = [WorldPhase { mix: [:run([], rng.below(200))], rounds: 1 }]
    if rng.below(2) == 0 {
      world.tasks.push(WorldTask { allowed: [core], script, joins_at })
    }
  }
}

// Has six features, and each task runs a few stray instructions and then a loop. One of its allowed
// cores has all of the loop's features, and no round is long enough to forget one.
fn world_of_loops(edit rng: random.Rng) -> World {
  cores = six_feature_cores(edit rng)
  emulators = some_emulators(edit rng, six_features)

  // A round has at most 12 instructions, each of which may need six emulators, and a short sleep.
  var policy = random_policy(edit rng)
  policy.quiet_ticks = 12 * (policy.fault_ticks + 6 * 8) + 20

  tasks = List.filled_by(1 + rng.below(7), _ => {
    home = rng.below(cores.size)
    strays = List.filled_by(rng.below(5), _ => {
      WorldStep.run(some_features(edit rng, percent: 25, six_features), 1 + rng.below(5))
    })

    var mix = List.filled_by(2 + rng.below(3), _ => {
      WorldStep.run(some_features(edit rng, percent: 40, cores[home].features), rng.below(4))
    })

    mix.push(:sleep(rng.below(2) * rng.below(20)))
    script = [WorldPhase { mix: strays, rounds: 1 }, WorldPhase { mix, rounds: 8 }]
    WorldTask { allowed: most_cores(edit rng, cores.size, home), script }
  })

  World { cores, emulators, policy, tasks }
}

// Has six features, a small core, and long mixes that may or may not outlast a slice. Each feature
// is needed seldom, so that just when it was last needed decides returns, balancing and later
// faults.
fn world_of_long_mixes(edit rng: random.Rng) -> World {
  var cores = six_feature_cores(edit rng)
  cores[0].features = []
  emulators = some_emulators(edit rng, six_features)

  var policy = random_policy(edit rng)
  policy.slice_ticks = 10 + rng.below(3) * rng.below(150)
  policy.quiet_ticks = rng.below(80)

  tasks = List.filled_by(1 + rng.below(7), _ => {
    home = rng.below(cores.size)
    allowed = most_cores(edit rng, cores.size, home)
    script = List.filled_by(1 + rng.below(3), _ => {
      usable = cores[allowed[rng.below(allowed.size)]].features
      percent = 2 + rng.below(10)
      mix = List.filled_by(1 + rng.below(60), _ => {
        WorldStep.run(some_features(edit rng, percent, usable), 1 + rng.below(2) * rng.below(3))
      })

      WorldPhase {
        mix,
        rounds: 1 + rng.below(5),
        period: if rng.below(6) == 0 { 50 } else { none },
      }
    })

    WorldTask { allowed, script }
  })

  World { cores, emulators, policy, tasks }
}

pub const steady_until = 500

// Prices matter here: every feature can be emulated, a turn has room for many faults, and some
// cores are crowded. Only task 0 can move. The others stay busy until `steady_until`, so the loads
// around it don't change.
fn world_of_steady_loads(edit rng: random.Rng) -> World {
  var cores = List<WorldCore>(), emulators = Map<Int, Int>()
  for _ in 0..3 + rng.below(4) {
    cores.push(WorldCore { features: some_features(edit rng, percent: 40), ticks: 1 })
  }

  for feature in some_features(edit rng, percent: 100) { emulators[feature] = 1 + rng.below(4) }
  policy = Policy {
    fault_ticks: rng.below(2),
    move_ticks: rng.below(20),
    slice_ticks: 20 + rng.below(40),
    half_life_ticks: 1 + rng.below(30),
    quiet_ticks: rng.below(40),
  }

  var mix: List<WorldStep> = [:sleep(rng.below(60))]
  for _ in 0..2 + rng.below(4) {
    mix.push(:run(some_features(edit rng, percent: 35), 1 + rng.below(4)))
  }

  allowed = List.filled_by(cores.size, core => core)
  var tasks: List<WorldTask> = [WorldTask { allowed, script: [WorldPhase { mix, rounds: 20 }] }]
  for core in allowed {
    busy = WorldTask {
      allowed: [core],
      script: [WorldPhase { mix: [:run([], steady_until)], rounds: 1 }],
    }

    tasks.grow_by(rng.below(2) * (1 + rng.below(3)), busy)
  }

  World { cores, emulators, policy, tasks }
}

const three_features = [0, 1, 63]
const six_features = [0, 1, 2, 3, 4, 63]

fn some_features(edit rng: random.Rng, percent: Int, among: [Int] = three_features) -> List<Int> {
  var features = List<Int>()
  for feature in among {
    if rng.below(100) < percent { features.push(feature) }
  }

  features
}

fn some_emulators(edit rng: random.Rng, among: [Int]) -> Map<Int, Int> {
  var emulators = Map<Int, Int>()
  for feature in some_features(edit rng, percent: 70, among) {
    emulators[feature] = 1 + rng.below(8)
  }

  emulators
}

fn six_feature_cores(edit rng: random.Rng) -> List<WorldCore> {
  List.filled_by(3 + rng.below(8), _ => WorldCore {
    features: some_features(edit rng, percent: 45, six_features),
    ticks: 1 + rng.below(2),
  })
}

// Returns most of the cores, and always this one.
fn most_cores(edit rng: random.Rng, count: Size, home: Int) -> List<Int> {
  List.filled_by(count, core => core).filter(core => core == home or rng.below(5) > 0)
}

fn random_policy(edit rng: random.Rng) -> Policy {
  Policy {
    fault_ticks: rng.below(4),
    move_ticks: rng.below(4) * rng.below(12),
    slice_ticks: 1 + rng.below(3) * rng.below(30),
    half_life_ticks: 1 + rng.below(30),
    quiet_ticks: rng.below(40),
  }
}
