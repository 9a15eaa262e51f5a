// Random worlds for the other tests. Most have three features and more tasks than room, so that
// tasks often get in each other's way. Features and cores are plain numbers here, not the package's
// masks.

import coremix { Policy }
import random

pub data WorldCore { features: List<Int>, ticks: Int }
pub type WorldStep = run(List<Int>, Int) | sleep(Int)
pub data WorldPhase { mix: List<WorldStep>, rounds: Int, period: Int? = none }

pub data WorldTask {
  allowed: List<Int>,
  script: List<WorldPhase>,
  joins_at: Int = 0,
  priority: Int = 0,
}

pub data World {
  cores: List<WorldCore>,
  emulators: Map<Int, Int>,
  policy: Policy,

  // These are in the order that they join.
  tasks: List<WorldTask>,
}

// The first two kinds have up to six cores. Their tasks all start together, or else join one after
// another, some while the machine is busy and some after it has gone idle. A large world has 7 to
// 64 cores, and its tasks join quickly enough to load them all. The paced kinds, a small one and a
// large one, have periods and priorities. So do the roomy kinds, where urgent tasks wake on empty
// cores, and downloads keep some of the cores busy.
pub type WorldKind = together | staggered | large | paced | large_paced | roomy | large_roomy

pub fn WorldKind.is_large(self) -> Bool { self is :large | :large_paced | :large_roomy }

pub fn World.from_seed(seed: u64, kind: WorldKind = :together) -> World {
  var rng = random.new(seed), cores = List<WorldCore>(), emulators = Map<Int, Int>()
  core_count = if kind.is_large() { min(7 + rng.below(80), 64) } else { 1 + rng.below(6) }
  for _ in 0..core_count {
    features = if rng.below(3) == 0 { [] } else { some_features(edit rng, percent: 65) }
    cores.push(WorldCore { features, ticks: 1 + rng.below(3) })
  }

  for feature in some_features(edit rng, percent: 70) { emulators[feature] = 1 + rng.below(8) }
  policy = Policy {
    fault_ticks: rng.below(4),
    move_ticks: rng.below(4) * rng.below(12),
    slice_ticks: 1 + rng.below(3) * rng.below(30),
    half_life_ticks: 1 + rng.below(30),
    quiet_ticks: rng.below(40),
  }

  var tasks = List<WorldTask>(), time = 0
  task_count = if kind.is_large() { core_count + rng.below(core_count) } else { 1 + rng.below(7) }
  for _ in 0..task_count { tasks.push(random_task(edit rng, core_count)) }
  for edit task in tasks {
    time += match kind {
      :together => 0
      :staggered => rng.below(4) * rng.below(40)
      :paced | :roomy => rng.below(2) * rng.below(30)
      :large | :large_paced | :large_roomy => rng.below(2)
    }

    task.joins_at = time
  }

  var world = World { cores, emulators, policy, tasks }
  if kind is :paced | :large_paced | :roomy | :large_roomy { world.add_pace(edit rng) }
  if kind is :roomy | :large_roomy { world.add_room(edit rng) }
  world
}

// Short periods make frames that end exactly on a beat, and long ones make frames that are on time.
fn World.add_pace(edit self, edit rng: random.Rng) {
  @policy.max_passes = rng.below(4)
  for edit task in @tasks {
    task.priority = rng.below(4)
    for edit phase in task.script {
      if rng.below(3) > 0 { phase.period = 1 + rng.below(3) * rng.below(40) }
    }
  }
}

// Tasks sleep in every round, and a longer quiet period lets them remember features through it.
fn World.add_room(edit self, edit rng: random.Rng) {
  @policy.wake_on_empty_core = true
  @policy.quiet_ticks *= 1 + rng.below(4)
  for edit task in @tasks {
    for edit phase in task.script {
      phase.mix.push(:sleep(1 + rng.below(15)))
      phase.rounds += 2
    }
  }

  joins_at = @tasks[@tasks.size - 1].joins_at
  for core in 0..@cores.size {
    script = [WorldPhase { mix: [:run([], rng.below(200))], rounds: 1 }]
    if rng.below(2) == 0 { @tasks.push(WorldTask { allowed: [core], script, joins_at }) }
  }
}

// A world where prices matter: every feature can be emulated, a turn has room for many faults, and
// some cores are crowded. Only task 0 can move. The others stay busy until the given time, so the
// loads around it don't change.
pub fn World.with_steady_loads(seed: u64, until: Int) -> World {
  var rng = random.new(seed), cores = List<WorldCore>(), emulators = Map<Int, Int>()
  for _ in 0..3 + rng.below(4) {
    cores.push(WorldCore { features: some_features(edit rng, percent: 40), ticks: 1 })
  }

  for feature in some_features(edit rng, percent: 100) { emulators[feature] = 1 + rng.below(4) }
  policy = Policy {
    fault_ticks: rng.below(2),
    move_ticks: rng.below(20),
    slice_ticks: 20 + rng.below(40),
    half_life_ticks: 1 + rng.below(30),
    quiet_ticks: rng.below(40),
  }

  var mix: List<WorldStep> = [:sleep(rng.below(60))]
  for _ in 0..2 + rng.below(4) {
    mix.push(:run(some_features(edit rng, percent: 35), 1 + rng.below(4)))
  }

  allowed = List.filled_by(cores.size, core => core)
  var tasks: List<WorldTask> = [WorldTask { allowed, script: [WorldPhase { mix, rounds: 20 }] }]
  for core in allowed {
    busy = WorldTask { allowed: [core], script: [WorldPhase { mix: [:run([], until)], rounds: 1 }] }
    tasks.grow_by(rng.below(2) * (1 + rng.below(3)), busy)
  }

  World { cores, emulators, policy, tasks }
}

const six_features = [0, 1, 2, 3, 4, 63]

// A world with six features, where each task runs a few stray instructions and then a loop. One of
// its allowed cores has all of the loop's features, and no round is long enough to forget one.
pub fn World.with_loops(seed: u64) -> World {
  var rng = random.new(seed), world = World.from_seed(seed)
  world.cores = List.filled_by(3 + rng.below(8), _ => WorldCore {
    features: some_features(edit rng, percent: 45, six_features),
    ticks: 1 + rng.below(2),
  })

  for feature in some_features(edit rng, percent: 70, six_features[2..5]) {
    world.emulators[feature] = 1 + rng.below(8)
  }

  // A round has at most 12 instructions, each of which may need six emulators, and a short sleep.
  world.policy.quiet_ticks = 12 * (world.policy.fault_ticks + 6 * 8) + 20
  for edit task in world.tasks {
    home = rng.below(world.cores.size)
    task.allowed = List
      .filled_by(world.cores.size, core => core)
      .filter(core => core == home or rng.below(5) > 0)
    strays = List.filled_by(rng.below(5), _ => {
      WorldStep.run(some_features(edit rng, percent: 25, six_features), 1 + rng.below(5))
    })

    var mix = List.filled_by(2 + rng.below(3), _ => {
      WorldStep.run(some_features(edit rng, percent: 40, world.cores[home].features), rng.below(4))
    })

    mix.push(:sleep(rng.below(2) * rng.below(20)))
    task.script = [WorldPhase { mix: strays, rounds: 1 }, WorldPhase { mix, rounds: 8 }]
  }

  world
}

// A world with six features and long mixes, which may or may not outlast a slice. Each feature is
// needed seldom, so that just when it was last needed decides returns, balancing and later faults.
pub fn World.with_long_mixes(seed: u64) -> World {
  var rng = random.new(seed), world = World.with_loops(seed)
  world.cores[0].features = []
  world.policy.slice_ticks = 10 + rng.below(3) * rng.below(150)
  world.policy.quiet_ticks = rng.below(80)
  for edit task in world.tasks {
    task.script = List.filled_by(1 + rng.below(3), _ => {
      usable = world.cores[task.allowed[rng.below(task.allowed.size)]].features
      percent = 2 + rng.below(10)
      mix = List.filled_by(1 + rng.below(60), _ => {
        WorldStep.run(some_features(edit rng, percent, usable), 1 + rng.below(2) * rng.below(3))
      })

      WorldPhase {
        mix,
        rounds: 1 + rng.below(5),
        period: if rng.below(6) == 0 { 50 } else { none },
      }
    })
  }

  world
}

fn some_features(edit rng: random.Rng, percent: Int, among: [Int] = [0, 1, 63]) -> List<Int> {
  var features = List<Int>()
  for feature in among {
    if rng.below(100) < percent { features.push(feature) }
  }

  features
}

fn random_task(edit rng: random.Rng, core_count: Int) -> WorldTask {
  var allowed: List<Int> = [rng.below(core_count)], script = List<WorldPhase>()
  for core in 0..core_count {
    if rng.below(4) > 0 { allowed.push_unique(core) }
  }

  for _ in 0..rng.below(4) {
    var mix = List<WorldStep>()
    for _ in 0..rng.below(5) {
      mix.push(match rng.below(6) {
        0 => :sleep(rng.below(25))
        1 | 2 => :run([], rng.below(12))
        else => :run(some_features(edit rng, percent: 40), rng.below(7))
      })
    }

    script.push(WorldPhase { mix, rounds: rng.below(3) * rng.below(5) })
  }

  WorldTask { allowed: allowed.sorted(), script }
}

// Returns the script with its rounds written out, and each instruction as a step of its own.
pub fn WorldTask.unrolled(self) -> List<WorldStep> {
  var steps = List<WorldStep>()
  for phase in @script {
    for _ in 0..phase.rounds {
      for step in phase.mix {
        match step {
          :run(needs, count) => steps.grow_by(count, :run(needs, 1))
          :sleep(ticks) => if ticks > 0 { steps.push(step) }
        }
      }
    }
  }

  steps
}

// A frame that a script asks for. Its steps are those from `first` up to `end` in the unrolled
// script.
pub data WorldFrame { first: Int, end: Int, period: Int, opens_phase: Bool }

pub fn WorldTask.frames(self) -> List<WorldFrame> {
  var frames = List<WorldFrame>(), first = 0
  for phase in @script {
    size = phase.mix.sum(step => match step {
      :run(_, count) => count
      :sleep(ticks) => min(ticks, 1)
    })

    for round in 0..phase.rounds {
      if size > 0 and phase.period is some(period) {
        frames.push(WorldFrame { first, end: first + size, period, opens_phase: round == 0 })
      }

      first += size
    }
  }

  frames
}

pub fn World.is_small(self, core: Int) -> Bool {
  @cores[core].features.all(feature => @cores.all(other => other.features.has(feature)))
}

// Whether an instruction needs a feature that only some of the cores have.
pub fn World.needs_extra(self, needs: [Int]) -> Bool {
  needs.any(feature => 0 < @cores.count(core => core.features.has(feature)) < @cores.size)
}

// Whether an instruction needs a feature that this core has and the small cores lack.
pub fn World.uses_extra(self, core: Int, needs: [Int]) -> Bool {
  @needs_extra(needs.filter(feature => @cores[core].features.has(feature)))
}

pub fn World.missing(self, core: Int, needs: [Int]) -> List<Int> {
  needs.filter(feature => not @cores[core].features.has(feature))
}

pub fn World.can_serve(self, core: Int, needs: [Int]) -> Bool {
  @missing(core, needs).all(feature => @emulators.has(feature))
}
