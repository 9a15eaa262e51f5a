// A world is a machine, a policy and some tasks, which the kernel and the model can both run.
// Features and cores are plain numbers here, not the package's masks.

import coremix { Policy }

pub data WorldCore { features: List<Int>, ticks: Int }
pub type WorldStep = run(List<Int>, Int) | sleep(Int)
pub data WorldPhase { mix: List<WorldStep>, rounds: Int, period: Int? = none }

pub data WorldTask {
  allowed: List<Int>,
  script: List<WorldPhase>,
  joins_at: Int = 0,
  priority: Int = 0,
}

pub data World {
  cores: List<WorldCore>,
  emulators: Map<Int, Int> = Map(),
  policy: Policy,

  // These are in the order that they join.
  tasks: List<WorldTask>,
}

// Returns the script with its rounds written out, and each instruction as a step of its own.
pub fn WorldTask.unrolled(self) -> List<WorldStep> {
  var steps = List<WorldStep>()
  for phase in @script {
    for _ in 0..phase.rounds {
      for step in phase.mix {
        match step {
          :run(needs, count) => steps.grow_by(count, :run(needs, 1))
          :sleep(ticks) => if ticks > 0 { steps.push(step) }
        }
      }
    }
  }

  steps
}

// A frame that a script asks for. Its steps are those from `first` up to `end` in the unrolled
// script.
pub data WorldFrame { first: Int, end: Int, period: Int, opens_phase: Bool }

pub fn WorldTask.frames(self) -> List<WorldFrame> {
  var frames = List<WorldFrame>(), first = 0
  for phase in @script {
    size = phase.mix.sum(step => match step {
      :run(_, count) => count
      :sleep(ticks) => min(ticks, 1)
    })

    for round in 0..phase.rounds {
      if size > 0 and phase.period is some(period) {
        frames.push(WorldFrame { first, end: first + size, period, opens_phase: round == 0 })
      }

      first += size
    }
  }

  frames
}

pub fn World.is_small(self, core: Int) -> Bool {
  @cores[core].features.all(feature => @cores.all(other => other.features.has(feature)))
}

// Whether an instruction needs a feature that only some of the cores have.
pub fn World.needs_extra(self, needs: [Int]) -> Bool {
  needs.any(feature => 0 < @cores.count(core => core.features.has(feature)) < @cores.size)
}

// Whether an instruction needs a feature that this core has and the small cores lack.
pub fn World.uses_extra(self, core: Int, needs: [Int]) -> Bool {
  @needs_extra(needs.filter(feature => @cores[core].features.has(feature)))
}

pub fn World.missing(self, core: Int, needs: [Int]) -> List<Int> {
  needs.filter(feature => not @cores[core].features.has(feature))
}

pub fn World.can_serve(self, core: Int, needs: [Int]) -> Bool {
  @missing(core, needs).all(feature => @emulators.has(feature))
}
