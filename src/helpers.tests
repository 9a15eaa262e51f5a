// Builds the parts that the tests of single modules need.

import ./load { Load }
import ./machine { CoreSet, Machine }
import ./placement { Placement }
import ./policy { Policy, Priority }
import ./script { Phase, script_instructions }
import ./task { Task }
import ./trail { Terms }

// Takes the priorities of the tasks on each core.
pub fn loads_with(cores: [List<Priority>]) -> List<Load> {
  cores.map(priorities => {
    var load = Load()
    for priority in priorities { load.add(priority, 1) }
    load
  })
}

// Takes the number of tasks on each core, which all have priority 0.
pub fn loads_of(counts: [Size]) -> List<Load> {
  loads_with(counts.map(count => List<Priority>.filled(count, 0)))
}

// Returns a task that has just been spawned on an idle machine.
pub fn task_with(script: [Phase], machine: Machine, allowed: CoreSet = CoreSet.full()) -> Task {
  loads = List.filled(machine.cores.size, Load())
  placement = Placement.start(machine, allowed, loads) else panic("it's allowed a core")
  spec terms = Terms {
    task: 0,
    machine,
    policy: Policy {},
    allowed: placement.allowed,
    instructions: script_instructions(script),
  }

  Task(0, script, placement, 0, proof_only(terms))
}
