import ./load { Load }
import ./policy { Priority }

// Takes the priorities of the tasks on each core.
pub fn loads_with(cores: [List<Priority>]) -> List<Load> {
  cores.map(priorities => {
    var load = Load()
    for priority in priorities { load.add(priority, 1) }
    load
  })
}

// Takes the number of tasks on each core, which all have priority 0.
pub fn loads_of(counts: [Size]) -> List<Load> {
  loads_with(counts.map(count => List<Priority>.filled(count, 0)))
}
