// A lemma on which cores a move for a fault prefers.

part of placement

proof fn falls_short(
  placement: Placement,
  machine: Machine,
  core: CoreId,
  other: CoreId,
  reached: Features,
) {
  require other < machine.cores.size and not machine.cores[other].features.has_all(reached)
  require machine.found_on(placement.allowed, placement.recent.features).has_all(reached)
  require every newer in 0..64 {
    every feature in 0..64 {
      if reached.has(newer) and placement.would_miss(core, feature, machine) {
        placement.recent.age(newer) <= placement.recent.age(feature)
      }
    }
  }

  claim placement.suits_as_well(core, other, machine)
}
