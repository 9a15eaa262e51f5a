// Lemmas on how long a core takes to emulate an instruction.

part of machine

proof fn adds_one_emulator(machine: Machine, end: Int, missing: Features, feature: Bit) {
  require 0 <= end <= 64 and not missing.has(feature)
  claim machine.emulation_below(end, missing.plus(feature))
    == machine.emulation_below(end, missing)
      + if feature < end { machine.emulator_ticks[feature] else 0 } else { 0 }

  if end > 0 { adds_one_emulator(machine, end - 1, missing, feature) }
}

proof fn fewer_cost_no_more(machine: Machine, end: Int, fewer: Features, more: Features) {
  require more.has_all(fewer)
  claim machine.emulation_below(end, fewer) <= machine.emulation_below(end, more)

  if 1 <= end <= 64 { fewer_cost_no_more(machine, end - 1, fewer, more) }
}

proof fn more_features_cost_no_more(machine: Machine, rich: CoreId, poor: CoreId, needs: Features) {
  require rich < machine.cores.size and poor < machine.cores.size
  require machine.cores[rich].features.has_all(needs.intersection(machine.cores[poor].features))
  claim machine.emulation_on(rich, needs) <= machine.emulation_on(poor, needs)

  lacked_by_rich = needs.difference(machine.cores[rich].features)
  fewer_cost_no_more(machine, 64, lacked_by_rich, needs.difference(machine.cores[poor].features))
}

proof fn emulation_takes_time(machine: Machine, end: Int, missing: Features) {
  require 0 <= end <= 64 and machine.emulable.has_all(missing)
  claim (machine.emulation_below(end, missing) == 0) == every bit in 0..end { not missing.has(bit) }

  if end > 0 { emulation_takes_time(machine, end - 1, missing) }
}

proof fn only_native_is_free(machine: Machine, needs: Features) {
  claim every core in 0..machine.cores.size {
    if can_serve(machine, core, needs) {
      (machine.emulation_on(core, needs) == 0) == machine.cores[core].features.has_all(needs)
    }
  } by {
    if can_serve(machine, core, needs) {
      emulation_takes_time(machine, 64, needs.difference(machine.cores[core].features))
    }
  }
}

// A core can only be cheaper by having a needed feature that the other lacks, so it isn't small.
pub proof fn cheaper_core_has_more(
  machine: Machine,
  from: CoreId,
  to: CoreId,
  needs: Features,
  allowed: CoreSet,
) {
  require from < machine.cores.size and allowed.has(from)
  require is_cheapest(machine, to, needs, allowed)
    and not is_cheapest(machine, from, needs, allowed)
  claim uses_extra(machine, to, needs) and not machine.small_cores.has(to)
  claim machine.cores[to].features.has_all(needs)
    or allowed.intersection(machine.cores_for(needs)).is_empty()

  only_native_is_free(machine, needs)
  if machine.cores[from].features.has_all(needs.intersection(machine.cores[to].features)) {
    more_features_cost_no_more(machine, from, to, needs)
  }
}
