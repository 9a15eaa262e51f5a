// The cores, what each of them understands, and what the kernel can emulate.

part proofs/machine

import ./mask { Bit, Mask }
import ./time { PositiveTicks }

// This is only a tag, which keeps a mask of features apart from a mask of cores. It isn't a
// feature's number, which is a Bit.
pub type Feature {}
pub type Features = Mask<Feature>
pub type CoreSet = Mask<Core>

// A core's position in the list that its Machine was made from.
pub type CoreId = Bit

pub data Core { features: Features = Features.empty(), ticks_per_instruction: PositiveTicks = 1 }

// Software that stands in for one feature, and takes this long for each instruction.
pub data Emulator { feature: Bit, ticks: PositiveTicks }

pub type BadMachine = no_cores | too_many_cores(Int) | two_emulators(Bit)

pub BadMachine is Shown {
  fn text(self) -> Text {
    match self {
      :no_cores => "a machine needs at least one core"
      :too_many_cores(count) => "a core mask holds 64 cores, but this machine has {count}"
      :two_emulators(feature) => "feature {feature} has two emulators"
    }
  }
}

pub type Machine {
  pub readonly cores: List<Core>,
  pub readonly all_cores: CoreSet,

  // The cores with only the features that every core has. The rest are the capable cores.
  pub readonly small_cores: CoreSet,

  // The features that some cores have and others lack.
  pub readonly extras: Features,
  pub readonly emulable: Features,

  // These two are indexed by feature.
  cores_with: [CoreSet; 64],
  emulator_ticks: [PositiveTicks?; 64],
} where 1 <= cores.size <= 64
  claim every core in 0..64 { @all_cores.has(core) == (core < @cores.size) }
  claim every feature in 0..64 { lists_cores_with(@cores_with[feature], @cores, feature) }
  claim every core in 0..64 { @small_cores.has(core) == is_small(@cores, core) }
  claim every feature in 0..64 { @extras.has(feature) == is_extra(@cores, feature) }
  claim every feature in 0..64 {
    @emulable.has(feature) == (@emulator_ticks[feature] is not none)
  }

pub fn Machine.new(cores: [Core], emulators: [Emulator] = []) -> Machine fails BadMachine {
  claim succeeds
    == (1 <= cores.size <= 64 and every at, emulator in emulators {
      every earlier in emulators[..at] { earlier.feature != emulator.feature }
    })

  claim if succeeds { result.cores == cores }
  claim if succeeds {
    every bit in 0..64 {
      result.emulable.has(bit) == any given in emulators { given.feature == bit }
    }
  }

  claim if succeeds {
    every given in emulators { result.emulator_ticks[given.feature] == given.ticks }
  }

  if cores.is_empty() { fail :no_cores }
  if cores.size > 64 { fail :too_many_cores(cores.size) }

  var emulable = Features.empty(), emulator_ticks: [PositiveTicks?; 64] = [none; 64]
  for emulator in emulators {
    if emulable.has(emulator.feature) { fail :two_emulators(emulator.feature) }
    emulable = emulable.plus(emulator.feature)
    emulator_ticks[emulator.feature] = emulator.ticks
  }

  var cores_with = [CoreSet.empty(); 64]
  for feature in 0..64 {
    cores_with[feature] = cores_where(cores, core => core.features.has(feature))
  }

  everywhere = common_features(cores)

  Machine {
    cores,
    all_cores: cores_where(cores, _ => true),
    small_cores: cores_where(cores, core => everywhere.has_all(core.features)),
    extras: all_features(cores).difference(everywhere),
    emulable,
    cores_with,
    emulator_ticks,
  }
}

fn all_features(cores: [Core]) -> Features {
  claim every bit in 0..64 {
    result.has(bit) == any core in cores { core.features.has(bit) }
  }

  var found = Features.empty()
  for core in cores { found = found.union(core.features) }

  found
}

fn common_features(cores: [Core]) -> Features {
  claim every bit in 0..64 {
    result.has(bit) == every core in cores { core.features.has(bit) }
  }

  var common = Features.full()
  for core in cores { common = common.intersection(core.features) }

  common
}

fn cores_where(cores: [Core], matches: pure fn(Core) -> Bool) -> CoreSet {
  require cores.size <= 64
  claim every id in 0..64 { result.has(id) == (id < cores.size and matches(cores[id])) }

  var found = CoreSet.empty()
  for id, core in cores {
    if matches(core) { found = found.plus(id) }
  }

  found
}

// Returns the cores that have all of these features. It takes one AND for each feature, however
// many cores there are.
pub fn Machine.cores_for(self, needs: Features) -> CoreSet {
  claim every core in 0..64 {
    result.has(core) == (core < @cores.size and @cores[core].features.has_all(needs))
  }

  var found = @all_cores, rest = needs
  while rest.pop_lowest() is some(feature) {
    invariant needs.has_all(rest)
    invariant every core in 0..64 {
      found.has(core) == (core < @cores.size and @cores[core].features.union(rest).has_all(needs))
    }

    found = found.intersection(@cores_with[feature])
  }

  found
}

// Returns those of these features that at least one of these cores has.
internal fn Machine.found_on(self, cores: CoreSet, features: Features) -> Features {
  claim every feature in 0..64 {
    result.has(feature) == (features.has(feature) and any_has(self, cores, feature))
  }

  var found = Features.empty(), rest = features
  while rest.pop_lowest() is some(feature) {
    invariant features.has_all(rest)
    invariant every other in 0..64 {
      found.has(other)
        == (features.has(other) and not rest.has(other) and any_has(self, cores, other))
    }

    if not cores.intersection(@cores_with[feature]).is_empty() { found = found.plus(feature) }
  }

  found
}

// Returns the cores that have all of these features, apart from any that can be emulated.
pub fn Machine.servers_for(self, needs: Features) -> CoreSet {
  claim every core in 0..64 { result.has(core) == can_serve(self, core, needs) }

  @cores_for(needs.difference(@emulable))
}

// Returns how long it takes to emulate one instruction on a core that lacks these features.
pub fn Machine.emulation_ticks(self, missing: Features) -> Int {
  require @emulable.has_all(missing)
  claim result >= 1 or missing.is_empty()
  claim result == @emulation_below(64, missing)

  var total = 0, rest = missing
  while rest.pop_lowest() is some(feature) {
    invariant total + @emulation_below(64, rest) == @emulation_below(64, missing)

    proof adds_one_emulator(self, 64, rest, feature)
    total += @emulator_ticks[feature] else panic("an emulable feature has an emulator")
  }

  total
}

// The cores that would spend least on emulating an instruction, and how long that is.
internal data Cheapest { cores: CoreSet, ticks: Int }

// Finds the cheapest of the allowed cores that can serve an instruction, or none if none can. If
// any of them has all of its features, those are the cheapest, and take no ticks.
internal fn Machine.cheapest_for(self, needs: Features, allowed: CoreSet) -> Cheapest? {
  claim (result is none)
    == every core in 0..@cores.size { not (allowed.has(core) and can_serve(self, core, needs)) }

  claim if result is some(found) {
    not found.cores.is_empty() and every core in 0..64 {
      found.cores.has(core) == is_cheapest(self, core, needs, allowed)
    }
  }

  claim if result is some(found) {
    every core in 0..64 {
      if found.cores.has(core) { @emulation_on(core, needs) == found.ticks }
    }
  }

  native = allowed.intersection(@cores_for(needs))
  if not native.is_empty() {
    proof only_native_is_free(self, needs)
    return Cheapest { cores: native, ticks: 0 }
  }

  // Cores that lack the same features cost the same, so this takes one pass for each kind of core.
  servers = allowed.intersection(@servers_for(needs))
  var rest = copy servers, best: Cheapest? = none
  while rest.pop_lowest() is some(core) {
    invariant servers.has_all(rest)
    invariant if best is some(found) {
      not found.cores.is_empty() and every other in 0..64 {
        if servers.has(other) and not rest.has(other) {
          found.ticks <= @emulation_on(other, needs)
            and found.cores.has(other) == (found.ticks == @emulation_on(other, needs))
        } else {
          not found.cores.has(other)
        }
      }
    } else {
      rest == servers
    }

    alike = rest.intersection(@cores_like(core, needs)).plus(core)
    rest = rest.difference(alike)
    ticks = @emulation_ticks(needs.difference(@cores[core].features))
    best = match best {
      some(found) if found.ticks < ticks => found
      some(found) if found.ticks == ticks => Cheapest { cores: found.cores.union(alike), ticks }
      else => Cheapest { cores: alike, ticks }
    }
  }

  best
}

// Returns the cores that have just the same ones of these features as the given core.
fn Machine.cores_like(self, core: CoreId, needs: Features) -> CoreSet {
  proved require core < @cores.size
  claim every other in 0..64 {
    if result.has(other) { @emulation_on(other, needs) == @emulation_on(core, needs) }
  } by {
    if result.has(other) {
      more_features_cost_no_more(self, other, core, needs)
      more_features_cost_no_more(self, core, other, needs)
    }
  }

  var found = @all_cores, rest = needs
  while rest.pop_lowest() is some(feature) {
    invariant @all_cores.has_all(found)
    invariant every other in 0..64 {
      every bit in 0..64 {
        if found.has(other) and needs.has(bit) and not rest.has(bit) {
          @cores[other].features.has(bit) == @cores[core].features.has(bit)
        }
      }
    }

    having = @cores_with[feature]
    found = if having.has(core) { found.intersection(having) } else { found.difference(having) }
  }

  found
}

spec fn lists_cores_with(found: CoreSet, cores: [Core], feature: Bit) -> Bool {
  every core in 0..64 {
    found.has(core) == (core < cores.size and cores[core].features.has(feature))
  }
}

spec fn is_small(cores: [Core], core: Int) -> Bool {
  0 <= core < cores.size and every other in cores { other.features.has_all(cores[core].features) }
}

spec fn is_extra(cores: [Core], feature: Bit) -> Bool {
  (any core in cores { core.features.has(feature) })
    and any core in cores { not core.features.has(feature) }
}

spec fn any_has(machine: Machine, cores: CoreSet, feature: Bit) -> Bool {
  any core in 0..machine.cores.size {
    cores.has(core) and machine.cores[core].features.has(feature)
  }
}

// Whether each feature that an instruction needs is either in the core or can be emulated.
pub spec fn can_serve(machine: Machine, core: Int, needs: Features) -> Bool {
  0 <= core < machine.cores.size and every feature in 0..64 {
    if needs.has(feature) {
      machine.cores[core].features.has(feature) or machine.emulable.has(feature)
    }
  }
}

// Whether this is an allowed core that can serve an instruction, and no other would emulate less.
pub spec fn is_cheapest(machine: Machine, core: Int, needs: Features, allowed: CoreSet) -> Bool {
  can_serve(machine, core, needs) and allowed.has(core) and every other in 0..64 {
    if allowed.has(other) and can_serve(machine, other, needs) {
      machine.emulation_on(core, needs) <= machine.emulation_on(other, needs)
    }
  }
}

spec fn Machine.emulation_on(self, core: CoreId, needs: Features) -> Int {
  if core < @cores.size {
    @emulation_below(64, needs.difference(@cores[core].features))
  } else {
    0
  }
}

// The total time of the emulators for those of these features that are below `end`.
spec fn Machine.emulation_below(self, end: Int, missing: Features) -> Int {
  claim result >= 0
  claim if missing.is_empty() { result == 0 }

  if not 1 <= end <= 64 { return 0 }
  last = if missing.has(end - 1) { @emulator_ticks[end - 1] else 0 } else { 0 }
  @emulation_below(end - 1, missing) + last
}

// Whether an instruction needs a feature that this core has and the small cores lack.
pub spec fn uses_extra(machine: Machine, core: Int, needs: Features) -> Bool {
  0 <= core < machine.cores.size and any feature in 0..64 {
    needs.has(feature) and machine.extras.has(feature) and machine.cores[core].features.has(feature)
  }
}
