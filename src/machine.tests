fn core_with(features: [Bit]) -> Core { Core { features: Features.of(features) } }

test "a core is small if it has only what every core has" {
  machine = Machine([core_with([5]), core_with([5, 0]), core_with([5]), core_with([5, 0, 63])])
  expect machine.small_cores.list() == [0, 2]
  expect machine.extras.list() == [0, 63]
}

test "the cores for an instruction have all of its features" {
  machine = Machine([core_with([]), core_with([0]), core_with([1]), core_with([0, 1])])
  expect machine.cores_for(Features.empty()).list() == [0, 1, 2, 3]
  expect machine.cores_for(Features.of([1])).list() == [2, 3]
  expect machine.cores_for(Features.of([0, 1])).list() == [3]
  expect machine.cores_for(Features.of([2])).is_empty()
}

test "each missing feature adds its emulator's time" {
  emulators = [Emulator { feature: 0, ticks: 30 }, Emulator { feature: 63, ticks: 4 }]
  machine = Machine([Core {}], emulators)
  expect machine.emulable.list() == [0, 63]
  expect machine.emulation_ticks(Features.of([63])) == 4
  expect machine.emulation_ticks(Features.of([0, 63])) == 34
}

expect Machine(List.filled(64, Core {})).small_cores == CoreSet.full()
expect Machine(List.filled(65, Core {})) fails :too_many_cores(65)
expect Machine([]) fails :no_cores
expect Machine([Core {}], [Emulator { feature: 2, ticks: 1 }; 2]) fails :two_emulators(2)

test "the cheapest cores emulate for the least time, whatever they lack and however slow they are" {
  slow = Core { ..core_with([2]), ticks_per_instruction: 999 }
  cores = [core_with([]), core_with([0]), core_with([0, 1]), slow, core_with([0, 1, 2, 5])]
  emulators = [(0, 3), (1, 4), (2, 7)].map(((feature, ticks)) => Emulator { feature, ticks })
  machine = Machine(cores, emulators)
  needs = Features.of([0, 1, 2])
  expect machine.cheapest_for(needs, CoreSet.full())
    == Cheapest { cores: CoreSet.of([4]), ticks: 0 }
  expect machine.cheapest_for(needs, CoreSet.of([0, 1, 2, 3]))
    == Cheapest { cores: CoreSet.of([2, 3]), ticks: 7 }
  expect machine.cheapest_for(needs, CoreSet.of([0, 1]))
    == Cheapest { cores: CoreSet.of([1]), ticks: 11 }
  expect machine.cheapest_for(Features.of([5]), CoreSet.of([0, 1, 2, 3])) is none
}
