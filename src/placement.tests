import random
import /tests/features { crypto, matrix, plain, vector }
import ./helpers { loads_of, loads_with, task_with }
import ./machine { Core, Emulator }
import ./script { Phase, Step }

// Cores 0 and 1 are small, 2 has vectors, and 3 has matrices too. Matrices can't be emulated, and
// no core has crypto.
const headset = Machine(
  [Core {}, Core {}, Core { features: vector }, Core { features: vector.union(matrix) }],
  [Emulator { feature: 0, ticks: 8 }, Emulator { feature: 2, ticks: 8 }],
)

// A fault and its emulation cost 10, so three of them cost as much as a move.
const settings = Policy {
  fault_ticks: 2,
  move_ticks: 30,
  slice_ticks: 20,
  half_life_ticks: 100,
  quiet_ticks: 50,
}

fn on_core(core: CoreId, allowed: [CoreId] = [0, 1, 2, 3]) -> Placement {
  Placement { allowed: CoreSet.of(allowed), core }
}

fn Placement.emulations_before_move(edit self, loads: [Load]) -> Int {
  var count = 0
  while @on_fault(headset, settings, loads, vector) == :emulate(10) { count += 1 }
  count
}

test "a task starts on the least loaded small core that it's allowed" {
  expect Placement.start(headset, CoreSet.full(), loads_of([5, 4, 0, 0]))?.core == 1
  expect Placement.start(headset, CoreSet.of([2, 3]), loads_of([0, 0, 1, 1]))?.core == 2
  expect Placement.start(headset, CoreSet.of([4]), loads_of([0, 0, 0, 0])) is none
}

test "a task moves once emulation would cost more than moving" {
  var placement = on_core(0)
  expect placement.emulations_before_move(loads_of([1, 0, 1, 0])) == 3
  expect placement.core == 3
}

test "crowding there puts a move off, unless it's as crowded here" {
  var lonely = on_core(0), crowded = on_core(0)
  expect lonely.emulations_before_move(loads_of([1, 0, 2, 2])) == 7
  expect crowded.emulations_before_move(loads_of([3, 0, 2, 2])) == 3
}

test "a core that empties is noticed in the next turn" {
  var placement = on_core(0)
  for _ in 0..4 {
    expect placement.on_fault(headset, settings, loads_of([1, 0, 9, 9]), vector) is :emulate(_)
  }

  expect placement.on_fault(headset, settings, loads_of([1, 0, 0, 0]), vector) is :emulate(_)
  expect placement.review(:slice_end, headset, settings, loads_of([1, 0, 0, 0])) == :stay
  expect placement.on_fault(headset, settings, loads_of([1, 0, 0, 0]), vector) == :move
}

test "a core that fills up is noticed before a move" {
  var placement = on_core(0)
  expect placement.on_fault(headset, settings, loads_of([1, 0, 0, 0]), vector) is :emulate(_)
  expect placement.emulations_before_move(loads_of([1, 0, 2, 2])) == 6
}

test "a price holds until the history passes it, and not just reaches it" {
  var placement = on_core(0)
  expect placement.on_fault(headset, settings, loads_of([1, 0, 0, 0]), vector) is :emulate(_)
  for _ in 0..2 {
    expect placement.on_fault(headset, settings, loads_of([1, 0, 9, 9]), vector) is :emulate(_)
  }

  expect placement.on_fault(headset, settings, loads_of([1, 0, 0, 0]), vector) == :move
}

test "a price from before a move isn't used on the new core" {
  cores = [Core {}, Core { features: matrix }, Core { features: vector }]
  machine = Machine(cores, [Emulator { feature: 0, ticks: 8 }])
  var placement = on_core(0, allowed: [0, 1, 2]), emulations = 0
  expect placement.on_fault(machine, settings, loads_of([1, 0, 9]), vector) is :emulate(_)
  expect placement.on_fault(machine, settings, loads_of([1, 0, 9]), matrix) == :move
  while placement.on_fault(machine, settings, loads_of([0, 1, 0]), vector) is :emulate(_) {
    emulations += 1
  }

  expect emulations == 3
}

test "rare faults are emulated for good" {
  var placement = on_core(0)
  for _ in 0..100 {
    expect placement.on_fault(headset, settings, loads_of([1, 0, 0, 0]), vector) == :emulate(10)
    placement.ran(headset, plain, 100)
  }
}

test "what can't be emulated moves at once, however crowded the core" {
  var placement = on_core(0)
  expect placement.on_fault(headset, settings, loads_of([1, 0, 0, 99]), matrix) == :move
  expect placement.core == 3
}

test "a core and emulation can serve an instruction together" {
  var placement = on_core(0)
  expect placement.on_fault(headset, settings, loads_of([1, 0, 0, 0]), matrix.union(crypto))
    == :move
  expect placement.on_fault(headset, settings, loads_of([0, 0, 0, 1]), matrix.union(crypto))
    == :emulate(10)
}

test "a capable core that isn't allowed is no help" {
  var placement = on_core(0, allowed: [0, 2])
  expect placement.on_fault(headset, settings, loads_of([1, 0, 0, 0]), matrix) == :give_up
}

test "a task is kept on a capable core until the quiet period's last tick" {
  var placement = on_core(2)
  placement.ran(headset, plain, 49)
  placement.ran(headset, vector, 1)
  placement.ran(headset, plain, 40)
  placement.slept(9)
  expect placement.review(:slice_end, headset, settings, loads_of([0, 0, 1, 0])) == :keep
  placement.slept(1)
  expect placement.review(:slice_end, headset, settings, loads_of([9, 8, 1, 0])) == :drift_back
  expect placement.core == 1
}

test "a feature that no core has doesn't hold a task on a capable core" {
  var placement = on_core(2)
  for _ in 0..5 {
    _ = placement.on_fault(headset, settings, loads_of([0, 0, 1, 0]), crypto)
  }

  expect placement.review(:slice_end, headset, settings, loads_of([0, 0, 1, 0])) == :drift_back
}

test "a task that isn't allowed a small core stays where it is" {
  var placement = on_core(2, allowed: [2, 3])
  placement.slept(999)
  expect placement.review(:slice_end, headset, settings, loads_of([0, 0, 1, 0])) == :stay
}

test "balancing stays among the small cores, and only moves to a shorter queue" {
  var placement = on_core(0)
  expect placement.review(:slice_end, headset, settings, loads_of([2, 1, 0, 0])) == :stay
  expect placement.review(:slice_end, headset, settings, loads_of([3, 1, 0, 0])) == :balance
  expect placement.core == 1
}

test "balancing doesn't take away a feature in use" {
  var placement = on_core(3)
  placement.ran(headset, vector, 1)
  var with_matrices = copy placement
  with_matrices.ran(headset, matrix, 1)
  expect placement.review(:slice_end, headset, settings, loads_of([0, 0, 0, 2])) == :balance
    and placement.core == 2
  expect with_matrices.review(:slice_end, headset, settings, loads_of([0, 0, 0, 2])) == :keep
}

test "balancing ignores a feature from the moment that it's forgotten, until it's needed again" {
  var placement = on_core(3)
  placement.ran(headset, matrix, 1)
  placement.ran(headset, vector, 40)
  placement.slept(9)
  expect placement.review(:slice_end, headset, settings, loads_of([0, 0, 0, 2])) == :keep
  placement.ran(headset, vector, 1)
  var needing_again = copy placement
  expect placement.review(:slice_end, headset, settings, loads_of([0, 0, 0, 2])) == :balance
    and placement.core == 2

  expect needing_again.review(:slice_end, headset, settings, loads_of([0, 0, 0, 1])) == :keep
  needing_again.ran(headset, matrix, 1)
  expect needing_again.review(:slice_end, headset, settings, loads_of([0, 0, 0, 2])) == :keep
}

// Every core here but the first has matrices, which can't be emulated. The last has vectors too.
const matrix_cores = Machine(
  [Core {}, Core { features: matrix }, Core { features: vector.union(matrix) }],
  [Emulator { feature: 0, ticks: 8 }],
)

test "a feature narrows a fault's choice of core until a review forgets it" {
  (asleep, is_reviewed, chosen) = each((49, true, 2), (50, true, 1), (50, false, 2))
  var placement = on_core(0, allowed: [0, 1, 2])
  expect placement.on_fault(matrix_cores, settings, loads_of([1, 0, 1]), vector) is :emulate(_)
  placement.slept(asleep)
  if is_reviewed {
    expect placement.review(:slice_end, matrix_cores, settings, loads_of([1, 0, 1])) == :stay
  }

  expect placement.on_fault(matrix_cores, settings, loads_of([1, 0, 1]), matrix) == :move
  expect placement.core == chosen
}

test "emulating another core's feature counts as quiet, and a return doesn't forget it" {
  var placement = on_core(1, allowed: [0, 1, 2])
  placement.ran(matrix_cores, matrix, 1)
  for _ in 0..5 {
    expect placement.review(:slice_end, matrix_cores, settings, loads_of([0, 1, 9])) == :keep
    expect placement.on_fault(matrix_cores, settings, loads_of([0, 1, 9]), vector) == :emulate(10)
  }

  expect placement.review(:slice_end, matrix_cores, settings, loads_of([0, 1, 9])) == :drift_back
  expect placement.on_fault(matrix_cores, settings, loads_of([1, 0, 9]), matrix) == :move
  expect placement.core == 2
}

test "emulating on one of the cheapest cores adds nothing to the history" {
  var placement = on_core(1, allowed: [0, 1])
  needs = vector.union(matrix)
  for _ in 0..9 {
    expect placement.on_fault(matrix_cores, settings, loads_of([0, 1, 0]), needs) == :emulate(10)
  }

  expect placement.emulate_ahead(matrix_cores, settings, needs, 9, 999) == (9, 90)
  expect placement.history == History()
}

test "a move that saves part of an emulation has the same price as any other" {
  (here, there, expected) = each((1, 0, 3), (1, 2, 8), (3, 2, 3))
  loads = loads_of([here, 0, there, there])
  var placement = on_core(0), count = 0
  while placement.on_fault(headset, settings, loads, vector.union(crypto)) == :emulate(18) {
    count += 1
  }

  // Each would save 8, and the price is 30, or 70 with two more tasks to wait behind.
  expect count == expected
}

test "a task takes the core with the fewest rivals, then the fewest tasks, then the lowest" {
  (loads, chosen) = each(
    (loads_with([[2], [0, 1, 1], [], []]), 1),
    (loads_with([[3, 0], [2], [], []]), 1),
    (loads_with([[3, 0], [2, 1], [], []]), 0),
  )

  expect Placement.start(headset, CoreSet.full(), loads, priority: 2)?.core == chosen
}

test "a move's price counts only rivals, here and there" {
  var placement = Placement { ..on_core(0, allowed: [0, 2]), priority: 1 }
  (loads, emulations) = each(
    (loads_with([[1], [], [0, 0, 0], []]), 3),
    (loads_with([[1, 0, 0], [], [1, 3], []]), 7),
    (loads_with([[1, 2], [], [1, 3, 0], []]), 5),
  )

  expect placement.emulations_before_move(loads) == emulations
}

test "balancing only moves a task to fewer rivals, however many other tasks there are" {
  var placement = Placement { ..on_core(0), priority: 2 }
  expect placement.review(:slice_end, headset, settings, loads_with([[2, 0, 1], [], [], []]))
    == :stay
  expect placement.review(:slice_end, headset, settings, loads_with([[2, 3, 0], [2], [], []]))
    == :stay
  expect placement.review(:slice_end, headset, settings, loads_with([[2, 2], [0, 1, 1], [], []]))
    == :balance
}

const rich_core = Machine([Core {}, Core { features: Features.full(), ticks_per_instruction: 2 }])

// Returns the features that the task would still remember after each quiet period.
fn Placement.memories(self) -> List<Features> {
  List.filled_by(500, period => {
    var recent = copy @recent
    recent.forget_after(period)
    recent.features
  })
}

// Whole runs only show these times when a decision happens to turn on them.
test "a long loop leaves just the same times as its steps do one by one" (seed: u64) {
  var rng = random.new(seed)
  rarity = 1 + rng.below(20)
  mix = List.filled_by(1 + rng.below(100), _ => {
    count = if rng.below(rarity) == 0 { 1 + rng.below(2) } else { 0 }
    Step.run(Features.of(List.filled_by(count, _ => rng.below(8) * 9)), 1 + rng.below(3))
  })

  capable = CoreSet.of([1])
  var looped = task_with([Phase { mix, rounds: 6 }], rich_core, capable), now = 0
  var written_out = task_with(List.filled(6, Phase { mix }), rich_core, capable)
  while written_out.cursor.next is not none {
    stop = now + 1 + rng.below(1 << rng.below(11))
    (reached, _) = written_out.run(rich_core, settings, now, stop, _ => {})
    expect looped.run(rich_core, settings, now, stop, _ => {}) == (reached, false)
    expect looped.cursor.next == written_out.cursor.next and looped.tally == written_out.tally
    expect looped.placement.quiet_ticks == written_out.placement.quiet_ticks
    expect looped.placement.history == written_out.placement.history
    expect looped.placement.memories() == written_out.placement.memories()
    now = reached
  }
}
