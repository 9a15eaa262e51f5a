import /tests/features { matrix, plain, vector }
import ./helpers { loads_of, task_with }
import ./machine { Emulator }

const pair = Machine(
  [Core { ticks_per_instruction: 2 }, Core { features: vector }],
  [Emulator { feature: 0, ticks: 8 }],
)

test "an instruction that begins before the stop is finished" {
  var task = task_with([Phase { mix: [:run(plain, 10)] }], pair)
  expect task.run(pair, Policy {}, 100, 105, _ => {}) == (106, false)
  expect task.cursor.position == 3
}

test "a faulting instruction is either emulated or retried" {
  policy = Policy { fault_ticks: 2, move_ticks: 10 }
  var task = task_with([Phase { mix: [:run(plain, 1), :run(vector, 2)] }], pair)
  expect task.run(pair, policy, 0, 99, _ => {}) == (2, true)
  expect task.on_fault(pair, policy, loads_of([1, 0]), 0, _ => {}) == :emulate(10)
  expect task.on_fault(pair, policy, loads_of([1, 0]), 0, _ => {}) == :move
  expect task.warm_up(policy) == 10
  expect task.warm_up(policy) == 0
  expect task.run(pair, policy, 0, 99, _ => {}) == (1, false)
  expect task.tally == Tally { native: 2, emulated: 1, faults: 2, fault_moves: 1 }
}

test "a run of emulations is one event, and stops short of the price of a move" {
  policy = Policy { fault_ticks: 2, move_ticks: 45 }
  var task = task_with([Phase { mix: [:run(vector, 9)] }], pair), actions = List<Action>()
  expect task.on_fault(pair, policy, loads_of([1, 0]), 0, _ => {}) == :emulate(10)
  expect task.run(pair, policy, 10, 99, event => actions.push(event.action)) == (40, true)
  expect actions == [:emulated(Instructions { first: 1, count: 3 })]
  expect task.on_fault(pair, policy, loads_of([1, 0]), 0, _ => {}) == :move
}

test "a tight loop takes a few events, and its quiet time is still exact" {
  script = [Phase { mix: [:run(vector, 1), :run(plain, 9)], rounds: 1 << 40 }]
  var task = task_with(script, pair), events = 0
  expect task.on_fault(pair, Policy { move_ticks: 0 }, loads_of([1, 0]), 0, _ => {}) == :move
  expect task.run(pair, Policy {}, 0, 1_000_000_004, _ => events += 1) == (1_000_000_004, false)
  expect events == 5 and task.placement.quiet_ticks == 3
}

test "a run of emulations that a move would partly save is one event too" {
  machine =
    Machine(pair.cores, [Emulator { feature: 0, ticks: 8 }, Emulator { feature: 1, ticks: 90 }])
  policy = Policy { fault_ticks: 2, move_ticks: 8_000_000_000 }
  var task = task_with([Phase { mix: [:run(vector.union(matrix), 1 << 40)] }], machine)
  var actions = List<Action>()
  expect task.on_fault(machine, policy, loads_of([1, 0]), 2, _ => {}) == :emulate(100)
  expect task.run(machine, policy, 100, 1 << 48, event => actions.push(event.action))
    == (100_000_000_000, true)
  expect actions == [:emulated(Instructions { first: 1, count: 999_999_999 })]
  expect task.on_fault(machine, policy, loads_of([1, 0]), 100_000_000_002, _ => {}) == :move
}
