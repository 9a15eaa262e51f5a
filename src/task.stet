// A task: its place in its script, the core that it's on, and a count of what has happened to it.

import ./event { Action, Instructions, MoveReason, Unserved }
import ./machine { Core, Features, Machine }
import ./placement { Placement }
import ./policy { Policy }
import ./script { Cursor, Phase }
import ./time { begun_within }

pub data Tally {
  // The instructions that took effect on a core, and in an emulator.
  native: Int = 0,
  emulated: Int = 0,
  faults: Int = 0,

  // Moves to a core that could serve a fault, back to a small core, and to a less loaded one.
  fault_moves: Int = 0,
  quiet_moves: Int = 0,
  balance_moves: Int = 0,

  // The times that a task was left on its capable core because it hadn't been quiet long enough.
  keeps: Int = 0,
}

pub fn Tally.instructions(self) -> Int { @native + @emulated }
pub fn Tally.moves(self) -> Int { @fault_moves + @quiet_moves + @balance_moves }

pub type Task {
  pub readonly cursor: Cursor,
  pub readonly placement: Placement,
  pub readonly tally: Tally = Tally {},

  // Whether it has moved since its last turn, and so has yet to pay for the move.
  is_cold: Bool = false,
}
  claim @tally.native + @tally.emulated == @cursor.position

// `emulated` holds the time for the fault and the emulation together.
pub type Outcome = emulated(Int) | moved | failed(Unserved)

pub fn Task.new(script: [Phase], placement: Placement) -> Task {
  Task { cursor: Cursor(script), placement }
}

// Returns the time that the task needs before it can run its first instruction of this turn.
pub fn Task.warm_up(edit self, policy: Policy) -> Int {
  if replace(edit @is_cold, false) { policy.move_ticks } else { 0 }
}

// Runs from `start` for as long as that involves no other task: until a sleep, the end of the
// script, or a fault that takes a look at the other cores. No instruction begins at `stop` or
// later. Returns the time that it reached, and whether the next instruction faults then.
pub inline fn Task.run(
  edit self,
  machine: Machine,
  policy: Policy,
  start: Int,
  stop: Int,
  observe: fn(Int, Int, Action),
) -> (Int, Bool) {
  claim @cursor.instructions == old @cursor.instructions

  core = machine.cores[@placement.core]
  var now = start
  while now < stop and @cursor.next is some(:run(needs, left)) {
    invariant @cursor.instructions == old @cursor.instructions
    invariant @placement.core == old @placement.core

    first = @cursor.position
    if core.features.has_all(needs) {
      if @run_rounds(machine, core, stop - now) is some(count) {
        ticks = count * core.ticks_per_instruction
        observe(now, now + ticks, :ran(Instructions { first, count }))
        now += ticks
        continue
      }

      count = begun_within(stop - now, left, core.ticks_per_instruction)
      ticks = count * core.ticks_per_instruction
      observe(now, now + ticks, :ran(Instructions { first, count }))
      @cursor.retire(count)
      @tally.native += count
      @placement.ran(machine, needs, ticks)
      now += ticks
    } else {
      batch = @placement.emulate_ahead(machine, policy, needs, left, stop - now)
      (count, ticks) = batch else return (now, true)
      observe(now, now + ticks, :emulated(Instructions { first, count }))
      @cursor.retire(count)
      @tally.emulated += count
      @tally.faults += count
      now += ticks
    }
  }

  (now, false)
}

// Runs many rounds of a tight loop at once, if the core understands all of it, and returns the
// number of instructions. It leaves time for one more round of the loop, whose steps then show
// exactly when an extra feature was last needed.
inline fn Task.run_rounds(edit self, machine: Machine, core: Core, available: Int) -> Int? {
  (round, ahead) = try @cursor.rounds_ahead()
  if ahead < 2 or not core.features.has_all(round.needs) { return none }
  round_ticks = i128(round.instructions) * i128(core.ticks_per_instruction)
  if 2 * round_ticks > available { return none }

  count = @cursor.retire_rounds(min(ahead, available / Int(round_ticks)) - 1)
  @tally.native += count
  @placement.ran(machine, round.needs, count * core.ticks_per_instruction)
  count
}

// Handles the fault that `run` stopped at.
pub fn Task.on_fault(edit self, machine: Machine, policy: Policy, loads: [Size]) -> Outcome {
  // An emulated instruction is passed, so it won't run as well. Any other is still the next one.
  claim if result is :emulated(_) {
    @cursor.position == old @cursor.position + 1
  } else {
    identical(@cursor, old @cursor)
  }

  some(:run(needs, _)) = @cursor.next else panic("only an instruction can fault")
  @tally.faults += 1
  match @placement.on_fault(machine, policy, loads, needs) {
    :emulate(ticks) => {
      @cursor.retire(1)
      @tally.emulated += 1
      :emulated(ticks)
    }
    :move => {
      @tally.fault_moves += 1
      @is_cold = true
      :moved
    }
    :give_up => {
      not_emulable = needs.difference(machine.emulable)
      :failed(Unserved { instruction: @cursor.position, needs, not_emulable })
    }
  }
}

// Decides where the task goes on from when its slice ends or it wakes. Returns why it moved, if it
// did.
pub fn Task.review(edit self, machine: Machine, policy: Policy, loads: [Size]) -> MoveReason? {
  claim identical(@cursor, old @cursor)

  match @placement.review(machine, policy, loads) {
    :stay => none
    :keep => {
      @tally.keeps += 1
      none
    }
    :balance => {
      @tally.balance_moves += 1
      @is_cold = true
      :balance
    }
    :drift_back => {
      @tally.quiet_moves += 1
      @is_cold = true
      :quiet
    }
  }
}

pub fn Task.wake(edit self) {
  some(:sleep(ticks)) = @cursor.next else panic("only a sleeping task can wake")
  @placement.slept(ticks)
  @cursor.end_sleep()
}
