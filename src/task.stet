// A task: its place in its script, the core that it's on, and a count of what has happened to it.
// Each method that does something to it tells the observer too.

import ./beat { missed_beats, next_beat }
import ./cursor { Batch, Cursor, Rounds, Stretch, are_in_phase, is_in_round }
import ./event { Action, Event, Frame, Instructions, Move, MoveReason, TaskId, Unserved }
import ./load { Load }
import ./machine { Core, CoreId, Features, Machine, uses_extra }
import ./placement { Occasion, Placement, Remedy }
import ./policy { Policy }
import ./script { Phase, script_instructions }
import ./time { PositiveTicks, begun_within, shared_equally }
import ./trail { Terms, Trail, last_start, tell }

pub data Tally {
  // The instructions that took effect on a core, and in an emulator.
  native: Int = 0,
  emulated: Int = 0,
  faults: Int = 0,

  // Moves to a core that could serve a fault, back to a small core, and to a less loaded one.
  fault_moves: Int = 0,
  quiet_moves: Int = 0,
  balance_moves: Int = 0,

  // The times that a task was left on its capable core because it hadn't been quiet long enough.
  keeps: Int = 0,
}

pub fn Tally.instructions(self) -> Int { @native + @emulated }
pub fn Tally.moves(self) -> Int { @fault_moves + @quiet_moves + @balance_moves }

// How well a task kept time. Frames and waits count once they've ended.
pub data Timing {
  frames: Int = 0,
  late_frames: Int = 0,
  missed_beats: Int = 0,

  // The longest time from a frame's beat to its end.
  longest_frame: Int = 0,

  // The total time from joining a queue to the turn's beginning, which is before a move's cost.
  waited: Int = 0,
}

internal spec fn Timing.agrees_with(self, trail: Trail) -> Bool {
  @frames == trail.frames
    and @late_frames == trail.late_frames
    and @missed_beats == trail.missed_beats
    and @longest_frame == trail.longest_frame
}

// `finished` holds the time that the task ended, which takes a turn on a core.
pub type Status = active | finished(Int) | failed(Unserved)

pub spec fn Status.failure(self) -> Unserved? {
  if self is :failed(unserved) { unserved } else { none }
}

pub Status is Shown {
  fn text(self) -> Text {
    match self {
      :active => "active"
      :finished(time) => "finished at {time}"
      :failed(unserved) => "failed: {unserved}"
    }
  }
}

pub type Task {
  pub readonly id: TaskId,
  pub readonly status: Status = :active,

  // When it finished or failed.
  pub readonly ended_at: Int = 0,
  pub readonly cursor: Cursor,
  pub readonly placement: Placement,
  pub readonly tally: Tally = Tally {},
  pub readonly timing: Timing = Timing {},

  // Its phase's current beat. That's when it came to the phase, until the end of a frame moves it
  // on.
  beat: Int,

  // Whether it has moved since its last turn, and so has yet to pay for the move.
  is_cold: Bool = false,
  pub readonly trail: ProofOnly<Trail>,
}
  claim @tally.native + @tally.emulated == @trail.named

  // The observer has been told just what has happened, so no change is left out or made up.
  claim if @status is :active { @trail.named == @cursor.position }
  claim @trail.has_ended == (@status is not :active) and @trail.ended_at == @ended_at
  claim @trail.failure == @status.failure()
  claim if @status is :finished(_) { @trail.named == @trail.terms.instructions.size }
  claim @timing.agrees_with(@trail)
  claim every pub method {
    if (old self).is_in_step() { @is_in_step() }
  }

  // However a task ends, it keeps nothing of its script.
  claim if @status is not :active { @cursor.holds_nothing() }

  // The task goes by the same terms as the rules, and they never change.
  claim @trail.terms.task == @id and @trail.terms.allowed == @placement.allowed
  claim if @status is :active { @trail.terms.instructions == @cursor.instructions }
  claim every method { identical(@trail.terms, old @trail.terms) }

// Whether the observer has been told all that the placement has done. A method changes one of those
// before the other, so this holds between calls from outside.
pub spec fn Task.is_in_step(self) -> Bool {
  @trail.core == @placement.core and 0 <= @placement.quiet_ticks <= @trail.quiet_ticks
}

pub spec fn Task.is_on(self, machine: Machine, policy: Policy) -> Bool {
  identical(@trail.terms.machine, machine) and @trail.terms.policy == policy
}

// How an instruction takes effect.
type Means = native | emulated

pub fn Task.new(
  id: TaskId,
  script: [Phase],
  placement: Placement,
  now: Int,
  terms: ProofOnly<Terms>,
) -> Task {
  proved require terms.task == id and terms.instructions == script_instructions(script)
  proved require terms.allowed == placement.allowed and placement.quiet_ticks == 0
  claim identical(result.trail, Trail { terms, core: placement.core }) and result.is_in_step()

  Task {
    id,
    cursor: Cursor(script),
    placement,
    beat: now,
    trail: proof_only(Trail { terms, core: placement.core }),
  }
}

pub fn Task.note_wait(edit self, ticks: Int) { @timing.waited += ticks }

// Returns the time that the task needs before it can run its first instruction of this turn.
pub fn Task.warm_up(edit self, policy: Policy) -> Int {
  if replace(edit @is_cold, false) { policy.move_ticks } else { 0 }
}

// Runs from `start` for as long as that involves no other task: until a sleep, the end of a frame
// or of the script, or a fault that takes a look at the other cores. No instruction begins at
// `stop` or later. Returns the time that it reached, and whether the next instruction faults then.
pub inline fn Task.run(
  edit self,
  machine: Machine,
  policy: Policy,
  start: Int,
  stop: Int,
  observe: fn(Event),
) -> (Int, Bool) {
  proved require @status is :active and @is_in_step() and @is_on(machine, policy)
  claim @status is :active and @placement.core == old @placement.core
  claim before tell(_, event, _) { last_start(event) < stop }

  // It only stops early for a fault, a sleep, or the end of a frame or of the script.
  spec reached = result.0
  spec has_faulted = result.1
  claim has_faulted == (reached < stop and @cursor.next is some(:run(_, _)))
  claim if has_faulted and @cursor.next is some(:run(needs, _)) {
    not machine.cores[@placement.core].features.has_all(needs)
  }

  hardware = machine.cores[@placement.core]
  var now = start
  while now < stop and @cursor.next is some(:run(needs, left)) {
    invariant identical(@trail.terms, old @trail.terms) and @is_in_step()

    if hardware.features.has_all(needs) {
      if @run_rounds(machine, hardware, now, stop, observe) is some(end) {
        now = end
        continue
      }

      if @run_stretch(machine, hardware, now, stop, observe) is some(end) {
        now = end
        continue
      }

      count = begun_within(stop - now, left, hardware.ticks_per_instruction)
      ticks = count * hardware.ticks_per_instruction
      proof shared_equally(count, hardware.ticks_per_instruction)
      @take_effect(:of_step(count), :native, now, now + ticks, observe)
      @placement.ran(machine, needs, ticks)
      now += ticks
    } else {
      batch = @placement.emulate_ahead(machine, policy, needs, left, stop - now)
      (count, ticks) = batch else return (now, true)
      @take_effect(:of_step(count), :emulated, now, now + ticks, observe)
      now += ticks
    }
  }

  (now, false)
}

// Runs many rounds of a tight loop at once, if the core understands all of it, and returns the time
// that they end. It leaves time for one more round of the loop, whose steps then show exactly when
// each feature was last needed, and when the phase ends.
inline fn Task.run_rounds(
  edit self,
  machine: Machine,
  hardware: Core,
  start: Int,
  stop: Int,
  observe: fn(Event),
) -> Int? {
  proved require @status is :active and @is_in_step() and identical(@trail.terms.machine, machine)
  proved require machine.cores.get(@placement.core) == hardware
  claim @status is :active and @is_in_step() and @placement.core == old @placement.core
  claim if result is none { identical(self, old self) }
  claim before tell(_, event, _) { last_start(event) < stop }

  (round, ahead) = try @cursor.rounds_ahead()
  if ahead < 2 or not hardware.features.has_all(round.needs) { return none }
  round_ticks = i128(round.instructions) * i128(hardware.ticks_per_instruction)
  available = stop - start
  if 2 * round_ticks > available { return none }

  count = min(ahead, available / Int(round_ticks)) - 1
  rounds = Rounds { count, instructions: count * round.instructions }
  ticks = rounds.instructions * hardware.ticks_per_instruction
  proof shared_equally(rounds.instructions, hardware.ticks_per_instruction)
  proof are_in_phase(@cursor, rounds)
  @take_effect(:rounds(rounds), :native, start, start + ticks, observe)
  @placement.ran(machine, round.needs, ticks)
  start + ticks
}

// Runs many steps of a long mix at once, if the core understands all of it, and returns the time
// that they end. If any needs an extra feature, it stops after the last that does, since quiet time
// is counted from the end of an event.
inline fn Task.run_stretch(
  edit self,
  machine: Machine,
  hardware: Core,
  start: Int,
  stop: Int,
  observe: fn(Event),
) -> Int? {
  proved require @status is :active and @is_in_step() and identical(@trail.terms.machine, machine)
  proved require machine.cores.get(@placement.core) == hardware
  claim @status is :active and @is_in_step() and @placement.core == old @placement.core
  claim if result is none { identical(self, old self) }
  claim before tell(_, event, _) { last_start(event) < stop }

  (round, _) = try @cursor.rounds_ahead()
  if not hardware.features.has_all(round.needs) { return none }
  each = hardware.ticks_per_instruction
  longest = try @cursor.stretch_within(stop - start, each)
  extras = round.needs.intersection(machine.extras)
  stretch = @cursor.last_needing(extras, longest) else longest

  end = start + stretch.instructions * each
  proof is_in_round(@cursor, stretch)
  note_stretch(edit @placement, machine, @cursor, stretch, extras, each)
  @take_effect(:stretch(stretch), :native, start, end, observe)
  end
}

// Records that a stretch has run, and just when in it each of these features was last needed.
// Earlier needs make no difference.
fn note_stretch(
  edit placement: Placement,
  machine: Machine,
  cursor: Cursor,
  stretch: Stretch,
  features: Features,
  each: PositiveTicks,
) {
  proved require cursor.has_ahead(stretch) and placement.quiet_ticks >= 0
  decreases stretch.last
  claim terminates
  claim placement.core == old placement.core and placement.allowed == old placement.allowed
  claim 0 <= placement.quiet_ticks <= old placement.quiet_ticks + stretch.instructions * each
  claim if uses_extra(machine, placement.core, stretch.last_needs) { placement.quiet_ticks == 0 }

  others = features.difference(stretch.last_needs)
  var count = stretch.instructions
  if cursor.last_needing(others, stretch) is some(earlier) {
    // allow(deep-input): each call has fewer of the 64 features.
    note_stretch(edit placement, machine, cursor, earlier, others, each)
    count -= earlier.instructions
  }

  placement.ran(machine, stretch.last_needs, count * each)
}

// Every instruction takes effect here, however many go at once.
inline fn Task.take_effect(
  edit self,
  batch: Batch,
  means: Means,
  start: Int,
  end: Int,
  observe: fn(Event),
) {
  proved require @status is :active and @cursor.can_retire(batch)
  proved require @trail.allows(@batch_event(batch, means, start, end))

  spec told = (old self).batch_event(batch, means, start, end)
  claim @status is :active and identical(@placement, old @placement)
  claim identical(@trail, (old @trail).after(told))
  claim before tell(_, event, _) { event == told }

  tell(edit @trail, @batch_event(batch, means, start, end), observe)
  count = batch.size()
  match means {
    :native => @tally.native += count
    :emulated => {
      @tally.emulated += count
      @tally.faults += count
    }
  }

  if @cursor.retire(batch) is :next_phase { @beat = end }
}

inline fn Task.batch_event(self, batch: Batch, means: Means, start: Int, end: Int) -> Event {
  instructions = Instructions { first: @cursor.position, count: batch.size() }
  action: Action = if means is :native { :ran(instructions) } else { :emulated(instructions) }
  Event { task: @id, core: @placement.core, start, end, action }
}

// Handles the fault that `run` stopped at, which has been caught by `now`.
pub fn Task.on_fault(
  edit self,
  machine: Machine,
  policy: Policy,
  loads: [Load],
  now: Int,
  observe: fn(Event),
) -> Remedy {
  proved require @status is :active and @is_in_step() and @is_on(machine, policy)
  claim (@status is :active) == (result is not :give_up)
  claim (@placement.core != old @placement.core) == (result is :move)
  claim before tell(_, event, _) { last_start(event) <= now }

  // An emulated instruction is passed, so it won't run as well. Any other takes no effect, and
  // after a move it's still the next one.
  claim @trail.named == old @trail.named + Int(result is :emulate(_))
  claim if result is :move { identical(@cursor, old @cursor) }

  some(:run(needs, _)) = @cursor.next else panic("only an instruction can fault")
  core = @placement.core
  remedy = @placement.on_fault(machine, policy, loads, needs)
  match remedy {
    :emulate(ticks) => {
      start = now - policy.fault_ticks
      @take_effect(:of_step(1), :emulated, start, start + ticks, observe)
    }
    :move => {
      @tally.faults += 1
      @note_move(core, :fault, now, observe)
    }
    :give_up => {
      @tally.faults += 1
      not_emulable = needs.difference(machine.emulable)
      @end(Unserved { instruction: @cursor.position, needs, not_emulable }, now, observe)
    }
  }

  remedy
}

// Decides where the task goes on from when its slice ends or it wakes.
pub fn Task.review(
  edit self,
  occasion: Occasion,
  machine: Machine,
  policy: Policy,
  loads: [Load],
  now: Int,
  observe: fn(Event),
) {
  proved require @status is :active and @is_in_step() and @is_on(machine, policy)
  claim @status is :active and identical(@cursor, old @cursor)
  claim before tell(_, event, _) { last_start(event) <= now }

  // It moves at most once, and a task that moves isn't also counted as kept.
  claim tell.calls.size <= 1
  claim if @placement.core == old @placement.core {
    @tally.moves() == (old @tally).moves()
  } else {
    @tally.moves() == (old @tally).moves() + 1 and @tally.keeps == old @tally.keeps
  }

  // Whatever the reason for balancing, it takes away no feature that the task still remembers.
  claim if @tally.balance_moves > old @tally.balance_moves {
    every feature in 0..64 {
      if @placement.remembers(feature)
          and machine.cores[old @placement.core].features.has(feature) {
        machine.cores[@placement.core].features.has(feature)
      }
    }
  }

  // Only a waking task looks for an empty core, so the placement has to be told the truth.
  claim before Placement.review(_, given, _, _, _) { given == occasion }

  core = @placement.core
  match @placement.review(occasion, machine, policy, loads) {
    :stay => {}
    :keep => @tally.keeps += 1
    :balance | :take_empty_core => @note_move(core, :balance, now, observe)
    :drift_back => @note_move(core, :quiet, now, observe)
  }
}

// Records that the placement has just taken the task from this core to another.
inline fn Task.note_move(
  edit self,
  from: CoreId,
  reason: MoveReason,
  now: Int,
  observe: fn(Event),
) {
  proved require @trail.allows(@move_event(from, reason, now))
  claim identical(self, Task { ..old self, tally: @tally, is_cold: true, trail: @trail })
  claim identical(@trail, Trail { ..old @trail, core: @placement.core })
  claim @tally.moves() == (old @tally).moves() + 1 and @tally.keeps == old @tally.keeps
  claim @tally.balance_moves == old @tally.balance_moves + Int(reason is :balance)

  tell(edit @trail, @move_event(from, reason, now), observe)
  @is_cold = true
  match reason {
    :fault => @tally.fault_moves += 1
    :quiet => @tally.quiet_moves += 1
    :balance => @tally.balance_moves += 1
  }
}

inline fn Task.move_event(self, from: CoreId, reason: MoveReason, now: Int) -> Event {
  action = Action.moved(Move { to: @placement.core, reason })
  Event { task: @id, core: from, start: now, end: now, action }
}

// Begins the sleep that's next in the script, and returns when it ends. The whole sleep is counted
// at once, since nothing is decided about a task until it wakes.
pub fn Task.sleep(edit self, now: Int, observe: fn(Event)) -> Int {
  proved require @status is :active and @is_in_step()
  claim @status is :active and @placement.core == old @placement.core
  claim before tell(_, event, _) { last_start(event) <= now }

  some(:sleep(ticks)) = @cursor.next else panic("the next step is a sleep")
  tell(
    edit @trail,
    Event { task: @id, core: @placement.core, start: now, end: now + ticks, action: :slept },
    observe,
  )
  @placement.slept(ticks)
  if @cursor.end_sleep() is :next_phase { @beat = now + ticks }
  now + ticks
}

// Ends the frame whose steps are done. Unless that's on a beat, the task's next step is a sleep.
pub fn Task.end_frame(edit self, now: Int, observe: fn(Event)) {
  proved require @status is :active and @is_in_step()
  claim @status is :active and @placement.core == old @placement.core
  claim before tell(_, event, _) { last_start(event) <= now }

  // The frame is reported with just the beats that it missed.
  spec spacing = if old @cursor.next is some(:end_frame(ticks)) { ticks } else { 1 }
  spec began = old @beat
  claim @timing.frames == old @timing.frames + 1
  claim before tell(_, event, _) {
    event.action is :ended_frame(frame)
      and event.end == now
      and frame.beat == began
      and began + frame.missed * spacing < now <= began + (frame.missed + 1) * spacing
  }

  // However late it was, the task sleeps until the first beat that it can still make.
  claim (@beat - began) % spacing == 0 and now <= @beat < now + spacing
  claim if @beat > now { @cursor.next is some(:sleep(ticks)) and now + ticks == @beat }

  some(:end_frame(period)) = @cursor.next else panic("the next step ends a frame")
  frame = Frame { number: @timing.frames, beat: @beat, missed: missed_beats(@beat, now, period) }
  tell(
    edit @trail,
    Event { task: @id, core: @placement.core, start: now, end: now, action: :ended_frame(frame) },
    observe,
  )
  @timing.frames += 1
  @timing.late_frames += Int(frame.missed > 0)
  @timing.missed_beats += frame.missed
  @timing.longest_frame = max(@timing.longest_frame, now - @beat)

  // After the last frame, this is also the next phase's first beat.
  @beat = next_beat(@beat, now, period)
  @cursor.end_frame(until_beat: @beat - now)
}

pub fn Task.finish(edit self, now: Int, observe: fn(Event)) {
  require @cursor.next is none
  proved require @status is :active and @is_in_step()
  claim @status == :finished(now)
  claim before tell(_, event, _) { last_start(event) <= now }

  @end(failure: none, now, observe)
}

fn Task.end(edit self, failure: Unserved?, now: Int, observe: fn(Event)) {
  proved require @trail.allows(@last_event(failure, now))

  tell(edit @trail, @last_event(failure, now), observe)
  @status = if failure is some(unserved) { :failed(unserved) } else { :finished(now) }
  @ended_at = now

  // The kernel keeps the task for its reports, so this is what frees the memory of its script.
  @cursor = Cursor([])
}

inline fn Task.last_event(self, failure: Unserved?, now: Int) -> Event {
  action: Action = if failure is some(unserved) { :failed(unserved) } else { :finished }
  Event { task: @id, core: @placement.core, start: now, end: now, action }
}
