// The rules for one task, stated over the events that its observer is told.
//
// A Trail is what anyone could work out from those events and from what the kernel was given. It
// knows nothing of how the kernel decides, and it only exists in proofs.

import ./event { Event, Instructions, Unserved }
import ./machine { CoreSet, Features, Machine, can_serve, uses_extra }
import ./policy { Policy }
import ./time { all_but_last }

// What a task was spawned with.
pub spec data Terms {
  task: Int,
  machine: Machine,
  policy: Policy,
  allowed: CoreSet,
  instructions: List<Features>,
}

pub spec data Trail {
  terms: Terms,

  // Where its last move took it, or else where it started.
  core: Int,

  // The number of instructions that have been named in a `ran` or an `emulated`.
  named: Int = 0,

  // The length of its events since the last one that used an extra feature of its core.
  quiet_ticks: Int = 0,

  // What its `ended_frame` events add up to.
  frames: Int = 0,
  late_frames: Int = 0,
  missed_beats: Int = 0,
  longest_frame: Int = 0,
  has_ended: Bool = false,
  ended_at: Int = 0,
  failure: Unserved? = none,
}

// Every event goes through here, so every caller has to prove that its event keeps the rules.
pub inline fn tell(edit trail: ProofOnly<Trail>, event: Event, observe: fn(Event)) {
  proved require trail.allows(event)
  claim identical(trail, (old trail).after(event))

  observe(event)
  trail = proof_only(trail.after(event))
}

pub spec fn Trail.allows(self, event: Event) -> Bool {
  Terms { task, machine, policy, allowed, instructions } = @terms
  if @has_ended or event.task != task { return false }
  if event.core != @core or not allowed.has(event.core) { return false }
  match event.action {
    :ran(batch) => @is_next(batch)
      and every at in @named..@named + batch.count { understands(machine, @core, instructions[at]) }
    :emulated(batch) => @is_next(batch) and every at in @named..@named + batch.count {
      can_serve(machine, @core, instructions[at])
        and not understands(machine, @core, instructions[at])
    }
    :moved(move) => {
      is_return = machine.small_cores.has(move.to) and not machine.small_cores.has(event.core)
      move.to != @core
        and allowed.has(move.to)
        and is_return == (move.reason is :quiet)
        and not (move.reason is :fault and machine.small_cores.has(move.to))
        and (not is_return or @quiet_ticks >= policy.quiet_ticks)
    }
    :ended_frame(frame) => frame.number == @frames and frame.beat < event.start == event.end
    :slept => true
    :finished => @named == instructions.size
    :failed(unserved) => unserved.instruction == @named
      and instructions.get(@named) == unserved.needs
      and unserved.not_emulable == unserved.needs.difference(machine.emulable)
      and every core in 0..machine.cores.size {
        not (allowed.has(core) and can_serve(machine, core, unserved.needs))
      }
  }
}

pub spec fn Trail.after(self, event: Event) -> Trail {
  longer = @quiet_ticks + event.end - event.start
  match event.action {
    :ran(batch) | :emulated(batch) => Trail {
      ..self,
      named: @named + batch.count,
      quiet_ticks: if @terms.any_uses_extra(event.core, batch) { 0 } else { longer },
    }
    :moved(move) => Trail { ..self, core: move.to }
    :ended_frame(frame) => Trail {
      ..self,
      frames: @frames + 1,
      late_frames: @late_frames + if frame.missed > 0 { 1 } else { 0 },
      missed_beats: @missed_beats + frame.missed,
      longest_frame: max(@longest_frame, event.end - frame.beat),
    }
    :slept => Trail { ..self, quiet_ticks: longer }
    :finished => Trail { ..self, has_ended: true, ended_at: event.end }
    :failed(unserved) => Trail { ..self, has_ended: true, ended_at: event.end, failure: unserved }
  }
}

// When an event began, or the last instruction of a batch did.
pub spec fn last_start(event: Event) -> Int {
  (:ran(batch) | :emulated(batch)) = event.action else return event.start
  event.start + all_but_last(event.end - event.start, batch.count)
}

// No instruction is skipped, named twice or made up.
spec fn Trail.is_next(self, batch: Instructions) -> Bool {
  0 <= batch.first == @named and 1 <= batch.count <= @terms.instructions.size - @named
}

spec fn Terms.any_uses_extra(self, core: Int, batch: Instructions) -> Bool {
  any at in batch.first..batch.first + batch.count {
    @instructions.get(at) is some(needs) and uses_extra(@machine, core, needs)
  }
}

spec fn understands(machine: Machine, core: Int, needs: Features) -> Bool {
  0 <= core < machine.cores.size and machine.cores[core].features.has_all(needs)
}
