// Decides which core a task is on. Nothing outside this module can change that.
//
// `loads` always counts the tasks running or queued on each core, including this one. Its rivals
// are the others with its priority or higher.

part proofs/placement

import ./history { History }
import ./load { Load, best_of, is_least_loaded, least_loaded, lowest_empty }
import ./machine {
  Cheapest, CoreId, CoreSet, Features, Machine, can_serve, cheaper_core_has_more, is_cheapest,
  uses_extra,
}
import ./mask { Bit }
import ./policy { Policy, Priority }
import ./recent { Recent }
import ./time { Ticks, all_but_last, begun_within }

pub type Placement {
  pub readonly allowed: CoreSet,
  pub readonly priority: Priority = 0,
  pub readonly core: CoreId,
  history: History = History(),

  // The price that was last looked up in this turn. Faults that would move the task to the same
  // cores, and cost no more than that in all, are emulated without another look at the loads.
  quote: Quote = Quote {},

  // How long the task has run or slept since it last used an extra feature of the core it was on.
  pub readonly quiet_ticks: Int = 0,

  // The extra features that it has needed, and hasn't forgotten yet.
  recent: Recent = Recent(),
}
  claim @allowed.has(@core)
  claim every method { @allowed == old @allowed and @priority == old @priority }

// The price of a move to the least loaded of some cores.
type Quote { targets: CoreSet = CoreSet.empty(), price: i128 = 0 }

// A price says nothing about a move to other cores, which might be free.
fn Quote.price_for(self, targets: CoreSet) -> i128 {
  if targets == @targets { @price } else { 0 }
}

// How emulating an instruction compares with moving to a core that's cheaper for it.
type Weighing {
  // The cores that a move would choose among, and the price that's been quoted for them.
  targets: CoreSet,
  quoted: i128,

  // What a move would save on each emulation, and would have saved on those in the history.
  saving: Int,
  spent: Int,
}

// Whether one more emulation would waste more than a move at this price. Emulating until then, and
// then moving, needs no guess about how long the task will go on faulting.
inline fn Weighing.exceeds(self, price: i128) -> Bool { @spent + @saving > price }

// Returns how many more emulations stay within the quote, up to `most`. The first has to.
inline fn Weighing.count_within_quote(self, most: Int) -> Int {
  spare = @quoted - @spent
  if spare < most * @saving { Int(spare) / @saving } else { most }
}

// What's done about a fault. `emulate` holds the time for the fault and the emulation together.
pub type Remedy = emulate(Int) | move | give_up

pub type Occasion = slice_end | waking

// `keep` is a stay on a capable core by a task that would have gone back if it had been quiet.
pub type Review = stay | keep | balance | take_empty_core | drift_back

// Starts a task on a small core if it may use one, since nothing says yet that it needs more.
// Returns none if the machine has none of the allowed cores.
pub fn Placement.start(
  machine: Machine,
  allowed: CoreSet,
  loads: [Load],
  priority: Priority = 0,
) -> Placement? {
  claim (result is none) == every core in 0..machine.cores.size { not allowed.has(core) }
  claim if result is some(placement) {
    placement.allowed == allowed.intersection(machine.all_cores)
      and placement.priority == priority
      and placement.quiet_ticks == 0
  }

  claim if result is some(placement) {
    is_least_loaded(placement.core, prefer(placement.allowed, machine.small_cores), loads, priority)
  }

  present = allowed.intersection(machine.all_cores)
  core = try least_loaded(prefer(present, machine.small_cores), loads, priority)
  Placement { allowed: present, priority, core }
}

// Decides what to do about an instruction that the task's core doesn't understand. If the answer is
// `move`, then `core` is already the new one.
pub fn Placement.on_fault(
  edit self,
  machine: Machine,
  policy: Policy,
  loads: [Load],
  needs: Features,
) -> Remedy {
  require not machine.cores[@core].features.has_all(needs)

  // It gives up exactly when it has to, and otherwise leaves the task on a core that can serve it.
  claim (result is :give_up) == every core in 0..machine.cores.size {
    not (@allowed.has(core) and can_serve(machine, core, needs))
  }

  claim result is :give_up or can_serve(machine, @core, needs)
  claim (result is :move) == (@core != old @core)

  // A fault is never a way back to a small core.
  claim if result is :move { not machine.small_cores.has(@core) }

  // An instruction never causes a second move: it only moves a task to one of its cheapest cores,
  // and never from one.
  claim if result is :move {
    is_cheapest(machine, @core, needs, @allowed)
      and not is_cheapest(machine, old @core, needs, @allowed)
  }

  // Of those, it takes one that has the task's features as far back as any does.
  claim if result is :move {
    every other in 0..64 {
      if is_cheapest(machine, other, needs, @allowed) {
        (old self).suits_as_well(@core, other, machine)
      }
    }
  }

  claim if result is :move and not machine.cores[@core].features.has_all(needs) {
    @allowed.intersection(machine.cores_for(needs)).is_empty()
  }

  claim if result is :emulate(ticks) {
    ticks >= 0
      and @quiet_ticks
        == if uses_extra(machine, @core, needs) { 0 } else { old @quiet_ticks + ticks }
  }

  claim if result is :move { uses_extra(machine, @core, needs) }
  claim if result is :give_up { @quiet_ticks == old @quiet_ticks }

  // Using one of the core's extra features starts the quiet period again, even if the rest of the
  // instruction is emulated.
  claim if result is not :give_up and uses_extra(machine, @core, needs) { @quiet_ticks == 0 }

  cheapest = machine.cheapest_for(needs, @allowed) else return :give_up

  // The cheapest cores can serve it, so from here on it would be wrong to give up.
  prove any core in 0..machine.cores.size { @allowed.has(core) and can_serve(machine, core, needs) }

  cost = @emulation_cost(machine, policy, needs) else {
    target = best_of(@targets_among(cheapest.cores, machine), loads, @priority)
    proof cheaper_core_has_more(machine, @core, target, needs, @allowed)
    return @move_for_fault(machine, needs, target)
  }

  if cheapest.cores.has(@core) { return @emulate(machine, needs, cost) }
  weighing = @weigh(machine, policy, cheapest, cost)
  if weighing.exceeds(weighing.quoted) {
    target = best_of(weighing.targets, loads, @priority)
    proof cheaper_core_has_more(machine, @core, target, needs, @allowed)
    price = policy.price_of_move(
      rivals_here: @rivals_here(loads),
      rivals_there: loads[target].at_least(@priority),
    )

    if weighing.exceeds(price) { return @move_for_fault(machine, needs, target) }
    @quote = Quote { targets: weighing.targets, price }
  }

  @history.add_cost(weighing.saving)
  @emulate(machine, needs, cost)
}

// Emulates a run of faulting instructions in one go, for as long as `on_fault` would emulate each
// of them without reading the loads. It takes at most `left`, and only those that begin in the time
// that's available. Returns how many it took and their time, or none if `on_fault` has to decide.
pub fn Placement.emulate_ahead(
  edit self,
  machine: Machine,
  policy: Policy,
  needs: Features,
  left: Size,
  available: Int,
) -> (Int, Int)? {
  claim @core == old @core
  claim if result is not none { can_serve(machine, @core, needs) }
  claim if result is some((count, ticks))
      and left >= 1
      and available >= 1
      and not machine.cores[@core].features.has_all(needs) {
    1 <= count <= left and ticks >= 0 and all_but_last(ticks, count) < available
  }

  claim if result is some((_, ticks)) {
    @quiet_ticks == if uses_extra(machine, @core, needs) { 0 } else { old @quiet_ticks + ticks }
  } else {
    @quiet_ticks == old @quiet_ticks
  }

  cost = try @emulation_cost(machine, policy, needs)
  var count = begun_within(available, left, cost)

  // No core is cheaper unless some core has a feature that this one lacks.
  if needs.difference(machine.cores[@core].features).has_any(machine.extras)
      and machine.cheapest_for(needs, @allowed) is some(cheapest)
      and not cheapest.cores.has(@core) {
    most = try @with_same_targets(machine, needs, cheapest, count)
    weighing = @weigh(machine, policy, cheapest, cost)
    if weighing.exceeds(weighing.quoted) { return none }
    count = weighing.count_within_quote(most)
    @history.add_cost(count * weighing.saving)
  }

  // Stopping short of the price only leaves out instructions, so the last still begins in time.
  prove if left >= 1 and available >= 1 and cost >= 1 {
    1 <= count <= left and (count - 1) * cost < available
  }

  @note_needs(machine, needs, count * cost)
  (count, count * cost)
}

// Returns the time for a fault and its emulation on the task's core, or none if the core lacks a
// feature that has no emulator.
inline fn Placement.emulation_cost(
  self,
  machine: Machine,
  policy: Policy,
  needs: Features,
) -> Int? {
  missing = needs.difference(machine.cores[@core].features)
  if not machine.emulable.has_all(missing) { return none }
  policy.fault_ticks + machine.emulation_ticks(missing)
}

// Sets an emulation with this cost against a move to the cheapest cores, which the task isn't on.
inline fn Placement.weigh(
  edit self,
  machine: Machine,
  policy: Policy,
  cheapest: Cheapest,
  cost: Int,
) -> Weighing {
  // Unless they can run the whole instruction, it would fault there too.
  cost_there = if cheapest.ticks == 0 { 0 } else { policy.fault_ticks + cheapest.ticks }
  targets = @targets_among(cheapest.cores, machine)
  Weighing {
    targets,
    quoted: @quote.price_for(targets),
    saving: cost - cost_there,
    spent: @history.recent_cost(policy.half_life_ticks),
  }
}

// Returns how many of these instructions can share one weighing, or none to leave the first to
// `on_fault`.
//
// A move's targets go by the features that the task has needed most lately, and emulating the first
// instruction makes its features the latest. So the second may have other targets, at another
// price.
inline fn Placement.with_same_targets(
  self,
  machine: Machine,
  needs: Features,
  cheapest: Cheapest,
  count: Int,
) -> Int? {
  // Features that all of the cheapest cores have can't favor any of them.
  if cheapest.ticks == 0 { return count }

  extras = needs.intersection(machine.extras)
  if not @recent.features.has_all(extras) { return none }
  if @recent.is_latest(extras) { count } else { min(count, 1) }
}

// Decides where a task goes on from, when its slice ends or it wakes.
pub fn Placement.review(
  edit self,
  occasion: Occasion,
  machine: Machine,
  policy: Policy,
  loads: [Load],
) -> Review {
  spec was_small = machine.small_cores.has(old @core)

  // It goes back to a small core exactly when it may and the full quiet period has passed.
  claim (machine.small_cores.has(@core) and not was_small) == (result is :drift_back)
  claim (result is :drift_back)
    == (not was_small
      and old @quiet_ticks >= policy.quiet_ticks
      and any core in 0..64 { @allowed.has(core) and machine.small_cores.has(core) })

  claim if result is :drift_back {
    is_least_loaded(@core, @allowed.intersection(machine.small_cores), loads, @priority)
  }

  // Only a fault takes it off the small cores.
  claim if was_small { machine.small_cores.has(@core) }
  claim (result is :stay | :keep) == (@core == old @core)
  claim @quiet_ticks == old @quiet_ticks

  // It forgets each feature by itself, and balancing takes away none that it still remembers.
  claim every feature in 0..64 {
    @recent.features.has(feature)
      == ((old @recent).features.has(feature) and (old @recent).age(feature) < policy.quiet_ticks)
  }

  claim if result is :balance | :take_empty_core {
    in_use = @recent.features.intersection(machine.cores[old @core].features)
    machine.cores[@core].features.has_all(in_use)
  }

  // Balancing only takes it to fewer rivals. It isn't its own rival.
  claim if result is :balance {
    loads[@core].at_least(@priority) < loads[old @core].at_least(@priority) - 1
  }

  // Only a waking task looks for an empty core, and only if balancing has left it in place.
  claim if occasion is :slice_end { Placement.take_empty_core never called }
  claim before Placement.take_empty_core(placement, _, _, _) {
    Placement.balance returned false and placement.core == old @core
  }

  claim if result is :take_empty_core { Placement.take_empty_core returned true }
  claim if occasion is :waking and result is :stay | :keep {
    Placement.take_empty_core returned false
  }

  @quote = Quote {}
  @recent.forget_after(policy.quiet_ticks)
  may_return = not machine.small_cores.has(@core) and @allowed.has_any(machine.small_cores)
  if may_return and @quiet_ticks >= policy.quiet_ticks {
    @core = best_of(@allowed.intersection(machine.small_cores), loads, @priority)
    return :drift_back
  }

  if @balance(machine, loads) { return :balance }
  if occasion is :waking and @take_empty_core(machine, policy, loads) { return :take_empty_core }
  if may_return { :keep } else { :stay }
}

// Returns the cores that will do in place of the task's own. They're of the same kind, since
// capable cores are too scarce to take without a fault, and a small one has to wait for the quiet
// period. And they have each feature that the task remembers and that its own core has.
inline fn Placement.peers(self, machine: Machine) -> CoreSet {
  // The small cores all have the same features.
  if machine.small_cores.has(@core) { return @allowed.intersection(machine.small_cores) }

  in_use = @recent.features.intersection(machine.cores[@core].features)
  @allowed.difference(machine.small_cores).intersection(machine.cores_for(in_use))
}

// Moves to the least loaded peer if the task would have fewer rivals there. Returns whether it did.
fn Placement.balance(edit self, machine: Machine, loads: [Load]) -> Bool {
  rivals_here = @rivals_here(loads)
  if rivals_here == 0 { return false }
  target = least_loaded(@peers(machine), loads, @priority) else return false
  if loads[target].at_least(@priority) >= rivals_here { return false }
  @core = target
  true
}

// Moves an urgent task that has woken beside another to an empty peer, if the policy says so.
// Returns whether it moved.
fn Placement.take_empty_core(edit self, machine: Machine, policy: Policy, loads: [Load]) -> Bool {
  spec before = old self

  // It moves exactly when the policy lets it, it has company and an empty core will do.
  claim result
    == (policy.wake_on_empty_core
      and @priority > 0
      and loads[before.core].tasks() > 1
      and any core in 0..64 { before.could_take(core, machine, loads) })

  // It takes the lowest of those.
  claim if result {
    before.could_take(@core, machine, loads)
      and every other in 0..@core { not before.could_take(other, machine, loads) }
  }

  // It never joins another task, takes a scarce core from a small one, or cuts a quiet period
  // short.
  claim result == (@core != before.core)
  claim if result { loads[@core].tasks() == 0 }
  claim machine.small_cores.has(@core) == machine.small_cores.has(before.core)
  claim identical(self, Placement { ..before, core: @core })

  if not policy.wake_on_empty_core or @priority == 0 or loads[@core].tasks() <= 1 { return false }
  @core = lowest_empty(@peers(machine), loads) else return false
  true
}

// Whether this is an empty core of the task's own kind, which it's allowed and which has the
// features that it's using.
spec fn Placement.could_take(self, core: CoreId, machine: Machine, loads: [Load]) -> Bool {
  @allowed.has(core)
    and loads.get(core)?.tasks() == 0
    and machine.small_cores.has(core) == machine.small_cores.has(@core)
    and machine.cores.get(core)?.features.has_all(@features_in_use(machine)) == true
}

pub spec fn Placement.remembers(self, feature: Bit) -> Bool { @recent.features.has(feature) }

// The features that the task remembers and that its own core has.
spec fn Placement.features_in_use(self, machine: Machine) -> Features {
  @recent.features.intersection(machine.cores.get(@core)?.features else Features.empty())
}

// Records that the task ran instructions without a fault.
pub fn Placement.ran(edit self, machine: Machine, needs: Features, ticks: Int) {
  claim @core == old @core
  claim @quiet_ticks == if uses_extra(machine, @core, needs) { 0 } else { old @quiet_ticks + ticks }

  @history.add_calm(ticks)
  @note_needs(machine, needs, ticks)
}

pub fn Placement.slept(edit self, ticks: Ticks) {
  claim @core == old @core and @quiet_ticks == old @quiet_ticks + ticks

  @history.add_calm(ticks)
  @recent.note(Features.empty(), ticks)
  @quiet_ticks += ticks
}

inline fn Placement.note_needs(edit self, machine: Machine, needs: Features, ticks: Int) {
  claim @quiet_ticks == if uses_extra(machine, @core, needs) { 0 } else { old @quiet_ticks + ticks }

  extras = needs.intersection(machine.extras)
  @recent.note(extras, ticks)
  used = extras.intersection(machine.cores[@core].features)
  @quiet_ticks = if used.is_empty() { @quiet_ticks + ticks } else { 0 }
}

fn Placement.emulate(edit self, machine: Machine, needs: Features, cost: Int) -> Remedy {
  @note_needs(machine, needs, cost)
  :emulate(cost)
}

fn Placement.move_for_fault(
  edit self,
  machine: Machine,
  needs: Features,
  target: CoreId,
) -> Remedy {
  proved require @allowed.has(target)

  @core = target
  @quote = Quote {}
  @history.forget_cost()
  @note_needs(machine, needs, 0)
  :move
}

fn Placement.rivals_here(self, loads: [Load]) -> Int { loads[@core].at_least(@priority) - 1 }

// Prefers the cores that also have the task's other recent features, which would otherwise fault
// next. If none has them all, it goes back from the newest for as long as some core has.
fn Placement.targets_among(self, cores: CoreSet, machine: Machine) -> CoreSet {
  claim cores.has_all(result) and result.is_empty() == cores.is_empty()
  claim every core in 0..machine.cores.size {
    every other in 0..machine.cores.size {
      if result.has(core) and cores.has(other) { @suits_as_well(core, other, machine) }
    }
  }

  with_all = cores.intersection(machine.cores_for(@recent.features))
  if not with_all.is_empty() { return with_all }

  wanted = machine.found_on(@allowed, @recent.features)
  var targets = cores, older = wanted
  while not older.is_empty() {
    invariant wanted.has_all(older)
    invariant cores.has_all(targets) and targets.is_empty() == cores.is_empty()
    invariant every core in 0..machine.cores.size {
      targets.has(core)
        == (cores.has(core) and machine.cores[core].features.has_all(wanted.difference(older)))
    }

    invariant every feature in 0..64 {
      every other in 0..64 {
        if wanted.has(feature) and not older.has(feature) and older.has(other) {
          @recent.age(feature) < @recent.age(other)
        }
      }
    }

    newest = @recent.newest_of(older)
    narrower = targets.intersection(machine.cores_for(newest))
    if narrower.is_empty() {
      // Every core lacks one of these, and whatever a target lacks is no newer.
      spec reached = wanted.difference(older).union(newest)
      prove every core in 0..machine.cores.size {
        every other in 0..machine.cores.size {
          if targets.has(core) and cores.has(other) { @suits_as_well(core, other, machine) }
        }
      } by {
        if targets.has(core) and cores.has(other) {
          falls_short(self, machine, core, other, reached)
        }
      }

      return targets
    }

    targets = narrower
    older = older.difference(newest)
  }

  targets
}

// Whether, for each wanted feature that this core lacks, the other lacks one that's at least as
// new.
spec fn Placement.suits_as_well(self, core: Int, other: Int, machine: Machine) -> Bool {
  every feature in 0..64 {
    if @would_miss(core, feature, machine) {
      any newer in 0..64 {
        @would_miss(other, newer, machine) and @recent.age(newer) <= @recent.age(feature)
      }
    }
  }
}

// Whether this core lacks a feature that the task remembers, and that an allowed core has.
spec fn Placement.would_miss(self, core: Int, feature: Bit, machine: Machine) -> Bool {
  machine.found_on(@allowed, @recent.features).has(feature)
    and 0 <= core < machine.cores.size
    and not machine.cores[core].features.has(feature)
}

// Narrows the cores to the preferred ones, unless that would leave none.
fn prefer(cores: CoreSet, preferred: CoreSet) -> CoreSet {
  claim cores.has_all(result) and result.is_empty() == cores.is_empty()
  claim if cores.intersection(preferred).is_empty() { result == cores }
  claim every core in 0..64 {
    if cores.has(core) and preferred.has(core) { result.has(core) and preferred.has_all(result) }
  }

  both = cores.intersection(preferred)
  if both.is_empty() { cores } else { both }
}
