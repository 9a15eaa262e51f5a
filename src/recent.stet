// The features that a task has needed lately, each of which is forgotten by itself.

import ./machine { Features }
import ./mask { Bit }
import ./time { Ticks }

pub type Recent {
  pub readonly features: Features = Features.empty(),

  // The task's own time, which only passes while it runs or sleeps.
  clock: Int = 0,

  // The features that were needed last, and when. Most tasks need the same ones each time, and so
  // never touch the list below.
  latest: Features = Features.empty(),
  latest_at: Int = 0,

  // When each other feature was last needed. It only goes as far as it has to, since room for all
  // 64 would double the size of a task.
  earlier_at: List<Int> = [],
}
  claim every feature in 0..64 {
    if @features.has(feature) { @latest.has(feature) or feature < @earlier_at.size }
  }

// How long it is since a feature that's remembered was needed.
pub spec fn Recent.age(self, feature: Bit) -> Int {
  if @features.has(feature) { @clock - @needed_at(feature) } else { 0 }
}

fn Recent.needed_at(self, feature: Bit) -> Int {
  if @latest.has(feature) { @latest_at } else { @earlier_at[feature] }
}

pub fn Recent.new() -> Recent {
  claim result.features.is_empty()

  Recent {}
}

// Records that some time has passed, and that these features were needed up to the end of it.
pub inline fn Recent.note(edit self, needs: Features, ticks: Int) {
  claim @features == (old @features).union(needs)
  claim every feature in 0..64 {
    if @features.has(feature) {
      @age(feature) == if needs.has(feature) { 0 } else { (old self).age(feature) + ticks }
    }
  }

  @clock += ticks
  if needs.is_empty() { return }
  var rest = @latest.difference(needs)
  while rest.pop_lowest() is some(feature) {
    invariant @latest.has_all(rest) and @earlier_at.size >= old @earlier_at.size
    invariant every other in 0..64 {
      if @features.has(other) and not needs.has(other) and not rest.has(other) {
        @earlier_at.get(other) == (old self).needed_at(other)
      }
    }

    @earlier_at.grow_to(feature + 1, 0)
    @earlier_at[feature] = @latest_at
  }

  @latest = needs
  @latest_at = @clock
  @features = @features.union(needs)
}

// Whether these are just the features that were needed last, so that needing them again wouldn't
// change the order of any.
pub fn Recent.is_latest(self, needs: Features) -> Bool { needs == @latest }

// Returns those of these features that were needed last. Every instruction takes time, so they're
// the ones from a single instruction.
pub fn Recent.newest_of(self, among: Features) -> Features {
  proved require @features.has_all(among)
  claim among.has_all(result) and result.is_empty() == among.is_empty()
  claim every feature in 0..64 {
    every other in 0..64 {
      if result.has(feature) and among.has(other) {
        @age(feature) <= @age(other) and result.has(other) == (@age(feature) == @age(other))
      }
    }
  }

  var rest = among, newest = Features.empty(), newest_at = Int.min_value()
  while rest.pop_lowest() is some(feature) {
    invariant among.has_all(rest) and among.difference(rest).has_all(newest)
    invariant if newest.is_empty() { rest == among and newest_at == Int.min_value() }
    invariant every other in 0..64 {
      if among.has(other) and not rest.has(other) {
        @needed_at(other) <= newest_at and newest.has(other) == (@needed_at(other) == newest_at)
      }
    }

    at = @needed_at(feature)
    if at > newest_at { newest = Features.empty() }
    if at >= newest_at {
      newest = newest.plus(feature)
      newest_at = at
    }
  }

  newest
}

// Forgets each feature that hasn't been needed for this long.
pub fn Recent.forget_after(edit self, period: Ticks) {
  claim every feature in 0..64 {
    @features.has(feature) == ((old @features).has(feature) and (old self).age(feature) < period)
  }

  claim identical(self, Recent { ..old self, features: @features })

  var rest = copy @features, kept = Features.empty()
  while rest.pop_lowest() is some(feature) {
    invariant @features.has_all(rest)
    invariant every other in 0..64 {
      kept.has(other) == (@features.has(other) and not rest.has(other) and @age(other) < period)
    }

    if @clock - @needed_at(feature) < period { kept = kept.plus(feature) }
  }

  @features = kept
}
