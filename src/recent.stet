// The features that a task has needed lately, each of which is forgotten by itself.

import ./machine { Features }
import ./mask { Bit }
import ./time { Ticks }

pub type Recent {
  pub readonly features: Features = Features.empty(),

  // The task's own time, which only passes while it runs or sleeps.
  clock: Int = 0,

  // When each feature was last needed, by that clock. It only goes as far as the highest one that
  // has been needed, since room for all 64 would double the size of a task.
  needed_at: List<Int> = [],
}
  claim every feature in 0..64 {
    if @features.has(feature) { feature < @needed_at.size }
  }

// How long it is since a feature was needed, or none if it isn't remembered.
pub spec fn Recent.age(self, feature: Bit) -> Int? {
  if @features.has(feature) { @clock - @needed_at[feature] } else { none }
}

pub fn Recent.new() -> Recent {
  claim result.features.is_empty()

  Recent {}
}

// Records that some time has passed, and that these features were needed up to the end of it.
pub fn Recent.note(edit self, needs: Features, ticks: Int) {
  claim every feature in 0..64 {
    @age(feature)
      == if needs.has(feature) { 0 } else { (old self).age(feature).map(age => age + ticks) }
  }

  @clock += ticks
  var rest = needs
  while rest.pop_lowest() is some(feature) {
    @needed_at.grow_to(feature + 1, 0)
    @needed_at[feature] = @clock
  }

  @features = @features.union(needs)
}

// Forgets each feature that hasn't been needed for this long.
pub fn Recent.forget_after(edit self, period: Ticks) {
  claim every feature in 0..64 {
    @age(feature) == if (old self).age(feature) is some(age) and age < period { age } else { none }
  }

  var rest = copy @features, kept = Features.empty()
  while rest.pop_lowest() is some(feature) {
    if @clock - @needed_at[feature] < period { kept = kept.plus(feature) }
  }

  @features = kept
}
