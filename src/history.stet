// What a task has recently spent on faults that another core would have spared it.

import ./time { PositiveTicks }

pub type History {
  cost: Int = 0,

  // Time outside faults that hasn't been applied to the cost yet. Putting that off until the next
  // fault keeps divisions out of the path that instructions normally take.
  calm_ticks: Int = 0,
} where cost >= 0 and calm_ticks >= 0

pub fn History.new() -> History { History {} }

pub fn History.add_calm(edit self, ticks: Int) { @calm_ticks += ticks }

// Call `recent_cost` first, or earlier calm would be applied to this cost too.
pub fn History.add_cost(edit self, ticks: Int) { @cost += ticks }

pub fn History.forget_cost(edit self) { @cost = 0 }

pub fn History.recent_cost(edit self, half_life: PositiveTicks) -> Int {
  // Each full half-life halves the cost, and the time that's left over counts toward the next.
  claim result == old @cost / (1 << (old @calm_ticks / half_life))
  claim @cost == result and @calm_ticks == old @calm_ticks % half_life

  if @calm_ticks >= half_life {
    halvings = @calm_ticks / half_life
    @cost = if halvings < 63 { @cost >> halvings } else { 0 }
    @calm_ticks %= half_life
  }

  @cost
}
