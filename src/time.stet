// Simulated time, counted in ticks of whatever length the user likes.
//
// The limits leave room in an Int to add a cost for each of 64 features to any time, and to total a
// time over 64 cores. If a tick is a nanosecond, a cost can be three days and a run two years.

pub const max_ticks = 1 << 48

pub type Ticks = Int where 0 <= it <= max_ticks
pub type PositiveTicks = Int where 1 <= it <= max_ticks

pub const end_of_time = 1 << 56

// A time that the kernel can be run to. Work that begins before it may end a little after it.
pub type Time = Int where 0 <= it <= end_of_time

// Returns how many of `count` instructions begin within this time, if each takes `each`.
pub inline fn begun_within(ticks: Int, count: Int, each: Int) -> Int {
  claim if ticks >= 1 and count >= 1 and each >= 1 {
    1 <= result <= count
      and (result - 1) * each < ticks
      and (result == count or result * each >= ticks)
  }

  // Usually they all do, and a multiplication is much cheaper than the division.
  if i128(count) * i128(each) <= ticks { count } else { ticks.ceil_div(each) }
}

// If `count` instructions share this time equally, this is how long all but the last of them take.
pub spec fn all_but_last(ticks: Int, count: Int) -> Int {
  opaque

  claim if count == 1 { result == 0 }

  if count < 1 { 0 } else { ticks - ticks / count }
}

pub proof fn shared_equally(count: Int, each: Int) {
  require count >= 1, each >= 0
  claim all_but_last(count * each, count) == (count - 1) * each
}
