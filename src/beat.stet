// Where the end of a frame falls among its phase's beats.

import ./time { PositiveTicks }

// Returns how many beats come strictly between a frame's beginning, which is one, and its end.
pub fn missed_beats(beat: Int, end: Int, period: PositiveTicks) -> Int {
  require beat < end
  claim result >= 0
  claim every count: Int {
    if count >= 1 { (beat + count * period < end) == (count <= result) }
  }

  (end - beat - 1) / period
}

// Returns the beat that the next frame begins on, which is the first that isn't before `end`.
pub fn next_beat(beat: Int, end: Int, period: PositiveTicks) -> Int {
  require beat < end
  claim (result - beat) % period == 0 and end <= result < end + period

  beat + (missed_beats(beat, end, period) + 1) * period
}
