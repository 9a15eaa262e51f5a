import ./script { Step }

type Few = Int where 0 <= it <= 3
type SmallStep = run(u8, Few) | sleep(Few)

test "a cursor gives each instruction, sleep and end of a frame once, in order" (
  phases: List<(List<SmallStep>, Few, PositiveTicks?)>,
  stride: Few,
) {
  var script = List<Phase>(), expected = List<Op>()
  for (small_steps, rounds, period) in phases {
    mix = small_steps.map(step => match step {
      :run(bits, count) => Step.run(Features.of_bits(bits), count)
      :sleep(ticks) => Step.sleep(ticks)
    })

    script.push(Phase { mix, rounds, period })
    for _ in 0..rounds {
      start = expected.size
      for step in mix {
        match step {
          :run(needs, count) => expected.grow_by(count, :run(needs, 1))
          :sleep(ticks) => if ticks > 0 { expected.push(:sleep(ticks)) }
        }
      }

      if expected.size > start and period is some(ticks) { expected.push(:end_frame(ticks)) }
    }
  }

  var cursor = Cursor(script), seen = List<Op>()
  while cursor.next is some(step) {
    match step {
      :run(needs, left) => {
        count = min(left, stride + 1)
        seen.grow_by(count, :run(needs, 1))
        _ = cursor.retire(:of_step(count))
      }
      :sleep(_) => {
        seen.push(step)
        _ = cursor.end_sleep()
      }
      :end_frame(_) => {
        seen.push(step)
        cursor.end_frame(until_beat: 0)
      }
    }
  }

  expect seen == expected
  expect cursor.position == expected.count(step => step is :run(_, _))
}

expect Cursor([Phase { mix: [:run(Features.empty(), 0), :sleep(0)], rounds: 1 << 56 }]).next is none
