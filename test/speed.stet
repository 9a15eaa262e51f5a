// Times long mixes, which take seconds if the kernel does anything for each step in each round.

import coremix { Core, Features, Kernel, Machine, Phase, Step }

// Runs 600 million instructions, and returns whether that took under a second.
fn is_quick(cores: [Features], needs: fn(Int) -> Features, steps: Size) -> Bool {
  start = Clock.monotonic()
  var kernel = Kernel(Machine(cores.map(features => Core { features })))
  mix = List.filled_by(steps, at => Step.run(needs(at), 1))
  kernel.spawn("task", [Phase { mix, rounds: 600_000_000 / steps }])
  instructions = kernel.run().tasks[0].tally.native
  elapsed = Clock.monotonic() - start
  Console.print("{instructions} instructions in a mix of {steps} steps took {elapsed.ms()} ms")
  instructions == 600_000_000 and elapsed < 1s
}

fn main() -> u8 {
  plain = Features.empty()
  vector = Features.of([0])
  for steps in [6_000, 60_000] {
    if not is_quick([vector], at => if at % 2 == 0 { plain } else { vector }, steps) { return 1 }
  }

  0
}
