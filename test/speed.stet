// Times long mixes, which take seconds if the kernel does anything for each step in each round.

import coremix { Core, Features, Kernel, Machine, Phase, Policy, Step }

// Runs 60,000 slices of one-instruction steps, and returns whether that took under a second.
fn is_quick(cores: [Features], steps: Size, slice_ticks: Int, needs: fn(Int) -> Features) -> Bool {
  start = Clock.monotonic()
  var kernel = Kernel(Machine(cores.map(features => Core { features })), Policy { slice_ticks })
  mix = List.filled_by(steps, at => Step.run(needs(at), 1))
  kernel.spawn("task", [Phase { mix, rounds: 60_000 * slice_ticks / steps }])
  instructions = kernel.run().tasks[0].tally.native
  elapsed = Clock.monotonic() - start
  Console.print("{instructions} instructions in a mix of {steps} steps took {elapsed.ms()} ms")
  instructions == 60_000 * slice_ticks and elapsed < 1s
}

fn main() -> u8 {
  plain = Features.empty()
  vector = Features.of([0])
  unlike = [plain, Features.full()]
  results = [
    is_quick([vector], 6_000, 10_000, at => if at % 2 == 0 { plain } else { vector }),
    is_quick([vector], 60_000, 10_000, at => if at % 2 == 0 { plain } else { vector }),

    // Here the kernel has to find when each feature was last needed, however many or long ago.
    is_quick(unlike, 60_000, 10_000, at => Features.of([at % 64])),
    is_quick(unlike, 1_000_000, 700_000, at => if at == 0 { Features.of([1]) } else { vector }),
  ]

  if results.has(false) { 1 } else { 0 }
}
