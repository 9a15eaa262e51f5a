// Runs long scripts one after another on a kernel, and checks the peak memory of this process.

import coremix { Core, Features, Kernel, Machine, Phase, Status, Step }
import io

// Returns what became of the last of 300 tasks.
fn run_in_turn(script: [Phase]) -> Status {
  var kernel = Kernel(Machine([Core {}, Core { features: Features.of([0]) }]))
  for _ in 0..300 {
    kernel.spawn("task", script)
    _ = kernel.run()
  }

  kernel.report().tasks[299].status
}

fn peak_kilobytes(status: Str) -> Int {
  line = status.lines().first_where(line => line.starts_with("VmHWM:")) else panic("it has a peak")
  line.words().get(1)?.to_int() else panic("the peak is a number")
}

fn main() -> u8 {
  status_path: Path = "/proc/self/status"
  if not io.exists(status_path) {
    skip_file = Env.get("SKIP_FILE") else return 1
    io.save("{skip_file}", "only Linux gives the peak memory this way")
    return 0
  }

  mix = List.filled(100_000, Step.run(Features.empty(), 1))
  unserved = Phase { mix: [:run(Features.of([1]), 1)] }
  is_right = run_in_turn([Phase { mix }]) == :finished(30_000_000)
    and run_in_turn([unserved, Phase { mix }]) is :failed(_)
    and run_in_turn([Phase { mix, rounds: 2 }]) == :finished(60_000_000)
    and run_in_turn(List.filled(20_000, Phase { mix: mix[..1] })) == :finished(6_000_000)

  peak = peak_kilobytes(io.read_text(status_path))
  Console.print("The peak memory was {peak} kB.")
  if is_right and peak < 50_000 { 0 } else { 1 }
}
