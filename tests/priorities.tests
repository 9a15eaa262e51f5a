// Whole runs with priorities, whose answers the owner worked out.

import coremix { Core, Features, Kernel, Machine, Phase, Policy }

const plain = Features.empty()

fn runs(needs: Features, count: Size) -> List<Phase> { [Phase { mix: [:run(needs, count)] }] }

test "an urgent task keeps its beat in a crowd, where an ordinary one misses it" {
  (priority, ends, missed, finish) =
    each((1, [4_000, 38_000, 62_000], 0, 82_000), (0, [34_000, 78_000, 132_000], 1, 172_000))

  var kernel = Kernel(Machine([Core {}])), frames = List<(Int, Int)>()
  for _ in 0..3 { kernel.spawn("crowd", runs(plain, 100_000)) }
  script = [Phase { mix: [:run(plain, 4_000)], rounds: 3, period: 25_000 }]
  kernel.spawn("compositor", script, priority: priority)
  report = kernel.watch(event => if event.action is :ended_frame(frame) {
    frames.push((event.start, frame.missed))
  })

  expect frames == ends.map(end => (end, missed))
  expect report.tasks[3].status == :finished(finish)
}

test "the task at the front goes next once it has been passed over enough" {
  (policy, finishes) = each(
    (Policy {}, [220_000, 100_000, 190_000]),
    (Policy { max_passes: 0 }, [220_000, 20_000, 30_000]),
  )

  var kernel = Kernel(Machine([Core {}]), policy)
  kernel.spawn("urgent", runs(plain, 200_000), priority: 3)
  kernel.spawn("low", runs(plain, 10_000), priority: 0)
  kernel.spawn("middle", runs(plain, 10_000), priority: 1)
  for id, task in kernel.run().tasks { expect task.status == :finished(finishes[id]) }
}
