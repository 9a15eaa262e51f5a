import random

test "an outline finds the same steps as a search of each in turn" (seed: u64) {
  var rng = random.new(seed), outline = Outline(), steps = List<(Features, Int)>(), end = 0
  rarity = 1 + rng.below(40)
  for _ in 0..=rng.below(600) {
    needs = if rng.below(rarity) == 0 { Features.of([rng.below(4)]) } else { Features.empty() }
    end += 1 + rng.below(3)
    outline.push(needs, end)
    steps.push((needs, end))
  }

  for last in 0..steps.size {
    first = rng.below(last + 1)
    features = Features.of_bits(u64(rng.below(16)))
    found = steps[first..last + 1].find_last_where(((needs, _)) => needs.has_any(features))
    expect outline.last_needing(features, first, last) == found.map(at => first + at)

    instructions = rng.below(end + 2)
    expect outline.steps_within(instructions) == steps.count(((_, at)) => at <= instructions)
  }
}

test "a few spans lead from any step back to the beginning" {
  var outline = Outline(), hops = List<Int>()
  for step in 0..1 << 16 {
    outline.push(Features.empty(), step + 1)
    hops.push(1 + (hops.get(outline.marks[step].span_start - 1) else 0))
  }

  expect hops.max() == 16
}
