test "each feature is forgotten a full period after it was last needed" {
  var recent = Recent()
  recent.note(Features.of([0, 63]), 100)
  recent.note(Features.of([0]), 9)
  recent.forget_after(10)
  expect recent.features.list() == [0, 63]
  recent.note(Features.empty(), 1)
  recent.forget_after(10)
  expect recent.features.list() == [0]
  recent.note(Features.of([63]), 9)
  recent.forget_after(10)
  expect recent.features.list() == [63]
}

test "with no period, even the last instruction's features are forgotten" {
  var recent = Recent()
  recent.note(Features.full(), 1)
  expect recent.features == Features.full()
  recent.forget_after(0)
  expect recent.features.is_empty()
}
