test "the cost halves after each full half-life of calm, however that's split up" {
  var history = History()
  history.add_cost(100)
  history.add_calm(9)
  expect history.recent_cost(10) == 100
  history.add_calm(6)
  expect history.recent_cost(10) == 50
  history.add_calm(15)
  expect history.recent_cost(10) == 12
  history.add_calm(1 << 56)
  expect history.recent_cost(10) == 0
}

test "the largest cost fades one halving at a time, whether or not it's looked at in between" {
  var watched = History(), expected = Int.max_value()
  watched.add_cost(expected)
  start = watched
  for halvings in 1..=70 {
    expected /= 2
    var unwatched = copy start
    unwatched.add_calm(halvings * 10)
    watched.add_calm(10)
    expect watched.recent_cost(10) == expected and unwatched.recent_cost(10) == expected
  }
}
