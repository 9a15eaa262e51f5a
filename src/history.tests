test "the cost halves after each full half-life of calm, however that's split up" {
  var history = History()
  history.add_cost(100)
  history.add_calm(9)
  expect history.recent_cost(10) == 100
  history.add_calm(6)
  expect history.recent_cost(10) == 50
  history.add_calm(15)
  expect history.recent_cost(10) == 12
  history.add_calm(1 << 56)
  expect history.recent_cost(10) == 0
}
