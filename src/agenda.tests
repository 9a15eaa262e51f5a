test "the agenda gives the earliest core, and the lowest on a tie" (
  last_core: CoreId,
  changes: List<(CoreId, u8?)>,
) {
  var agenda = Agenda(last_core + 1), model = Map<Int, Int>()
  for (pick, change) in changes {
    core = pick % (last_core + 1)
    if change is some(time) {
      agenda.set(core, time)
      model[core] = time
    } else {
      agenda.set_idle(core)
      _ = model.swap_remove(core)
    }

    expect agenda.is_idle(core) == (change is none)
    expect agenda.first() == model.map((busy, time) => (time, busy)).min()
  }
}

test "the latest time on the last core isn't mistaken for idle" {
  var agenda = Agenda(64)
  agenda.set(63, (1 << 57) - 1)
  expect agenda.first() == ((1 << 57) - 1, 63)
}
