type Numbers = Mask<Int>

test "a mask lists its members in order, once each" (members: List<Bit>) {
  expect Numbers.of(members).list() == Set.of(members).keys().sorted()
}

expect Numbers.of_bits(0b101) == Numbers.of([0, 2])
expect "{Numbers.of([63, 0])}" == "[0, 63]"
expect "{Numbers.empty()}" == "[]"
