// Sets of features and sets of cores, each held in one word.

// The number of a feature or of a core.
pub type Bit = Int where 0 <= it < 64

// A set of Bits. Kind says what they number, so that features can't be passed in place of cores.
pub type Mask<Kind> { bits: u64 }

Mask is Equal

pub fn Mask.of_bits(bits: u64) -> Mask<Kind> { Mask { bits } }

pub fn Mask.empty() -> Mask<Kind> {
  claim every bit in 0..64 { not result.has(bit) }

  Mask { bits: 0 }
}

pub fn Mask.full() -> Mask<Kind> {
  claim every bit in 0..64 { result.has(bit) }

  Mask { bits: u64.max_value() }
}

pub fn Mask.of(members: [Bit]) -> Mask<Kind> {
  claim every bit in 0..64 { result.has(bit) == members.has(bit) }

  var mask = Mask<Kind>.empty()
  for member in members { mask = mask.plus(member) }
  mask
}

pub fn Mask.has(self, member: Bit) -> Bool { (@bits >> member) & 1 == 1 }

pub fn Mask.is_empty(self) -> Bool {
  claim result == every bit in 0..64 { not @has(bit) }

  @bits == 0
}

pub fn Mask.has_all(self, other: Mask<Kind>) -> Bool {
  claim result == every bit in 0..64 {
    if other.has(bit) { @has(bit) }
  }

  other.bits & ~@bits == 0
}

pub fn Mask.has_any(self, other: Mask<Kind>) -> Bool {
  claim result == any bit in 0..64 { @has(bit) and other.has(bit) }

  not @intersection(other).is_empty()
}

pub fn Mask.plus(self, member: Bit) -> Mask<Kind> {
  claim every bit in 0..64 { result.has(bit) == (@has(bit) or bit == member) }

  Mask { bits: @bits | (u64(1) << member) }
}

pub fn Mask.union(self, other: Mask<Kind>) -> Mask<Kind> {
  claim every bit in 0..64 { result.has(bit) == (@has(bit) or other.has(bit)) }

  Mask { bits: @bits | other.bits }
}

pub fn Mask.intersection(self, other: Mask<Kind>) -> Mask<Kind> {
  claim every bit in 0..64 { result.has(bit) == (@has(bit) and other.has(bit)) }

  Mask { bits: @bits & other.bits }
}

pub fn Mask.difference(self, other: Mask<Kind>) -> Mask<Kind> {
  claim every bit in 0..64 { result.has(bit) == (@has(bit) and not other.has(bit)) }

  Mask { bits: @bits & ~other.bits }
}

// Removes the lowest member and returns it, so a loop over a mask visits only the bits that are
// set.
pub fn Mask.pop_lowest(edit self) -> Bit? {
  claim (result is none) == (old self).is_empty()
  claim if result is some(lowest) { (old self).has(lowest) }
  claim if result is some(lowest) {
    every bit in 0..lowest { not (old self).has(bit) }
  }

  claim every bit in 0..64 { @has(bit) == ((old self).has(bit) and result != bit) }

  if @bits == 0 { return none }
  lowest = @bits.trailing_zeros()
  @bits &= @bits - 1
  lowest
}

// Returns the members, from lowest to highest.
pub fn Mask.list(self) -> List<Bit> {
  var members = List<Bit>(), rest = self
  while rest.pop_lowest() is some(member) { members.push(member) }
  members
}

pub Mask<Kind> is Shown {
  fn text(self) -> Text { "{@list()}" }
}
