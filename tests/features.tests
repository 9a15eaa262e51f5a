// The names that all of the tests give to features.

import coremix { Features }

pub const plain = Features.empty()
pub const vector = Features.of([0])
pub const matrix = Features.of([1])
pub const crypto = Features.of([2])
