// A simulated kernel for cores that don't all understand the same instructions.

pub module

import ./src/mask

pub type Bit = mask.Bit
