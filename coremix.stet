// A simulated kernel for cores that don't all understand the same instructions.

pub module

import ./src/machine
import ./src/script
import ./src/time

pub type Ticks = time.Ticks
pub type PositiveTicks = time.PositiveTicks

pub type Feature = machine.Feature
pub type Features = machine.Features
pub type CoreSet = machine.CoreSet
pub type CoreId = machine.CoreId
pub type Core = machine.Core
pub type Emulator = machine.Emulator
pub type Machine = machine.Machine
pub type BadMachine = machine.BadMachine

pub type Step = script.Step
pub type Phase = script.Phase
