// A simulated kernel for cores that don't all understand the same instructions.
//
// Describe a Machine, give it to a Kernel, spawn tasks from scripts, and run them for a Report.

pub module

import ./src/crowding
import ./src/event
import ./src/kernel
import ./src/machine
import ./src/policy
import ./src/report
import ./src/script
import ./src/task
import ./src/time

pub type Ticks = time.Ticks
pub type PositiveTicks = time.PositiveTicks
pub type Time = time.Time

// Feature is only the tag in the type of Features. A feature itself is a number from 0 to 63.
pub type Feature = machine.Feature
pub type Features = machine.Features
pub type CoreSet = machine.CoreSet
pub type CoreId = machine.CoreId
pub type Core = machine.Core
pub type Emulator = machine.Emulator
pub type Machine = machine.Machine
pub type BadMachine = machine.BadMachine

pub type Step = script.Step
pub type Phase = script.Phase

pub type Policy = policy.Policy
pub type Priority = policy.Priority
pub type Kernel = kernel.Kernel
pub type NoAllowedCore = kernel.NoAllowedCore
pub type OutOfTime = kernel.OutOfTime

pub type TaskId = event.TaskId
pub type Event = event.Event
pub type Action = event.Action
pub type Instructions = event.Instructions
pub type Frame = event.Frame
pub type Move = event.Move
pub type MoveReason = event.MoveReason
pub type Unserved = event.Unserved

pub type Report = report.Report
pub type TaskReport = report.TaskReport
pub type CoreReport = report.CoreReport
pub type Status = task.Status
pub type Tally = task.Tally
pub type Timing = task.Timing
pub type Crowding = crowding.Crowding
