// A driver for a hydraulic test frame.

pub module

import ./driver/machine
import ./driver/units

pub type Fraction = units.Fraction
pub type Machine = machine.Machine
pub type Positive = units.Positive
pub type Quantity = units.Quantity
pub type Reading = units.Reading
pub type Valve = units.Valve

pub const valve_full = units.valve_full
