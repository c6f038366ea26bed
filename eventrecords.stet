// Assembles fragments from many readout boards into one aligned record for each event.

pub module

import ./src/readings

pub type ByteOrder = readings.ByteOrder
pub type Reading = readings.Reading
pub type Readings = readings.Readings
