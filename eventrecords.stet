// Assembles fragments from many readout boards into one aligned record for each event.

pub module

import ./src/fragment
import ./src/readings
import ./src/record
import ./src/rejection

pub type BoardCount = record.BoardCount

// What boards send.
pub type Fragment = fragment.Fragment
pub type ByteOrder = readings.ByteOrder
pub type Reading = readings.Reading
pub type Readings = readings.Readings
pub type ReadingIter = readings.ReadingIter
pub type Rejection = rejection.Rejection

// What physicists read.
pub type Record = record.Record
pub type RecordView = record.RecordView
pub type Readout = record.Readout
pub type Damage = record.Damage
