// Assembles fragments from many readout boards into one aligned record for each event.
//
// Make a Builder, open each event as its trigger fires, and add fragments as they arrive. Finishing
// an event gives its Record, whose view has each board's readings.

pub module

import ./src/builder
import ./src/clock
import ./src/fragment
import ./src/readings
import ./src/record
import ./src/refusals
import ./src/rejection

// What boards send.
pub type Fragment = fragment.Fragment
pub type ByteOrder = readings.ByteOrder
pub type Reading = readings.Reading

// How it's assembled.
pub type Builder = builder.Builder
pub type Board = builder.Board
pub type BoardClock = clock.BoardClock
pub type CounterBits = builder.CounterBits
pub type OutOfOrder = refusals.OutOfOrder
pub type BadTime = refusals.BadTime
pub type BadResync = refusals.BadResync
pub type BadLimit = refusals.BadLimit
pub type Placed = builder.Placed
pub type Rejection = rejection.Rejection

// What physicists read.
pub type Record = record.Record
pub type RecordView = record.RecordView
pub type BoardCount = record.BoardCount
pub type Damage = record.Damage
pub type Readout = record.Readout
pub type Readings = readings.Readings
pub type ReadingIter = readings.ReadingIter
