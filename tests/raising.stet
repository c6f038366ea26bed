// Performs one run in which a limit is raised, or the baseline that it should cost about as much
// as, and prints its CPU time in ms and its peak resident memory in KB. test/raising.sh compares
// them. This can't start the runs itself, since a program that starts others has another allocator.

import eventrecords { Board, Builder, Fragment, Reading, Record }
import random
import unix { Process }

const board_count: u16 = 48
const pulses = [Reading { channel: 1, charge: 2, time: 3 }; 4]

fn builder_with(max_readings: u32) -> Builder {
  Builder.new(List.filled(board_count, Board { counter_bits: 32, max_readings }))
}

fn fill_and_finish(edit builder: Builder, event: u64) -> Record {
  for board in 0..board_count {
    placed = builder.add(Fragment.encode(board, u32(event), :big, pulses))
    if placed.event != event { panic("the fragment landed in another event") }
  }

  record = builder.finish(event) else panic("the event is open")
  if record.bytes.size != 2352 { panic("the record has the wrong size") }
  record
}

// When board 0's limit rises. With `between_backlogs`, one backlog has been worked through by then.
type Raise = before_opening | after_opening | between_backlogs

data Case { limits: u32, backlog: u64, raised_to: u32, raise: Raise, recycles: Bool = true }

const deep = Case { limits: 1024, backlog: 16_384, raised_to: 8192, raise: :after_opening }
const roomy = Case { limits: 65_536, backlog: 1000, raised_to: 131_072, raise: :after_opening }

const cases: List<Case> = [
  deep,
  Case { ..deep, raised_to: 1026 },
  Case { ..roomy, recycles: false },
  Case { ..roomy, raise: :between_backlogs },
  Case { ..deep, raise: :between_backlogs },
]

// Returns a case that makes the same records, and has no block that's too small.
fn Case.baseline(self) -> Case {
  if @raise is :between_backlogs { return Case { ..self, recycles: false } }
  Case { ..self, raise: :before_opening }
}

fn Case.perform(self) {
  var builder = builder_with(@limits), first = u64(1)
  if @raise is :between_backlogs {
    for event in 1..=@backlog { builder.open(event) }
    @work_through(edit builder)
    first += @backlog
  }

  if @raise is not :after_opening { builder.set_max_readings(0, @raised_to) }
  for event in first..first + @backlog { builder.open(event) }
  if @raise is :after_opening { builder.set_max_readings(0, @raised_to) }
  @work_through(edit builder)
}

fn Case.work_through(self, edit builder: Builder) {
  for event in copy builder.open_events {
    record = fill_and_finish(edit builder, event)
    if @recycles { builder.recycle(record) }
  }
}

// Opens, finishes and changes a limit in a drawn order, and recycles records, copies of them and
// another builder's. The baseline takes the same steps, but all of its blocks have the highest
// limit.
fn perform_drawn(seed: u64, is_baseline: Bool) {
  var rng = random.new(seed)
  usual = u32(rng.between(1024, 4096))
  highest = usual + u32(2 << rng.below(18))
  var builder = builder_with(usual), other = builder_with(usual), next = u64(1)
  builder.set_max_readings(0, if is_baseline { highest } else { usual })
  other.set_max_readings(0, if is_baseline { highest } else { 4 })

  for _ in 0..40 {
    room = 2000 - builder.open_events.size
    match rng.below(7) {
      0 | 1 => for _ in 0..rng.between(room / 2, room) {
        builder.open(next)
        next += 1
      }
      2 | 3 => {
        (recycles, copies) = (rng.chance(0.75), rng.chance(0.3) and not is_baseline)
        for event in rng.sample(builder.open_events, rng.between(1000, 2000)) {
          record = fill_and_finish(edit builder, event)
          if recycles {
            builder.recycle(if copies { copy record } else { record })
          }
        }
      }
      4 => {
        events = List.filled_by(500, index => next + u64(index))
        for event in events { other.open(event) }
        for event in events { builder.recycle(fill_and_finish(edit other, event)) }
        next += 500
      }
      else => {
        limit = [4, usual, highest, highest][rng.below(4)]
        if not is_baseline { builder.set_max_readings(0, limit) }
      }
    }
  }
}

// A backlog stays open, while board 0's limit rises by a step after every period of events. The
// baseline has the last limit throughout.
data Creep { limits: u32, backlog: u64, step: u32, period: u64, recycles: Bool }

// The seed 0 gives the first run that was seen to fail.
fn Creep.drawn(seed: u64) -> Creep {
  if seed == 0 {
    return Creep { limits: 1024, backlog: 4096, step: 2, period: 100, recycles: true }
  }

  var rng = random.new(seed)
  Creep {
    limits: 1024 << rng.below(7),
    backlog: u64(rng.between(1000, 3000)),
    step: u32(rng.between(1, 8)),
    period: u64(rng.between(100, 400)),
    recycles: rng.chance(0.5),
  }
}

fn Creep.perform(self, is_baseline: Bool) {
  var builder = builder_with(@limits)
  last = 20 * @backlog
  if is_baseline { builder.set_max_readings(0, @limit_at(last)) }
  for event in 1..=last {
    if not is_baseline { builder.set_max_readings(0, @limit_at(event)) }
    builder.open(event)
    if event <= @backlog { continue }
    record = fill_and_finish(edit builder, event - @backlog)
    if @recycles { builder.recycle(record) }
  }
}

fn Creep.limit_at(self, event: u64) -> u32 { @limits + @step * u32(event / @period) }

fn main() {
  [kind, argument, version] = Env.args() else panic("give a kind of run, a number and a version")
  number = argument.to_int() else panic("the second argument is a number")
  is_baseline = version == "baseline"
  if kind == "case" {
    (if is_baseline { cases[number].baseline() } else { cases[number] }).perform()
  } else if kind == "seed" {
    perform_drawn(u64(number), is_baseline)
  } else if kind == "creep" {
    Creep.drawn(u64(number)).perform(is_baseline)
  } else {
    panic("there's no such kind of run")
  }

  :ok(user, system, peak) = Process.resource_usage() else panic("a program knows its own cost")
  Console.print("{(user + system) / 1000} {peak / 1000}")
}
