# eventrecords
This is a Stet package for collecting a detector's data. When the detector's trigger fires, that's an *event*, and each of its readout boards sends a *fragment* that describes the light it saw. The package decides which event each fragment belongs to, and assembles each event into one aligned *record* that you can save or read.

Fragments can come in any order, with short trigger counters that wrap, and in either byte order. Each fragment's readings are copied once, and stay in their board's byte order. You read them through a typed view.

## Assembling an event
Make a program and add the package to it, where DIR is this folder:

```sh
stet new daq tool empty
cd daq
stet add DIR lab/eventrecords
```
Put this in src/main.stet, and run it with `stet run src/main.stet`. It opens an event, adds the fragments as they arrive, and finishes the event to get its record.

```stet
import lab/eventrecords { Board, Builder, Fragment, Reading }

fn main() {
  var builder = Builder.new(List.filled(3, Board { counter_bits: 8, max_readings: 64 }))
  builder.open(300)  // The trigger fires. An 8-bit counter shows this event as 44.

  pulse = Reading { channel: 5, charge: 120, time: 9000 }
  arrivals = [
    Fragment.encode(2, 44, :big, [pulse]),
    Fragment.encode(0, 44, :little, []),
    Fragment.encode(1, 45, :little, [pulse]),
  ]

  for bytes in arrivals {
    _ = builder.add(bytes) catch reason { Console.print("rejected: {reason}") }
  }

  record = builder.finish(300) else panic("event 300 is open")
  view = record.view()
  for board in 0..view.board_count {
    match view.readout(board) {
      :silent => Console.print("board {board} was silent")
      :dark => Console.print("board {board} saw no light")
      :lit(readings) => for reading in readings.iter() {
        Console.print("board {board} saw charge {reading.charge} on channel {reading.channel}")
      }
    }
  }

  builder.recycle(record)
}
```
```text
rejected: no open event has that counter
board 0 saw no light
board 1 was silent
board 2 saw charge 120 on channel 5
```
Board 1's counter names no open event, so its fragment is rejected. A board is *silent* if none of its fragments landed, *dark* if it reported no light, and *lit* if it sent readings. A board's first accepted fragment for an event stands, and a later one is rejected as a duplicate, even if it differs.

To see a tank of 40 simulated boards, with a picture of each flash, run `stet build demo/main.stet -o tmp/demo && tmp/demo` in this folder.

It's proved that each fragment lands in exactly one event or is rejected with a reason, that one which could mean two open events goes into neither, and that a record gives back what landed, with silent boards told apart from dark ones. That each payload is copied only once is tested and not proved, as are speed and memory. [What's proved](#whats-proved) and [What's only tested or checked](#whats-only-tested-or-checked) have the details and the gaps.

## Calls
| Call | What it does |
|-|-|
| `Builder.new(boards)` | It takes 1 to 65,536 boards, numbered from 0. Each has a counter of 1 to 32 bits, which are the low bits of the event's number, and may have a [`clock`](#clocks-and-recovering-from-a-missed-trigger). |
| `builder.open(event, time)` | It starts an event. Numbers have to rise, and may skip, or it fails with `OutOfOrder`. Times have to rise too, and can only be left out if no board has a clock, or it fails with `BadTime`. |
| `builder.add(bytes)` | It places a fragment, and says which event it went to and whether that's now complete. Otherwise it fails with a [`Rejection`](src/rejection.stet). |
| `builder.place(fragment)` | It does the same, if you read your boards' headers yourself. See `Readings.from_payload`. |
| `builder.resync(board, counter, event)` | It says that a board with a clock shows this counter for an open event, and counts on from there for every later one. That overrides its resyncs from that event on, and earlier events expect what they did. It can fail with `BadResync`. |
| `builder.set_max_readings(board, limit)` | It [changes a board's limit](#changing-a-boards-limit) on readings, to any u32. It fails with `BadLimit` if there's no such board. |
| `builder.max_readings(board)` | It gives a board's current limit, or none if there's no such board. |
| `builder.block_size` | This is how many bytes of room an event needs under the current limits. An event from before a limit was lowered can have a larger record. |
| `builder.open_events` | It lists the open events, oldest first. |
| `builder.finish(event)` | It closes an event, complete or not, and returns its `Record`. |
| `builder.recycle(record)` | It lets a later event use the record's memory. |
| `record.bytes`, `record.view()` | They give the block to save or send, and a view of it. |
| `RecordView.parse(bytes)` | It checks a [saved record](#saving-records-and-restarting-after-a-crash), and returns a view of it and the bytes after it. |
| `view.readout(board)` | It returns `:silent`, `:dark` or `:lit(readings)`. Readings have `count()`, `get(i)`, `iter()`, `list()`, `payload` and `order`. |
| `view.time()`, `view.stamp(board)` | They give the event's time and the stamp that landed, or none if there wasn't one. |
| `view.missing_bitmap()`, `view.missing_boards()` | They name the silent boards, as 64-bit words or as a list. |

The formats are at the top of [src/fragment.stet](src/fragment.stet), [src/readings.stet](src/readings.stet) and [src/record.stet](src/record.stet).

## What's up to you
- **Open an event before its fragments come, and keep it open while they still could.** Only open events are matched. If an unstamped fragment's own event isn't open, but one that's a whole number of counter laps away is, nothing tells them apart and it lands in that one. That event's own fragment is then rejected as a duplicate. This goes for a repeat too, so if your link can repeat a fragment a lap late, even a complete event has to stay open.
- **Keep the open events within one lap of the shortest counter that has no clock.** Beyond that, its fragments are rejected as ambiguous, as is one whose stamp and counter both fit two events. Drop those, since adding one again after finishing one of its events would be a guess.
- **Check an event's number and time before you open it.** After one that's far too high, `open` refuses the right ones that follow, even once that event is finished. Only a new builder gets past it, and that loses the resyncs. The events that were already open still take their fragments.
- **Set `max_readings` to what a board can really send.** Each open event reserves `builder.block_size` bytes, which is room for every board's largest fragment. If the machine can't reserve that much, `open` runs out of memory. Raising a limit reserves nothing by itself, but an open event grows when its first readings land, so then that `add` can run out too. Once a limit has risen, a new block reserves up to a quarter more than it needs, and at most 16 MB more. Lowering one doesn't shrink open or recycled blocks.
- **To keep many records in memory, keep copies.** A finished record still holds its whole block, however few bytes it has. `kept.push(copy record)` keeps just those bytes, and then you can recycle the original. A builder holds each recycled block until an event needs a block, and frees it then if it's too small. Recycling a copy saves nothing, since it reserves its original's whole block again.

## Clocks, and recovering from a missed trigger
A board that misses a trigger counts one too few from then on, so by its counter alone, each of its fragments would land one event early. If it shares the trigger's clock, give it a `BoardClock`, and its fragments have to carry a stamp. A stamp fits an event if it's within `tolerance` ticks, inclusive, of the event's time plus `delay`. Nothing in that sum wraps.

A stamped fragment lands only if exactly one open event fits both its stamp and its counter. If none does, it's `:mistimed` when its stamp fits no open event, and otherwise `:out_of_step`. The builder never resyncs by itself, so it's for you to say what the board now shows:

```stet
import lab/eventrecords { Board, BoardClock, Builder, Fragment }

fn main() {
  clock = BoardClock { delay: 10, tolerance: 5 }
  var builder = Builder.new([Board { counter_bits: 8, max_readings: 64, clock }])
  for event in u64(1)..=4 { builder.open(event, time: 1000 * event) }

  // The board misses trigger 2.
  arrivals = [
    Fragment.encode(0, 1, :big, [], stamp: 1010),
    Fragment.encode(0, 2, :big, [], stamp: 3010),
    Fragment.encode(0, 3, :big, [], stamp: 4010),
  ]

  for bytes in arrivals {
    placed = builder.add(bytes) catch :out_of_step(board, counter, some(event)) {
      Console.print("board {board} shows {counter} for event {event}")
      builder.resync(board, counter, event)
      builder.add(bytes)
    }

    Console.print("landed in event {placed.event}")
  }
}
```
```text
landed in event 1
board 0 shows 2 for event 3
landed in event 3
landed in event 4
```
**Where one stamp fits two triggers and only one is open, a healthy board can look out of step.** If the fragment's own event is finished or not yet open, the rejection names the other one, and a resync would put the board's light in the wrong events. So only resync as above if your triggers are always more than twice the tolerance apart, or you've checked that no other trigger fits the stamp.

## Changing a board's limit
`builder.set_max_readings(board, limit)` works at any time. Open events stay open, resyncs stand, and fragments that have landed stay, even if they're over the new limit. A lower limit holds at once, for every event.

**A higher limit only reaches the events in which no readings have landed yet,** and those that you open later. Any other event's block can't grow without copying its payloads a second time. There a board keeps the room that it had, and a fragment that's too large for that is rejected as `:no_room`. So for a laser calibration, raise the limit before you add any of the laser event's fragments.

## Saving records, and restarting after a crash
Save records one after another, and read them back in turn with `RecordView.parse`. It says `:truncated` if the bytes end partway through a record, so a reader can wait for more. Once a record's directory is all there, a size that disagrees with it is `:bad_directory`, however few bytes follow.

**A record that's cut short is only sure to be refused at the end of the bytes.** If you append after it, the next record's first bytes can be read as its readings, and without a checksum nothing tells them apart. So each time that a writer starts, it has to cut off any torn end before it appends:

```stet
import io
import lab/eventrecords { Board, Builder, RecordView }

// Returns where the last whole record ends. It fails with any damage other than a torn end.
fn end_of_whole_records(saved: [u8]) -> Size {
  var rest = saved
  loop {
    (_, after) = RecordView.parse(rest) catch :truncated { return saved.size - rest.size }
    rest = after
  }
}

fn main() {
  var log = io.open_appender("run.events")
  end = end_of_whole_records(log.file.read_all())  // Damage stops it here, with the file as it was.
  log.cut_to(end)

  var builder = Builder.new([Board { counter_bits: 8, max_readings: 64 }])
  builder.open(3)
  record = builder.finish(3) else panic("event 3 is open")
  log.add(record.bytes)
  log.sync()
}
```
In a new tool, this doesn't build until package.stet grants it run.events. Add the line `may edit run.events` below `limits src/main.stet`, or let `stet needs --fix` do that.

The recipe reads the whole file into memory. It can't mend a file that has already been appended to after a torn record. There it may report damage, keep the torn record with its wrong readings, or take the later records for part of the torn end and cut them off.

## Damage that goes unnoticed
Neither fragments nor records have a checksum, so add your own if your link or your storage can change bytes.

`RecordView.parse` refuses anything that breaks the format, including padding that isn't zeros. It can't notice damage that turns one possible record into another. These are the known ways that one changed field can do that:

| What changed | What you read |
|-|-|
| The event's number or time, a stamp or a reading | The wrong value |
| The record's kind, from "EVR1" to "EVT2", or back if its time is 0 | A time of 0 where there was none, or the reverse |
| A board's state, from 1 to 2 or back | Its readings in the wrong byte order. A dark board is still dark. |
| The flag that says whether a board that reported has a stamp | A stamp of 0 where there was none, or the reverse |
| An odd count, up by one | An extra reading of all zeros, which was padding |
| An even count, down by one, if the last reading is all zeros | The readings without that one |
| A dark board's offset, to the edge of another payload | No difference |
| The number of boards, past a multiple of 128, if the bytes that are then taken for the directory happen to fit | Readings under other boards' numbers |

Several changes that agree can do more. For example, if the directory entries of two boards that reported trade places, each shows the other's readings. [A torn record with another after it](#saving-records-and-restarting-after-a-crash) can read as good too.

In a fragment, damage to a reading isn't noticed. Nor is damage that leaves its stamp within the tolerance, or damage to its board, its counter or its stamp, if they then name another empty place that it fits. It lands there, and that place's own fragment is rejected as a duplicate.

## What's proved
Two gaps apply throughout:
- **The proofs match a fragment to an open event by its counter and stamp, and can't know that it's the true one.** An unstamped fragment can land [a lap away](#whats-up-to-you). A board that has missed a trigger can land one event early even with a clock, if its stamp fits both events.
- **They assume that memory doesn't run out.** If it does, the program stops. After one board's limit is raised, that can happen while adding any board's fragment.

Assembling, whether by `add` or by `place`:
- A fragment parses exactly if it has a byte order mark and the length that its header gives. Its board, counter, stamp and payload are the bytes that the format says, in its own byte order. What `Fragment.encode` writes parses back to what it was given.
- A fragment is accepted exactly if it parses, suits its board, matches just one open event, is its board's first for that event, and has room there. It fills that one place, and changes no other fragment.
- A fragment suits its board if it's within the board's limits, and has a stamp exactly if the board has a clock. It matches an event if it has the counter that's expected of its board for that event, and its stamp, if it has one, fits the event's time.
- A rejected fragment changes nothing, and the reason that's given is its first fault, in the order that [NOTES.md](NOTES.md#other-rules) lists. `:out_of_step` names an event exactly if that's the only open one that the stamp fits.
- `is_complete` is true exactly if every board has reported for that event.
- An event starts with every board missing. Opening or finishing one doesn't disturb the others, and one that's finished is never open again. An event and its accepted fragments only leave a builder by `finish`.
- `open` fails exactly if the number doesn't rise, a time is needed and missing, or the time doesn't rise. It gives the first of those reasons, with the last number or time, and changes nothing.
- The counter that's expected of a board is the low bits of the event's number, until you resync it. From that event on, it counts up from the counter that you gave.
- A resync changes no accepted fragment, and nothing that's expected of another board or an earlier open event. One that's refused gives its first fault, and changes nothing.
- A finished record gives back each lit board's payload, byte for byte, with its byte order. It gives exactly the time that the event was opened with and the stamps that landed. A board reads as silent exactly if no fragment of its was placed, and as dark exactly if its fragment was empty.

Limits:
- No fragment is accepted with more readings than `max_readings` gives for its board at that moment.
- `set_max_readings` fails exactly if the board is unknown. That changes nothing, and nor does setting the limit that a board has.
- Otherwise it changes just that board's limit, and `block_size` becomes what a new builder's would be. Open events, their fragments and resyncs are as they were. Just after the change, any other board's fragment gets the answer that it would have got just before.
- A board's room in an event is its limit when the event was opened, or when the event's first readings landed if that's higher, rounded up to an even number. Those first readings are never rejected as `:no_room`.
- A record never has more bytes than its boards' room allows. The memory that it holds can be larger, if its block was recycled.

Reading:
- Every record, whether it was finished or parsed, keeps to the format, whose rules are in [src/format.stet](src/format.stet). Each payload's offset and the total size are multiples of 16, no two payloads overlap, and all padding is zeros.
- `RecordView.parse` accepts bytes exactly if they begin with such a record. A finished record always reads back as it was, whatever is saved after it. One that's cut short anywhere, with nothing after it, is refused as `:truncated`. With [something after it](#saving-records-and-restarting-after-a-crash), it may be accepted.
- Once a record's directory is all there, it's never refused as `:truncated` if that directory disagrees with its size. A finished record in which just the size has changed is then refused as `:bad_header` or `:bad_directory`.
- `missing_bitmap` and `missing_boards` name exactly the boards that read as silent.
- `time` and `stamp` give what the record's bytes say. A silent board never has a stamp, and nor does any board of an event without a time.
- `readout` gives what the board's directory entry says. `get`, `list` and each step of `iter` decode a reading's fields as the format says, in the board's byte order.

No fragment, time, resync, limit or saved record can make the package panic.

## What's only tested or checked
- **That a payload is copied once.** The proofs show that an event's room is enough, and only grows while it has no payload, but don't see memory. [tests/copying.tests](tests/copying.tests) checks that `open` reserves it, that `add` and `finish` then allocate nothing, and that a recycled block is used again. After a limit is raised, it checks that an open event gets a larger block at its first readings, and never later. Nothing but the benchmark would notice a second copy within the block.
- **That one board's limit changes no later answer for the others.** The proof covers only the moment of the change. [tests/limits.tests](tests/limits.tests) compares whole runs in which that board's fragments keep within both its old and new limits. If they don't, the rule can fail: whether one of them lands can decide whether its event is complete, and whether another board's fragment is rejected there as `:no_room`.
- **That raising a limit doesn't make unused room resident, while the allocator isn't on huge pages.** [test/raising.sh](test/raising.sh) compares the memory and time of chosen and drawn runs with runs that have no block to replace. Their limits start at 1,024 or more. See [Memory](#memory) for what it leaves out.
- **That neither skipping event numbers nor a short counter with a clock slows the boards without one.** It's proved that, if any board has no clock, events are only stored together if such a board can't tell them apart. [test/skipping.stet](test/skipping.stet) and [test/mixed.stet](test/mixed.stet) time `add`.
- **That stamped fragments stay quick with 65,536 events open.** [test/backlog.stet](test/backlog.stet) times it.
- **That resyncs don't pile up in memory.** It's proved that just after a resync, the board keeps at most two for each open event, and one more. The bytes were only measured by hand, over 30 million resyncs.
- **That an event without a time has the bytes that it always had.** [tests/clocks.tests](tests/clocks.tests) writes and reads a record from before there were times.
- **The table of unnoticed damage.** [tests/damage.tests](tests/damage.tests) tries every change to one byte of sample records with and without stamps, and other numbers of boards. [tests/files.tests](tests/files.tests) changes "EVR1" to "EVT2". The table isn't proved to be complete.
- **That a writer that restarts keeps just its whole records.** [tests/files.tests](tests/files.tests) tries the recipe with a crash at every byte of sample files, and with a bit flipped in each.
- **Which `Damage` a record gets,** beyond what's proved above. Most messages' wording isn't tested.

The whole builder is also compared with [a plain model](tests/model.tests), with 1 to 134 boards, with and without clocks, resyncs and changes of limit.

The number of boards given to `Builder.new`, the board given to `readout` or `stamp` and the number of readings given to `Fragment.encode` are checked at run time, and panic if they're out of range.

## Speed
`stet build bench/main.stet -o tmp/bench && tmp/bench` times it. On one core of a Xeon server, with 48 boards that have no clocks and 16 events' fragments shuffled together:

| Mean payload | Assembling a fragment | Only copying it | Events a second |
|-|-:|-:|-:|
| 256 bytes | 43 ns | 18 ns | 480,000 |
| 4 KB | 710 ns | 670 ns | 29,000 |

Those recycle their records. With 25 MB blocks that are mostly empty, it's 25 times slower if you don't.

Within one lap of the shortest counter that has no clock, adding an unstamped fragment doesn't search the other open events, however short the counters with clocks are. With 48 boards, a 1-bit counter on the one with a clock and 65,536 events open, adding a reading from every board for each took 0.2 s. `finish` takes time in proportion to how many newer events are open, which is about 10 µs for 65,536.

`set_max_readings` copies the list of limits if an open event shares it, however many events are open. That takes at most about 0.1 µs for 48 boards, and 20 µs for 65,536. If an event was open when a limit rose, the `add` of its first readings may move it to a larger block. With 48 boards, that took about 0.5 µs with small limits, and 4 µs with 25 MB blocks.

A stamped fragment's event is found by binary search. With 48 boards, 65,536 events open and fragments in order, `add` took about 200 ns, and 300 ns with every board resynced at every event. Fully shuffled, it took 1.3 µs. Three things are slower:
- Each of the board's resyncs among the events that one stamp fits adds about 40 ns. That only tells if the tolerance spans hundreds of them.
- If the board's counter is wider than the shortest that has a clock, each of its laps among those events can add a search too.
- `finish` also shifts the numbers of the open events that this shortest counter can't tell from its own. With a 1-bit counter and 65,536 open, that makes it about a third slower.

## Memory
A block's unused room is reserved but never written, so it doesn't take up resident memory. A block that's too small for a raised limit is replaced, and none of its unused memory is copied. With 48 boards that each send 4 readings, and records recycled, these are the peaks:

| Limits | Events open | Board 0's new limit | Raised before any open | With them open | Between two such backlogs |
|-:|-:|-:|-:|-:|-:|
| 1,024 | 16,384 | 8,192 | 125 MB | 99 MB | 212 MB |
| 65,536 | 1,000 | 131,072 | 8 MB | 7 MB | 14 MB |

Stet's allocator can add to that in two ways:
- **It may keep the pages that replaced blocks had used.** So each time that a backlog's blocks are outgrown, it can cost up to that backlog's memory again, as in the last column. Blocks grow in steps of an eighth to a quarter, so a limit that creeps up seldom outgrows them.
- **It may switch to huge pages, and then unused room does become resident,** up to about 2 MB of each block. A program without tasks does that once its heap is past 32 MB and half used, whether by your own data or by a backlog with small limits. With limits of 4, a backlog of 16,384 and then another with board 0's limit at 8,196, the peak was 1.4 GB. With transparent huge pages turned off for the process, it was 159 MB.

A package can't turn huge pages off, but on Linux you can. A process that calls `prctl(PR_SET_THP_DISABLE, 1, 0, 0, 0)` turns them off for itself and for the programs that it starts. This does that, and then runs your program, which here is tmp/main:

```sh
python3 -c 'import ctypes, os, sys
assert ctypes.CDLL(None).prctl(41, 1, 0, 0, 0) == 0  # 41 is PR_SET_THP_DISABLE.
os.execvp(sys.argv[1], sys.argv[1:])' tmp/main
```
To turn them off for the whole machine until it restarts, write `never` to /sys/kernel/mm/transparent_hugepage/enabled as root.
