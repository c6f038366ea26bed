# Reviews

## 2027-01-08, of 680cfba
Two bugs, both in time or memory. I found no answer that differs from what README.md and NOTES.md say.

**Tried,** from a separate program that imports the package: README.md's examples and the demo; 601 runs built from a known answer and read back from saved bytes, with 1 to 131 and 65,536 boards, counters of 1 to 32 bits, event numbers up to 2^64 − 1, extreme delays, missed triggers, repeats, shuffling, resyncs and changing limits; timings with up to 65,536 events open, changing one argument at a time; and the gaps below.

### Bugs
**1. One short counter with a clock makes the boards without clocks take minutes.**
- Input: 48 boards with at most 4 readings. Board 0 has a 1-bit counter and a clock (delay 10, tolerance 5). The others have 32-bit counters and no clock. Open events 1 to 65,536, with event n at time 1000 × n. Then add one reading from each board for each event, in order.
- Right: a second or so. The events are "within one lap of the shortest counter that has no clock", as README.md asks, and this isn't among the slow cases that it lists. The ticket for clocks asked that boards without them keep their speed, and allowed 65,536 open events.
- Seen: every fragment lands correctly, but the adds take 258 s. They take 1.1 s if all 48 boards have clocks.

| Board 0's counter | Event numbers | The adds take |
|-|-|-:|
| 32 bits | 1, 2, 3… | 0.26 s |
| 8 bits | 1, 2, 3… | 0.94 s |
| 4 bits | 1, 2, 3… | 14 s |
| 2 bits | 1, 2, 3… | 47 s |
| 1 bit | 1, 2, 3… | 258 s |
| 32 bits | 64, 128, 192… | 0.18 s |
| 8 bits | 64, 128, 192… | 45 s |

The last row also goes against README.md's "skipping event numbers doesn't slow `add`".

**2. Raising one limit with a backlog open takes 50 times the memory, and 40 times as long.**
- Input: 48 boards with 16-bit counters, no clocks and at most 1,024 readings. Open events 1 to 16,384, and then set board 0's limit to 8,192. For each event in turn, add 4 readings from every board, finish it and recycle its record.
- Right: about what it takes if the limit is raised just before the events are opened, which is 0.11 s and 119 MB of resident memory. The records are the same, and the ticket says that adding a fragment stays as quick. README.md does say that such an event grows, but only gives 1.3 µs for that, with small limits.
- Seen: 4.8 s and 6.2 GB, for 25 MB of readings. A raise to just 1,026 costs about the same. At that rate, 65,536 open events would need 25 GB, which I didn't run.

### For the owner to decide
README.md or NOTES.md names each of these, but each can hurt. Unless it says otherwise, there are two boards with 8-bit counters, no clocks and at most 4 readings.
1. **A raised limit can still lose the laser's fragment.** Open 1, add 1 reading from board 1, and set board 0's limit to 7. Its 7 readings are rejected as `:no_room`, and the record shows it as silent. The ticket says that a higher limit lets larger fragments in. This is NOTES.md's open question.
2. **One board's limit can decide whether another's fragment lands.** Repeat that, but set board 1's limit to 0 just after opening. Its reading is now rejected, and board 0's 7 readings land. The ticket's second "must hold" has no such exception, though NOTES.md makes one.
3. **A very high limit lets another board's fragment end the program.** Open 1 and 2, add 4 readings to 1, and set board 1's limit to 2^32 − 1, which succeeds. Adding 1 reading from board 0 to event 2 ran out of memory on a 24 GB machine, and the open events were lost.
4. **A clock doesn't catch a missed trigger if the stamp fits both events.** Give a board a clock (delay 10, tolerance 5), and open 1 at 1000 and 2 at 1004. It misses trigger 1, and sends counter 1 with stamp 1014 for event 2. That lands in event 1 with no warning. README.md left this to "up to you", and now names it.

The owner has already settled three others, which behave as README.md says: an unstamped fragment a lap late lands in the wrong event, a healthy board can look out of step, and a record with a changed state byte reads in the wrong byte order.

## 2027-01-08, a second review, of a722bbf
One more bug, in time and memory. The code hasn't changed since the review above, so its two bugs stand. No fragment landed in the wrong event.

**Tried,** from a separate program that imports the package:
- Recycled blocks across changes of limit, with blocks of 25 KB to 100 MB and limits that toggle or creep up. Keeping copies of records, and 20 million events with a resync and a new limit at each, behind one that stays open.
- 1,000 runs built from a known answer, with a task for each board sharing one builder, and README.md's recovery on shuffled and repeated fragments. Boards missed triggers, counted twice and reset, the blocks came used from another detector, and several threads read the records.
- A payload of over 4 GB, parsing 65,536 boards with many tied offsets, and finishing 65,536 events from either end.
- Files of several records, cut short, appended to and damaged, and the gaps below.

### Bugs
**1. Once a backlog has been recycled, raising a limit makes `open` take gigabytes, even if no event was open at the raise.**
- Input: 48 boards with 32-bit counters, no clocks and at most 65,536 readings, as in the benchmark's "generous limits". Open events 1 to 1,000. For each in turn, add 4 readings from every board, finish it and recycle its record. With no event open, set board 0's limit to 131,072. Then do the same for events 1,001 to 2,000.
- Right: about what it takes without recycling, which is 0.02 s and 8 MB of resident memory. The records are the same, and hold 3 MB of readings in all. README.md offers recycling as the quick way, and only warns of growth for an event that's open when a limit rises.
- Seen: the second 1,000 calls of `open` take 6 s, and the program holds 9.2 GB. At that rate, a backlog of 3,000 would exhaust a 24 GB machine, which I didn't run.

| Backlog | Limits | Board 0's new limit | Recycled | The second opens take | Peak memory |
|-:|-:|-:|-|-:|-:|
| 1,000 | 65,536 | the same | yes | 0.001 s | 12 MB |
| 1,000 | 65,536 | 131,072 | no | 0.006 s | 8 MB |
| 1,000 | 65,536 | 131,072 | yes | 6.1 s | 9.2 GB |
| 1,000 | 65,536 | 65,538 | yes | 6.0 s | 9.2 GB |
| 500 | 65,536 | 131,072 | yes | 2.0 s | 3.0 GB |
| 256 | 65,536 | 131,072 | yes | 0.005 s | 4 MB |
| 16,384 | 1,024 | 8,192 | no | 0.04 s | 108 MB |
| 16,384 | 1,024 | 8,192 | yes | 1.9 s | 3.3 GB |

This is like bug 2 above, but there the cost is in `add`, for events that were already open. Raising the limit before opening them avoids that bug, and meets this one if there was an earlier backlog.

### For the owner to decide
README.md, NOTES.md or a claim allows each of these, but each can hurt. The first two use records of two boards that each sent 4 little-endian readings, which have 144 bytes.
1. **A record that's cut short is accepted if another is saved after it,** as when a writer crashes, restarts and appends. Save the first 112 bytes of event 1's record, and then the records of 2 and 3. Event 1 parses, and board 1's readings are event 2's header, beginning with channel 22,085 and charge 12,626. Only the next `parse` fails, as `:not_a_record`. With 48 boards of 32 readings, 12,288 of the 13,103 possible cuts gave wrong readings like this. Having no checksum is settled, but README.md says that a record "cut short anywhere is refused as `:truncated`", and that only holds at the end of the bytes.
2. **A damaged size looks like a file that's still being written.** Save three records, and flip the lowest bit of byte 18. The first is refused as `:truncated`, though its directory shows that it's all there. A reader that waits for more, or drops a torn end, misses all three.
3. **One wrong trigger time stops the builder from opening events.** With a board that has a clock, open 1 at 1000, and 2 at 2000 + 2^40, which is one flipped bit. Finish 2. Opening 3 at 3000 is still refused, and its fragment is `:mistimed`. Until the clock passes the wrong time, the only way on is a new builder, which loses the resyncs.

### Small differences from README.md
- With a 1-bit counter, two boards with clocks and 65,536 events open, finishing them all took 7.4 s, against 1.1 s with 32 bits. README.md says four times slower.
- Changing a record's "EVR1" to "EVT2", which takes two bytes, gives it a time of 0. The table of unnoticed damage doesn't list that field.
