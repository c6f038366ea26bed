# Reviews

## 2027-01-08, of 680cfba
Two bugs, both in time or memory. I found no answer that differs from what README.md and NOTES.md say.

**Tried,** from a separate program that imports the package: README.md's examples and the demo; 601 runs built from a known answer and read back from saved bytes, with 1 to 131 and 65,536 boards, counters of 1 to 32 bits, event numbers up to 2^64 − 1, extreme delays, missed triggers, repeats, shuffling, resyncs and changing limits; timings with up to 65,536 events open, changing one argument at a time; and the gaps below.

### Bugs
**1. One short counter with a clock makes the boards without clocks take minutes.**
- Input: 48 boards with at most 4 readings. Board 0 has a 1-bit counter and a clock (delay 10, tolerance 5). The others have 32-bit counters and no clock. Open events 1 to 65,536, with event n at time 1000 × n. Then add one reading from each board for each event, in order.
- Right: a second or so. The events are "within one lap of the shortest counter that has no clock", as README.md asks, and this isn't among the slow cases that it lists. The ticket for clocks asked that boards without them keep their speed, and allowed 65,536 open events.
- Seen: every fragment lands correctly, but the adds take 258 s. They take 1.1 s if all 48 boards have clocks.

| Board 0's counter | Event numbers | The adds take |
|-|-|-:|
| 32 bits | 1, 2, 3… | 0.26 s |
| 8 bits | 1, 2, 3… | 0.94 s |
| 4 bits | 1, 2, 3… | 14 s |
| 2 bits | 1, 2, 3… | 47 s |
| 1 bit | 1, 2, 3… | 258 s |
| 32 bits | 64, 128, 192… | 0.18 s |
| 8 bits | 64, 128, 192… | 45 s |

The last row also goes against README.md's "skipping event numbers doesn't slow `add`".

**2. Raising one limit with a backlog open takes 50 times the memory, and 40 times as long.**
- Input: 48 boards with 16-bit counters, no clocks and at most 1,024 readings. Open events 1 to 16,384, and then set board 0's limit to 8,192. For each event in turn, add 4 readings from every board, finish it and recycle its record.
- Right: about what it takes if the limit is raised just before the events are opened, which is 0.11 s and 119 MB of resident memory. The records are the same, and the ticket says that adding a fragment stays as quick. README.md does say that such an event grows, but only gives 1.3 µs for that, with small limits.
- Seen: 4.8 s and 6.2 GB, for 25 MB of readings. A raise to just 1,026 costs about the same. At that rate, 65,536 open events would need 25 GB, which I didn't run.

### For the owner to decide
README.md or NOTES.md names each of these, but each can hurt. Unless it says otherwise, there are two boards with 8-bit counters, no clocks and at most 4 readings.
1. **A raised limit can still lose the laser's fragment.** Open 1, add 1 reading from board 1, and set board 0's limit to 7. Its 7 readings are rejected as `:no_room`, and the record shows it as silent. The ticket says that a higher limit lets larger fragments in. This is NOTES.md's open question.
2. **One board's limit can decide whether another's fragment lands.** Repeat that, but set board 1's limit to 0 just after opening. Its reading is now rejected, and board 0's 7 readings land. The ticket's second "must hold" has no such exception, though NOTES.md makes one.
3. **A very high limit lets another board's fragment end the program.** Open 1 and 2, add 4 readings to 1, and set board 1's limit to 2^32 − 1, which succeeds. Adding 1 reading from board 0 to event 2 ran out of memory on a 24 GB machine, and the open events were lost.
4. **A clock doesn't catch a missed trigger if the stamp fits both events.** Give a board a clock (delay 10, tolerance 5), and open 1 at 1000 and 2 at 1004. It misses trigger 1, and sends counter 1 with stamp 1014 for event 2. That lands in event 1 with no warning. README.md left this to "up to you", and now names it.

The owner has already settled three others, which behave as README.md says: an unstamped fragment a lap late lands in the wrong event, a healthy board can look out of step, and a record with a changed state byte reads in the wrong byte order.
