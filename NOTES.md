# Notes

## Open questions
- **Is it enough that rule 14 only holds while the program isn't on huge pages?** Stet's allocator turns to them by itself once the heap is past 32 MB and half used, as a deep backlog with small limits makes it. Unused room in new blocks is then resident, whether a limit was raised or was high from the start. A package can't turn that off, and could only avoid it by reserving less than rule 5 needs. README.md gives the numbers and a way around it.

## Rules that must always hold
1. Every fragment lands in exactly one event, or is rejected with a reason and changes nothing.
2. A fragment that could mean two open events is never guessed into either.
3. A silent board always reads differently from one that saw no light, and the bitmap of missing boards names exactly the silent ones.
4. I read back what each board sent, byte for byte and in its own byte order, whatever order the fragments came in.
5. Every payload is copied once, to an aligned place in the record that it shares with no other.
6. A damaged fragment or record never crashes my program.
7. An event is called complete exactly when every board has reported for it.
8. A saved record is accepted exactly if it keeps to the format, and every finished record does.
9. A stamped fragment lands only in an event that both its stamp and its counter fit, and only if no other open event fits both.
10. A resync never moves or loses an accepted fragment, and changes nothing that's expected of another board or an earlier event.
11. I read back exactly the time and stamps that were given, and every rule for records holds for these too.
12. No fragment is accepted with more readings than its board's limit at that moment.
13. Changing one board's limit changes no answer for another board's fragments, and a refused change changes nothing.
14. Raising a limit never makes unused room take up resident memory, whatever is open or recycled.
15. A short counter on a board with a clock doesn't slow adding from the boards without one.
16. Once a record's directory is all there, it's only called cut short if that directory agrees with its size.

## Other rules
- A board's first accepted fragment for an event stands, with its stamp, and a later one is rejected as a duplicate, even if it differs.
- A fragment is ambiguous even if the board has already reported for one of the two events, or that event is complete, since the fragment could be a repeat.
- A board whose only fragment was rejected reads as silent.
- If a fragment has several faults, its reason is the first of: its format, its board, a stamp that's missing or unexpected, its counter's width, its number of readings, its event, being a duplicate, and its room in that event.
- A board's room in an event is the higher of its limits when the event was opened and when the event's first readings landed, rounded up to an even number. A fragment that's too large for it is rejected as `:no_room`, since rule 5 outranks a raised limit.
- Rule 13 is about the change itself. Whether the changed board's fragments then land still counts toward an event's being complete, and toward its having readings.
- An event's time has to be higher than the last time that was given, even if that event is finished, or events without a time were opened since.
- If both an event's number and its time are wrong, `open` refuses the number. A refused `open` uses up neither.
- A resync is refused, and changes nothing, for the first of: an unknown board, a board without a clock, too wide a counter, and an event that isn't open.
- An event without a time is saved as it was before there were times, and records from then still open.
- A record that's cut short is called that even if its bitmap, stamps or padding are damaged too, and so are any bytes that are too few for a header.
- Payloads lie in the order that they arrived, so two records of the same readings can differ as bytes.
- Alignment is counted from the start of the record. Where that lies in memory is up to the allocator.
