# Notes

## Rules that must always hold
1. Every fragment lands in exactly one event, or is rejected with a reason and changes nothing.
2. A fragment lands only in an event that fits its counter, and its stamp if it has one. If it could mean two open events, it's never guessed into either.
3. A silent board always reads differently from one that saw no light, and the bitmap of missing boards names exactly the silent ones.
4. I read back exactly what was given, whatever order the fragments came in: the event's time, each stamp, and each board's payload, byte for byte and in its own byte order.
5. Every payload is copied once, to an aligned place in the record that it shares with no other. That outranks a raised limit.
6. A damaged fragment or record never crashes my program.
7. An event is called complete exactly when every board has reported for it.
8. A saved record is accepted exactly if it keeps to the format, and every finished record does, with or without a time and stamps.
9. Once a record's directory is all there, it's only called cut short if that directory agrees with its size.
10. A resync never moves or loses an accepted fragment, and changes nothing that's expected of another board or an earlier event.
11. No fragment is accepted with more readings than its board's limit at that moment.
12. Changing one board's limit doesn't itself change any answer for another board's fragments, and a refused change changes nothing. Whether the changed board's fragments then land still counts toward an event's being complete, and toward its having readings.
13. While the allocator isn't on huge pages, raising a limit never makes unused room take up resident memory, whatever is open or recycled.
14. A short counter on a board with a clock doesn't slow adding from the boards without one.

## Other rules
- If a fragment has several faults, its reason is the first of: its format, its board, a stamp that's missing or unexpected, its counter's width, its number of readings, its event, being a duplicate, and its room in that event.
- A fragment is ambiguous even if the board has already reported for one of the two events, or that event is complete, since the fragment could be a repeat.
- A resync is refused for the first of: an unknown board, a board without a clock, too wide a counter, and an event that isn't open.
- An event's time has to be higher than the last time that was given, even if events without a time were opened since.
- A record that's cut short is called that even if its bitmap, stamps or padding are damaged too, and so are any bytes that are too few for a header.
- Payloads lie in the order that they arrived, so two records of the same readings can differ as bytes.
- Alignment is counted from the start of the record. Where that lies in memory is up to the allocator.
