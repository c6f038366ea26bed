# Notes

## Open questions
- **Who says that an event exists?** SPEC.md doesn't say. Here the caller opens each event with the trigger's full number, before its fragments arrive, and finishes it when it's complete or has waited long enough. A board's counter is the low bits of that number.
- **How late can a fragment be?** One that's a whole lap of its counter away from an open event, while its own event isn't open, has the same header as one that's on time. It's placed in the open event, which then shows another event's light or darkness, and the right fragment is rejected as a duplicate. Refusing it would mean refusing that counter for ever once one fragment was lost. So the caller has to keep an event open for as long as a fragment that late could come, and then it's rejected as ambiguous. If real boards send a timestamp too, the package could check this itself. Failing that, a duplicate that differs from the first fragment could get a reason of its own, as a warning.
- **What do boards send?** SPEC.md gives no format, so the fragment's header and the 8-byte reading are this package's own.
- **Should a record have a checksum?** SPEC.md doesn't ask for one, and it would change the format and cost a pass over every payload. Without one, the damage that README.md lists goes unnoticed.
- **Will many finished records be kept in memory?** Each holds its whole block, since trimming it would copy the payloads a second time. With 25 MB blocks that large events had used, 100 records of 1.6 KB held 2.4 GB. Here the caller copies the ones that it keeps. `finish` could trim them instead.
- **Will more than some 65,000 events be open at once?** `finish` shifts the list `open_events`, so finishing them oldest first takes 0.3 s for 65,536 and 6 s for 262,144. A sorted map would cure that, but callers could no longer read `open_events` as a List.

## Rules that must always hold
1. Every fragment lands in exactly one event, or is rejected with a reason and changes nothing.
2. A fragment whose wrapped counter could mean two open events is never guessed into either.
3. A silent board always reads differently from one that saw no light, and the bitmap of missing boards names exactly the silent ones.
4. I read back what each board sent, byte for byte and in its own byte order, whatever order the fragments came in.
5. Every payload is copied once, to an aligned place in the record that it shares with no other.
6. A damaged fragment or record never crashes my program.
7. An event is called complete exactly when every board has reported for it.
8. A saved record is accepted exactly if it keeps to the format, and every finished record does.

## Other rules
- A board's first accepted fragment for an event stands, and a later one is rejected as a duplicate, even if it differs.
- A counter is ambiguous even if the board has already reported for one of the two events, or that event is complete, since the fragment could be a repeat.
- A board whose only fragment was rejected reads as silent.
- If a fragment has several faults, its reason is the first of: its format, its board, its counter's width, its number of readings, its event, and being a duplicate.
- Payloads lie in the order that they arrived, so two records of the same readings can differ as bytes.
- Alignment is counted from the start of the record. Where that lies in memory is up to the allocator.
