# Notes

## Open questions about the spec
None.

## Rules that must always hold
1. Each live block lies inside the heap and is as large as was asked. No two share a byte or a reference, and zero never names one.
2. A reference leads to the same block for as long as that block lives, and the allocator never changes its size, granule size or contents. So a zone changes its granule size only when it's empty. Only a moving request or packing can change a block's offset, and neither does while it's pinned.
3. A refusal names what really ran out, and changes nothing, so it makes no difference to any later answer.
4. No request is refused while a free reference leads to room that it may use. So one is granted whenever a zone is spare and a stretch is long enough. So is one for the size that a block was given, straight after that block is freed.
5. Nothing leaks: once every block is freed, all the bytes and references can be used again.
6. No block is put in a zone that's too coarse for it, unless a zone is spare and there's no other room. README.md gives the limit.
7. A moving request never moves more than its limit, and is refused only if no moves within the limit would do. Of the ways that would do, it takes one with the fewest bytes moved.
8. Packing is never refused, never changes the number of free bytes, and reports truly how many bytes it moved. Spans keep their order, and any room that it leaves below one with no pinned block is room that README.md's rule allows. If nothing has to move, as when it has just been done, it returns 0 and changes nothing.
9. While a zone is spare, an ordinary request that would have been granted is still granted straight after packing.
10. Take a new heap of 1 to 16 MiB with 1,023 zones, and records of up to 100 bytes. If none is freed, it holds at least half as many however often it's packed. If it's filled with one size and any share is freed at random, packing leaves room for at least half as many more.

## Other rules
- New blocks pass over a zone whose granules have become too fine or too large, which lets it drain.
- A reference is worth the free bytes divided by the free references, and granules aim for that size. For a new zone, only the spare zones' references are counted.
- A block that's worth 64 references gets a zone of exactly its size. A record of up to 256 bytes that's smaller than the heap's capacity divided by eight times its zones has to be worth 128. Otherwise it shares a zone, which can cost a quarter of the bytes.
- If a block was placed by rule 6's exception and is freed, the smaller request that made it may be refused once no zone is spare.
- A block's last granule may be cut short by its zone's end.
- A moving request pushes the spans that it moves right up against their neighbors, so it may gather more room than it needs.
- A zone that a moving request moves gives up all its free granules outside its span. In packing, a zone gives up just those that there's no longer room for, even if it's pinned, and where two zones' granules would overlap, the lower one keeps its own.
- `free_references` leaves out those that a zone has given up along with their bytes. They come back if it grows again or is retired.
- Once a span has moved down, its zone's first references may lead to before the heap's start. They can't be used until it moves up again or is retired.
