# Notes

## Open questions about the spec
None.

## Rules that must always hold
1. Each live block lies inside the heap and is as large as was asked. No two share a byte or a reference, and the allocator never changes what's in a block.
2. A reference leads to the same block, with the same size, granule size and contents, for as long as that block lives. Only a moving request or packing can change its offset.
3. Zero never names a block.
4. A zone changes its granule size only when it's empty.
5. A refusal names what really ran out, and changes nothing, so it makes no difference to any later answer. No request is refused while a free reference leads to room that it may use.
6. Nothing leaks: once every block is freed, all the bytes and references can be used again.
7. No block is put in a zone that's too coarse for it, unless a zone is spare and there's no other room. README.md gives the limit.
8. A request is granted whenever a zone is spare and a stretch is long enough, and so is one for the size of a block that has just been freed.
9. A pinned block never moves, even in packing.
10. A moving request never moves more than its limit, is refused only if no moves within the limit would do, and changes nothing when it's refused. Of the ways that would do, it takes one with the fewest bytes moved.
11. Packing is never refused, and never changes the number of free bytes. Spans keep their order, and any room that it leaves below one with no pinned block is room that README.md's rule allows.
12. Packing reports truly how many bytes it moved. If nothing has to move, as when it has just been done, it returns 0 and changes nothing.
13. While a zone is spare, an ordinary request that would have been granted is still granted straight after packing.
14. Take a new heap of 1 to 16 MiB with 1,023 zones, and records of up to 100 bytes. If none is freed, it holds at least half as many however often it's packed. If it's filled with one size and any share is freed at random, packing leaves room for at least half as many more.

## Other rules
- A zone retires with its last block, and at no other time. New blocks pass over a zone whose granules have become too fine or too large, which lets it drain.
- Refusals come in the order bytes, contiguous room, references.
- References have run out if none leads to room that the block may use. That includes a zone held by one survivor, and references beyond a short granule. So it can happen with most bytes and references free.
- A refusal is better than a place in a zone that's too coarse, apart from rule 7's exception.
- In rule 8, a block's size is what it was given. If it was placed by the exception, the smaller request that made it may be refused once no zone is spare. "Just been freed" rules out packing in between, since with no zone spare, packing can put room out of reach.
- A record of up to 256 bytes that's smaller than the heap's capacity divided by eight times its zones only gets a zone to itself if it's worth 128 references, and not 64. Otherwise it shares one, which can cost a quarter of the bytes. Beyond that, no references are kept back for later.
- A request for 0 bytes is treated as one for 1 byte.
- Blocks have no alignment, and a link may be at any offset in one. Its low byte comes first.
- A block is rounded up to whole granules, and the extra bytes count as its own, not as free. Its last granule may be cut short by its zone's end, and that zone can't grow upward while the block lives.
- Freeing blocks changes which granules later ones get, so it can leave room for fewer of them. That's usually slight, but in a heap of a few zones it can be more than half.
- `free_references` leaves out those that a zone has given up along with their bytes. They come back if it grows again or is retired.
- A moving request pushes the spans that it moves right up against their neighbors, so it may gather more room than it needs. It then places the block as an ordinary request would.
- A zone that a moving request moves gives up all its free granules outside its span. If a span moves down, there or in packing, its first references may lead to before the heap's start, and can't be used until it moves up again or is retired.
- In packing, a zone gives up the free granules that there's no longer room for beside its span, even if it's pinned. Where two zones' granules would overlap, the lower one keeps its own.
