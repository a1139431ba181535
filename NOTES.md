# Notes

## Open questions about the spec
- **What does it mean to retire a zone according to the shorter resource?** Blocks can't move, so a zone is retired when its last block is freed, and at no other time. The shortage decides which zones get there: new blocks pass over a zone whose granules have become too fine or too coarse, which lets it drain.
- **Which refusal is given when several things have run out?** The first that applies of bytes, contiguous room and reference numbers.
- **Have reference numbers run out if some are unused, but none of them leads to room for the block?** We say yes. A zone keeps its 64 numbers while it has even one block, so this can happen with far fewer than 65,472 blocks. Fill 4 MiB with 6-byte records and keep one in 64: 505 bytes are then refused, with 99.8% of the bytes and 64,449 references free.
- **Have they run out if the only ones that lead to room lie beyond a short granule?** We say yes. A block of 8,193 bytes that ends its zone puts 31 references out of use, even with free bytes above it. Using them would take another field in each zone, to remember where the block ends.
- **Is any free place better than a refusal?** We say yes, however large its granule. In 4 MiB, after 65,408 records of 6 bytes and a block of 1 MiB, the next five records take 512 KiB each. One more fills the heap, and the refusal then says `:bytes`, though only about a third of them were asked for. The alternative is to limit rounding, and refuse sooner with `:references`.
- **Should references be kept back while bytes are short, in case bytes are freed later?** We say no: only what's free now counts. While one block leaves just 65,000 bytes of 4 MiB, each 64-byte record takes a whole zone. Once 1,015 of them have, freeing that block makes room for only 512 more. Coarser granules would keep references back, but waste bytes in a heap that stays full.

## Rules that must always hold
1. Each live block lies inside the heap and is as large as was asked. No two share a byte or a reference, and the allocator never changes what's in a block.
2. A reference leads to the same bytes for as long as its block lives.
3. Zero never names a block.
4. A zone changes its granule size only when it's empty.
5. A refusal names what really ran out, and changes nothing, so it makes no difference to any later answer.
6. Nothing leaks: once every block is freed, all the bytes and references can be used again.

## Other rules
- A request for 0 bytes is treated as one for 1 byte.
- Blocks have no alignment, and a link may be at any offset in one. Its low byte comes first.
- A block is rounded up to whole granules, and the extra bytes count as its own, not as free. Its last granule may be cut short by its zone's end, and that zone can't grow upward while the block lives.
- Freeing blocks changes which granules later ones get, so it can leave room for fewer of them. That's usually slight, but in a heap of a few zones it can be more than half.
- `free_references` leaves out those that a zone has given up along with their bytes. They come back if it grows again or is retired.
