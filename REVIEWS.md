# Reviews

## 2027-01-09, of d9d1f4b
**No bug was found.**

### What was tried
All of it went through callers that aren't committed, mostly in optimized builds.
- 109 million random calls in 70,000 heaps, of up to 2 MiB and 1,023 zones, against a newly written model. It checked contents, counts, pins, each refusal, where packing puts each span, and the fewest bytes to move, with limits just below, at and above that.
- Heaps of 0, 1 and 2 bytes and of 4 GiB less one, requests from 0 to 2^56 bytes, and `has` on every reference.
- Filling new heaps with one size, and with 32,000 pairs of sizes. The worst fills were about 70% of what the best single granule size gets.
- Misuse. Freeing twice, pinning a freed block and writing past a block all panic. Holding a block's bytes across a call that changes the heap doesn't compile.
- README.md's three examples from another project, the demo and the benchmark, whose counts and fills match README.md.

### Gaps for the owner to decide
Each is allowed by a ticket, README.md or NOTES.md, but could hurt a user. The worst is first. Heaps are of 4 MiB with 1,023 zones, unless it says otherwise.

1. **Packing can take away nearly all the room for small records, even with zones spare.** Allocate 65,408 records of 6 bytes, and keep the first and every 64th after it. One zone is spare, and 64,450 more records would fit. After `pack()`, only 64 do, and the next is refused with `:references`, with 99.8% of the bytes free. Packing again doesn't help, though moving requests get all the room back.
   - It needs no special pattern. Fill the heap with those records, and keep 5% at random. Then 28 zones are spare, and packing cuts the room from 62,165 records to 29,067.
   - The ticket accepts a refusal "when no zone is spare", and none is by the time it comes. But a device that packs whenever it's idle can hold far less than one that never does. Is that accepted too?
2. **A spell with a big buffer can use up the references for as long as its records live.** Allocate all but 130,000 bytes, fill those with 29-byte records, free the buffer and fill again. The heap holds 8,350 records, where a new one holds 65,472, and refuses with 94% of its bytes free. Moving requests add two more. With 65,000 bytes left and 13-byte records, it holds 13,417.
3. **A few survivors can hold every zone.** Fill the heap with 6-byte records, and keep the first and every 64th after it. With 99.8% of the bytes and 98% of the references free, a request for 505 bytes is refused with `:references`, even a moving one with no limit to speak of.
4. **Nothing limits the rounding by the exception.** With two zones, allocate 16 blocks of 256 KiB and free the second. A request for 1 byte takes all 262,144 free bytes, and the next is refused with `:bytes`. With 1,023 zones and 1,024 blocks of 4 KiB, four such requests take the 4 KiB.
5. **A stale reference acts on the block that has it now.** Allocate 100 bytes, free them, and allocate 100 again, which gets the same reference. Freeing the old reference again frees the new block, with no warning.
6. **A block that ends partway through a granule strands the rest of its zone's references.** In 20,000 bytes with two zones, allocate 16,385 bytes, and then 1 byte 64 times. With 3,551 bytes free, even a moving request for 256 is refused with `:references`.
7. **A pin keeps packing from gathering the room.** In the packing ticket's first case, pin the third block. Packing moves 5,000 bytes, and the request for 3,000 is still refused. This is the open question in NOTES.md.

### Also noticed
- `new` "takes all its memory now", but Linux only supplies a page when it's first written. A new heap of 1 GiB had 14 MB resident, and packing an unwritten block of 512 MiB raised that to 524,428 KiB. So a system that overcommits could run out during a later call.
- `heap.block(b).copy_from(heap.block(a))` doesn't compile. Growing a record takes a loop over its bytes, or a copy outside the heap.
- A limit of `Int.max_value()` panics, since a `Size` stops at 2^56. The capacity serves as "no limit".

## 2027-01-09, of 4024f0b
**One bug was found.** The review above packed a heap after much use, and this one also packed throughout a program's life.

### Bug: a program that packs whenever it's idle is refused with 99.5% of its heap free
**Input.** Allocate records of 6 and 24 bytes in turn, and pack after each. Nothing is freed or pinned.

```stet
var heap = BigHeap.new(4 << 20)
for count in 0..60_000 {
  _ = heap.allocate(if count % 2 == 0 { 6 } else { 24 })
  _ = heap.pack()
}
```

**What it did.** After 1,054 records, which asked for 15,810 bytes, the next is refused with `:references`. 4,173,352 bytes are free, and all 1,023 zones are open. Packing again doesn't help.

**The right answer** is to hold tens of thousands of records. Without packing, the heap holds 65,440. With packing it holds 65,472 if every record is 24 bytes, so asking for fewer bytes gives 62 times fewer records. SPEC.md says that zones are opened and filled "according to which resource is running shorter", and here the references all go while the bytes are hardly touched. Packing while idle is just the use that its ticket describes.

The ticket accepts that "when no zone is spare", packing may cost a request that would have been granted. That doesn't cover this: every packing that moved anything left a zone spare, and the last of them came 32 records before the refusal. README.md does warn that a packed heap "may hold far fewer small records", but the review above wrote that, of a heap with most of its records freed, and the owner hasn't accepted it.

Other mixes of sizes, and rarer packing, show it too. These are the records held before the first refusal, with none freed:

| Heap | Sizes, in turn | Never packed | Packed after each | After every 10 | After every 100 |
|-|-|-:|-:|-:|-:|
| 4 MiB | 6, 24 | 65,440 | 1,054 | 5,142 | 51,132 |
| 4 MiB | 8, 16, 32, 64 | 65,399 | 1,073 | 2,577 | 25,600 |
| 4 MiB | 4 to 100, at random | 56,710 | 1,243 | 2,734 | 18,364 |
| 1 MiB | 6, 100 | 17,043 | 1,031 | 5,119 | 17,025 |

Moving requests only partly cure it. With every request in the input a moving one, the heap holds 49,088 records. Nearly every request then moves spans, and the next packing moves them back, so the two copy 63 GB in all. That takes 3.3 s, against under 2 ms without packing.

### What was tried
All of it went through callers that aren't committed, in a project that added the package.
- 1,536 runs of up to 1.5 million requests, as queues, with random or mostly short lives, and in waves. They had eight mixes of sizes and heaps of 64 KiB to 16 MiB, with and without moving requests and regular packing. Without packing, no heap of 1 MiB or more was refused while it held half of a new heap's count.
- 16 million random calls in 3,210 heaps of 2 MiB to 4 GiB, checking places, contents, counts, pins, refusals, bytes moved and leaks. Another 300 heaps gave the same answers in development, optimized, release, JavaScript and Wasm builds.
- Changing just the capacity, the size or the number of zones. More room, a smaller record or more zones never cost over a quarter of a new heap's count.
- Moving or packing in the middle of an expression that writes to a block, which either works or doesn't compile. Copying a heap, and forging a reference, which doesn't compile.
- `stet release`, which passes, and README.md's figures for the bookkeeping and for the room that packing loses, which match.

### A gap for the owner to decide
**Freeing can leave room for fewer blocks even with 1,023 zones,** where NOTES.md only warns of a large loss with a few. In 1,584,726 bytes, allocate 50,626 records of 24 bytes. Then 294 of 35 bytes would fit, but after freeing the first record and every seventh after it, only 196 do. Losses like this were rare in 6,000 heaps.

### Also noticed
- Heaps of 2 to 4 GiB ran out of memory in a JavaScript build, and those of 1 to 2 GiB in a Wasm one.
- The slowest search by a moving request took 22 µs, where README.md gives 8 to 12.
