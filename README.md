# bigheap
An allocator whose references are two bytes, in a heap of megabytes. It's for linked records on a small device, where pointers can take more memory than data.

Add the package with `stet add PATH/TO/bigheap local/bigheap`, and then:

```stet
import local/bigheap { BigHeap }

fn main() {
  var heap = BigHeap.new(4 << 20)

  // A record of six bytes: a link, and then a number. A new block isn't cleared, so set both.
  first = heap.allocate(6)
  heap.set_link(first, 0, none)
  heap.block(first).store_le32(2, 1234)

  second = heap.allocate(6)
  heap.set_link(second, 0, first)
  heap.block(second).store_le32(2, 5678)

  if heap.link(second, 0) is some(next) { Console.print("{heap.block(next).load_le32(2)}") }
  heap.free(second)

  _ = heap.allocate(5 << 20) catch refusal {
    Console.print("{refusal}")  // the heap has too few free bytes
    return
  }
}
```

demo/main.stet is a longer program, which fills a linked list until it's refused.

| Call | What it does |
|-|-|
| `BigHeap.new(capacity, zones = 1023)` | Makes a heap of any size under 4 GiB. It takes all its memory now. |
| `allocate(size)` | Returns a `Ref` to a block of at least that size, or fails with a `Refusal`. |
| `allocate_moving(size, limit)` | The same, but it may move up to `limit` bytes to make room. Returns a `Grant`, with the `ref` and the `bytes_moved`. |
| `pack()` | Slides the blocks down to gather the room between them, apart from what small records need, and returns the bytes moved. It's never refused. |
| `free(ref)` | Frees a block. A later block may get the same reference. |
| `pin(ref)`, `unpin(ref)`, `is_pinned(ref)` | Keeps a block from moving, lets it move again, or asks which it is. |
| `block(ref)` | The block's bytes, to read or change in place. |
| `link(ref, at)`, `set_link(ref, at, target)` | Reads or writes a reference, or none, in two bytes of a block. |
| `has(ref)`, `offset(ref)`, `granule_size(ref)` | Whether a block is live, where it starts, and its zone's granule size. |
| `usage()` | Counts the free bytes, the free references and the zones. |
| `ref.bits`, `Ref.from_bits(bits)` | Converts to and from a u16. Zero is none. In your own records, a `Ref` takes two bytes but a `Ref?` takes more, so store its bits. |

Apart from `has`, a call panics if its `ref` names no live block, or if a link doesn't fit in the block. Sixteen bits leave no room for a generation, so a stale reference isn't noticed once a new block has it.

| Refusal | What it means |
|-|-|
| `:bytes` | Fewer bytes than you asked for are outside live blocks. |
| `:contiguous_room` | Enough bytes are free, but no free stretch is long enough. |
| `:references` | A stretch is long enough, but every zone is open, and the zones beside it are too coarse for the request, or have no free references that cover it. |

A block is rounded up to whole granules, and there's a limit on that. A zone is *too coarse* for a request if its granule is larger than all three of these:
- twice the request, where 0 counts as 1
- the heap's capacity divided by eight times its number of zones, rounded down (512 bytes for 4 MiB and 1,023 zones)
- 256 bytes

A block never goes in a zone that's too coarse for it, with one exception: a zone is spare, and every free stretch that's long enough lies between two blocks of one zone that's too coarse. References aren't short then, so the request is granted, with a whole granule.

## Moving and pinning
A heap that has been used for long may refuse a request with plenty of bytes free. A moving request can gather them, without changing any reference:

```stet
import local/bigheap { BigHeap }

fn main() {
  var heap = BigHeap.new(10_000)
  blocks = List.filled_by(10, _ => heap.allocate(1000))
  for at in [1, 3, 8] { heap.free(blocks[at]) }

  // Hardware has this block's address, so it mustn't move.
  buffer = blocks[2]
  heap.pin(buffer)

  // No stretch has 2,000 bytes, so `allocate` would refuse. The limit bounds the pause.
  grant = heap.allocate_moving(2000, limit: 4096)
  heap.block(grant.ref).fill(0)
  Console.print("{grant.bytes_moved}")    // 4000
  Console.print("{heap.offset(buffer)}")  // 2000, as before
  heap.unpin(buffer)
}
```

**An offset that you kept from before a moving request may be stale,** unless its block was pinned. Keep the reference, and ask again. A block that moves keeps its reference, size, granule size and contents, so every stored link still works. The only other call that moves a block is `pack`.

A zone's *span* runs from the start of its first block to the end of its last. A span moves whole, with any free bytes inside it, and never passes another. The bytes moved are the lengths of the spans that end up in a new place.
- If an ordinary request would be granted, a moving one does exactly the same, and moves nothing.
- Otherwise it makes the moves with the fewest bytes after which an ordinary request is granted. That can cure `:references` as well as `:contiguous_room`.
- If that would take more than the limit, or no moves would do, nothing changes, and it gets the refusal that an ordinary request would.

A zone doesn't move while any of its blocks is pinned, though it can still take new ones. Pins aren't counted, and make no difference to an ordinary request. A pinned block can be freed, and every new block starts unpinned.

## Packing
A moving request pauses just when its block is needed. To spend that time while the device is idle, pack the heap:

```stet
import local/bigheap { BigHeap }

fn main() {
  var heap = BigHeap.new(10_000)
  blocks = List.filled_by(10, _ => heap.allocate(1000))
  for at in [1, 3, 8] { heap.free(blocks[at]) }

  // The device is idle. No stretch has 3,000 bytes until the heap is packed.
  Console.print("{heap.pack()}")                       // 6000
  Console.print("{heap.offset(blocks[9])}")            // 6000, and no longer 9000
  Console.print("{heap.offset(heap.allocate(3000))}")  // 7000
}
```

The spans slide down, which gathers the room between them in one stretch at the heap's end. Spans move whole, and their bytes are counted, as for a moving request. One that's already in its place isn't copied or counted, and if all are, `pack` returns 0 and changes nothing.

Packing leaves the room that small records need, since a zone's references only lead to the bytes in and around its own span:
- A block is *small* if `block(ref).size` is less than the capacity divided by twice the number of zones, or by 8 if there are fewer than four zones, rounded down. That's under 2,050 bytes for 4 MiB and 1,023 zones.
- If a span's first block is small, its *lower margin* is a granule for each of the zone's references before that block. If its last block is small, and doesn't end partway through a granule, its *upper margin* is a granule for each reference after that block. Any other margin is 0.

**The rule.** Take the free stretch below each span that has no pinned block, as it was before packing, from the lowest up. Its margins are that span's lower one, and the upper one of any span beneath, added together. A stretch that's no longer than its margins keeps all its room. A longer one keeps just its margins, or as many bytes as have been gathered so far if that's fewer, and the rest is gathered.

The bytes gathered so far include those that were already free where the room is going, at the heap's end or beneath the next pinned span. So a stretch that's cut is made up for by one at least as long, and while a zone is spare, an ordinary request that would have been granted still is.

In heaps of 1 to 16 MiB with 1,023 zones, we drew 1,200 mixes of records of up to 100 bytes, and none fitted fewer for being packed as it filled. In 24,000 such heaps that were filled with one size and then freed at random, packing never cost more than 0.5% of the room for more.

- **An offset that you kept from before packing may be stale,** unless its block was pinned. References, and so links, still work.
- **Margins aren't gathered, so a very large request may still need to be a moving one.** They can be 63 granules for each zone. Allocate 65,408 records of 24 bytes in 4 MiB, and keep the first and every 64th after it. Packing moves nothing, and of 4,161,600 free bytes, the longest stretch has 2,103,264.
- **Packing can still take references out of use.** A zone loses those beyond a first or last block that isn't small, and those of a margin that's cut short because little room has been gathered, as when a freed buffer had filled the rest of the heap. So when no zone is spare, a request that would have been granted before packing may be refused after it, and spare zones may only put that refusal off. A moving request may still be granted.
- **A span with a pinned block stays where it is,** and those above it slide down toward it. The room that's gathered from below it is left just beneath it, so unpin what you can first.

Packing a full heap of 1 MiB that has been used for long takes 0.1 to 0.25 ms on a server's processor, if most of it has to move.

## How it works
A reference has ten bits for a zone and six for a granule, and its block is at `zone.base + (granule << zone.shift)`. Zone 0 is never used, so there can be 65,472 blocks. A block is a run of granules in one zone, with no header, and each granule takes a reference.

The allocator divides the free bytes by the free references, and aims for granules of that size, which use up both at the same pace. So 13 bytes get thirteen granules of one byte in a 60 KB heap, and one of 16 in a 4 MiB heap. When it opens a zone, it counts only the spare zones' references, since the others may all be in holes too short to use. A block that's worth 64 references gets a zone of exactly its size. A small record has to be worth twice that, so that a spell with few free bytes doesn't spend a zone on each one. A zone is retired with its last block, and can then open anywhere, with any granule size. Before a refusal, the allocator tries granules of other sizes, and moves the edges of zones.

To move a zone is to copy its span and change its base, which can then be negative. A moving request slides a window along the zones to find the row of spans that's cheapest to push aside. Packing walks along them from the lowest, and a zone that it moves takes its free granules along, as far as there's room.

The bookkeeping is outside the capacity: 56 bytes a zone, and up to 9 KB more. That's 65 KB for a heap of a megabyte, so give a small heap fewer zones.

## How well it does
bench/main.stet fills heaps up to their first refusal:

| Heap | Requests | Blocks | Bytes asked for | Refusal |
|-|-|-:|-:|-|
| 64 KiB | 6 bytes | 10,752 | 98% | contiguous room |
| 1 MiB | 24 bytes | 36,088 | 83% | contiguous room |
| 4 MiB | 6 bytes | 65,472 | 9% | references |
| 4 MiB | small, with 2% up to 8 KB | 35,192 | 90% | contiguous room |
| 4 MiB | 2 bytes to 64 KB | 1,000 | 99% | bytes |

The best single granule size would hold 32,768 of the 24-byte records. It wins where records divide a zone badly: 64 KiB holds 1,024 records of 49 bytes, and not 1,336.

The benchmark then frees a fifth of the blocks, replaces blocks at random half a million times, and fills the heap again. Here's how far that fill gets, in bytes asked for, when every request is an ordinary one, or a moving one whose limit is the capacity:

| Heap | Requests | Ordinary | Moving | Requests that moved something | Their mean bytes moved, and time |
|-|-|-:|-:|-:|-|
| 64 KiB | small, with 2% up to 8 KB | 70.4% | 90.1% | 790 | 12 KB in 2 µs |
| 1 MiB | small, with 2% up to 8 KB | 66.1% | 95.3% | 93 | 10 KB in 6 µs |
| 1 MiB | 1 to 3 KB | 92.2% | 99.8% | 38 | 53 KB in 10 µs |
| 4 MiB | small, with 2% up to 8 KB | 86.5% | 88.8% | 28 | 237 KB in 22 µs |

Or the benchmark packs the full heap that ordinary requests left, once, and carries on with ordinary requests:

| Heap | Requests | Before packing | After | Bytes moved, and time |
|-|-|-:|-:|-|
| 64 KiB | small, with 2% up to 8 KB | 70.4% | 95.6% | 47 KB in 9 µs |
| 1 MiB | small, with 2% up to 8 KB | 66.1% | 94.5% | 744 KB in 130 µs |
| 1 MiB | 1 to 3 KB | 92.2% | 99.6% | 962 KB in 130 µs |
| 1 MiB | 33 bytes | 67.3% | 67.3% | nothing, in 10 µs |
| 4 MiB | small, with 2% up to 8 KB | 86.5% | 88.6% | 3,983 KB in 500 µs |

Moves can't recover the free bytes inside spans, or those lost to rounding. Leaving margins costs a fill in the benchmark at most 1.6 percentage points, against gathering them too.

Say that one block leaves just 65,000 bytes of 4 MiB, and records of one size from 24 to 256 bytes fill them. They get at least 70% of those bytes, and once the block is freed, the heap reaches at least half as many records as a new one. Smaller records can spend most of the references in such a spell, since that's what saves their bytes. So can other sizes in a spell that leaves more: with 130,000 bytes left, 29-byte records end at 13% of a new heap's count.

On a server's processor, allocating or freeing a small block takes 15 to 30 ns, and decoding about 1 ns. When no zone or gap suits a block, the allocator looks at every zone, which takes 2 to 4 µs. So does any refusal but `:bytes`. A refusal can't tidy the allocator's index, since it changes nothing, so in the worst case that we could build it took 13 µs.

A moving request that needs no moves takes as long as an ordinary one. Otherwise it searches all the zones, whatever its limit, which with the ordinary attempt takes 8 to 12 µs for 1,023 of them. Copying then takes about 50 µs a megabyte, though one run of the 64 MiB heap took seven times that. Moving nearly 4 GiB took 0.2 s.

Packing has no limit, so it may copy nearly the whole heap, which for 4 GiB took 0.7 s. With nothing to move, it takes 4 µs for 1,023 zones, or 9 µs if they all have room in their margins.

## What's proved
These are proved for every capacity, number of zones and sequence of calls. The claims are in bigheap.stet and proved.stet, and the lemmas are in proofs/.

- **Blocks.** Live blocks lie inside the heap and never overlap. A new one is at least as large as was asked, and is rounded up by less than one granule. Its reference wasn't in use, and no reference is zero.
- **Rounding.** No block goes in a zone that's too coarse for the request, with one exception: a zone is spare, and the only room is between the blocks of such a zone.
- **A reference keeps its meaning.** Ordinary requests, and freeing, writing or pinning other blocks, leave a block live, with the same start, end, granule size and contents. So a zone changes its granule size only when it's empty. A freed block's reference no longer names a block.
- **Moves.** A moving request can change a block's start and end, but not its size, granule size or contents. Spans move whole and keep their order. The bytes moved are reported truly, and are within the limit. The new block keeps the rules above.
- **The fewest bytes.** If any moves within the limit would let an ordinary request be granted, a moving one is granted, and moves no more bytes than they would. If no moves are needed, it does exactly what an ordinary request would. If it's refused, it gets the refusal that an ordinary request would, and changes nothing.
- **Packing.** It leaves the same blocks live, with the same sizes, granule sizes and contents, and as many free bytes and open zones. Spans move whole and keep their order, and each that has no pinned block ends up with no more room below it than the margins there. The bytes moved are reported truly. If that's so already, as it is straight after packing, it returns 0 and changes nothing. Otherwise it returns more than 0.
- **Margins.** Below a span with no pinned block, a stretch that's no longer than its margins keeps its length. If nothing is pinned, and the heap ends in a free stretch at least as long as a longer stretch's margins, that one keeps just its margins.
- **The first request after packing.** If a zone is spare, and that request is an ordinary one that would have been granted without packing, it's still granted.
- **Pins.** A pinned block never moves, in a moving request or in packing. A new block is unpinned, and only `pin` and `unpin` change a live block's pin. They change nothing else.
- **Refusals.** Each one means what the table above says, and leaves the heap exactly as it was. A request is granted if a zone is spare and a free stretch is long enough. Straight after a block is freed, a request for its size (`block(ref).size`) is granted, though maybe in another place.
- **Counts.** `usage()` truly counts the free bytes, which are in no live block, the open zones, which have a block, and the spare ones, which don't. Once every block is freed, all the bytes and references count as free, and any request up to the capacity is granted.
- **Links.** `link` reads back what `set_link` stored, low byte first, and `set_link` changes only those two bytes.
- **No surprises.** Correct use never panics, and both kinds of request, `pack`, `free` and the three calls for pins always end. The compiler checks that none of those calls asks the system for memory.

Where the proofs stop:
- Packing isn't proved to leave room for as many blocks, and it may not, even with zones spare. That records of up to 100 bytes keep at least half of their room is only tested (tests/packing.tests).
- Nothing limits the granule that a block gets by the exception. Bytes that rounding adds count as used, so they can still lead to a refusal for `:bytes`.
- `:references` doesn't mean that every reference is in use, and can come with nearly all of them free, if a few blocks keep every zone open. A zone can't use its references beyond another zone's blocks, or beyond a block of its own that ends partway through a granule. Nor can a request use those of a zone that's too coarse for it.
- `free_references` is proved to be 64 for each spare zone, and one for each free granule that an open zone holds. How many granules a zone holds is the allocator's choice, so this count doesn't say how many more blocks will fit.
- Nothing is proved about a stale reference, or one from another heap, if it happens to name a live block.
- `new` can run out of memory. A system such as Linux only supplies the heap's pages as they're first written, so it may run out later instead.

These are checked at run time: that a `ref` names a live block, and that a link or an index stays inside its block.

These are only tested: which granule size and which place a block gets within the limit, and so how full a heap gets, whether it's new, has been used or has had a spell with a big buffer (tests/rationing.tests), and how much moving requests and packing add to that (bench/main.tests). That pins make no difference to where an ordinary request goes is tested too, and the code that chooses the place isn't given them. Speed is only measured. tests/model.tests also checks the rules for blocks, rounding, refusals and leaks against a plain list of live blocks, in heaps of up to 8 MiB and with over 30,000 blocks live. In heaps of up to eight zones, it checks moving requests by trying every set of spans. It also works out where the whole of packing's rule puts each span, with and without pins.
