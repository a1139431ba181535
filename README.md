# bigheap
bigheap is a memory allocator for linked records on a small device, where pointers can take more memory than the data that they link. It names each block by a reference of only two bytes, even in a heap of megabytes. One heap holds up to 65,472 blocks.

## Building and walking linked records
Add the package with `stet add PATH/TO/bigheap local/bigheap`. This program builds a list of three numbers, and then walks it:

```stet
import local/bigheap { BigHeap, Ref }

// A record has six bytes: a link to the next record, and then a number.
const link_at = 0
const number_at = 2
const record_size = 6

fn push(edit heap: BigHeap, head: Ref?, number: u32) -> Ref {
  record = heap.allocate(record_size)

  // A new block isn't cleared, so set every field.
  heap.set_link(record, link_at, head)
  heap.block(record).store_le32(number_at, number)
  record
}

fn main() {
  var heap = BigHeap.new(4 << 20)  // 4 MiB
  var head: Ref? = none
  for number in [10, 20, 30] {
    head = push(edit heap, head, u32(number)) catch refusal {
      Console.print("{number} doesn't fit, as {refusal}")
      break
    }
  }

  // This prints 30, 20 and 10, and frees each record once its link has been read.
  while head is some(record) {
    Console.print("{heap.block(record).load_le32(number_at)}")
    head = heap.link(record, link_at)
    heap.free(record)
  }
}
```

demo/main.stet is a longer program, which fills a list until it's refused.

| Call | What it does |
|-|-|
| `BigHeap.new(capacity, zones = 1023)` | Makes a heap of any size under 4 GiB, and takes all its memory now. Zones are explained below. |
| `allocate(size)` | Returns a `Ref` to a block of at least that size, or fails with a `Refusal`. A size of 0 counts as 1. |
| `allocate_moving(size, limit)` | Does the same, but may move up to `limit` bytes to make room. It returns a `Grant`, with the `ref` and the `bytes_moved`. |
| `pack()` | Slides the blocks down to gather the room between them, and returns the bytes moved. It's never refused. |
| `free(ref)` | Frees a block. |
| `pin(ref)`, `unpin(ref)`, `is_pinned(ref)` | Keeps a block from moving, lets it move again, or asks which it is. |
| `block(ref)` | Gives the block's bytes, to read or change in place. They have no alignment. |
| `link(ref, at)`, `set_link(ref, at, target)` | Reads or writes a reference, or none, in any two bytes of a block, with the low byte first. |
| `has(ref)`, `offset(ref)`, `granule_size(ref)` | Says whether a block is live, where it starts in the heap, or what unit its size is rounded to. |
| `usage()` | Counts the free bytes, the free references and the zones. |
| `ref.bits`, `Ref.from_bits(bits)` | Converts to and from a u16, in which zero is none. A `Ref?` takes more than two bytes, so store its bits in your own types. |

Apart from `has`, a call panics if its `ref` names no live block, or if a link or an index doesn't fit in the block. **Don't use a reference after you free its block.** A later block may get the same reference, and the old one then acts on that block with no warning.

One block can't be copied straight into another, since `heap.block(to).copy_from(heap.block(from))` doesn't compile. Copy a byte at a time, which needs no memory outside the heap:

```stet
import local/bigheap { BigHeap }

fn main() {
  var heap = BigHeap.new(4 << 20)
  small = heap.allocate(4)
  heap.block(small).store_le32(0, 1234)

  large = heap.allocate(100)
  for at in 0..heap.block(small).size { heap.block(large)[at] = heap.block(small)[at] }
  heap.free(small)
  Console.print("{heap.block(large).load_le32(0)}")  // 1234
}
```

## Zones, granules and spans
- A *zone* is a part of the heap that has 64 of the references. A heap has up to 1,023 zones. A zone is *open* while it has a block, and is otherwise *spare*, which means that it can open anywhere.
- A *granule* is the unit that a zone's blocks are made of. Each of the zone's references leads to one granule, so a reference is ten bits for the zone and six for the granule. A block is rounded up to whole granules, and uses up a reference for each.
- A zone's *span* runs from the start of its first block to the end of its last. Blocks only ever move as a whole span, with any free bytes inside it, and one span never passes another.

Fine granules save bytes, and coarse ones save references. The allocator chooses a granule size for each zone that it opens, by which of the two is running shorter. So a request for 13 bytes gets thirteen granules of one byte in a 60 KB heap, and one granule of 16 bytes in a 4 MiB heap.

## Which call to use
- **Use an ordinary request, `allocate`, for most blocks.** It's the quickest, and never moves anything. But a heap that has been used for long may refuse it, with plenty of bytes free in short stretches.
- **Use a moving request, `allocate_moving`, when you need the block now and can afford a pause.** It only moves spans if an ordinary request would be refused, and the limit bounds how much it copies. For no limit, pass the heap's capacity. Don't pass `Int.max_value()`, which panics, since a `Size` stops at 2^56.
- **Use `pack` when the device is idle,** so that later ordinary requests find room. It has no limit, and may copy nearly the whole heap.
- **Use `pin` while something, such as hardware, relies on a block's offset.** That keeps the block's whole span in place, so unpin what you can before you pack.

A block that moves keeps its reference and its contents, so every stored link still works. **An offset from before a moving request or packing may be stale,** unless its block was pinned. Keep the reference, and ask again.

```stet
import local/bigheap { BigHeap }

fn main() {
  var heap = BigHeap.new(10_000)
  blocks = List.filled_by(10, _ => heap.allocate(1000))
  for at in [1, 3, 8] { heap.free(blocks[at]) }

  // No stretch has 2,000 bytes, so `allocate` would refuse. Hardware is using the third block.
  heap.pin(blocks[2])
  grant = heap.allocate_moving(2000, limit: 4096)
  Console.print("{grant.bytes_moved}")       // 4000
  Console.print("{heap.offset(blocks[2])}")  // 2000, as before

  // Later the device is idle, and packing gathers all the room at the heap's end.
  heap.unpin(blocks[2])
  heap.free(grant.ref)
  _ = heap.pack()
  Console.print("{heap.offset(heap.allocate(3000))}")  // 7000
}
```

## What's proved
These are proved for every capacity, number of zones and sequence of calls. The claims are in bigheap.stet and proved.stet, their terms are in terms.stet, and the lemmas are in proofs/. Some refer to [the exact rules](#the-exact-rules) below.

- **Blocks.** Live blocks lie inside the heap and never overlap. A new one is at least as large as was asked, is rounded up by less than one granule, and keeps the rule for rounding. Its reference wasn't in use, and no reference is zero.
- **A reference keeps its meaning.** No call frees any block but the one that it's given, or changes another's size, granule size or contents. So a zone changes its granule size only when it's empty. Only a moving request or packing changes an offset. They move spans whole and in order, and report the bytes moved truly.
- **Refusals.** Each means what its table says, and leaves the heap exactly as it was. A request is granted if a zone is spare and a free stretch is long enough. Straight after a block is freed, a request for its size (`block(ref).size`) is granted, though maybe in another place.
- **Moving requests** follow their three rules, so one never moves more than its limit, or more than the fewest bytes that would do.
- **Packing** leaves the same blocks live, and as many free bytes and open zones. A span with no pinned block ends up with no more room below it than the margins there. If that's so already, as it is straight after packing, it returns 0 and changes nothing, and otherwise it returns more. While a zone is spare, the first ordinary request after packing is granted if it would have been before.
- **Margins.** Below a span with no pinned block, a stretch that's no longer than its margins keeps its length. A longer one keeps just its margins, if nothing is pinned and the heap ends in a free stretch at least as long as them.
- **Pins.** A pinned block never moves. A new block is unpinned, and only `pin` and `unpin` change a live block's pin. They change nothing else.
- **Counts.** `usage()` truly counts the free bytes and the open and spare zones. Its free references are 64 for each spare zone and one for each free granule that an open zone holds, which doesn't say how many more blocks will fit. Once every block is freed, all the bytes and references count as free, and any request up to the capacity is granted.
- **Links.** `link` reads back what `set_link` stored, and `set_link` changes only those two bytes.
- **No surprises.** Correct use never panics. Both kinds of request, `pack`, `free` and the three calls for pins always end, and the compiler checks that none of them asks the system for memory.

Nothing is proved about a stale reference, or one from another heap, that happens to name a live block.

## What's only tested
- Which granule size and which place a block gets, and so how full a heap gets (tests/rationing.tests), and how much moving requests and packing add to that (bench/main.tests).
- That pins make no difference to an ordinary request, and that each span goes just where the whole of packing's rule says. tests/model.tests checks those, and most of the proved rules too, against a plain list of live blocks.
- That packing leaves room for at least half as many records of up to 100 bytes, in a heap of 1 to 16 MiB with 1,023 zones. That's tested as a heap fills, and after it's filled with one size and freed at random (tests/packing.tests).

Speed is only measured.

## The exact rules
### Refusals
| Refusal | What it means |
|-|-|
| `:bytes` | Fewer bytes than you asked for are outside live blocks. What rounding added to a block counts as its own. |
| `:contiguous_room` | Enough bytes are free, but no free stretch is long enough. |
| `:references` | A stretch is long enough, but every zone is open, and the zones beside it are too coarse for the request, or have no free references that cover it. |

### Rounding
A zone is *too coarse* for a request if its granule is larger than all three of these:
- twice the request
- the heap's capacity divided by eight times its number of zones, rounded down (512 bytes for 4 MiB and 1,023 zones)
- 256 bytes

A block never goes in a zone that's too coarse for it, with one exception: a zone is spare, and every free stretch that's long enough lies between two blocks of one zone that's too coarse. References aren't short then, so the request is granted, with a whole granule.

### Moving requests
The bytes moved, here and in packing, are the lengths of the spans that end up in a new place.
1. If an ordinary request would be granted, a moving one does exactly the same, and moves nothing.
2. Otherwise it makes the moves with the fewest bytes after which an ordinary request is granted. That can cure `:references` as well as `:contiguous_room`.
3. If that would take more than the limit, or no moves would do, nothing changes, and it gets the refusal that an ordinary request would.

### Pins
A zone with a pinned block can still take new blocks, and a pinned block can be freed. Pins aren't counted, so one `unpin` undoes any number of them.

### Packing
A zone's references only lead to the bytes in and around its own span, so packing leaves some room there for small records.
- A block is *small* if `block(ref).size` is less than the capacity divided by twice the number of zones, or by 8 if there are fewer than four zones, rounded down. That's under 2,050 bytes for 4 MiB and 1,023 zones.
- If a span's first block is small, its *lower margin* is a granule for each of the zone's references before that block. If its last block is small, and doesn't end partway through a granule, its *upper margin* is a granule for each reference after that block. Any other margin is 0.

Take the free stretch below each span that has no pinned block, as it was before packing, from the lowest up. Its margins are that span's lower one, and the upper one of any span beneath, added together. A stretch that's no longer than its margins keeps all its room. A longer one keeps just its margins, or as many bytes as have been gathered so far if that's fewer, and the rest is gathered.

Room is gathered beneath the next span that has a pinned block, or else at the heap's end. The bytes gathered so far include those that were already free there.

## Known losses
- **A request can be refused with most of the references free.** A few surviving blocks can keep every zone open, and a zone can't use its references beyond another zone's blocks, or beyond a block of its own that ends partway through a granule.
- **Nothing limits the granule that a block gets by the exception for rounding.** One byte can take all the free bytes of a heap.
- **A spell with few free bytes can use up the references** for as long as the records that were made in it live. If one block leaves 65,000 bytes of 4 MiB, records of one size from 24 to 256 bytes get at least 70% of those, and reach at least half of a new heap's count once it's freed. Other cases are worse: with 130,000 bytes left, 29-byte records reach 13%.
- **Freeing blocks can leave room for fewer new ones,** since it changes which granules they get. That's usually slight. A review saw a third lost with 1,023 zones, and with a few zones it can be more than half.
- **Moves can't recover the free bytes inside spans,** or those lost to rounding.
- **Packing doesn't gather margins,** which can be 63 granules for each zone, so a very large request may still need to be a moving one. With one 24-byte survivor in each zone of 4 MiB, the longest stretch has only about half of the free bytes.
- **Packing can take references out of use.** A zone loses those beyond a first or last block that isn't small, and those of a margin that's cut short, as when a freed buffer had filled the rest of the heap. So when no zone is spare, a request that would have been granted before packing may be refused after it, and spare zones may only put that refusal off. A moving request may still be granted.

## Memory and speed
The bookkeeping is outside the capacity, and takes 56 bytes a zone and up to 9 KB more. That's 65 KB for a heap of a megabyte, so give a small heap fewer zones.

`new` can run out of memory. A review saw heaps of 2 to 4 GiB run out in JavaScript, and heaps of 1 to 2 GiB in Wasm. A system such as Linux only supplies a page when it's first written, so it may run out later instead.

bench/main.stet fills a heap up to its first refusal. It then frees a fifth of the blocks, replaces blocks at random half a million times, and fills the heap again. Here's the share of the heap that the live blocks had asked for:

| Heap | Requests | New | Used | Used, with moving requests | Used, and then packed |
|-|-|-:|-:|-:|-:|
| 64 KiB | 6 bytes | 98.4% | 98.4% | 100.0% | 98.4% |
| 1 MiB | 24 bytes | 82.6% | 82.6% | 82.7% | 82.6% |
| 1 MiB | small, with 2% up to 8 KB | 95.0% | 66.1% | 95.3% | 94.5% |
| 1 MiB | 1 to 3 KB | 99.8% | 92.2% | 99.8% | 99.6% |
| 4 MiB | 6 bytes | 9.4% | 9.4% | 9.4% | 9.4% |

So moves help when sizes vary, and hardly at all when they don't. The last heap runs out of references, at 65,472 blocks.

These times are for 1,023 zones on a server's processor:

| Call | Time |
|-|-|
| Allocating or freeing a small block | 15 to 30 ns |
| An ordinary request that has to look at every zone, as any refusal but `:bytes` does | 2 to 4 µs, and 13 µs at the worst that we've seen |
| A moving request's search, if it needs moves, whatever its limit | 8 to 12 µs, and 22 µs at the worst that we've seen |
| Packing, with nothing to move | 4 to 9 µs |
| Moving a megabyte of spans | 0.05 to 0.25 ms, or more if its pages are new |
