// Heaps whose layout is known, for the tests of moving requests and of packing.
import bigheap { BigHeap, Ref }

// Ten blocks of 1,000 bytes, less the second, fourth and ninth. Each of the other seven links to
// the next, and has its own contents.
pub data Chain { heap: BigHeap, refs: List<Ref> }

pub const chain_offsets: List<Int> = [0, 2000, 4000, 5000, 6000, 7000, 9000]

fn contents_at(position: Int) -> List<u8> {
  List.filled_by(998, at => u8((31 * position + at) % 251))
}

pub fn Chain.new() -> Chain {
  var heap = BigHeap.new(10_000)
  var refs = List.filled_by(10, _ => heap.allocate(1000))
  for at in [8, 3, 1] { heap.free(refs.remove(at)) }
  for at, ref in refs {
    heap.set_link(ref, 0, refs.get(at + 1))
    heap.block(ref)[2..].copy_from(contents_at(at))
  }

  expect refs.map(ref => heap.offset(ref)) == chain_offsets and heap.usage().open_zones == 7
  Chain { heap, refs }
}

pub fn Chain.offsets(self) -> List<Int> { @refs.map(ref => @heap.offset(ref)) }

pub fn Chain.third_block(self) -> Ref { @refs[1] }

pub fn Chain.expect_intact(self) {
  for at, ref in @refs {
    expect @heap.link(ref, 0) == @refs.get(at + 1) and @heap.block(ref)[2..] == contents_at(at)
  }
}

// Eight blocks of 8,192 bytes fill the heap's only zone.
pub fn fill_one_zone(edit heap: BigHeap) -> List<Ref> {
  List.filled_by(8, _ => heap.allocate(8192))
}
