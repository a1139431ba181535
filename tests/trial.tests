// The judge that tests/model.tests drives. It checks the heap against a plain list of its live
// blocks, which doesn't predict where a new block will go. It judges each answer by the spec's
// words, and sees only what a user can.
import bigheap { BigHeap, Capacity, Ref, Refusal, ZoneCount }

// What a block was like when it was allocated or last moved. Every byte of it was set to `mark`.
pub data Block {
  ref: Ref,
  offset: Int,
  size: Int,
  granule_size: Int,
  mark: u8,
  is_pinned: Bool = false,
}

fn Block.end(self) -> Int { @offset + @size }

fn Block.zone(self) -> Int { Int(@ref.bits) / 64 }

// Where the first of its zone's 64 references leads.
fn Block.base(self) -> Int { @offset - Int(@ref.bits) % 64 * @granule_size }

pub type Trial {
  heap: BigHeap,

  // Makes the same calls, apart from pins and refused requests, and has to get the same answers.
  // Its requests are all ordinary ones, so it starts again as a copy whenever something moves.
  twin: BigHeap,
  pub readonly capacity: Int,
  zones: Int,

  // In the order of their offsets.
  pub readonly blocks: List<Block> = [],

  // The same blocks by zone, so that a step needn't look at tens of thousands of them.
  by_zone: Map<Int, List<Block>> = Map(),
  pub readonly refusals: Set<Refusal> = Set(),

  // How many blocks went in a zone that's too coarse for them.
  pub readonly exceptions: Int = 0,

  // The refusals that moves have cured.
  pub readonly cures: Set<Refusal> = Set(),
  pub readonly bytes_packed: Int = 0,

  // The kinds of room that packing has left below a span.
  pub readonly margin_kinds: Set<MarginKind> = Set(),
  next_mark: u8 = 0,
}

pub fn Trial.new(capacity: Capacity, zones: ZoneCount) -> Trial {
  Trial { heap: BigHeap.new(capacity, zones), twin: BigHeap.new(capacity, zones), capacity, zones }
}

pub fn Trial.free_bytes(self) -> Int { @capacity - @blocks.sum(block => block.size) }

fn Trial.open_zones(self) -> Int { @by_zone.size }

// The free stretch before the block at this position, or after the last block.
fn Trial.stretch(self, at: Int) -> (Int, Int) {
  (if at == 0 { 0 } else { @blocks[at - 1].end() }, @blocks.get(at)?.offset else @capacity)
}

pub fn Trial.longest_stretch(self) -> Int {
  var longest = 0
  for at in 0..=@blocks.size {
    (low, high) = @stretch(at)
    longest = max(longest, high - low)
  }

  longest
}

fn Trial.is_too_coarse(self, block: Block, size: Int) -> Bool {
  [2 * size, @capacity / (8 * @zones), 256].all(limit => block.granule_size > limit)
}

// Whether every stretch that's long enough is between two blocks of one zone that's too coarse.
fn Trial.has_only_coarse_room(self, size: Int) -> Bool {
  for at in 0..=@blocks.size {
    (low, high) = @stretch(at)
    if high - low < size { continue }
    if at == 0 or at == @blocks.size { return false }
    if @blocks[at - 1].zone() != @blocks[at].zone() { return false }
    if not @is_too_coarse(@blocks[at], size) { return false }
  }

  true
}

// Tries all 64 references of the zones on both sides of each free stretch.
fn Trial.can_name_room_for(self, size: Int) -> Bool {
  for at in 0..=@blocks.size {
    (low, high) = @stretch(at)
    if high - low < size { continue }
    if @open_zones() < @zones { return true }

    for side in @blocks[max(at - 1, 0)..min(at + 1, @blocks.size)] {
      if @is_too_coarse(side, size) { continue }

      // A zone ends with a block that stops partway through a granule.
      if side.end() == low and side.size % side.granule_size != 0 { continue }
      zone_end = side.base() + 64 * side.granule_size
      for start in side.base()..zone_end by side.granule_size {
        if low <= start and start + size <= min(high, zone_end) { return true }
      }
    }
  }

  false
}

fn Trial.true_refusal(self, size: Int) -> Refusal? {
  if @free_bytes() < size { return :bytes }
  if @longest_stretch() < size { return :contiguous_room }
  if not @can_name_room_for(size) { return :references }
  none
}

pub fn Trial.allocate(edit self, wanted: Size) {
  usage_before = @heap.usage()
  ref = @heap.allocate(wanted) catch refusal {
    expect @true_refusal(max(wanted, 1)) == refusal
    expect @heap.usage() == usage_before
    @refusals.add(refusal)
    return
  }

  @expect_twin_agrees(ref, wanted)
  @add_block(ref, wanted)
}

fn Trial.expect_twin_agrees(edit self, ref: Ref, wanted: Size) {
  expect @twin.allocate(wanted) == ref and @twin.offset(ref) == @heap.offset(ref)
  expect @twin.block(ref).size == @heap.block(ref).size
}

fn Trial.add_block(edit self, ref: Ref, wanted: Size) {
  block = Block {
    ref,
    offset: @heap.offset(ref),
    size: @heap.block(ref).size,
    granule_size: @heap.granule_size(ref),
    mark: @next_mark,
  }

  at = @blocks.partition_point(other => other.offset < block.offset)
  (low, high) = @stretch(at)
  expect low <= block.offset and block.end() <= high
  expect max(wanted, 1) <= block.size < max(wanted, 1) + block.granule_size
  if @is_too_coarse(block, max(wanted, 1)) {
    expect @open_zones() < @zones and @has_only_coarse_room(max(wanted, 1))
    @exceptions += 1
  }

  expect ref.bits != 0 and not @heap.is_pinned(ref)
  edit in_zone = @by_zone.get_or_insert(block.zone(), [])
  for other in in_zone {
    expect other.ref != ref
    expect other.granule_size == block.granule_size and other.base() == block.base()
  }

  in_zone.push(block)
  @heap.block(ref).fill(block.mark)
  @next_mark +%= 1
  @blocks.insert(at, block)
}

data Span {
  zone: Int,
  start: Int,
  size: Int = 0,
  is_pinned: Bool = false,
  lower_margin: Int,
  upper_margin: Int = 0,
}

// The bytes that the zone's references before this block lead to, or those after it.
fn Trial.margin(self, block: Block, is_upper: Bool) -> Int {
  if block.size >= min(@capacity / (2 * @zones), @capacity / 8) { return 0 }
  if is_upper and block.size % block.granule_size != 0 { return 0 }
  granule = Int(block.ref.bits) % 64
  references = if is_upper { 64 - granule - block.size / block.granule_size } else { granule }
  references * block.granule_size
}

// In the order of their offsets.
fn Trial.spans(self) -> List<Span> {
  var spans = List<Span>()
  for block in @blocks {
    if spans.last()?.zone != block.zone() {
      lower_margin = @margin(block, is_upper: false)
      spans.push(Span { zone: block.zone(), start: block.offset, lower_margin })
    }

    edit span = spans[spans.size - 1]
    span.size = block.end() - span.start
    span.upper_margin = @margin(block, is_upper: true)
    if block.is_pinned { span.is_pinned = true }
  }

  spans
}

// The blocks, once the spans in the set `movable` have got as far as they can from the free stretch
// before the span at position `around`.
fn Trial.spread(self, spans: [Span], movable: u64, around: Int) -> List<Block> {
  var distances = Map<Int, Int>(), low = 0, high = @capacity
  for at in 0..around {
    if ((movable >> at) & 1) == 0 { low = spans[at].start }
    distances[spans[at].zone] = low - spans[at].start
    low += spans[at].size
  }

  for at in reverse around..spans.size {
    high = if ((movable >> at) & 1) == 0 { spans[at].start } else { high - spans[at].size }
    distances[spans[at].zone] = high - spans[at].start
  }

  @blocks.map(block => Block { ..block, offset: block.offset + distances[block.zone()] })
}

// Tries every set of spans, and every place for the room.
fn Trial.fewest_bytes_to_move(edit self, size: Int) -> Int? {
  spans = @spans()
  var fewest: Int? = none
  for set in 0..1 << spans.size {
    chosen = List.filled_by(spans.size, at => at).filter(at => ((set >> at) & 1) == 1)
    bytes = chosen.sum(at => spans[at].size)
    if chosen.any(at => spans[at].is_pinned) or (fewest is some(best) and best <= bytes) {
      continue
    }

    for around in 0..=spans.size {
      spread = @spread(spans, u64(set), around)
      unmoved = replace(edit @blocks, spread)
      if @true_refusal(size) is none { fewest = bytes }
      @blocks = unmoved
    }
  }

  fewest
}

// Checks that whole, unpinned spans have moved, in order, and returns their bytes.
fn Trial.follow_moves(edit self) -> Int {
  before = @spans()
  for edit block in @blocks { block.offset = @heap.offset(block.ref) }
  for at in 0..=@blocks.size { expect @stretch(at).0 <= @stretch(at).1 }
  for block in @blocks {
    expect @heap.block(block.ref).all(byte => byte == block.mark)
  }

  @by_zone = @blocks.group_by(block => block.zone())

  var bytes = 0
  for at, span in @spans() {
    expect span.size == before[at].size
    expect @by_zone[span.zone].all(block => block.base() == @by_zone[span.zone][0].base())
    if span.start != before[at].start {
      expect not span.is_pinned
      bytes += span.size
    }
  }

  bytes
}

// Asks for one byte less than it takes, and then for just enough, or for plenty.
pub fn Trial.allocate_moving(edit self, wanted: Size, extra: Size) {
  refusal = @true_refusal(max(wanted, 1)) else {
    grant = @heap.allocate_moving(wanted, extra)
    expect grant.bytes_moved == 0
    @expect_twin_agrees(grant.ref, wanted)
    @add_block(grant.ref, wanted)
    return
  }

  fewest = @fewest_bytes_to_move(max(wanted, 1))
  usage_before = @heap.usage()
  expect @heap.allocate_moving(wanted, (fewest else @capacity + 1) - 1) fails refusal
  expect @heap.usage() == usage_before
  @expect_blocks_unchanged()
  @refusals.add(refusal)
  bytes = fewest else return

  grant = @heap.allocate_moving(wanted, bytes + extra)
  expect grant.bytes_moved == bytes and @follow_moves() == bytes
  @add_block(grant.ref, wanted)
  @cures.add(refusal)
  @restart_twin()
}

fn Trial.restart_twin(edit self) {
  @twin = @heap
  for block in @blocks { @twin.unpin(block.ref) }
}

fn room_below(spans: [Span], at: Size) -> Int {
  spans[at].start - if at == 0 { 0 } else { spans[at - 1].start + spans[at - 1].size }
}

fn margins_below(spans: [Span], at: Size) -> Int {
  (spans.get(at - 1)?.upper_margin else 0) + spans[at].lower_margin
}

// Where README.md's rule puts each span.
fn Trial.packed_starts(self) -> List<Int> {
  spans = @spans()
  ends = [0] + spans.map(span => span.start + span.size)
  var starts = spans.map(span => span.start)
  for at, span in spans {
    if span.is_pinned { continue }
    room = room_below(spans, at)
    margins = margins_below(spans, at)

    // The room that would be gathered, if this stretch and the later ones all stayed as they are.
    low = if at == 0 { 0 } else { starts[at - 1] + spans[at - 1].size }
    stop = at + (spans[at..].find_where(other => other.is_pinned) else spans.size - at)
    gathered = ends[at] - low + (spans.get(stop)?.start else @capacity) - ends[stop]

    starts[at] = low + if room <= margins { room } else { min(margins, gathered) }
  }

  starts
}

pub type MarginKind = whole_stretch | margins_only | less_than_margins

// Records which parts of the rule have just been used, given the spans as they were before packing.
fn Trial.record_margin_kinds(edit self, before: [Span]) {
  after = @spans()
  for at, span in before {
    left = room_below(after, at)
    if span.is_pinned or left == 0 { continue }
    @margin_kinds.add(
      if left == room_below(before, at) {
        :whole_stretch
      } else if left == margins_below(before, at) {
        :margins_only
      } else {
        :less_than_margins
      }
    )
  }
}

// Here the list does predict where every block goes. If nothing moves, the twin carries on as it
// was, and so shows that nothing changed.
pub fn Trial.pack(edit self) {
  starts = @packed_starts()
  spans_before = @spans()
  usage_before = @heap.usage()
  longest_before = @longest_stretch()
  bytes = @heap.pack()
  expect @follow_moves() == bytes and @spans().map(span => span.start) == starts
  expect @longest_stretch() >= longest_before
  if bytes == 0 { expect @heap.usage() == usage_before } else { @restart_twin() }

  usage_after = @heap.usage()
  expect @heap.pack() == 0 and @heap.usage() == usage_after
  @expect_blocks_unchanged()
  @bytes_packed += bytes
  @record_margin_kinds(spans_before)
}

pub fn Trial.free(edit self, pick: Size) {
  if @blocks.is_empty() { return }
  block = @blocks.remove(pick % @blocks.size)
  expect @heap.block(block.ref).all(byte => byte == block.mark)
  @heap.free(block.ref)
  @twin.free(block.ref)
  expect not @heap.has(block.ref)
  @by_zone[block.zone()].retain(other => other.ref != block.ref)
  if @by_zone[block.zone()].is_empty() { _ = @by_zone.swap_remove(block.zone()) }
}

pub fn Trial.set_pin(edit self, pick: Size, is_pinned: Bool) {
  if @blocks.is_empty() { return }
  edit block = @blocks[pick % @blocks.size]
  block.is_pinned = is_pinned
  if is_pinned { @heap.pin(block.ref) } else { @heap.unpin(block.ref) }
}

pub fn Trial.expect_blocks_unchanged(self) {
  for block in @blocks {
    expect @heap.offset(block.ref) == block.offset and @heap.block(block.ref).size == block.size
    expect @heap.granule_size(block.ref) == block.granule_size
    expect @heap.is_pinned(block.ref) == block.is_pinned
  }

  expect @heap.usage().free_bytes == @free_bytes()
  expect @heap.usage().open_zones == @open_zones()
}

pub fn Trial.expect_no_leak(edit self) {
  while not @blocks.is_empty() { @free(max(@blocks.size / 2, @blocks.size - 1000)) }
  expect @heap.usage() == BigHeap.new(@capacity, @zones).usage()
  if @capacity > 0 { expect @heap.allocate(@capacity) succeeds }
}
