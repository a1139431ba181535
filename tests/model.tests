// Checks the heap against a plain list of its live blocks. The list doesn't predict where a block
// will go. It judges each answer by the spec's words, and sees only what a user can.
import bigheap { BigHeap, Capacity, Ref, Refusal, ZoneCount }
import random

// What a block was like when it was allocated or last moved. Every byte of it was set to `mark`.
data Block {
  ref: Ref,
  offset: Int,
  size: Int,
  granule_size: Int,
  mark: u8,
  is_pinned: Bool = false,
}

fn Block.end(self) -> Int { @offset + @size }

fn Block.zone(self) -> Int { Int(@ref.bits) / 64 }

// Where the first of its zone's 64 references leads.
fn Block.base(self) -> Int { @offset - Int(@ref.bits) % 64 * @granule_size }

type Trial {
  heap: BigHeap,

  // Makes the same calls, apart from pins and refused requests, and has to get the same answers.
  // Its requests are all ordinary ones, so it starts again as a copy whenever something moves.
  twin: BigHeap,
  capacity: Int,
  zones: Int,

  // In the order of their offsets.
  blocks: List<Block> = [],

  // The same blocks by zone, so that a step needn't look at tens of thousands of them.
  by_zone: Map<Int, List<Block>> = Map(),
  refusals: Set<Refusal> = Set(),

  // How many blocks went in a zone that's too coarse for them.
  exceptions: Int = 0,

  // The refusals that moves have cured.
  cures: Set<Refusal> = Set(),
  bytes_packed: Int = 0,

  // The kinds of room that packing has left below a span.
  margin_kinds: Set<MarginKind> = Set(),
  next_mark: u8 = 0,
}

fn Trial.new(capacity: Capacity, zones: ZoneCount) -> Trial {
  Trial { heap: BigHeap.new(capacity, zones), twin: BigHeap.new(capacity, zones), capacity, zones }
}

fn Trial.free_bytes(self) -> Int { @capacity - @blocks.sum(block => block.size) }

fn Trial.open_zones(self) -> Int { @by_zone.size }

// The free stretch before the block at this position, or after the last block.
fn Trial.stretch(self, at: Int) -> (Int, Int) {
  (if at == 0 { 0 } else { @blocks[at - 1].end() }, @blocks.get(at)?.offset else @capacity)
}

fn Trial.longest_stretch(self) -> Int {
  var longest = 0
  for at in 0..=@blocks.size {
    (low, high) = @stretch(at)
    longest = max(longest, high - low)
  }

  longest
}

fn Trial.is_too_coarse(self, block: Block, size: Int) -> Bool {
  [2 * size, @capacity / (8 * @zones), 256].all(limit => block.granule_size > limit)
}

// Whether every stretch that's long enough is between two blocks of one zone that's too coarse.
fn Trial.has_only_coarse_room(self, size: Int) -> Bool {
  for at in 0..=@blocks.size {
    (low, high) = @stretch(at)
    if high - low < size { continue }
    if at == 0 or at == @blocks.size { return false }
    if @blocks[at - 1].zone() != @blocks[at].zone() { return false }
    if not @is_too_coarse(@blocks[at], size) { return false }
  }

  true
}

// Tries all 64 references of the zones on both sides of each free stretch.
fn Trial.can_name_room_for(self, size: Int) -> Bool {
  for at in 0..=@blocks.size {
    (low, high) = @stretch(at)
    if high - low < size { continue }
    if @open_zones() < @zones { return true }

    for side in @blocks[max(at - 1, 0)..min(at + 1, @blocks.size)] {
      if @is_too_coarse(side, size) { continue }

      // A zone ends with a block that stops partway through a granule.
      if side.end() == low and side.size % side.granule_size != 0 { continue }
      zone_end = side.base() + 64 * side.granule_size
      for start in side.base()..zone_end by side.granule_size {
        if low <= start and start + size <= min(high, zone_end) { return true }
      }
    }
  }

  false
}

fn Trial.true_refusal(self, size: Int) -> Refusal? {
  if @free_bytes() < size { return :bytes }
  if @longest_stretch() < size { return :contiguous_room }
  if not @can_name_room_for(size) { return :references }
  none
}

fn Trial.allocate(edit self, wanted: Size) {
  usage_before = @heap.usage()
  ref = @heap.allocate(wanted) catch refusal {
    expect @true_refusal(max(wanted, 1)) == refusal
    expect @heap.usage() == usage_before
    @refusals.add(refusal)
    return
  }

  @expect_twin_agrees(ref, wanted)
  @add_block(ref, wanted)
}

fn Trial.expect_twin_agrees(edit self, ref: Ref, wanted: Size) {
  expect @twin.allocate(wanted) == ref and @twin.offset(ref) == @heap.offset(ref)
  expect @twin.block(ref).size == @heap.block(ref).size
}

fn Trial.add_block(edit self, ref: Ref, wanted: Size) {
  block = Block {
    ref,
    offset: @heap.offset(ref),
    size: @heap.block(ref).size,
    granule_size: @heap.granule_size(ref),
    mark: @next_mark,
  }

  at = @blocks.partition_point(other => other.offset < block.offset)
  (low, high) = @stretch(at)
  expect low <= block.offset and block.end() <= high
  expect max(wanted, 1) <= block.size < max(wanted, 1) + block.granule_size
  if @is_too_coarse(block, max(wanted, 1)) {
    expect @open_zones() < @zones and @has_only_coarse_room(max(wanted, 1))
    @exceptions += 1
  }

  expect ref.bits != 0 and not @heap.is_pinned(ref)
  edit in_zone = @by_zone.get_or_insert(block.zone(), [])
  for other in in_zone {
    expect other.ref != ref
    expect other.granule_size == block.granule_size and other.base() == block.base()
  }

  in_zone.push(block)
  @heap.block(ref).fill(block.mark)
  @next_mark +%= 1
  @blocks.insert(at, block)
}

data Span {
  zone: Int,
  start: Int,
  size: Int = 0,
  is_pinned: Bool = false,
  lower_margin: Int,
  upper_margin: Int = 0,
}

// The bytes that the zone's references before this block lead to, or those after it.
fn Trial.margin(self, block: Block, is_upper: Bool) -> Int {
  if block.size >= min(@capacity / (2 * @zones), @capacity / 8) { return 0 }
  if is_upper and block.size % block.granule_size != 0 { return 0 }
  granule = Int(block.ref.bits) % 64
  references = if is_upper { 64 - granule - block.size / block.granule_size } else { granule }
  references * block.granule_size
}

// In the order of their offsets.
fn Trial.spans(self) -> List<Span> {
  var spans = List<Span>()
  for block in @blocks {
    if spans.last()?.zone != block.zone() {
      lower_margin = @margin(block, is_upper: false)
      spans.push(Span { zone: block.zone(), start: block.offset, lower_margin })
    }

    edit span = spans[spans.size - 1]
    span.size = block.end() - span.start
    span.upper_margin = @margin(block, is_upper: true)
    if block.is_pinned { span.is_pinned = true }
  }

  spans
}

// The blocks, once the spans in the set `movable` have got as far as they can from the free stretch
// before the span at position `around`.
fn Trial.spread(self, spans: [Span], movable: u64, around: Int) -> List<Block> {
  var distances = Map<Int, Int>(), low = 0, high = @capacity
  for at in 0..around {
    if ((movable >> at) & 1) == 0 { low = spans[at].start }
    distances[spans[at].zone] = low - spans[at].start
    low += spans[at].size
  }

  for at in reverse around..spans.size {
    high = if ((movable >> at) & 1) == 0 { spans[at].start } else { high - spans[at].size }
    distances[spans[at].zone] = high - spans[at].start
  }

  @blocks.map(block => Block { ..block, offset: block.offset + distances[block.zone()] })
}

// Tries every set of spans, and every place for the room.
fn Trial.fewest_bytes_to_move(edit self, size: Int) -> Int? {
  spans = @spans()
  var fewest: Int? = none
  for set in 0..1 << spans.size {
    chosen = List.filled_by(spans.size, at => at).filter(at => ((set >> at) & 1) == 1)
    bytes = chosen.sum(at => spans[at].size)
    if chosen.any(at => spans[at].is_pinned) or (fewest is some(best) and best <= bytes) {
      continue
    }

    for around in 0..=spans.size {
      spread = @spread(spans, u64(set), around)
      unmoved = replace(edit @blocks, spread)
      if @true_refusal(size) is none { fewest = bytes }
      @blocks = unmoved
    }
  }

  fewest
}

// Checks that whole, unpinned spans have moved, in order, and returns their bytes.
fn Trial.follow_moves(edit self) -> Int {
  before = @spans()
  for edit block in @blocks { block.offset = @heap.offset(block.ref) }
  for at in 0..=@blocks.size { expect @stretch(at).0 <= @stretch(at).1 }
  for block in @blocks {
    expect @heap.block(block.ref).all(byte => byte == block.mark)
  }

  @by_zone = @blocks.group_by(block => block.zone())

  var bytes = 0
  for at, span in @spans() {
    expect span.size == before[at].size
    expect @by_zone[span.zone].all(block => block.base() == @by_zone[span.zone][0].base())
    if span.start != before[at].start {
      expect not span.is_pinned
      bytes += span.size
    }
  }

  bytes
}

// Asks for one byte less than it takes, and then for just enough, or for plenty.
fn Trial.allocate_moving(edit self, wanted: Size, extra: Size) {
  refusal = @true_refusal(max(wanted, 1)) else {
    grant = @heap.allocate_moving(wanted, extra)
    expect grant.bytes_moved == 0
    @expect_twin_agrees(grant.ref, wanted)
    @add_block(grant.ref, wanted)
    return
  }

  fewest = @fewest_bytes_to_move(max(wanted, 1))
  usage_before = @heap.usage()
  expect @heap.allocate_moving(wanted, (fewest else @capacity + 1) - 1) fails refusal
  expect @heap.usage() == usage_before
  @expect_blocks_unchanged()
  @refusals.add(refusal)
  bytes = fewest else return

  grant = @heap.allocate_moving(wanted, bytes + extra)
  expect grant.bytes_moved == bytes and @follow_moves() == bytes
  @add_block(grant.ref, wanted)
  @cures.add(refusal)
  @restart_twin()
}

fn Trial.restart_twin(edit self) {
  @twin = @heap
  for block in @blocks { @twin.unpin(block.ref) }
}

// Where README.md's rule puts each span.
fn Trial.packed_starts(edit self) -> List<Int> {
  spans = @spans()
  ends = [0] + spans.map(span => span.start + span.size)
  var starts = spans.map(span => span.start)
  for at, span in spans {
    if span.is_pinned { continue }
    room = span.start - ends[at]
    margins = (spans.get(at - 1)?.upper_margin else 0) + span.lower_margin

    // The room that would be gathered, if this stretch and the later ones all stayed as they are.
    low = if at == 0 { 0 } else { starts[at - 1] + spans[at - 1].size }
    stop = at + (spans[at..].find_where(other => other.is_pinned) else spans.size - at)
    gathered = ends[at] - low + (spans.get(stop)?.start else @capacity) - ends[stop]

    starts[at] = low + if room <= margins { room } else { min(margins, gathered) }
    if starts[at] > low { @margin_kinds.add(margin_kind(room, margins, gathered)) }
  }

  starts
}

type MarginKind = whole_stretch | margins_only | less_than_margins

fn margin_kind(room: Int, margins: Int, gathered: Int) -> MarginKind {
  if room <= margins { return :whole_stretch }
  if margins <= gathered { :margins_only } else { :less_than_margins }
}

// Here the list does predict where every block goes. If nothing moves, the twin carries on as it
// was, and so shows that nothing changed.
fn Trial.pack(edit self) {
  starts = @packed_starts()
  usage_before = @heap.usage()
  longest_before = @longest_stretch()
  bytes = @heap.pack()
  expect @follow_moves() == bytes and @spans().map(span => span.start) == starts
  expect @longest_stretch() >= longest_before
  if bytes == 0 { expect @heap.usage() == usage_before } else { @restart_twin() }

  usage_after = @heap.usage()
  expect @heap.pack() == 0 and @heap.usage() == usage_after
  @expect_blocks_unchanged()
  @bytes_packed += bytes
}

fn Trial.free(edit self, pick: Size) {
  if @blocks.is_empty() { return }
  block = @blocks.remove(pick % @blocks.size)
  expect @heap.block(block.ref).all(byte => byte == block.mark)
  @heap.free(block.ref)
  @twin.free(block.ref)
  expect not @heap.has(block.ref)
  @by_zone[block.zone()].retain(other => other.ref != block.ref)
  if @by_zone[block.zone()].is_empty() { _ = @by_zone.swap_remove(block.zone()) }
}

fn Trial.set_pin(edit self, pick: Size, is_pinned: Bool) {
  if @blocks.is_empty() { return }
  edit block = @blocks[pick % @blocks.size]
  block.is_pinned = is_pinned
  if is_pinned { @heap.pin(block.ref) } else { @heap.unpin(block.ref) }
}

fn Trial.expect_blocks_unchanged(self) {
  for block in @blocks {
    expect @heap.offset(block.ref) == block.offset and @heap.block(block.ref).size == block.size
    expect @heap.granule_size(block.ref) == block.granule_size
    expect @heap.is_pinned(block.ref) == block.is_pinned
  }

  expect @heap.usage().free_bytes == @free_bytes()
  expect @heap.usage().open_zones == @open_zones()
}

fn Trial.expect_no_leak(edit self) {
  while not @blocks.is_empty() { @free(max(@blocks.size / 2, @blocks.size - 1000)) }
  expect @heap.usage() == BigHeap.new(@capacity, @zones).usage()
  if @capacity > 0 { expect @heap.allocate(@capacity) succeeds }
}

// Fills and drains the heap in waves, with other sizes in each. Some requests are for just the
// longest free stretch, or a byte more or less, since that's where a refusal would go wrong.
fn Trial.churn(edit self, seed: Int, waves: Size, steps: Size) {
  var rng = random.new(seed)
  for _ in 0..waves {
    largest = 1 << rng.below(u64(@capacity).bit_width() + 1)
    percent_freed = rng.between(10, 70)
    for _ in 0..steps {
      if rng.below(100) < percent_freed {
        @free(rng.below(1 << 20))
      } else if rng.below(16) == 0 {
        @allocate(max(@longest_stretch() + rng.below(3) - 1, 0))
      } else {
        @allocate(rng.below(largest) + 1)
      }

      @expect_blocks_unchanged()
    }
  }

  @expect_no_leak()
}

type SmallCapacity = Int where 0 <= it <= 5000
type FewZones = Int where 1 <= it <= 8

type Step =
  | allocate(u8)
  | allocate_large(SmallCapacity)
  | allocate_moving(SmallCapacity, u8)
  | free(u8)
  | set_pin(u8, Bool)
  | pack

test "any few steps keep the rules" (capacity: SmallCapacity, zones: FewZones, steps: List<Step>) {
  var trial = Trial(capacity, zones)
  for step in steps {
    match step {
      :allocate(size) => trial.allocate(size)
      :allocate_large(size) => trial.allocate(size)
      :allocate_moving(size, extra) => trial.allocate_moving(size, extra)
      :free(pick) => trial.free(pick)
      :set_pin(pick, is_pinned) => trial.set_pin(pick, is_pinned)
      :pack => trial.pack()
    }

    trial.expect_blocks_unchanged()
  }

  trial.expect_no_leak()
}

test "long runs keep the rules" (capacity: SmallCapacity, zones: FewZones, seed: Int) {
  var trial = Trial(capacity, zones)
  trial.churn(seed, waves: 8, steps: 60)
}

test "a run that meets all three refusals keeps the rules" {
  var trial = Trial(20_000, each(3, 12))
  trial.churn(each(1, 2, 3), waves: 90, steps: 100)
  for refusal in Refusal.all { expect trial.refusals.has(refusal) }
}

// Fills the heap with buffers, frees some, and asks for blocks of any size up to theirs.
fn Trial.follow_buffers(edit self, seed: Int) {
  var rng = random.new(seed)
  buffer = rng.between(@capacity / 40, @capacity / 4)
  while @refusals.is_empty() { @allocate(buffer) }
  @allocate(@longest_stretch())
  for _ in 0..60 {
    if rng.below(3) == 0 {
      @free(rng.below(1 << 20))
    } else {
      @allocate(rng.below((buffer >> rng.below(8)) + 1))
    }

    @expect_blocks_unchanged()
  }

  @expect_no_leak()
}

test "small blocks among large buffers keep the rules" {
  var rng = random.new(1), exceptions = 0, refusals = Set<Refusal>()
  for seed in 0..400 {
    var trial = Trial(rng.between(1000, 100_000), rng.between(1, 8))
    trial.follow_buffers(seed)
    exceptions += trial.exceptions
    refusals.add_all(trial.refusals)
  }

  expect exceptions > 0 and refusals.has(:references)
}

// Keeps the heap nearly full with requests of both kinds, while pins come and go.
fn Trial.churn_with_moves(edit self, seed: Int) {
  var rng = random.new(seed)
  for _ in 0..4 {
    largest = max(@capacity >> rng.between(1, 6), 1)
    for _ in 0..50 {
      size = rng.below(if rng.below(4) == 0 { @free_bytes() + 2 } else { largest })
      match rng.below(12) {
        0..=3 => @free(rng.below(1 << 20))
        4 => @set_pin(rng.below(1 << 20), rng.below(2) == 0)
        5..=6 => @allocate(size)
        else => @allocate_moving(size, extra: rng.below(2) * @capacity)
      }

      @expect_blocks_unchanged()
    }
  }

  @expect_no_leak()
}

test "moving requests move the fewest bytes that would do, and keep the rules" {
  var rng = random.new(1), cures = Set<Refusal>(), refusals = Set<Refusal>()
  for seed in 0..2000 {
    var trial = Trial(rng.between(1, 100 << rng.below(11)), rng.between(1, 8))
    trial.churn_with_moves(seed)
    cures.add_all(trial.cures)
    refusals.add_all(trial.refusals)
  }

  expect cures == Set.of([:contiguous_room, :references]) and refusals.size == 3
}

// Keeps the heap nearly full, and packs it now and then, while pins come and go. After each packing
// it asks for just the longest stretch, or a byte more.
fn Trial.churn_with_packing(edit self, seed: Int) {
  var rng = random.new(seed)
  for _ in 0..4 {
    largest = max(@capacity >> rng.between(2, 9), 1)
    for _ in 0..100 {
      match rng.below(16) {
        0..=5 => @free(rng.below(1 << 20))
        6 => @set_pin(rng.below(1 << 20), rng.below(2) == 0)
        7 => {
          @pack()
          @allocate(@longest_stretch() + rng.below(2))
        }
        else => @allocate(rng.below(largest))
      }

      @expect_blocks_unchanged()
    }
  }

  @expect_no_leak()
}

test "packing puts each span in its place, and later requests keep the rules" {
  var rng = random.new(1), bytes_packed = 0, refusals = Set<Refusal>()
  var margin_kinds = Set<MarginKind>()
  for seed in 0..500 {
    var trial = Trial(rng.between(1, 100 << rng.below(11)), rng.between(1, 1 << rng.below(8)))
    trial.churn_with_packing(seed)
    bytes_packed += trial.bytes_packed
    margin_kinds.add_all(trial.margin_kinds)
    refusals.add_all(trial.refusals)
  }

  expect bytes_packed > 0 and refusals.size == 3 and margin_kinds.size == 3
}

test "a heap of a megabyte keeps the rules" {
  var trial = Trial(1 << 20, each(40, 1023))
  trial.churn(7, waves: 12, steps: 250)
}

// Fills the heap until it refuses, and then replaces blocks at random while it's nearly full. Each
// answer is judged as it comes, but all the blocks are only looked over now and then.
fn Trial.crowd(edit self, seed: Int, largest: Size, steps: Size) {
  var rng = random.new(seed)
  while @refusals.is_empty() { @allocate(rng.below(largest) + 1) }
  expect @blocks.size > 30_000
  for _ in 0..1000 { @free(rng.below(1 << 20)) }

  for step in 0..steps {
    @free(rng.below(1 << 20))
    @allocate(rng.below(largest) + 1)
    if step % 500 == 0 {
      @allocate(@longest_stretch() + rng.below(2))
      @expect_blocks_unchanged()
    }
  }

  // Then half of the blocks go, which opens the seams, and the rest are packed. A row of them goes
  // first, to leave a seam that's longer than its margins.
  for _ in 0..200 { @free(1000) }
  for _ in 0..@blocks.size / 2 { @free(rng.below(1 << 20)) }
  @pack()
  expect @bytes_packed > 0
  for _ in 0..1000 { @allocate(rng.below(largest) + 1) }
  @expect_no_leak()
}

test "tens of thousands of live blocks keep the rules" {
  set_time_limit(120s)

  // References run out in the first heap, and room in the second.
  (capacity, largest) = each((8 << 20, 40), (1 << 20, 44))
  var trial = Trial(capacity, 1023)
  trial.crowd(11, largest, steps: 8000)
  expect trial.refusals.has(if capacity == 8 << 20 { :references } else { :contiguous_room })
}
