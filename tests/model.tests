// Compares the heap with a plain version that copies every block at each savepoint. It sees only
// what a user of the package does.
import random { Rng }
import savepoints { Block, Held, Savepoint, SavepointHeap }
import ./forgery { Forgery }
import ./space { Space }

data Contents { offset: Int, bytes: List<u8>, has_moved: Bool = false, has_shrunk: Bool = false }
type State = Map<Block, Contents>

// An attempt keeps its savepoint's handle to itself.
data Snapshot { savepoint: Savepoint?, blocks: State, space: Space, free_space: Int }
data Abandoned {}

data Trial {
  heap: SavepointHeap,
  region_size: Int,
  size_limit: Int,
  rng: Rng,
  resizes_region: Bool = false,
  refusals: Int = 0,
  blocks: State = Map(),
  space: Space = Space.new(),
  snapshots: List<Snapshot> = [],
  // Whether a block in a snapshot has been resized since the outermost savepoint was opened.
  has_resized_older: Bool = false,
  // These two have every handle that was ever returned, whether or not it's still good.
  handles: List<Block> = [],
  savepoints: List<Savepoint> = [],
}

// Returns how many calls were refused for lack of space.
fn run_trial(seed: Int, region_size: Int, steps: Int, size_limit: Int = 400) -> Int {
  heap = SavepointHeap.new(region_size)
  var trial = Trial { heap, region_size, size_limit, rng: random.new(seed) }
  trial.take_steps(steps)
  trial.finish()
  trial.refusals
}

fn Trial.finish(edit self) {
  if not @snapshots.is_empty() { @close(0, keep: @rng.chance(0.5)) }
  for block in @blocks.keys() { @heap.free(block) }
  expect @heap.free_space() == @region_size
  if @region_size >= 32 { expect @heap.allocate(@region_size - 32) succeeds }
}

// Starts from the blocks that a sound forgery describes.
fn forged_trial(forgery: Forgery, seed: Int) -> Trial {
  heap = SavepointHeap.reopen(forgery.image())
  var trial = Trial {
    heap,
    region_size: forgery.region_size,
    size_limit: 400,
    rng: random.new(seed),
  }

  var rest = forgery.contents[..]
  for entry in forgery.entries {
    block = Block.from_bytes(entry.handle()) else panic("it's a whole handle")
    has_moved = entry.offset != entry.home + 32
    trial.handles.push(block)
    trial.blocks[block] = Contents { offset: entry.offset, bytes: rest[..entry.size], has_moved }
    trial.space.allocate(block, entry.home + 32, 0)
    trial.space.resize(block, entry.offset, entry.size)
    rest = rest[entry.size..]
  }

  trial
}

// Carries on in a reopened heap. The old handles and savepoints stay, for later steps to try.
fn Trial.reopen(edit self) {
  image = @heap.save()
  if @snapshots.first() is some(outermost) {
    (@blocks, @space) = (outermost.blocks, outermost.space)
  }

  @snapshots.clear()
  @has_resized_older = false
  for _, edit contents in @blocks { contents.has_shrunk = false }
  expect image.size == 32 + @blocks.values().sum(contents => 20 + contents.bytes.size)

  reach = @space.reach()
  expect SavepointHeap.reopen(image, reach).free_space() == reach - @space.used()
  if reach > 0 {
    expect SavepointHeap.reopen(image, reach - 1) fails :out_of_space
  }

  if @rng.chance(0.5) {
    @heap = SavepointHeap.reopen(image)
    expect @heap.save() == image
  } else {
    size = reach + @rng.below(@size_limit * 4)
    @heap = SavepointHeap.reopen(image, size)
    @region_size = size - size % 16
  }

  @compare()
}

fn Trial.take_steps(edit self, count: Int) {
  for _ in 0..count {
    if @resizes_region and @rng.chance(0.15) {
      @resize_region()
    } else if @rng.chance(0.04) {
      @attempt()
    } else {
      @step()
    }

    @compare()
  }
}

fn Trial.step(edit self) {
  match @rng.below(21) {
    0..=3 => @allocate()
    4..=6 => @free()
    7..=8 => @open()
    9..=10 => if not @snapshots.is_empty() {
      level = if @rng.chance(0.9) { @snapshots.size - 1 } else { @rng.below(@snapshots.size) }
      is_outside_attempt = @snapshots[level..].any(snapshot => snapshot.savepoint is none)
      if not is_outside_attempt { @close(level, keep: @rng.chance(0.6)) }
    }
    11..=14 => @write()
    15..=19 => @resize()
    else => @misuse()
  }
}

fn Trial.some_size(edit self) -> Int {
  @rng.below(if @rng.chance(0.8) { @size_limit / 8 } else { @size_limit })
}

fn Trial.some_block(edit self) -> Block? { @rng.choice(@blocks.keys()) }

fn Trial.allocate(edit self) {
  size = @some_size()
  before = @heap.free_space()
  block = @heap.allocate(size) catch :out_of_space {
    @refusals += 1
    expect @heap.free_space() == before
    if @space.undo_records() == 0 {
      expect @space.runs_between(@region_size).all(run => run < 32 + size)
    }

    return
  }

  expect not @handles.has(block)
  @handles.push(block)
  @blocks[block] = Contents { offset: @heap.offset_of(block), bytes: List.filled(size, u8(0)) }
  @space.allocate(block, @heap.offset_of(block), size)
  @expect_own_space(block)
}

fn Trial.free(edit self) {
  block = @some_block() else return
  before = @heap.free_space()
  @heap.free(block)
  @space.free(block)
  freed = @blocks.swap_remove(block) else panic("the block came from this map")
  if @snapshots.any(snapshot => snapshot.blocks.has(block)) {
    expect @heap.free_space() == before
  } else {
    expect @heap.free_space() == before + footprint(freed)
    var other = copy @heap
    expect other.allocate(freed.bytes.size) succeeds
  }
}

fn Trial.write(edit self) {
  block = @some_block() else return
  edit contents = @blocks.get(block) else panic("the block came from this map")
  at = @rng.below(contents.bytes.size + 1)
  bytes = @rng.bytes(@rng.below(contents.bytes.size - at + 1))
  before = @heap.free_space()
  {
    if @rng.chance(0.5) {
      @heap.write(block, at, bytes)
    } else {
      edit part = @heap.edit_bytes(block, at, bytes.size)
      expect part == contents.bytes[at..at + bytes.size]
      part.copy_from(bytes)
    }
  } catch :out_of_space {
    @refusals += 1
    expect @snapshots.any(snapshot => snapshot.blocks.has(block)) and @heap.free_space() == before
    return
  }

  contents.bytes[at..at + bytes.size].copy_from(bytes)
  @space.write(block, bytes.size)
}

fn Trial.resize(edit self) {
  block = @some_block() else return
  size = @some_size()
  edit contents = @blocks.get(block) else panic("the block came from this map")
  before = @heap.free_space()
  records_before = @heap.held().undo_records
  @heap.resize(block, size) catch :out_of_space {
    @refusals += 1
    expect size > contents.bytes.size or @snapshots.any(snapshot => snapshot.blocks.has(block))
    expect @heap.free_space() == before
    return
  }

  if @heap.offset_of(block) != contents.offset {
    expect size > contents.bytes.size
    contents.offset = @heap.offset_of(block)
    contents.has_moved = true
  } else if @heap.held().undo_records > records_before + 32 {
    // The model doesn't keep the bytes that were cut off, so it can't tell how many needed saving.
    // That may cost at most a write of those that the block grew over.
    cost = @heap.held().undo_records - records_before - 32
    regrowth = @space.regrowth(block, contents.bytes.size, size)
    expect contents.has_shrunk and regrowth > 0 and cost <= (24 + regrowth).round_up(16)
    @space.record(block, cost)
  }

  if size != contents.bytes.size { @space.resize(block, contents.offset, size) }
  if size < contents.bytes.size { contents.has_shrunk = true }
  if @snapshots.any(snapshot => snapshot.blocks.has(block)) { @has_resized_older = true }
  contents.bytes.truncate(size)
  contents.bytes.grow_to(size, 0)
  @expect_own_space(block)
}

fn Trial.resize_region(edit self) {
  size = match @rng.below(5) {
    0 => @rng.below(@size_limit * 8)
    1 => @region_size + @rng.below(@size_limit)
    2 => max(@space.reach() + @rng.between(-20, 20), 0)
    else => @space.reach() + @rng.below(@space.undo_records() + 20)
  }

  rounded = size - size % 16
  held = @heap.held()
  @heap.resize_region(size) catch :out_of_space {
    @refusals += 1
    expect size < @region_size and not @space.packs_into(rounded)
    return
  }

  expect @heap.held() == held
  longest_record = @space.record_sizes().max() else 0
  expect @space.runs_between(rounded).any(run => run >= longest_record)
  if rounded >= @region_size {
    // All that's free above the blocks is one run.
    above = rounded - @space.reach() - held.undo_records
    run = max(above, rounded - @region_size)
    var other = copy @heap
    if run >= 32 { expect other.allocate(run - 32) succeeds }
  }

  for edit snapshot in @snapshots { snapshot.free_space += rounded - @region_size }
  @region_size = rounded
}

fn Trial.open(edit self) {
  free_space = @heap.free_space()
  savepoint = @heap.savepoint() catch :out_of_space {
    @refusals += 1
    expect not @snapshots.is_empty() and @heap.free_space() == free_space
    return
  }

  @savepoints.push(savepoint)
  @take_snapshot(savepoint, free_space)
}

fn Trial.take_snapshot(edit self, savepoint: Savepoint?, free_space: Int) {
  @snapshots.push(Snapshot { savepoint, blocks: @blocks, space: @space, free_space })
  @space.open()
}

fn Trial.close(edit self, level: Int, keep: Bool) {
  savepoint = @snapshots[level].savepoint else panic("an attempt closes its own savepoint")
  if keep { @heap.commit(savepoint) } else { @heap.rollback(savepoint) }
  @drop_snapshots(level, keep)
}

fn Trial.drop_snapshots(edit self, level: Int, keep: Bool) {
  snapshot = copy @snapshots[level]
  @snapshots.truncate(level)
  if level == 0 { @has_resized_older = false }
  if keep {
    @space.commit(level)
  } else {
    @blocks = snapshot.blocks
    @space = snapshot.space
    expect @heap.free_space() == snapshot.free_space
  }
}

// The work is a few more steps, which may leave savepoints open or make attempts of their own.
fn Trial.attempt(edit self) {
  level = @snapshots.size
  free_space = @heap.free_space()
  keep = @rng.chance(0.6)
  var heap = replace(edit @heap, SavepointHeap.new(0)), was_kept = true
  (heap.attempt((edit work) => {
    swap(edit work, edit @heap)
    @take_snapshot(none, free_space)
    @take_steps(@rng.below(8))
    swap(edit work, edit @heap)
    if not keep { fail Abandoned {} }
  }) catch Abandoned(_) {
    was_kept = false
  }) catch :out_of_space {
    @refusals += 1
    expect level > 0 and @snapshots.size == level and heap.free_space() == free_space
  }

  @heap = heap
  if @snapshots.size > level {
    expect was_kept == keep
    @drop_snapshots(level, keep)
  }
}

fn Trial.misuse(edit self) {
  if @rng.choice(@handles) is some(block) and not @blocks.has(block) {
    expect @heap.free(block) fails :no_such_block
    expect @heap.resize(block, 1) fails :no_such_block
    expect @heap.write(block, 0, "") fails :no_such_block
    expect @heap.edit_bytes(block, 0, 0) fails :no_such_block
  }

  savepoint = @rng.choice(@savepoints) else return
  if @snapshots.all(snapshot => snapshot.savepoint != savepoint) {
    expect @heap.commit(savepoint) fails :savepoint_closed
    expect @heap.rollback(savepoint) fails :savepoint_closed
  }
}

fn Trial.compare(self) {
  expect @heap.depth() == @snapshots.size
  expect @handles.all(block => @heap.has(block) == @blocks.has(block))
  expect @heap.list() == @handles.filter(block => @blocks.has(block))
  for block, contents in @blocks {
    expect @heap.offset_of(block) == contents.offset
    expect @heap.bytes(block) == contents.bytes
  }

  @compare_space()
}

fn Trial.compare_space(self) {
  held = @heap.held()
  free_space = @heap.free_space()
  expect free_space == @region_size - @space.used() and held.undo_records == @space.undo_records()
  expect @space.runs_between(@region_size).all(run => run >= 0)
  expect free_space + held.freed_by_commit == @region_size - total_footprint(@blocks)
  outermost = @snapshots.first() else {
    expect held == Held {}
    return
  }

  expect outermost.free_space == free_space + held.freed_by_rollback
  if outermost.savepoint is some(savepoint) {
    var committed = copy @heap, rolled_back = copy @heap
    committed.commit(savepoint)
    rolled_back.rollback(savepoint)
    expect committed.free_space() == free_space + held.freed_by_commit
    expect rolled_back.free_space() == free_space + held.freed_by_rollback
  }

  // This doesn't rest on space.tests. Until an older block is resized, nothing is held but undo
  // records and blocks that a rollback could revive.
  if not @has_resized_older {
    var kept = copy @blocks
    for snapshot in @snapshots {
      for block, contents in snapshot.blocks { kept[block] = contents }
    }

    expect free_space + held.undo_records == @region_size - total_footprint(kept)
  }
}

fn total_footprint(blocks: State) -> Int { blocks.values().sum(contents => footprint(contents)) }

// The block shares no byte with any other that exists now, or that a rollback could bring back.
fn Trial.expect_own_space(self, block: Block) {
  mine = @blocks.get(block) else panic("the block was just stored")
  expect mine.offset % 16 == 0 and mine.offset + mine.bytes.size <= @region_size
  expect @blocks.all((other, theirs) => other == block or are_apart(mine, theirs))
  for snapshot in @snapshots {
    expect snapshot.blocks.all((other, theirs) => other == block or are_apart(mine, theirs))
  }
}

fn are_apart(a: Contents, b: Contents) -> Bool {
  a.offset + a.bytes.size <= b.offset or b.offset + b.bytes.size <= a.offset
}

fn footprint(contents: Contents) -> Int {
  contents.bytes.size.round_up(16) + if contents.has_moved { 64 } else { 32 }
}

test "the heap agrees with snapshots in a region that's often full" (seed: u32) {
  _ = run_trial(seed, 768, 300)
}

test "the heap agrees with snapshots in a roomy region" (seed: u32) {
  _ = run_trial(seed, 8192, 300)
}

// Spans of 1 KiB and more share their bins, and these reach the first four words of the bitmap.
test "the heap agrees with snapshots when blocks are large" (seed: u32) {
  size_limit = [3000, 8000, 24_000][seed % 3]
  _ = run_trial(seed, size_limit * 4, 200, size_limit)
}

// No step takes more than 512 bytes.
test "nothing is refused while there's room" (seed: u32) {
  expect run_trial(seed, 200 * 512, 200) == 0
}

test "the heap agrees with snapshots when it's saved and reopened now and then" (seed: u32) {
  size_limit = [400, 3000][seed % 2]
  heap = SavepointHeap.new(size_limit * 4)
  var trial = Trial { heap, region_size: size_limit * 4, size_limit, rng: random.new(seed) }
  for _ in 0..10 {
    trial.take_steps(trial.rng.below(60))
    trial.reopen()
  }

  trial.finish()
}

test "the heap agrees with snapshots when its region changes size" (seed: u32) {
  size_limit = [400, 3000][seed % 2]
  var trial = Trial {
    heap: SavepointHeap.new(size_limit * 4),
    region_size: size_limit * 4,
    size_limit,
    rng: random.new(seed),
    resizes_region: true,
  }

  trial.take_steps(300)
  trial.reopen()
  trial.take_steps(50)
  trial.finish()
}

test "a forged image is refused unless it's sound, and then its heap keeps the rules" (seed: u32) {
  var rng = random.new(seed)
  for _ in 0..30 {
    var forgery = Forgery.new(edit rng)
    for _ in 0..rng.between(1, 2) { forgery.tamper(edit rng) }
    if forgery.is_sound() {
      var trial = forged_trial(forgery, rng.below(1 << 32))
      trial.compare()
      trial.take_steps(40)
      trial.finish()
    } else {
      expect SavepointHeap.reopen(forgery.image()) fails :bad_image
      for size in [0, 20_000] {
        expect SavepointHeap.reopen(forgery.image(), size) fails :bad_image
      }
    }
  }
}
