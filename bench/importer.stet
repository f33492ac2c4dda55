// Imports three million records in batches, and abandons some of the records and some of the
// batches. What it prints depends on where every block was put, so two builds can be compared by
// it. To import some other number of records, pass that as an argument.
import random { Rng }
import savepoints { Block, SavepointHeap, handle_size }

const region_size = 256 << 20
const slot_count = 200_000
const batch_size = 1000

data Database { heap: SavepointHeap, index: Block, counter: Block }

fn link_at(heap: SavepointHeap, block: Block, at: Int) -> Block {
  Block.from_bytes(heap.bytes(block)[at..]) else panic("these blocks hold whole handles")
}

fn build_record(edit heap: SavepointHeap, edit rng: Rng, input: [u8]) -> Block {
  record = heap.allocate(0)
  for number in 0..rng.between(3, 8) {
    size = rng.between(8, 127)
    field = heap.allocate(size)
    heap.write(field, 0, input[number..number + size])
    heap.resize(record, (number + 1) * handle_size)
    heap.write(record, number * handle_size, field.to_bytes())
  }

  record
}

fn free_record(edit heap: SavepointHeap, record: Block) {
  for at in 0..heap.size_of(record) by handle_size { heap.free(link_at(heap, record, at)) }
  heap.free(record)
}

fn Database.import_record(edit self, edit rng: Rng, input: [u8], number: Int) {
  record = build_record(edit @heap, edit rng, input)
  slot = rng.below(slot_count) * handle_size
  replaced = link_at(@heap, @index, slot)
  if @heap.has(replaced) { free_record(edit @heap, replaced) }
  @heap.write(@index, slot, record.to_bytes())
  @heap.write(@counter, 0, u64(number).le_bytes())
}

// Covers one slot in a hundred, so that it adds little to the time.
fn Database.checksum(self) -> u64 {
  var sum = @heap.bytes(@counter).load_le64(0)
  for slot in 0..slot_count by 100 {
    record = link_at(@heap, @index, slot * handle_size)
    if not @heap.has(record) { continue }
    for at in 0..@heap.size_of(record) by handle_size {
      field = link_at(@heap, record, at)
      sum = sum *% 31 +% u64(@heap.offset_of(field))
      for byte in @heap.bytes(field) { sum = sum *% 31 +% u64(byte) }
    }
  }

  sum
}

fn main() {
  record_count = Env.args().first()?.to_int() else 3_000_000
  var heap = SavepointHeap.new(region_size), rng = random.new(1)
  index = heap.allocate(slot_count * handle_size)
  counter = heap.allocate(8)
  input = rng.bytes(256)

  var database = Database { heap, index, counter }
  var freed_by_rollback = 0, freed_by_commit = 0, undo_records = 0
  for first in 0..record_count by batch_size {
    batch = database.heap.savepoint()
    for number in first..min(first + batch_size, record_count) {
      savepoint = database.heap.savepoint()
      database.import_record(edit rng, input, number)
      if rng.below(10) == 0 {
        database.heap.rollback(savepoint)
      } else {
        database.heap.commit(savepoint)
      }
    }

    held = database.heap.held()
    freed_by_rollback += held.freed_by_rollback
    freed_by_commit += held.freed_by_commit
    undo_records += held.undo_records
    if rng.below(20) == 0 { database.heap.rollback(batch) } else { database.heap.commit(batch) }
  }

  Console.print("held, over all batches: {freed_by_rollback} {freed_by_commit} {undo_records}")
  Console.print("free space: {database.heap.free_space()}")
  Console.print("checksum: {database.checksum()}")
}
