// Imports orders such as "Ann: 2 bolts, 10 nuts". An order with a bad item leaves no trace, however
// much of it had been built.
import savepoints { Block, SavepointHeap, handle_size }

data BadItem { item: Text }

// A list is a block that holds other blocks' handles.
fn append(edit heap: SavepointHeap, list: Block, item: Block) {
  end = heap.size_of(list)
  heap.resize(list, end + handle_size)
  heap.write(list, end, item.to_bytes())
}

fn items_of(heap: SavepointHeap, list: Block) -> List<Block> {
  heap.bytes(list).chunks(handle_size).filter_map(bytes => Block.from_bytes(bytes))
}

fn store_text(edit heap: SavepointHeap, text: Str) -> Block {
  block = heap.allocate(text.size)
  heap.write(block, 0, text)
  block
}

// An order is a list of texts: the customer, and then the items. This doesn't clean up after
// itself.
fn import_order(edit heap: SavepointHeap, orders: Block, line: Str) {
  order = heap.allocate(0)
  append(edit heap, orders, order)
  (customer, items) = line.cut(':')
  append(edit heap, order, store_text(edit heap, customer))
  for part in (items else "").split(',') {
    item = part.trim()
    if item.cut(' ').0.to_u64() is none { fail BadItem { item } }
    append(edit heap, order, store_text(edit heap, item))
  }
}

fn print_orders(heap: SavepointHeap, orders: Block) {
  for order in items_of(heap, orders) {
    texts = items_of(heap, order).map(text => heap.bytes(text).utf8_lossy())
    Console.print("  {texts.join(" | ")}")
  }
}

fn main() {
  var heap = SavepointHeap.new(4096)
  orders = heap.allocate(0)
  import_order(edit heap, orders, "Ann: 2 bolts, 10 nuts")

  batch = heap.savepoint()
  for line in ["Bo: 1 hinge", "Cy: 4 screws, some glue", "Di: 3 hooks"] {
    heap.attempt((edit work) => import_order(edit work, orders, line)) catch BadItem(bad) {
      Console.print("Skipped an order for \"{bad.item}\".")
    }
  }

  Console.print("Abandoning this batch would free {heap.held().freed_by_rollback} bytes:")
  print_orders(heap, orders)

  heap.rollback(batch)
  Console.print("After the rollback:")
  print_orders(heap, orders)
}
