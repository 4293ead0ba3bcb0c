// Keeps the large buffers between one pass and the next. The allocator would clear each one again,
// and would often find it fresh memory while still holding on to the old.

pub port type Shelf { buffers: List<List<u8>> = [] }

pub locked port Spares = Shelf

default Spares = Shelf {}

// Returns a buffer of this size, which may have any bytes in it.
pub fn Shelf.borrow(edit self, size: Size) -> List<u8> {
  place = @buffers.find_where(buffer => buffer.size == size) else return List.filled(size, 0)
  @buffers.swap_remove(place)
}

pub fn Shelf.give_back(edit self, take buffer: List<u8>) { @buffers.push(buffer) }

test "a buffer is lent to one borrower at a time, and only for its own size" {
  Spares.give_back([1, 2])
  expect [Spares.borrow(1), Spares.borrow(2), Spares.borrow(2)] == [[0], [1, 2], [0, 0]]
}
