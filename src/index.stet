// Reads the parts of an index. It trusts none of the numbers in the file.
must only panic explicitly

import io
import ./blocks { Damaged, content_bytes, content_of }
import ./layout {
  Layout, index_file, magic, mark_bytes, read_position, read_row, table_row_bytes, trailer_bytes,
}
import ./fields { Position }
import ./meaning { Contents }

const ranks_at_once = 1024
const max_piece_bytes = 256

// A search of the table starts by guessing that the documents are equally long, since that takes it
// to fewer blocks than halving does.
const max_guesses = 6

// Where a document's name and text are. The name ends where the text starts.
pub data Document { name_start: Position, start: Position, end: Position }
  where name_start <= start <= end

pub fn Document.has(self, position: Int) -> Bool { @start <= position < @end }

pub spec fn Document.is_row(self, contents: Contents, number: Int) -> Bool {
  @name_start == contents.mark(2 * number)
    and @start == contents.text_start(number)
    and @end == contents.text_end(number)
}

// The suffixes that start with a fragment are next to each other in the suffix array.
pub data Ranks { start: Position, end: Position } where start <= end

pub fn Ranks.count(self) -> Size { @end - @start }

pub type Index { pub readonly layout: Layout, file: blocks.Reader }

// What the index says, if its file has these bytes.
pub spec fn Index.contents(self, stored: [u8]) -> Contents {
  Contents { bytes: content_of(stored), layout: @layout }
}

// This call's reads agree with these bytes, and so does what was cached `before` it.
pub spec fn Index.has_read(self, before: Index, stored: [u8]) -> Bool {
  io.holds(@file.name(), stored) and before.file.agrees_with(stored)
}

pub spec fn Index.agrees_with(self, stored: [u8]) -> Bool { @file.agrees_with(stored) }

pub spec fn Index.is_still(self, before: Index) -> Bool {
  @layout == before.layout and @file.name() == before.file.name()
}

pub fn Index.open(folder: Path) -> Index {
  claim if succeeds { result.file.name() == index_file(folder).display() }
  claim every stored: List<u8> {
    if succeeds and io.holds(index_file(folder).display(), stored) {
      result.agrees_with(stored) and result.contents(stored) == Contents.of(stored)
    }
  }

  var file = blocks.Reader.open(index_file(folder))
  if file.read(0, magic.size) != magic.bytes { fail Damaged {} }
  trailer_start = Size.of(file.size - trailer_bytes) else fail Damaged {}
  layout = Layout.from_trailer(file.read(trailer_start, trailer_bytes)) else fail Damaged {}
  if layout.total_bytes() != file.size { fail Damaged {} }
  Index { layout, file }
}

// Returns the position of the suffix that has this many before it.
pub fn Index.position_at(edit self, rank: Position) -> Position {
  claim @is_still(old self)
  claim every stored: List<u8> {
    if succeeds and @has_read(old self, stored) {
      @agrees_with(stored) and result == @contents(stored).position(rank)
    }
  }

  size = @layout.position_bytes()
  bytes = @file.read(@layout.array_start() + rank * size, size)
  Position.of(bytes.load_le64_padded()) else fail Damaged {}
}

// Calls `visit` with the position that has each of the ranks, which is below `documents_end`.
pub inline fn Index.each_position<E>(edit self, ranks: Ranks, visit: fn(Int) fails E) {
  size = @layout.position_bytes()
  mask = (u64(1) << (8 * size)) - 1
  for first in ranks.start..ranks.end by ranks_at_once {
    count = min(ranks.end - first, ranks_at_once)
    var bytes = @file.read(@layout.array_start() + first * size, count * size)
    bytes.grow_by(7, 0)
    var at: Size = 0
    while at + 8 <= bytes.size {
      position = bytes.load_le64(at) & mask
      if position >= u64(@layout.documents_end) { fail Damaged {} }
      visit(Int(position))
      at += size
    }
  }
}

// Finds the document whose text has this position. Each position in the suffix array has one.
pub fn Index.document_at(edit self, position: Position) -> Document {
  claim if succeeds { result.start <= position < result.end }
  claim @is_still(old self)
  claim every stored: List<u8> {
    if succeeds and @has_read(old self, stored) {
      @agrees_with(stored)
        and any number in 0..@layout.document_count { result.is_row(@contents(stored), number) }
    }
  }

  var low: Position = 0, high = @layout.document_count
  var low_position: Position = 0, high_position = @layout.documents_end, guesses_left = max_guesses
  while low < high {
    invariant high <= @layout.document_count and @is_still(old self)
    invariant every stored: List<u8> {
      if @has_read(old self, stored) { @agrees_with(stored) }
    }

    var middle = (low + high) / 2
    if guesses_left > 0 {
      share = F64(position - low_position) / F64(high_position - low_position)
      middle = (F64(low) + share * F64(high - low)).to_int_clamped(low, high - 1)
      guesses_left -= 1
    }

    document = @document(middle)
    if document.has(position) { return document }
    if position < document.start {
      (high, high_position) = (middle, document.name_start)
    } else {
      (low, low_position) = (middle + 1, document.end)
    }
  }

  fail Damaged {}
}

pub fn Index.document(edit self, number: Position) -> Document {
  claim @is_still(old self)
  claim every stored: List<u8> {
    if succeeds and @has_read(old self, stored) {
      @agrees_with(stored) and result.is_row(@contents(stored), number)
    }
  }

  marks = @file.read(@layout.row_start(number) - mark_bytes, mark_bytes + table_row_bytes)
  name_start = read_position(marks, 0) else fail Damaged {}
  (start, end) = read_row(marks[mark_bytes..]) else fail Damaged {}
  if not (name_start <= start <= end <= @layout.documents_end) { fail Damaged {} }
  Document { name_start, start, end }
}

pub fn Index.name(edit self, document: Document) -> List<u8> {
  @file.read(document.name_start, document.start - document.name_start)
}

// This is the only way to read text, so nothing can be read across the end of a document.
pub fn Index.text(edit self, document: Document, start: Int, end: Int) -> List<u8> {
  proved require document.start <= start <= end <= document.end
  claim if succeeds { result.size == end - start }
  claim @is_still(old self)
  claim every stored: List<u8> {
    if succeeds and @has_read(old self, stored) {
      @agrees_with(stored) and appears_at(content_of(stored), result, start)
    }
  }

  @file.read(start, end - start)
}

// Returns a little of the text from `start` on, for a reader that can't tell how much it will need.
// It's all in one block, and is empty only at the document's end.
pub fn Index.piece(edit self, document: Document, start: Int) -> List<u8> {
  claim if succeeds {
    document.start <= start <= document.end - result.size
      and result.is_empty() == (start == document.end)
  }

  claim @is_still(old self)
  claim every stored: List<u8> {
    if succeeds and @has_read(old self, stored) {
      @agrees_with(stored) and appears_at(content_of(stored), result, start)
    }
  }

  if not (document.start <= start <= document.end) { fail Damaged {} }
  size = min(content_bytes - start % content_bytes, max_piece_bytes)
  @text(document, start, min(start + size, document.end))
}
