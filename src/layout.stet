// The format of an index. It's one file of checksummed blocks (blocks.stet), which hold:
//
//   magic      the line "suffix-index 1"
//   documents  each document's name and then its text
//   table      where the first name starts, and then where each text starts and ends (8 bytes each)
//   array      the suffix array: the position of each byte of text, in the order of the suffixes
//   trailer    where the documents end, their count, and the count of suffixes (8 bytes each)
//
// Numbers are little-endian. A position is an offset in all this, and in the array it takes as few
// bytes as the largest needs. The text is kept here so that a search needs nothing else. The
// blocks' stamp comes from all that's before the array, so the same dump always gets the same one.
must only panic explicitly

import ./fields { Position }

pub const magic = "suffix-index 1\n"
pub const trailer_bytes = 24
pub const mark_bytes = 8  // A mark is one of the table's numbers.
pub const table_row_bytes = 2 * mark_bytes

pub fn index_file(folder: Path) -> Path { "{folder}/suffixes.idx" }

pub data Layout { documents_end: Position, document_count: Position, suffix_count: Position }

pub fn Layout.position_bytes(self) -> Int {
  claim 1 <= result <= 6
  claim @documents_end < 1 << (8 * result)  // No position is cut short.
  claim result == 1 or @documents_end >= 1 << (8 * (result - 1))

  max(u64(@documents_end).bit_width().ceil_div(8), 1)
}

// Where a document's row of the table is. The mark just before it is where the document's name
// starts, since that's either the table's first mark or the end of the text before.
pub fn Layout.row_start(self, number: Position) -> Size {
  @documents_end + mark_bytes + number * table_row_bytes
}

pub fn Layout.array_start(self) -> Size { @row_start(@document_count) }

pub fn Layout.total_bytes(self) -> Size {
  @array_start() + @suffix_count * @position_bytes() + trailer_bytes
}

pub fn Layout.trailer(self) -> List<u8> {
  claim Layout.from_trailer(result) == self

  var bytes = List<u8>()
  bytes.put_le64(u64(@documents_end))
  bytes.put_le64(u64(@document_count))
  bytes.put_le64(u64(@suffix_count))
  bytes
}

pub fn Layout.from_trailer(bytes: [u8]) -> Layout? {
  Layout {
    documents_end: try read_position(bytes, 0),
    document_count: try read_position(bytes, 8),
    suffix_count: try read_position(bytes, 16),
  }
}

// What the table starts with. The first name comes just after the magic.
pub fn first_mark() -> [u8; mark_bytes] { u64(magic.size).le_bytes() }

// The row for a document whose text starts and ends here.
pub fn table_row(start: Position, end: Position) -> List<u8> {
  claim result.size == table_row_bytes and read_row(result) == (start, end)

  u64(start).le_bytes()[..] + u64(end).le_bytes()
}

// Returns where a row's text starts and ends, or none if either is out of range.
pub fn read_row(row: [u8]) -> (Position, Position)? {
  (try read_position(row, 0), try read_position(row, mark_bytes))
}

// Reads one of the numbers in the table or the trailer. Returns none if it's out of range.
pub fn read_position(bytes: [u8], at: Int) -> Position? { Position.of(try bytes.le64(at)) }
