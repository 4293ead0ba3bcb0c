// Reads the documents' text back from an index that's being built, in jobs of equal length.
must only panic explicitly

import ./draft { Draft }
import ./fields { Position }
import ./layout { Layout, read_row, table_row_bytes }
import ./plan { Plan }

pub const lookahead = 24
const slack_bytes = 80  // so that a vector can be loaded at any position of a passage
const bad_table: Literal = "the table's rows were written out of order"
const pieces_per_job = 8
const rows_at_once = 64
const rows_bytes = rows_at_once * table_row_bytes

// The positions from `start` to `end`, which are all in one document. `text` begins a byte before
// them, and has `lookahead` bytes after them, with zeros for any that are past the document's end.
pub data Passage {
  text: [u8],
  start: Position,
  end: Position,
  document_start: Position,
  document_end: Position,
} where document_start <= start < end <= document_end and end - start + slack_bytes <= text.size

pub fn job_count(layout: Layout, plan: Plan) -> Size {
  layout.documents_end.ceil_div(pieces_per_job * plan.piece_bytes)
}

pub type PassageReader {
  index: Draft,
  layout: Layout,
  piece_bytes: Int where 1 <= it <= 1 << 16,
  piece: List<u8>,
  rows: [u8; rows_bytes] = [0; rows_bytes],
} where piece.size == piece_bytes + slack_bytes

// The documents and their table have to be written already.
pub fn PassageReader.new(index: Draft, layout: Layout, plan: Plan) -> PassageReader {
  piece = List.filled(plan.piece_bytes + slack_bytes, u8(0))
  PassageReader { index, layout, piece_bytes: plan.piece_bytes, piece }
}

pub fn PassageReader.each_passage<E>(edit self, job: Size, visit: fn(Passage) fails E) {
  job_start =
    Position.of(i128(job) * pieces_per_job * @piece_bytes) else panic("there's no such job")
  job_end = min(job_start + pieces_per_job * @piece_bytes, @layout.documents_end)
  var piece_start = 0, piece_end = 0, number = @first_document_after(job_start)
  var previous_end = 0
  while number < @layout.document_count {
    invariant piece_end == 0 or 0 <= piece_start < previous_end
    invariant piece_end <= piece_start + 1 + @piece_bytes

    for row in 0..@load_rows(number, rows_at_once) {
      invariant piece_end == 0 or 0 <= piece_start < previous_end
      invariant piece_end <= piece_start + 1 + @piece_bytes

      (document_start, document_end) = @row(row)
      if document_start < previous_end or document_end <= job_start { panic(bad_table) }
      previous_end = document_end
      if document_start >= job_end { return }
      var start = max(document_start, job_start)
      while start < min(document_end, job_end) {
        invariant piece_end == 0 or (0 <= piece_start < start and piece_start < document_end)
        invariant piece_end <= piece_start + 1 + @piece_bytes

        if start >= piece_end {
          (piece_start, piece_end) = (start - 1, min(start + @piece_bytes, job_end))
          size = min(piece_end + lookahead, @layout.documents_end) - piece_start
          @index.read(piece_start, edit @piece[..size])
        }

        end = min(document_end, piece_end)
        padding = min(document_end, end + lookahead) - piece_start
        var covered = [u8(0); lookahead]
        covered.copy_from(@piece[padding..padding + lookahead])
        @piece[padding..padding + lookahead].fill(0)
        visit(Passage {
          text: @piece[start - 1 - piece_start..],
          start,
          end,
          document_start,
          document_end,
        })

        @piece[padding..padding + lookahead].copy_from(covered)
        start = end
      }
    }

    number += rows_at_once
  }
}

// Returns the number of the first document that ends after `position`.
fn PassageReader.first_document_after(edit self, position: Size) -> Size {
  var low = 0, high = @layout.document_count
  while low < high {
    middle = (low + high) / 2
    @load_rows(middle, 1)
    if @row(0).1 > position { high = middle } else { low = middle + 1 }
  }

  low
}

// Reads up to `most` rows of the table, and returns how many.
fn PassageReader.load_rows(edit self, first: Size, most: Size) -> ignorable Size {
  require first <= @layout.document_count, most <= rows_at_once
  claim if succeeds { result <= most }

  count = min(most, @layout.document_count - first)
  @index.read(@layout.row_start(first), edit @rows[..count * table_row_bytes])
  count
}

// Returns where the text of one of those documents starts and ends.
fn PassageReader.row(self, row: Size) -> (Position, Position) {
  require row < rows_at_once
  claim 1 <= result.0 <= result.1 <= @layout.documents_end

  if read_row(@rows.chunk(row, table_row_bytes)) is some((start, end))
      and 1 <= start <= end <= @layout.documents_end {
    return (start, end)
  }

  panic(bad_table)
}
