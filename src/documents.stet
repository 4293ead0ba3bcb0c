// Writes the documents into an index, and makes their table.
must only panic explicitly

import crc
import file_changes { Spool }
import io
import ./blocks { Misread }
import ./draft { Appender, Draft }
import ./fields { Position }
import ./layout { Layout, first_mark, magic, table_row }

// The names and the text come to more than positions can reach, which is 4 TiB.
pub type TooMuchText {}

// Where a document's text is.
data Span { start: Position, end: Position }

// The documents so far. Their table has a row for each span, and waits in a spool until the end.
pub type Documents {
  head: Appender,
  pub readonly layout: Layout,
  pub readonly position_sum: u64 = 0,  // of all the positions of text, and it wraps
  table_checksum: u32,                 // of all that's in the spool
  spans: ProofOnly<List<Span>> = proof_only([]),
}
  // The texts follow one another without overlapping, and the layout counts them exactly.
  claim every later, span in @spans {
    span.start <= span.end <= @layout.documents_end
      and every earlier in 0..later { @spans[earlier].end <= span.start }
  }
  claim @layout.document_count == @spans.size
  claim @layout.suffix_count == @spans.sum(span => span.end - span.start)
  claim @layout.suffix_count <= @layout.documents_end <= @head.content.size

pub fn Documents.new(take blank: Draft, edit table: Spool) -> Documents {
  claim if succeeds {
    result.head.content == magic.bytes and result.spans.is_empty()
  }

  var head = Appender.new(blank)
  head.add(magic)
  table.add(first_mark())
  Documents {
    head,
    layout: Layout { documents_end: magic.size, document_count: 0, suffix_count: 0 },
    table_checksum: crc.crc32c(0, first_mark()),
  }
}

// `piece` is a buffer to read into.
pub fn Documents.add(edit self, name: [u8], file: io.File, edit piece: [u8], edit table: Spool) {
  require piece.size > 0

  // The index gains the name and the whole text, and the new span is just that text.
  claim every text: List<u8> {
    if succeeds and io.holds(file.name, text) { @head.content == old @head.content + name + text }
  }

  claim if succeeds {
    @spans.size == old @spans.size + 1
      and (old @spans).is_prefix_of(@spans)
      and @spans[old @spans.size].start == old @head.content.size + name.size
      and @spans[old @spans.size].end == @head.content.size
      and @layout.documents_end == @head.content.size
  }

  // The table gains one row, which is that span. The claim spells the format out for itself, so
  // that a slip in layout.stet can't change both.
  claim Spool.add.calls.size <= 1
  claim if succeeds {
    last Spool.add(_, row) returned _
      and row.size == 16
      and little_endian(row[..8]) == @spans[old @spans.size].start
      and little_endian(row[8..]) == @spans[old @spans.size].end
  }

  @head.add(name)
  start = next_position(@head)
  file.fail_if_changed(() => copy_text(file, edit piece, edit @head))
  end = next_position(@head)
  new_row = table_row(start, end)
  table.add(new_row)
  @table_checksum = crc.crc32c(@table_checksum, new_row)
  @layout = Layout {
    documents_end: end,
    document_count: Position.of(@layout.document_count + 1) else fail TooMuchText {},
    suffix_count: @layout.suffix_count + (end - start),
  }

  @position_sum +%= u64.wrap(i128(start + end - 1) * (end - start) / 2)
  @spans = proof_only(@spans + [Span { start, end }])
}

// Writes the table after the documents, and gives the draft back. `folder` is the spool's.
pub fn Documents.finish(take self, edit table: Spool, folder: Path) -> Draft {
  var head = take @head, at: Size = 0, checksum: u32 = 0
  while table.next(edit at) is some(rows) {
    head.add(rows)
    checksum = crc.crc32c(checksum, rows)
  }

  if at != table.size or checksum != @table_checksum { fail Misread { path: folder.display() } }
  head.finish(@layout.total_bytes())
}

fn next_position(head: Appender) -> Position { Position.of(head.size()) else fail TooMuchText {} }

fn copy_text(file: io.File, edit piece: [u8], edit head: Appender) {
  require piece.size > 0
  claim old head.content.size <= head.content.size
  claim every text: List<u8> {
    if succeeds and io.holds(file.name, text) { head.content == old head.content + text }
  }

  start = head.size()
  loop {
    invariant every text: List<u8> {
      copied = head.content.size - start
      if io.holds(file.name, text) {
        copied <= text.size and head.content == old head.content + text[..copied]
      }
    }

    size = file.read_at(next_position(head) - start, edit piece)
    head.add(piece[..size])
    if size < piece.size { return }
  }
}
