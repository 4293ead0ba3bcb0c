// Builds an index: first the documents and their table, and then the suffix array of those.
import file_changes
import io
import ./blocks { block_bytes }
import ./draft { Appender }
import ./dump { Source }
import ./fields { Fields, Position }
import ./layout { Layout, index_name, magic, trailer_bytes }
import ./pages { Scratch }
import ./plan { Plan }
import ./rounds { Round }
import ./suffix_array

// The names and the text come to more than positions can reach, which is 4 TiB.
pub type TooMuchText {}

// Makes or replaces the index in `folder`, and returns its layout.
pub fn build(
  sources: [Source],
  folder: Path,
  scratch_folder: Path,
  plan: Plan,
  on_round: fn(Round),
) -> Layout {
  var layout = Layout { documents_end: magic.size, document_count: 0, suffix_count: 0 }
  io.make_folders(folder)
  draft.save(folder, index_name, u16(plan.piece_bytes.ceil_div(block_bytes)), blank => {
    var head = Appender.new(blank)
    write_documents(sources, edit head, edit layout, scratch_folder, plan)
    var index = head.finish()
    total = layout.total_bytes()
    index.write(total - trailer_bytes, layout.trailer())

    // The text goes to the disk while it's sorted, and the array while the scratch files are freed.
    var scratch = Scratch.new(scratch_folder, plan.for_positions(layout.documents_end))
    fields = Fields.up_to(layout.documents_end)
    blank.sync_during(() => suffix_array.write(scratch, edit index, layout, fields, on_round))
    index.seal(total - 1, total)
    blank.sync_during(() => scratch.close())
  })

  layout
}

// Writes all that comes before the suffix array, and counts it in `layout`.
fn write_documents(
  sources: [Source],
  edit head: Appender,
  edit layout: Layout,
  scratch_folder: Path,
  plan: Plan,
) {
  var piece = List.filled(plan.piece_bytes, u8(0))
  file_changes.spool_with(scratch_folder, plan.piece_bytes, (edit table) => {
    head.add(magic)
    table.add(u64(magic.size).le_bytes())
    for source in sources {
      dump.each_document(source, (name, file) => {
        head.add(name)
        start = position_after(layout.documents_end, name)
        end = copy_text(file, start, edit piece, edit head)
        for position in [start, end] { table.add(u64(position).le_bytes()) }
        layout.documents_end = end
        layout.document_count += 1
        layout.suffix_count += end - start
      })
    }

    var at: Size = 0
    while table.next(edit at) is some(rows) { head.add(rows) }
  })
}

fn position_after(start: Position, bytes: [u8]) -> Position {
  Position.of(start + bytes.size) else fail TooMuchText {}
}

// Copies a document's text into the index, and returns the position of its end.
fn copy_text(file: io.File, start: Position, edit piece: [u8], edit head: Appender) -> Position {
  var end = start
  file.fail_if_changed(
    () => loop {
      size = file.read_at(end - start, edit piece)
      end = position_after(end, piece[..size])
      head.add(piece[..size])
      if size < piece.size { break }
    }
  )

  end
}
