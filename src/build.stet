// Builds an index, which is written once from start to end.
import io
import ./draft
import ./doubling { Round, Suffixes }
import ./dump { Source }
import ./layout { Layout, index_name, magic }
import ./packing { Packing, Position, max_field_bits }
import ./queue { Queue }
import ./scratch { Scratch }

// The names and the text come to more than positions can reach, which is 4 TiB.
pub type TooMuchText {}

const row_packing = Packing { bits: max_field_bits }

// Makes or replaces the index in `folder`, and returns its layout.
pub fn build(
  sources: [Source],
  folder: Path,
  edit scratch: Scratch,
  on_round: fn(Round),
) -> Layout {
  var layout = Layout { documents_end: magic.size, document_count: 0, suffix_count: 0 }
  io.make_folders(folder)
  draft.save(folder, index_name, 1, blank => {
    var index = copy blank
    index.write_start(write => {
      var suffixes = Suffixes.new(scratch.budget)
      var rows = Queue.new(2 * row_packing.bits, scratch.budget)
      write(magic)
      for source in sources {
        dump.each_document(source, (name, file) => {
          write(name)
          start = position_after(layout.documents_end, name)
          end = copy_text(file, start, edit suffixes, edit scratch, write)
          rows.push(edit scratch, row_packing.append(start, end))
          layout.documents_end = end
          layout.document_count += 1
          layout.suffix_count += end - start
        })
      }

      write_table(rows, edit scratch, write)
      position_bytes = layout.position_bytes()
      suffixes.sort(edit scratch, on_round, position => {
        write(u64(position).le_bytes()[..position_bytes])
      })

      write(layout.trailer())
    })

    index.seal(layout.total_bytes() - 1, layout.total_bytes())
  })

  layout
}

fn position_after(start: Position, bytes: [u8]) -> Position {
  Position.of(start + bytes.size) else fail TooMuchText {}
}

// Gives a document's text to both the index and the sort, and returns the position of its end.
fn copy_text(
  file: io.File,
  start: Position,
  edit suffixes: Suffixes,
  edit scratch: Scratch,
  write: fn([u8]) fails io.Error,
) -> Position {
  var end = start
  file.fail_if_changed(() => file.read_with(text => {
    text_start = replace(edit end, position_after(end, text))
    write(text)
    suffixes.add_text(edit scratch, text_start, text)
  }))

  suffixes.end_document(edit scratch)
  end
}

fn write_table(take rows: Queue, edit scratch: Scratch, write: fn([u8]) fails io.Error) {
  write(u64(magic.size).le_bytes())
  while rows.pop_below(edit scratch, i128.max_value()) is some(row) {
    write(u64(row_packing.without_last(row)).le_bytes())
    write(u64(row_packing.last(row)).le_bytes())
  }
}
