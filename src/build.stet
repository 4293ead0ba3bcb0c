// Builds an index: first the documents and their table, and then the suffix array of those.
import file_changes
import ./blocks { block_bytes }
import ./documents { Documents }
import ./draft { Draft }
import ./dump { Source }
import ./fields { Fields }
import ./index_saving
import ./layout { Layout, trailer_bytes }
import ./pages { Scratch }
import ./plan { Plan }
import ./rounds { Round }
import ./source_checks
import ./suffix_array

// The suffix array came out with the wrong positions, from a bug or a fault that no checksum
// showed.
pub type Garbled {}

// Makes or replaces the index in `folder`, and returns its layout.
pub fn build(
  take sources: List<Source>,
  folder: Path,
  scratch_folder: Path,
  plan: Plan,
  on_round: fn(Round),
) -> Layout {
  source_checks.check_and_make_folder(sources, folder)
  index_saving.save(folder, u16(plan.piece_bytes.ceil_div(block_bytes)), blank => {
    var (index, layout, position_sum) = write_documents(sources, blank, scratch_folder, plan)
    sources = []  // There may be thousands, and the sort can use their memory.
    total = layout.total_bytes()
    index.write(total - trailer_bytes, layout.trailer())

    // The text goes to the disk while it's sorted, and the array while the scratch files are freed.
    var scratch = Scratch.new(scratch_folder, plan.for_positions(layout.documents_end))
    fields = Fields.up_to(layout.documents_end)
    blank.sync_during(() => {
      sum = suffix_array.write(scratch, index, layout, fields, on_round)
      if sum != position_sum { fail Garbled {} }
    })

    index.finish(total)
    blank.sync_during(() => scratch.close())
    layout
  })
}

// Writes all that comes before the suffix array. Also returns what its positions should add up to.
fn write_documents(
  sources: [Source],
  blank: Draft,
  scratch_folder: Path,
  plan: Plan,
) -> (Draft, Layout, u64) {
  unfinished = blank.stat()
  var piece = List.filled(plan.piece_bytes, u8(0))
  file_changes.spool_with(scratch_folder, plan.piece_bytes, (edit table) => {
    var documents = Documents.new(blank, edit table)
    dump.each_document(sources, (name, file) => {
      source_checks.check_document(name, file, unfinished)
      documents.add(name, file, edit piece, edit table)
    })

    (layout, position_sum) = (documents.layout, documents.position_sum)
    (documents.finish(edit table, scratch_folder), layout, position_sum)
  })
}
