// Positions take 5 bytes past 4 GB, and 6 past 1 TB. These tests get there by starting the dump
// with an empty document whose name is that long, and that's never read.
import io
import system { FakeDisk, OpenFile }
import ./blocks { Misread, block_bytes, content_bytes }
import ./draft { Draft }
import ./fields { Fields, max_position }
import ./build_helpers { document_name, plain_suffixes, tiny }
import ./index { Index }
import ./index_saving
import ./layout { Layout, magic, trailer_bytes }
import ./loose
import ./ordering { Room }
import ./pages { Scratch }
import ./pattern { Pattern }
import ./plan { Plan }
import ./search
import ./suffix_array

with Fs, Disk, FileInfo, FileControl = FakeDisk.new()

const hole_start = 1 << 20

// Leaves `size` bytes out of each file, from `hole_start` on.
type Hole { size: Size }

fn Hole.before(position: Size) -> Hole {
  Hole { size: position / content_bytes * block_bytes - 2 * hole_start }
}

fn Hole.place(self, at: Int) -> Int {
  if at < hole_start + @size { at } else { at - @size }
}

Hole is Disk {
  forward open, open_like, open_to_change, open_above, save_target, draft, draft_in_turn, draft_like
  forward create_to_replace, publish, copy_range, sync, sync_yielding, resize
  forward reserve, truncate_and_reopen, stat_file, lock, is_locked, sync_parent, unlink, keep_open
  forward free_space, close, real_path

  fn read_at(self, f: OpenFile, at: Int, edit into: [u8]) -> Disk.read_at {
    Disk.read_at(f, @place(at), edit into)
  }

  fn read_at_yielding(self, f: OpenFile, at: Int, edit into: [u8]) -> Disk.read_at_yielding {
    Disk.read_at_yielding(f, @place(at), edit into)
  }

  fn write_at(self, f: OpenFile, at: Int, data: [u8]) -> Disk.write_at {
    Disk.write_at(f, @place(at), data)
  }

  fn size(self, f: OpenFile) -> Disk.size {
    match Disk.size(f) {
      :ok(size) if size > hole_start => :ok(size + @size)
      other => other
    }
  }
}

const texts: List<List<u8>> = [
  copy "the minister denied it, and then resigned".bytes,
  "ab".repeat(30).into_bytes(),
  copy "so the minister denied it, and then resigned".bytes,
]

// Saves an index of `texts` that starts them at about `start`. `fill` writes the suffix array.
fn save_index<E>(start: Size, fill: fn(edit Draft, Layout) fails E | io.Error | Misread) {
  var content = List<u8>(), table = List<u8>()
  for position in [magic.size, start, start] { table.put_le64(u64(position)) }
  for text in texts {
    content.extend(document_name)
    table.put_le64(u64(start + content.size))
    content.extend(text)
    table.put_le64(u64(start + content.size))
  }

  layout = Layout {
    documents_end: start + content.size,
    document_count: 1 + texts.size,
    suffix_count: texts.sum(text => text.size),
  }

  index_saving.save(".", 1, blank => {
    var index = copy blank, total = layout.total_bytes()
    index.write(0, magic.bytes + List.filled(content_bytes - magic.size, u8(0)))
    index.write(start - start % content_bytes, List.filled(start % content_bytes, u8(0)))
    index.write(start, content + table)
    index.write(total - trailer_bytes, layout.trailer())
    fill(edit index, layout)
    index.finish(total)
  })
}

fn plain_array(start: Size) -> List<Int> {
  plain_suffixes(texts).map(suffix => start + suffix.position)
}

fn expect_plain_searches(start: Size) {
  var index = Index.open(".")
  for rank, position in plain_array(start) { expect index.position_at(rank) == position }
  for (fragment, offsets) in [("the m", [0, 3]), ("ned", [38, 41]), ("ba".repeat(28), [1, 3])] {
    for memory in [0, 1000] {
      var found = List<Int>()
      (ranks, room) = (search.find(edit index, fragment), Room { memory, plan: tiny, folder: "." })
      search.each_stretch(edit index, room, fragment, ranks, 0, (take stretch) => {
        found.extend(stretch.starts.map(at => stretch.offset + at))
      })

      expect found == offsets

      found.clear()
      pattern = Pattern.of(fragment.upper_ascii()) else panic("it has letters")
      loose.each_match(edit index, room, loose.find(edit index, pattern), 0, (take stretch) => {
        found.push(stretch.offset)
      })

      expect found == offsets
    }
  }
}

test "a build and a search on both sides of 2 GB and of 4 GB" {
  start = each(1 << 31, 1 << 32) - each(50, 400)
  with Disk = Hole.before(start) {
    save_index(start, (edit index, layout) => {
      scratch = Scratch.new(".", Plan.of(16 << 20, 2))
      fields = Fields.up_to(layout.documents_end)
      sum = suffix_array.write(scratch, index, layout, fields, _ => {})
      expect sum == plain_array(start).sum()
    })

    expect_plain_searches(start)
  }
}

// A build would go through too many empty windows, so this writes the plain version's array.
test "a search on both sides of 1 TB, and of the highest positions" {
  start = each((1 << 40) - 50, max_position - 200)
  with Disk = Hole.before(start) {
    save_index(start, (edit index, layout) => {
      array = plain_array(start).flat_map(position => copy u64(position).le_bytes()[..6])
      index.write(layout.array_start(), array)
    })

    expect_plain_searches(start)
  }
}
