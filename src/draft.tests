import cores
import random
import system { FakeDisk }
import ./index_saving { save }

with Fs, Disk, FileInfo, FileControl = FakeDisk.new()

test "pieces can be written in any order, and read back before the file is finished" {
  var rng = random.new(1)
  content = List.filled_by(each(12_276, 20_000), _ => u8(rng.below(256)))
  piece_size = each(1000, 4092, 9000)
  var starts = List.filled_by(content.size.ceil_div(piece_size), i => i * piece_size)
  rng.shuffle(edit starts)
  save(".", each(1, 3), blank => {
    var file = copy blank, read_back = List.filled(content.size - 7, u8(0))
    for start in starts { file.write(start, content[start..].first_items(piece_size)) }
    file.read(7, edit read_back)
    expect read_back == content[7..]
    file.finish(content.size)
  })

  var reader = blocks.Reader.open("suffixes.idx")
  expect reader.read(0, reader.size) == content
}

test "cores that share blocks can each read a rough part and replace it, in any order" {
  var rng = random.new(1)
  content = List.filled_by(14_000, _ => u8(rng.below(256)))
  parts = [(0, 1000), (1000, 3000), (3000, 9000), (9000, 12_276), (12_276, 14_000)]
  simulate(only: [], () => {
    save(".", 2, blank => {
      _ = cores.map(parts, ((start, end)) => {
        var rough = blank.rough()
        rough.write(start, content[start..end].reversed())
      })

      _ = cores.map(parts, ((start, end)) => {
        var rough = blank.rough(), file = copy blank, part = List.filled(end - start, u8(0))
        rough.read(start, edit part)
        file.write(start, part.reversed())
      })

      blank.finish(content.size)
    })

    var reader = blocks.Reader.open("suffixes.idx")
    expect reader.read(0, reader.size) == content
  })
}

test "an early sync that fails stops the save" {
  io.save("suffixes.idx", "old")
  expect save(".", 16, blank => {
    var file = copy blank
    file.write(min_early_sync_bytes, List.filled(2 * content_bytes, u8(1)))
    Disk.sync_yielding.answer_next(:failed(:full))
    blank.sync_during(() => file.write(0, "new"))
    panic("the failure was ignored")
  }) fails io.Error { reason: :full, .. }

  expect io.read_text("suffixes.idx") == "old"
}
