import random
import system { FakeDisk }
import ./helpers { save_blocks }

with Fs, Disk, FileInfo, FileControl = FakeDisk.new()

fn save_random(size: Size, piece_size: Int) -> List<u8> {
  var rng = random.new(1)
  bytes = List.filled_by(size, _ => u8(rng.below(256)))
  save_blocks(".", "file", bytes, piece_size)
  bytes
}

test "a file reads back as it was written, and no further" {
  bytes = save_random(each(0, 1, 4091, 4092, 4093, 8184, 9000), each(5, 4092, 10_000))
  var reader = Reader.open("file")
  expect reader.size == bytes.size
  expect reader.read(0, bytes.size) == bytes
  expect reader.read(bytes.size, 1) fails Damaged {}
}

test "reads that compete for the cache get the right bytes" {
  bytes = save_random(300_000, 10_000)
  var reader = Reader.open("file"), rng = random.new(2)
  for _ in 0..300 {
    (start, size) = (rng.below(290_000), rng.below(10_000))
    expect reader.read(start, size) == bytes[start..start + size]
  }
}

test "a changed byte is noticed" (at: u16, flipped: u8) {
  _ = save_random(5000, 5000)
  Fs.files["file"][Int(at) % 5008] ^= max(flipped, 1)
  var reader = Reader.open("file")
  expect reader.read(0, 5000) fails Damaged {}
}

test "a block in the wrong place is noticed, and the others can still be read" {
  bytes = save_random(9000, 9000)
  Fs.files["file"].copy_items(0, 4096, 4096)
  var reader = Reader.open("file")
  expect reader.read(4092, 1) fails Damaged {}
  expect reader.read(0, 4092) == bytes[..4092]
}
