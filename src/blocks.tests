import random
import system { FakeDisk }
import ./build_helpers { save_blocks }

with Fs, Disk, FileInfo, FileControl = FakeDisk.new()

fn save_random(size: Size, piece_size: Int) -> List<u8> {
  var rng = random.new(1)
  bytes = List.filled_by(size, _ => u8(rng.below(256)))
  save_blocks(".", bytes, piece_size)
  bytes
}

fn read_start(size: Size) -> List<u8> {
  var reader = Reader.open("suffixes.idx")
  reader.read(0, size)
}

test "a file reads back as it was written, and no further" {
  bytes = save_random(each(0, 1, 4091, 4092, 4093, 8184, 9000), each(5, 4092, 10_000))
  var reader = Reader.open("suffixes.idx")
  expect reader.size == bytes.size
  expect reader.read(0, bytes.size) == bytes
  expect reader.read(bytes.size, 1) fails Damaged {}
}

test "reads that compete for the cache get the right bytes" {
  bytes = save_random(300_000, 10_000)
  var reader = Reader.open("suffixes.idx"), rng = random.new(2)
  for _ in 0..300 {
    (start, size) = (rng.below(290_000), rng.below(10_000))
    expect reader.read(start, size) == bytes[start..start + size]
  }
}

test "a changed byte is noticed" (at: u16, flipped: u8) {
  size = each(4092, 5000, 9000)
  _ = save_random(size, 5000)
  edit stored = Fs.files["suffixes.idx"]
  stored[Int(at) % stored.size] ^= max(flipped, 1)
  expect read_start(size) fails Damaged {}
}

test "a changed first block is noticed, though no other is asked for" {
  _ = save_random(9000, 9000)
  at = each(0, 4091, 4092)
  Fs.files["suffixes.idx"][at] ^= 1
  expect read_start(1) fails Damaged {}
}

test "a file with plain CRCs, as older indexes have, can be read" {
  var stored = List<u8>()
  for number, content in List.filled(9000, u8('a')).chunks(4092) {
    stored.extend(content)
    stored.put_le32(crc.crc32c(u32(number), content))
  }

  Fs.write_file("suffixes.idx", stored)
  expect read_start(9000) == List.filled(9000, u8('a'))
}

test "a block in the wrong place is noticed, and the others can still be read" {
  bytes = save_random(9000, 9000)
  Fs.files["suffixes.idx"].copy_items(0, 4096, 4096)
  var reader = Reader.open("suffixes.idx")
  expect reader.read(4092, 1) fails Damaged {}
  expect reader.read(0, 4092) == bytes[..4092]
}
