// A file that's written once and then read anywhere, with a checksum on every 4 KB. A reader checks
// only the blocks that it reads, so it needn't go through a huge file to trust its answer.
//
// Each block is its content and then a CRC-32C, little-endian. The CRC starts from the block's
// number, so a block that's in the wrong place is damaged too. Only the last block may be short.
//
// Each CRC is also XORed with the file's *stamp*, so that a block from another file is noticed. A
// stamp is any number that tells files apart, and a reader works it out from the first block. A
// file of just one block has the stamp 0, or nothing would check that block.
must only panic explicitly

import crc
import io

pub const block_bytes = 4096
pub const checksum_bytes = 4
pub const content_bytes = block_bytes - checksum_bytes
const cache_slots = 8  // Fresh memory for a block costs more than reading it again.

// The file isn't as it was written.
pub data Damaged {}

// Something that this run wrote to `path`, or to a temporary file there, didn't read back.
pub data Misread { path: Text }

pub fn checksum(stamp: u32, number: Int, content: [u8]) -> u32 {
  crc.crc32c(u32.wrap(number), content) ^ stamp
}

// The bytes of a file without their checksums.
pub spec fn content_of(stored: [u8]) -> [u8] {
  opaque

  claim result.size == max(stored.size - stored.size.ceil_div(block_bytes) * checksum_bytes, 0)

  size = max(stored.size - stored.size.ceil_div(block_bytes) * checksum_bytes, 0)
  range_list(0, size)
    .map(at => stored.get(at / content_bytes * block_bytes + at % content_bytes) else 0)
}

data CachedBlock { number: Int, content: List<u8> }

// `size` doesn't count the checksums. A block can be cached only in the slot that its number picks.
pub type Reader { pub readonly size: Size, file: io.File, stamp: u32, cache: List<CachedBlock> }
  where cache.size == cache_slots

pub spec fn Reader.name(self) -> Str { @file.name }

// Its size and its cache are right for a file that has these bytes.
pub spec fn Reader.agrees_with(self, stored: [u8]) -> Bool {
  @size == content_of(stored).size and every block in @cache {
    block.number < 0 or appears_at(content_of(stored), block.content, block.number * content_bytes)
  }
}

pub fn Reader.open(path: Path) -> Reader {
  claim if succeeds { result.name() == path.display() }
  claim every stored: List<u8> {
    if succeeds and io.holds(path.display(), stored) { result.agrees_with(stored) }
  }

  file = io.open(path)
  stored = file.size()
  size = Size.of(stored - stored.ceil_div(block_bytes) * checksum_bytes) else fail Damaged {}
  stamp = read_stamp(file, size)
  Reader {
    size,
    file,
    stamp,
    cache: List.filled(cache_slots, CachedBlock { number: -1, content: [] }),
  }
}

// Damage to the first block would give another stamp, so the last block has to agree.
fn read_stamp(file: io.File, file_content_bytes: Size) -> u32 {
  if file_content_bytes <= content_bytes { return 0 }
  first = file.read_exact(0, block_bytes) else fail Damaged {}
  stamp = first.load_le32(content_bytes) ^ checksum(0, 0, first[..content_bytes])
  _ = read_block(file, stamp, (file_content_bytes - 1) / content_bytes, file_content_bytes)
  stamp
}

// Fails with `Damaged` if the bytes aren't all there, or any of their blocks has the wrong
// checksum.
pub fn Reader.read(edit self, start: Size, size: Size) -> List<u8> {
  claim if succeeds { result.size == size }
  claim @name() == (old self).name()
  claim every stored: List<u8> {
    if succeeds and io.holds(@name(), stored) and (old self).agrees_with(stored) {
      @agrees_with(stored) and appears_at(content_of(stored), result, start)
    }
  }

  if start + size > @size { fail Damaged {} }
  var bytes = List<u8>()
  while bytes.size < size {
    at = start + bytes.size
    number = at / content_bytes
    edit block = @cache[number % cache_slots]
    if block.number != number { block = read_block(@file, @stamp, number, @size) }
    rest = block.content.slice(at % content_bytes, block.content.size) else fail Damaged {}
    bytes.extend(rest.first_items(size - bytes.size))
  }

  bytes
}

fn read_block(file: io.File, stamp: u32, number: Size, file_content_bytes: Size) -> CachedBlock {
  require number * content_bytes < file_content_bytes
  claim if succeeds { result.number == number }
  claim every stored: List<u8> {
    if succeeds and io.holds(file.name, stored) and file_content_bytes == content_of(stored).size {
      appears_at(content_of(stored), result.content, number * content_bytes)
    }
  }

  size = min(file_content_bytes - number * content_bytes, content_bytes)
  var content = file.read_exact(number * block_bytes, size + checksum_bytes) else fail Damaged {}
  if content.load_le32(size) != checksum(stamp, number, content[..size]) { fail Damaged {} }
  content.truncate(size)
  CachedBlock { number, content }
}
