// A file that's written once and then read anywhere, with a checksum on every 4 KB. A reader checks
// only the blocks that it reads, so it needn't go through a huge file to trust its answer.
//
// Each block is its content and then a CRC-32C, little-endian. The CRC starts from the block's
// number, so a block that's in the wrong place is damaged too. Only the last block may be short.
must only panic explicitly

import crc
import io

pub const block_bytes = 4096
pub const checksum_bytes = 4
pub const content_bytes = block_bytes - checksum_bytes
const cache_slots = 8  // Fresh memory for a block costs more than reading it again.

// The file isn't as it was written.
pub data Damaged {}

pub fn checksum(number: Int, content: [u8]) -> u32 { crc.crc32c(u32.wrap(number), content) }

data Block { number: Int, content: List<u8> }

// `size` doesn't count the checksums. A block can be cached only in the slot that its number picks.
pub type Reader { pub readonly size: Size, file: io.File, cache: List<Block> }
  where cache.size == cache_slots

pub fn Reader.open(path: Path) -> Reader {
  file = io.open(path)
  stored = file.size()
  size = Size.of(stored - stored.ceil_div(block_bytes) * checksum_bytes) else fail Damaged {}
  Reader { size, file, cache: List.filled(cache_slots, Block { number: -1, content: [] }) }
}

// Fails with `Damaged` if the bytes aren't all there, or any of their blocks has the wrong
// checksum.
pub fn Reader.read(edit self, start: Size, size: Size) -> List<u8> {
  claim if succeeds { result.size == size }

  if start + size > @size { fail Damaged {} }
  var bytes = List<u8>()
  while bytes.size < size {
    at = start + bytes.size
    number = at / content_bytes
    edit block = @cache[number % cache_slots]
    if block.number != number { block = read_block(@file, number, @size) }
    rest = block.content.slice(at % content_bytes, block.content.size) else fail Damaged {}
    bytes.extend(rest.first_items(size - bytes.size))
  }

  bytes
}

fn read_block(file: io.File, number: Size, file_content_bytes: Size) -> Block {
  require number * content_bytes < file_content_bytes

  size = min(file_content_bytes - number * content_bytes, content_bytes)
  var content = file.read_exact(number * block_bytes, size + checksum_bytes) else fail Damaged {}
  if content.load_le32(size) != checksum(number, content[..size]) { fail Damaged {} }
  content.truncate(size)
  Block { number, content }
}
