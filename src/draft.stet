// Writes a file of checksummed blocks (blocks.stet) in any order, and from several cores. Offsets
// count only the content.
//
// A block goes to the disk only once it's whole, with a checksum of the bytes in memory, and it's
// checked whenever it's read back. Until then it waits in seams.stet. So no checksum is ever made
// from what the disk gave back.
must only panic explicitly

import crc
import io
import system { FileId }
import tasks
import ./blocks { Misread, block_bytes, checksum, checksum_bytes, content_bytes }
import ./seams { Seams }

const max_content_bytes = content_bytes << 43  // No index is as large, and offsets fit a Size.
const min_early_sync_bytes = 1 << 20  // For less, one more sync would cost more than it saves.

// A file that's being written. Each core uses a copy of its own, for the sake of the buffer.
pub type Draft { file: FileId, path: Path, stamp: u32 = 0, stored: List<u8> }
  where stored.size >= block_bytes

// Starts on an empty file, to write up to `blocks_at_once` in a call. `path` is for its failures.
pub fn Draft.new(file: FileId, path: Path, blocks_at_once: u16) -> Draft {
  require blocks_at_once >= 1

  Seams.restart()
  Draft { file, path, stored: List.filled(Int(blocks_at_once) * block_bytes, u8(0)) }
}

fn stored_offset(offset: Size) -> Int {
  // It's as far into its block as a reader expects.
  claim result == offset / content_bytes * block_bytes + offset % content_bytes

  offset + offset / content_bytes * checksum_bytes
}

// Whether writing `bytes` at `at` puts one block in its own place: this content, and its checksum.
spec fn stores_block(at: Int, bytes: [u8], stamp: u32, number: Int, content: [u8]) -> Bool {
  at == number * block_bytes
    and bytes.size == content.size + checksum_bytes
    and bytes[..content.size] == content
    and bytes.load_le32(content.size) == checksum(stamp, number, content)
}

// The size of a file that has this much content.
fn stored_size(size: Size) -> Int { size + size.ceil_div(content_bytes) * checksum_bytes }

// Returns where the whole blocks in a range start and end. What's left on each side is in one
// block.
fn whole_blocks(start: Size, end: Size) -> (Size, Size) {
  require start <= end <= max_content_bytes

  whole_start = min(start.round_up(content_bytes), end)
  (whole_start, max(end - end % content_bytes, whole_start))
}

// Cuts a range at each multiple of `step`.
inline fn each_part<E>(start: Size, end: Size, step: Size, visit: fn(Int, Int) fails E) {
  require step >= 1

  var at = start
  while at < end {
    part_end = min(at - at % step + step, end)
    visit(at, part_end)
    at = part_end
  }
}

fn Draft.bytes_at_once(self) -> Size { @stored.size / block_bytes * content_bytes }

// The same file, for content that will be written again. It has another stamp, so if the second
// write is lost, a search finds damage, and doesn't take the first for the real thing.
pub fn Draft.rough(self) -> Draft { Draft { ..self, stamp: ~@stamp } }

// Each byte may be written once with each stamp.
pub fn Draft.write(edit self, start: Size, content: [u8]) {
  require start + content.size <= max_content_bytes

  // It keeps to the blocks of its own part of the file, so other cores' blocks can't be disturbed.
  claim before Draft.store(_, at, bytes) {
    start / content_bytes * block_bytes <= at
      and at + bytes.size <= (start + content.size).ceil_div(content_bytes) * block_bytes
  }

  claim never uses files except [Draft.store]

  // What it adds to a shared block is its own bytes, at their own offset.
  claim before Seams.add(stamp, offset, part) {
    stamp == old @stamp and appears_at(content, part, offset - start)
  }

  // A write stays within its own bytes, or is a shared block that has just been handed over, in
  // that block's place. So other cores' bytes are only ever written as they gave them.
  claim before Draft.store(_, at, bytes) {
    (stored_offset(start) <= at and at + bytes.size <= stored_offset(start + content.size))
      or (last Seams.add(stamp, offset, _) returned some(block)
        and stores_block(at, bytes, stamp, offset / content_bytes, block))
  }

  (whole_start, whole_end) = whole_blocks(start, start + content.size)
  @write_seam(start, content[..whole_start - start])
  @write_blocks(whole_start, content[whole_start - start..whole_end - start])
  @write_seam(whole_end, content[whole_end - start..])
}

fn Draft.write_seam(edit self, start: Size, part: [u8]) {
  require start + part.size <= max_content_bytes

  // A block that's handed over is held no longer, so it has to be written.
  claim if succeeds {
    after Seams.add(_, _, _) returned some(_) { Draft.store returned _ }
  }

  if not part.is_empty() and Seams.add(@stamp, start, part) is some(block) {
    @write_blocks(start - start % content_bytes, block)
  }
}

// Only the file's last block may be short.
fn Draft.write_blocks(edit self, start: Size, content: [u8]) {
  require start + content.size <= max_content_bytes
  require content.is_empty() or start % content_bytes == 0
  claim before Draft.store(_, at, bytes) {
    not content.is_empty()
      and stored_offset(start) <= at
      and at + bytes.size <= stored_size(start + content.size)
  }

  claim before Draft.store(_, at, bytes) {
    content.size > content_bytes
      or stores_block(at, bytes, old @stamp, start / content_bytes, content)
  }

  each_part(start, start + content.size, @bytes_at_once(), (from, to) => {
    each_part(from, to, content_bytes, (block_from, block_to) => {
      invariant if content.size <= content_bytes and block_from > from {
        @stored[..content.size] == content
          and @stored.load_le32(content.size) == checksum(@stamp, start / content_bytes, content)
      }

      part = content[block_from - start..block_to - start]
      at = stored_offset(block_from) - stored_offset(from)
      @stored[at..at + part.size].copy_from(part)
      @stored.store_le32(at + part.size, checksum(@stamp, block_from / content_bytes, part))

      // With only one block, `part` is all of the content.
      prove if content.size <= content_bytes { block_from == start and at == 0 and part == content }

      // Its checksum has just been stored after it.
      prove @stored.load_le32(at + part.size) == checksum(@stamp, block_from / content_bytes, part)

      // So that's the checksum of the content.
      prove if content.size <= content_bytes {
        checksum(@stamp, block_from / content_bytes, part)
          == checksum(@stamp, start / content_bytes, content)
      }
    })

    @store(stored_offset(from), @stored[..stored_size(to) - stored_offset(from)])
  })
}

// Reads back what was written with this stamp, or fails with `Misread`.
pub fn Draft.read(edit self, start: Size, edit content: [u8]) {
  require start + content.size <= max_content_bytes

  (whole_start, whole_end) = whole_blocks(start, start + content.size)
  is_first_held = Seams.read(@stamp, start, edit content[..whole_start - start])
  is_last_held = Seams.read(@stamp, whole_end, edit content[whole_end - start..])
  disk_start = if is_first_held { whole_start } else { start }
  disk_end = if is_last_held { whole_end } else { start + content.size }
  each_part(disk_start, disk_end, @bytes_at_once(), (from, to) => {
    first = from / content_bytes
    @load_blocks(first, to.ceil_div(content_bytes) - first)
    each_part(from, to, content_bytes, (block_from, block_to) => {
      part = @stored[stored_offset(block_from) - first * block_bytes..][..block_to - block_from]
      content[block_from - start..block_to - start].copy_from(part)
    })
  })
}

// Writes the last block if it's short, once all `total` bytes of the content have been written.
pub fn Draft.finish(take self, total: Size) {
  require total <= max_content_bytes

  // It's written in its own place, with the bytes that were gathered for it.
  claim before Draft.store(_, at, bytes) {
    last Seams.read(stamp, offset, part) returned true
      and stamp == old @stamp
      and offset == total - total % content_bytes
      and part.size == total % content_bytes
      and stores_block(at, bytes, stamp, total / content_bytes, part)
  }

  var last = List.filled(total % content_bytes, u8(0))
  if last.is_empty() { return }
  if not Seams.read(@stamp, total - last.size, edit last) { panic("the last block wasn't written") }
  @write_blocks(total - last.size, last)
}

// Gives the file a stamp. The first `block_count` blocks have to be all that's written.
fn Draft.set_stamp(edit self, stamp: u32, block_count: Size) {
  require block_count * content_bytes <= max_content_bytes

  each_part(0, block_count, @stored.size / block_bytes, (from, to) => {
    @load_blocks(from, to - from)
    for block in 0..to - from {
      at = block * block_bytes + content_bytes
      @stored.store_le32(at, @stored.load_le32(at) ^ @stamp ^ stamp)
    }

    @store(from * block_bytes, @stored[..(to - from) * block_bytes])
  })

  @stamp = stamp
}

pub fn Draft.stat(self) -> io.Stat {
  match Disk.stat_file(@file) {
    :ok(stat) => stat
    :failed(reason) => fail io.error(@path, reason)
  }
}

// Runs `work` while what's written so far goes to the disk, which leaves less for the save's own
// sync.
pub fn Draft.sync_during<E>(self, work: fn() fails E | io.Error) {
  if (@file.size() catch reason { fail io.error(@path, reason) }) < min_early_sync_bytes {
    return work()
  }

  _ = tasks.all(work, () => @sync())
}

pub fn Draft.sync(self) {
  match Disk.sync_yielding(@file, false) {
    :done => {}
    :failed(reason) => fail io.error(@path, reason)
    else => fail io.error(@path, :canceled)
  }
}

fn Draft.store(self, at: Int, bytes: [u8]) {
  require 0 <= at <= 1 << 62
  claim before system.OpenFile.write_at(file, offset, written) {
    file == @file and offset == at and written == bytes
  }

  @file.write_at(at, bytes) catch reason { fail io.error(@path, reason) }
}

// Reads whole blocks into the buffer, and checks them. Nothing else reads the file.
fn Draft.load_blocks(edit self, first: Size, count: Size) {
  require first * content_bytes <= max_content_bytes, count * block_bytes <= @stored.size

  size = @file.read(first * block_bytes, edit @stored[..count * block_bytes]) catch reason {
    fail io.error(@path, reason)
  }

  if size < count * block_bytes { fail Misread { path: @path.display() } }
  for number in 0..count {
    block = @stored.chunk(number, block_bytes)
    if block.load_le32(content_bytes) != checksum(@stamp, first + number, block[..content_bytes]) {
      fail Misread { path: @path.display() }
    }
  }
}

// Writes the start of a file from pieces of any size.
pub type Appender {
  draft: Draft,
  written: Size = 0,
  digest: u32 = 0,  // of what's written
  held: List<u8>,
  pub readonly content: ProofOnly<List<u8>> = proof_only([]),  // all that has been added
} where written + held.size <= max_content_bytes and held.size <= draft.bytes_at_once()
  claim @content.size == @written + @held.size and @content[@written..] == @held

pub fn Appender.new(take draft: Draft) -> Appender {
  claim result.content.is_empty()

  var held = List<u8>()
  held.reserve_exact(draft.stored.size)
  Appender { draft, held }
}

pub fn Appender.size(self) -> Size {
  claim result == @content.size

  @written + @held.size
}

pub fn Appender.add(edit self, bytes: [u8]) {
  claim (old @content).is_prefix_of(@content)
  claim if succeeds { @content == old @content + bytes }
  claim before Draft.write(_, at, part) { appears_at(old @content + bytes, part, at) }

  if @size() + bytes.size > max_content_bytes { fail io.error(@draft.path, :too_large) }

  var at: Size = 0
  while at < bytes.size {
    invariant at <= bytes.size and @content == old @content + bytes[..at]

    part = bytes[at..].first_items(@draft.bytes_at_once() - @held.size)
    @held.extend(part)
    @content = proof_only(@content + part)
    at += part.size
    if @held.size == @draft.bytes_at_once() {
      @draft.write(@written, @held)
      @digest = crc.crc32c(@digest, @held)
      @written += @held.size
      @held.clear()
    }
  }
}

// Writes what's left, and gives the draft back, with the CRC of all that was added as its stamp.
// `total` is the size that the content will have, and the file gets its full size now.
pub fn Appender.finish(take self, total: Size) -> Draft {
  require total <= max_content_bytes

  if total > content_bytes {
    @draft.set_stamp(crc.crc32c(@digest, @held), @written / content_bytes)
  }

  @draft.write(@written, @held)
  @draft.file.resize(stored_size(total)) catch reason { fail io.error(@draft.path, reason) }
  @draft
}
