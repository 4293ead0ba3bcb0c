// Writes a file of checksummed blocks (blocks.stet) in any order, and from several cores. Offsets
// count only the content.
must only panic explicitly

import crc
import file_changes { SaveOptions }
import file_details { resolve_inside_text }
import io
import system { FileId }
import tasks
import ./blocks { block_bytes, checksum, checksum_bytes, content_bytes }

const max_content_bytes = 1 << 55  // No index is as large, and its stored offsets still fit a Size.
const min_early_sync_bytes = 1 << 20  // For less, one more sync would cost more than it saves.

// A file that's being written. Each core uses a copy of its own, for the sake of the buffer.
pub type Draft { file: FileId, path: Path, stamp: u32 = 0, stored: List<u8> }
  where stored.size >= block_bytes

// Saves what `fill` writes, up to `blocks_at_once` in a call. Whatever fails, the file is the old
// one or the whole new one. From its first byte, it has the old one's permissions, or is private.
pub fn save<R: Owned, E>(
  folder: Path,
  name: Str,
  blocks_at_once: u16,
  fill: fn(Draft) -> R fails E | io.Error,
) -> R {
  require blocks_at_once >= 1

  target = follow_link(folder, name)
  remove_leftovers(folder, target)
  (opened, options) = (io.Folder.open_to_edit(folder), SaveOptions { mode: 0o600 })
  file_changes.with_uncommitted_file_in(opened, target, options, pending => {
    stored = List.filled(Int(blocks_at_once) * block_bytes, u8(0))
    filled = fill(Draft { file: pending.file, path: "{folder}/{name}", stored })
    pending.commit()
    filled
  })
}

// An open folder's calls follow no links. If this is denied too, the save will say why.
fn follow_link(folder: Path, name: Str) -> Text {
  resolve_inside_text(folder, name, :follow) catch io.Error { reason: :denied, .. } { name }
}

// Removes the unfinished files that killed saves left beside `target`. A save itself would remove
// only the first.
fn remove_leftovers(folder: Path, target: Str) {
  beside = match target.cut_last('/') {
    (below, some(_)) => folder.inside(below) else panic("a resolved path is plain")
    else => folder
  }

  _ = file_changes.remove_temps(beside)
}

fn stored_offset(offset: Size) -> Int {
  // It's as far into its block as a reader expects.
  claim result == offset / content_bytes * block_bytes + offset % content_bytes

  offset + offset / content_bytes * checksum_bytes
}

// Cuts a range at each multiple of `step`.
inline fn each_part<E>(start: Size, end: Size, step: Size, visit: fn(Int, Int) fails E) {
  require step >= 1

  var at = start
  while at < end {
    part_end = min(at - at % step + step, end)
    visit(at, part_end)
    at = part_end
  }
}

fn Draft.bytes_at_once(self) -> Size { @stored.size / block_bytes * content_bytes }

// Only the blocks that this covers whole get their checksums. Any other needs a `seal`.
pub fn Draft.write(edit self, start: Size, content: [u8]) {
  require start + content.size <= max_content_bytes

  // It keeps to its own part of the file, so cores that write other parts can't be disturbed.
  claim before Draft.store(_, at, bytes) {
    stored_offset(start) <= at and at + bytes.size <= stored_offset(start + content.size)
  }

  each_part(start, start + content.size, @bytes_at_once(), (from, to) => {
    var size = 0
    each_part(from, to, content_bytes, (block_from, block_to) => {
      invariant size == stored_offset(block_from) - stored_offset(from)

      part = content[block_from - start..block_to - start]
      @stored[size..size + part.size].copy_from(part)
      size += part.size
      if block_to % content_bytes == 0 {
        @stored.store_le32(size, checksum(@stamp, block_from / content_bytes, part))
        size += checksum_bytes
      }
    })

    @store(stored_offset(from), @stored[..size])
  })
}

// Reads back what was written, whether or not it's sealed.
pub fn Draft.read(edit self, start: Size, edit content: [u8]) {
  require start + content.size <= max_content_bytes

  each_part(start, start + content.size, @bytes_at_once(), (from, to) => {
    @load(stored_offset(from), stored_offset(to) - stored_offset(from))
    each_part(from, to, content_bytes, (block_from, block_to) => {
      part = @stored[stored_offset(block_from) - stored_offset(from)..][..block_to - block_from]
      content[block_from - start..block_to - start].copy_from(part)
    })
  })
}

// Sets the checksum of the block that has `offset`, once all of that block is written. `total` is
// the size that the file's content will have.
pub fn Draft.seal(edit self, offset: Size, total: Size) {
  require offset < total

  number = offset / content_bytes
  size = min(total - number * content_bytes, content_bytes)
  @load(number * block_bytes, size)
  @store(number * block_bytes + size, checksum(@stamp, number, @stored[..size]).le_bytes())
}

// Gives the file a stamp. The first `block_count` blocks have to be the only ones with checksums.
fn Draft.set_stamp(edit self, stamp: u32, block_count: Size) {
  require block_count * content_bytes <= max_content_bytes

  each_part(0, block_count, @stored.size / block_bytes, (from, to) => {
    @load(from * block_bytes, (to - from) * block_bytes)
    for block in 0..to - from {
      at = block * block_bytes + content_bytes
      @stored.store_le32(at, @stored.load_le32(at) ^ @stamp ^ stamp)
    }

    @store(from * block_bytes, @stored[..(to - from) * block_bytes])
  })

  @stamp = stamp
}

pub fn Draft.stat(self) -> io.Stat {
  match Disk.stat_file(@file) {
    :ok(stat) => stat
    :failed(reason) => fail io.error(@path, reason)
  }
}

// Runs `work` while what's written so far goes to the disk, which leaves less for the save's own
// sync.
pub fn Draft.sync_during<E>(self, work: fn() fails E | io.Error) {
  if (@file.size() catch reason { fail io.error(@path, reason) }) < min_early_sync_bytes {
    return work()
  }

  _ = tasks.all(work, () => {
    match Disk.sync_yielding(@file, false) {
      :done => {}
      :failed(reason) => fail io.error(@path, reason)
      else => fail io.error(@path, :canceled)
    }
  })
}

fn Draft.store(self, at: Int, bytes: [u8]) {
  require 0 <= at <= 1 << 62

  @file.write_at(at, bytes) catch reason { fail io.error(@path, reason) }
}

fn Draft.load(edit self, at: Int, size: Int) {
  require 0 <= size <= @stored.size

  count = @file.read(at, edit @stored[..size]) catch reason { fail io.error(@path, reason) }
  if count < size { fail io.error(@path, :changed) }
}

// Writes the start of a file from pieces of any size. Only its last block needs a seal.
pub type Appender {
  draft: Draft,
  written: Size = 0,
  digest: u32 = 0,  // of what's written
  held: List<u8>,
  pub readonly content: ProofOnly<List<u8>> = proof_only([]),  // all that has been added
} where written + held.size <= max_content_bytes and held.size <= draft.bytes_at_once()
  claim @content.size == @written + @held.size and @content[@written..] == @held

pub fn Appender.new(take draft: Draft) -> Appender {
  claim result.content.is_empty()

  var held = List<u8>()
  held.reserve_exact(draft.stored.size)
  Appender { draft, held }
}

pub fn Appender.size(self) -> Size {
  claim result == @content.size

  @written + @held.size
}

pub fn Appender.add(edit self, bytes: [u8]) {
  claim (old @content).is_prefix_of(@content)
  claim if succeeds { @content == old @content + bytes }
  claim before Draft.write(_, at, part) { appears_at(old @content + bytes, part, at) }

  if @size() + bytes.size > max_content_bytes { fail io.error(@draft.path, :too_large) }

  var at: Size = 0
  while at < bytes.size {
    invariant at <= bytes.size and @content == old @content + bytes[..at]

    part = bytes[at..].first_items(@draft.bytes_at_once() - @held.size)
    @held.extend(part)
    @content = proof_only(@content + part)
    at += part.size
    if @held.size == @draft.bytes_at_once() {
      @draft.write(@written, @held)
      @digest = crc.crc32c(@digest, @held)
      @written += @held.size
      @held.clear()
    }
  }
}

// Writes what's left, and gives the draft back, with the CRC of all that was added as its stamp.
// `total` is the size that the file's content will have.
pub fn Appender.finish(take self, total: Size) -> Draft {
  @draft.write(@written, @held)
  if total > content_bytes {
    @draft.set_stamp(crc.crc32c(@digest, @held), @size() / content_bytes)
  }

  @draft
}
