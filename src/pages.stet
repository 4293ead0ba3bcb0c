// Keeps chains of pages in temporary files, for all the cores at once.
//
// There's a file for each worker, since the system lets only one thread write to a file at a time.
// A chain is a stack: each page holds some records, and then a link to the page before. A page is
// free for reuse as soon as it has been consumed, so the files grow only to the most that's stored
// at one time. They have no names, so a kill can't leave them behind.
//
// Whatever leads to a page also has its checksum, so a page is never used unless it reads back just
// as it was written.
import crc
import file_changes
import io
import ./blocks { Misread }
import ./plan { Plan }

const link_checksum_at = 8  // A page ends with the `link` and the `checksum` of the chain below it.
pub const link_bytes = link_checksum_at + 4
const size_bits = 16

pub type Scratch { pub readonly plan: Plan, files: List<io.File> }

pub fn Scratch.new(folder: Path, plan: Plan) -> Scratch {
  Scratch { plan, files: List.filled_by(plan.workers, _ => file_changes.create_unnamed(folder)) }
}

pub fn Scratch.close(edit self) { @files.clear() }

// `link` has the top page's number, and below that the size of its records. `checksum` covers those
// records and the link after them. `bytes` is the size of all the chain's records.
pub type Chain { link: Size = 0, checksum: u32 = 0, pub readonly bytes: Size = 0 }

pub fn record_count(chains: [Chain], stride: Size) -> Size {
  chains.sum(chain => chain.bytes) / stride
}

// Adds the first `size` bytes of `page` to a chain of an open set, and overwrites a few more.
pub fn Scratch.push(self, worker: Size, set: Size, chain: Size, edit page: [u8], size: Size) {
  (number, link) = Pages.push(self, worker, set, chain, size, crc.crc32c(0, page[..size]))
  page[size..size + link_bytes].copy_from(link)

  // To write part of one of its own blocks, the system might have to read it first.
  @write(number, page.first_items((size + link_bytes).round_up(4096)))
}

// Moves a chain down by a page, puts that page's records at the start of `into`, and returns their
// size. It overwrites `link_bytes` more.
pub fn Scratch.peek(self, edit chain: Chain, edit into: [u8]) -> Size {
  require chain.bytes > 0

  size = chain.link % (1 << size_bits)
  @read(chain.link >> size_bits, chain.checksum, edit into[..size + link_bytes])
  chain = Chain {
    link: Int(into.load_le64(size)),
    checksum: into.load_le32(size + link_checksum_at),
    bytes: chain.bytes - size,
  }

  size
}

// Like `peek`, but it frees the page.
pub fn Scratch.pop(self, edit chain: Chain, edit into: [u8]) -> Size {
  number = chain.link >> size_bits
  size = @peek(edit chain, edit into)
  Pages.free(self, number)
  size
}

// Reads all of a chain into the start of `into`, and frees its pages. It overwrites `link_bytes`
// more.
pub fn Scratch.pop_all(self, chain: Chain, edit into: [u8]) {
  var rest = chain, numbers = List<Size>()
  while rest.bytes > 0 {
    numbers.push(rest.link >> size_bits)
    _ = @peek(edit rest, edit into[chain.bytes - rest.bytes..])
  }

  atomic Pages {
    for number in numbers { Pages.free(self, number) }
  }
}

// Pages are numbered across the files, which take turns.
pub fn Scratch.write(self, number: Size, bytes: [u8]) {
  @files[number % @files.size].write_at(number / @files.size * @plan.page_bytes, bytes)
}

// This runs under a lock too, so it can't use `io.File.read_at`, which may wait.
fn Scratch.read(self, number: Size, checksum: u32, edit into: [u8]) {
  file = @files[number % @files.size]
  match Disk.read_at(file.handle, number / @files.size * @plan.page_bytes, edit into) {
    :ok(size) => if size < into.size or crc.crc32c(0, into) != checksum {
      fail Misread { path: file.name }
    }
    :failed(reason) => fail file.error(reason)
  }
}

// One file's free pages. When `listed` has a page's worth of numbers, the whole list moves into a
// free page. The list that follows it has that page as its `overflow`, and that page's checksum.
type FreeList { overflow: Int = -1, checksum: u32 = 0, listed: List<Int> = [] }

// Where a free list's fields are in its page. Each number takes a word.
const word_bytes = 8
const overflow_at = 0
const checksum_at = word_bytes
const listed_at = 2 * word_bytes

fn FreeList.page_bytes(self) -> Int { listed_at + word_bytes * @listed.size }

fn FreeList.to_page(self) -> List<u8> {
  var page = List.filled(listed_at, u8(0))
  page.store_le64(overflow_at, u64.wrap(@overflow))
  page.store_le32(checksum_at, @checksum)
  page.put_le64s(@listed, number => u64(number))
  page
}

fn FreeList.from_page(page: [u8]) -> FreeList {
  FreeList {
    overflow: Int.wrap(page.load_le64(overflow_at)),
    checksum: page.load_le32(checksum_at),
    listed: page[listed_at..].load_le64s(number => Int(number)),
  }
}

// One file's pages.
type Space { page_count: Size = 0, free: FreeList = FreeList {} }

// What the cores have to agree on: the free pages, and the chains that are being added to.
pub port type Ledger { spaces: List<Space>, sets: List<List<Chain>> = [] }

pub locked port Pages = Ledger

pub fn Ledger.new(plan: Plan) -> Ledger { Ledger { spaces: List.filled(plan.workers, Space {}) } }

// Starts a set of empty chains, and returns its number.
pub fn Ledger.open(edit self, chain_count: Size) -> Size {
  set = @sets.find_where(chains => chains.is_empty()) else @sets.size
  @sets.grow_to(set + 1, [])
  @sets[set] = List.filled(chain_count, Chain {})
  set
}

pub fn Ledger.close(edit self, set: Size) -> List<Chain> { @sets[set].take() }

pub fn Ledger.page_count(self) -> Int { @spaces.sum(space => space.page_count) }

// Puts a page on top of a chain. Returns its number, and the link to write in it.
pub fn Ledger.push(
  edit self,
  scratch: Scratch,
  worker: Size,
  set: Size,
  chain: Size,
  size: Size,
  records_checksum: u32,
) -> (Size, [u8; link_bytes]) fails io.Error | Misread {
  number = @allocate(scratch, worker)
  edit top = @sets[set][chain]
  var link = [u8(0); link_bytes]
  link.store_le64(0, u64(top.link))
  link.store_le32(link_checksum_at, top.checksum)
  top = Chain {
    link: (number << size_bits) + size,
    checksum: crc.crc32c(records_checksum, link),
    bytes: top.bytes + size,
  }

  (number, link)
}

// Prefers the worker's own file, but makes it longer only if no file has a free page.
fn Ledger.allocate(edit self, scratch: Scratch, worker: Size) -> Size {
  for turn in 0..@spaces.size {
    edit free = @spaces[(worker + turn) % @spaces.size].free
    if free.listed.pop() is some(number) { return number }
    if free.overflow >= 0 {
      var page = List.filled(scratch.plan.page_bytes, u8(0))
      scratch.read(free.overflow, free.checksum, edit page)
      return replace(edit free, FreeList.from_page(page)).overflow
    }
  }

  @spaces[worker].page_count += 1
  (@spaces[worker].page_count - 1) * @spaces.size + worker
}

pub fn Ledger.free(edit self, scratch: Scratch, number: Size) fails io.Error | Misread {
  edit free = @spaces[number % @spaces.size].free
  if free.page_bytes() < scratch.plan.page_bytes { return free.listed.push(number) }

  page = free.to_page()
  scratch.write(number, page)
  free.listed.clear()
  (free.overflow, free.checksum) = (number, crc.crc32c(0, page))
}
