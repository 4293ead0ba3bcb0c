// Keeps lists of records on disk, as chains of pages in one temporary file.
//
// A chain is read only once, and each page is free for reuse as soon as it has been read. So the
// file grows only to the most that's stored at one time. It has no name, so a kill can't leave it
// behind, and it isn't made until it's needed.
//
// A page has the number of the next page (8 bytes), a count (8 bytes) and then the records. A free
// page has just the number of the next free one.
import file_changes
import io
import ./budget { Budget, min_stored_record_bytes, page_header_bytes, record_bytes }
import ./radix { Record }

const no_page = -1

pub type Scratch {
  pub readonly budget: Budget,
  pub readonly page_count: Size = 0,
  folder: Path,
  file: io.File? = none,
  first_free: Int = no_page,
  buffer: List<u8>,
}

pub fn Scratch.new(folder: Path, budget: Budget) -> Scratch {
  // A record is always moved as 16 bytes, so the last may reach past the page.
  Scratch { budget, folder, buffer: List.filled(budget.page_bytes + record_bytes, 0) }
}

// Pages in the order that they were written. While it has any, `spare_page` is set aside for the
// next, so that a page can be written with its link in place.
pub type Chain {
  pub readonly size: Size = 0,  // in records
  pub readonly page_records: Size,
  stored_bytes: Int where min_stored_record_bytes <= it <= record_bytes,
  first_page: Int = no_page,
  spare_page: Int = no_page,
}

// Makes an empty chain for records that have up to this many bits.
pub fn Chain.new(bits: Int, budget: Budget) -> Chain {
  stored_bytes = max(bits.ceil_div(8), min_stored_record_bytes)
  Chain { stored_bytes, page_records: (budget.page_bytes - page_header_bytes) / stored_bytes }
}

pub fn Chain.write_page(edit self, edit scratch: Scratch, records: [Record]) {
  require 1 <= records.size <= @page_records

  if @size == 0 {
    @first_page = scratch.allocate()
    @spare_page = @first_page
  }

  next_page = scratch.allocate()
  scratch.buffer.store_le64(0, u64(next_page))
  scratch.buffer.store_le64(8, u64(records.size))
  encode(records, @stored_bytes, edit scratch.buffer[page_header_bytes..])
  scratch.write(@spare_page, scratch.buffer[..scratch.budget.page_bytes])
  @spare_page = next_page
  @size += records.size
}

// Removes the first page, puts its records at the start of `records`, and returns their count.
pub fn Chain.read_page(edit self, edit scratch: Scratch, edit records: [Record]) -> Int {
  require @size > 0, records.size >= @page_records

  page = copy @first_page
  scratch.load(page, scratch.budget.page_bytes)
  @first_page = Int(scratch.buffer.load_le64(0))
  count = Int(scratch.buffer.load_le64(8))
  decode(scratch.buffer[page_header_bytes..], @stored_bytes, edit records[..count])

  scratch.free(page)
  @size -= count
  if @size == 0 { scratch.free(@spare_page) }
  count
}

// Each record overwrites the unused high bytes of the one before.
fn encode(records: [Record], stored_bytes: Int, edit bytes: [u8]) {
  require min_stored_record_bytes <= stored_bytes <= record_bytes

  for i, record in records {
    bytes.store_le64(i * stored_bytes, u64.wrap(record))
    bytes.store_le64(i * stored_bytes + 8, u64.wrap(record >> 64))
  }
}

fn decode(bytes: [u8], stored_bytes: Int, edit records: [Record]) {
  require min_stored_record_bytes <= stored_bytes <= record_bytes

  high_mask = u64((i128(1) << min(8 * stored_bytes - 64, 63)) - 1)
  for i in 0..records.size {
    high = bytes.load_le64(i * stored_bytes + 8) & high_mask
    records[i] = (i128(high) <<% 64) | i128(bytes.load_le64(i * stored_bytes))
  }
}

fn Scratch.allocate(edit self) -> Int {
  if @first_free == no_page {
    if @file is none { @file = file_changes.create_unnamed(@folder) }
    @page_count += 1
    return @page_count - 1
  }

  @load(@first_free, 8)
  replace(edit @first_free, Int.wrap(@buffer.load_le64(0)))
}

fn Scratch.free(edit self, page: Int) {
  @write(page, u64.wrap(@first_free).le_bytes())
  @first_free = page
}

fn Scratch.write(self, page: Int, bytes: [u8]) {
  file = @file else panic("a page was allocated, so there's a file")
  file.write_at(page * @budget.page_bytes, bytes)
}

// Reads the start of a page into the buffer.
fn Scratch.load(edit self, page: Int, size: Int) {
  file = @file else panic("a page was allocated, so there's a file")
  if file.read_at(page * @budget.page_bytes, edit @buffer[..size]) < size {
    fail file.error(:changed)
  }
}
