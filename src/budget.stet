// Divides the memory that the user allows among the buffers of a build or a search.
must only panic explicitly

pub const min_bytes = 64 * 1024
pub const record_bytes = 16  // in memory, and at most that on disk
pub const min_stored_record_bytes = 8
pub const page_header_bytes = 16

// Besides the sorters, a few queues each hold a page or two of records. This is room for 16 pages,
// each of which may double in size when it's read.
const reserved_pages = 32

// Longer runs would be no quicker, and a budget may be far more than the machine has.
const max_run_records = 1 << 26

pub type MemoryBytes = Int where min_bytes <= it <= 1 << 56
type PageBytes = Int where 32 <= it <= 1 << 16

// A page is what's read from the scratch file at once, and a run is what's sorted at once.
pub data Budget { page_bytes: PageBytes, run_records: Size }
  // A merge needs room for two pages from each of at least two runs.
  where run_records >= 4 * (page_bytes / min_stored_record_bytes)

// Large pages make the disk quicker, and small ones let more runs be merged at once.
table page_bytes_for(memory: MemoryBytes) -> PageBytes {
  ..0x10_0000   => 512
  ..0x200_0000  => 4096
  ..0x1000_0000 => 16_384
  else          => 65_536
}

// Two sorters are alive together, as one feeds the next, and each has a run and a spare one. An
// eighth is left for the program itself, and for the system to round buffers up to its huge pages.
pub fn Budget.of(memory: MemoryBytes) -> Budget {
  claim 4 * result.run_records * record_bytes + reserved_pages * result.page_bytes <= memory
  claim 4 * result.run_records * record_bytes > memory / 2 or result.run_records == max_run_records

  page_bytes = page_bytes_for(memory)
  room = (memory - memory / 8 - reserved_pages * page_bytes) / (4 * record_bytes)
  Budget { page_bytes, run_records: min(room, max_run_records) }
}

expect Budget.of(min_bytes) == Budget { page_bytes: 512, run_records: 640 }
expect Budget.of(512 << 20) == Budget { page_bytes: 65_536, run_records: 7_307_264 }
