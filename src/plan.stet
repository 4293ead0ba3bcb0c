// Divides the memory that the user allows among the cores, and each core's share among its buffers.
must only panic explicitly

const min_bytes = 64 << 10
pub const max_record_bytes = 32
pub const max_batch_records = 1 << 16
pub const max_piles = 4

const min_share_bytes = 256 << 10  // A core with less wouldn't pay for its thread.
const ample_share_bytes = 8 << 20  // An eighth of this covers what a thread itself takes.
const max_window_bytes = 1 << 20   // Anything larger would fall out of a core's cache.
const max_fan_out = 8192
pub const usual_fan_out = 256  // Fewer buckets at once would be no quicker.

pub type MemoryBytes = Int where min_bytes <= it <= 1 << 56

const min_sort_bytes = 4 << 20  // With less, a sort is several times slower.

// The memory that a path of this size takes on the command line, by slow/many_names.py. Nearly all
// of it goes before main starts, as the runtime reads the arguments and lists what may be read.
pub fn name_bytes(path_size: Size) -> Int { 800 + 10 * path_size }

// What a build may sort in, once the command line's names have taken `names_bytes`. That counts in
// whole MiB, so that a few names change no plan.
pub fn memory_left(budget: MemoryBytes, names_bytes: Size) -> MemoryBytes {
  claim min(budget, min_sort_bytes) <= result <= budget
  claim result <= min_sort_bytes or result + names_bytes < budget + (1 << 20)
  claim result + names_bytes >= budget
  claim if names_bytes < 1 << 20 { result == budget }

  max(budget - (names_bytes - names_bytes % (1 << 20)), min(budget, min_sort_bytes))
}

// What each of the `workers` may hold: a window or a batch's records, the batch's handles, a page
// for each of `fan_out` buckets and a few more, and two pieces of the index.
pub data Plan {
  workers: Int where 1 <= it <= 256,
  window_bytes: Int where 16 <= it <= max_window_bytes,
  batch_records: Int where 4 <= it <= max_batch_records,
  page_bytes: Int where 64 <= it <= 1 << 16,
  fan_out: Int where 4 <= it <= max_fan_out,
  piece_bytes: Int where 8 <= it <= 1 << 16,
}

// Large pages make the disk quicker, and small ones let more buckets be filled at once.
table page_bytes_for(share: Size) -> Int {
  ..0x2_0000  => 512
  ..0x8_0000  => 1024
  ..0x20_0000 => 4096
  ..0x80_0000 => 8192
  else        => 16_384
}

table window_bytes_for(share: Size) -> Int {
  ..0x1_c000  => 16 << 10
  ..0x3_8000  => 32 << 10
  ..0x7_0000  => 64 << 10
  ..0xe_0000  => 128 << 10
  ..0x1c_0000 => 256 << 10
  ..0x30_0000 => 512 << 10
  else        => max_window_bytes
}

// An eighth of the memory is left for the program itself.
pub fn Plan.of(memory: MemoryBytes, cores: Int) -> Plan {
  require 1 <= cores <= 256
  claim result.is_within(memory)
  claim result.workers * result.share_bytes() > memory / 2 or result.fan_out == max_fan_out
  claim result.batch_records * max_record_bytes <= result.window_bytes

  workers = min(cores, max((memory / min_share_bytes).clamp(1, 4), memory / ample_share_bytes))
  share = (memory - memory / 8) / workers
  (window_bytes, page_bytes) = (window_bytes_for(share), page_bytes_for(share))
  least = Plan {
    workers,
    window_bytes,
    batch_records: window_bytes / max_record_bytes,
    page_bytes,
    fan_out: 4,
    piece_bytes: max(window_bytes / 16, 4096),
  }

  Plan { ..least, fan_out: min(4 + (share - least.share_bytes()) / page_bytes, max_fan_out) }
}

pub fn Plan.share_bytes(self) -> Int {
  @window_bytes + 8 * @batch_records + (@fan_out + max_piles + 2) * @page_bytes + 2 * @piece_bytes
}

// All the workers' buffers together fit in `memory`, at the size that the largest really has.
pub spec fn Plan.is_within(self, memory: Int) -> Bool {
  @workers * (@share_bytes() - @window_bytes + @window_buffer_bytes()) <= memory
}

// How many buckets to deal records into, so that nearly all fit in a batch despite being uneven.
pub fn Plan.buckets_for(self, records: Size) -> Int { (5 * records).ceil_div(3 * @batch_records) }

// Leaves out the workers and the pages that so few positions wouldn't keep busy.
pub fn Plan.for_positions(self, count: Size) -> Plan {
  claim every memory: Int {
    if @is_within(memory) { result.is_within(memory) }
  }

  buckets = @buckets_for(count)
  useful = max(min(buckets + 2, usual_fan_out), buckets / 8)
  Plan { ..self, workers: buckets.clamp(1, @workers), fan_out: useful.clamp(4, @fan_out) }
}

// The size of the buffer for a window's slots or a batch's records, with room to read past the
// last. It also serves for the pages of a bucket that has to be split.
pub fn Plan.window_buffer_bytes(self) -> Size {
  max(max(@window_bytes, @batch_records * max_record_bytes), 4 * @page_bytes) + 2 * max_record_bytes
}

expect Plan.of(min_bytes, 4).workers == 1
expect Plan.of(16 << 20, 16).workers == 4
expect Plan.of(16 << 20, 4).share_bytes() == 3584 << 10
expect Plan.of(64 << 20, 16).workers == 8
expect Plan.of(512 << 20, 16).workers == 16
