// Sorts a batch of records in memory, by their first bytes.
//
// The records stay where they are. What's sorted is a *handle* for each: a number that has six
// bytes of the record's key, and below them its place in the batch. Handles that come out tied get
// the next six bytes in which their records differ, and are sorted again.
import masks
import sorted/numbers
import ./pages { Chain, Scratch }
import ./plan { Plan, max_batch_records, max_record_bytes }
import ./spares { Spares }

const place_mask: u64 = max_batch_records - 1

pub type RecordBytes = Int where 1 <= it <= max_record_bytes

pub data Records { bytes: List<u8>, stride: RecordBytes }

// Returns a record and whatever follows it, which is always `max_record_bytes` and 8 more.
pub inline fn Records.at(self, handle: u64) -> [u8] {
  start = Int(handle & place_mask) * @stride
  @bytes[start..start + max_record_bytes + 8]
}

pub data Batch { records: Records, handles: List<u64>, capacity: Size }

pub fn Batch.new(plan: Plan, stride: RecordBytes) -> Batch {
  var handles = List<u64>()
  handles.reserve_exact(plan.batch_records)
  bytes = Spares.borrow(plan.window_buffer_bytes())
  Batch { records: Records { bytes, stride }, handles, capacity: plan.batch_records }
}

pub fn Batch.finish(take self) { Spares.give_back(@records.bytes) }

pub fn Batch.fits(self, chain: Chain) -> Bool { chain.bytes <= @capacity * @records.stride }

// Replaces the batch with a chain's records, and frees its pages.
pub fn Batch.load(edit self, scratch: Scratch, chain: Chain) {
  require @fits(chain)

  scratch.pop_all(chain, edit @records.bytes)
  count = chain.bytes / @records.stride
  @handles.truncate(count)
  @handles.grow_to(count, 0)
  for place in 0..count { @handles[place] = u64(place) }
}

// Returns up to 8 bytes of a record, from `start` to `end`, as a number that has the same order.
pub inline fn key_word(record: [u8], start: Int, end: Int) -> u64 {
  record.load_be64(start) & (u64.max_value() <<% (64 - 8 * min(end - start, 8)))
}

// The bits in which some records differ from a first one.
pub type Differences { words: [u64; 4] }

pub inline fn Differences.new() -> Differences { Differences { words: [0; 4] } }

pub inline fn Differences.add(edit self, first: [u8], other: [u8]) {
  for k in 0..4 { @words[k] |= first.load_le64(8 * k) ^ other.load_le64(8 * k) }
}

// Returns how many bytes all of the records start with.
pub inline fn Differences.shared_bytes(self) -> Int {
  var bits = 0
  for k in reverse 0..4 {
    bits = @words[k].trailing_zeros() + (bits & -Int(@words[k] == 0))
  }

  bits >> 3
}

// Sorts handles by the first `key_bytes` of their records. Calls `on_tie`, in order, with each
// group of two or more whose keys are equal, and with `rank` plus the number of handles before it.
pub inline fn sort<E>(
  records: Records,
  edit handles: [u64],
  key_bytes: RecordBytes,
  rank: Int,
  on_tie: fn(edit [u64], Int) fails E,
) {
  if handles.size < 2 { return }
  var differences = Differences.new()
  first = records.at(handles[0])
  for handle in handles[1..] { differences.add(first, records.at(handle)) }
  shared = differences.shared_bytes()
  if shared >= key_bytes {
    on_tie(edit handles, rank)
  } else {
    sort_from(records, edit handles, shared, key_bytes, rank, on_tie)
  }
}

// Does that for records that first differ after `shared` bytes.
simd fn sort_from<E>(
  records: Records,
  edit handles: [u64],
  shared: Size,
  key_bytes: RecordBytes,
  rank: Int,
  on_tie: fn(edit [u64], Int) fails E,
) {
  end = min(shared + 6, key_bytes)
  for edit handle in handles {
    handle = key_word(records.at(handle), shared, end) | (handle & place_mask)
  }

  if handles.size == 2 {
    if handles[0] > handles[1] { handles.swap(0, 1) }
    return
  }

  numbers.sort_u64s(edit handles)
  each_run(edit handles, (edit run, start) => {
    sort(records, edit run, key_bytes, rank + start, on_tie)
  })
}

// Calls `visit` with each run of two or more handles that have the same bytes, and where it starts.
// It marks the ties among 64 handles at a time, since a branch for each would be hard to predict.
inline fn each_run<E>(edit handles: [u64], visit: fn(edit [u64], Int) fails E) {
  var start = 0, is_in_run = false
  for block in 0..handles.size by 64 {
    // A handle's bit is set if it's tied with the next.
    var ties: u64 = 0
    for i in reverse block..min(block + 64, handles.size - 1) {
      ties = (ties <<% 1) | u64(Int((handles[i] ^ handles[i + 1]) <= place_mask))
    }

    var edges = ties ^ ((ties <<% 1) | u64(Int(is_in_run)))
    while edges != 0 {
      if not is_in_run {
        start = block + masks.first_set_bit(edges)
        edges = masks.clear_first_set_bit(edges)
      }

      is_in_run = edges == 0
      if is_in_run { break }
      visit(edit handles[start..block + masks.first_set_bit(edges) + 1], start)
      edges = masks.clear_first_set_bit(edges)
    }
  }
}
