import random
import system { FakeDisk }

with Fs, Disk, FileInfo, FileControl = FakeDisk.new()

type RunRecords = Int where 16 <= it <= 60
type Count = Int where 0 <= it <= 400

table Order {
  shuffled
  rising
  falling
  few_values
}

fn records_in(order: Order, count: Size, bits: Int, seed: u64) -> List<Record> {
  var rng = random.new(seed)
  List.filled_by(count, i => {
    value = match order {
      :shuffled => rng.below(1 << 30)
      :rising => i
      :falling => count - i
      :few_values => rng.below(3)
    }

    i128(value) << (bits - 30)
  })
}

// Also checks that no buffer outgrows the budget.
fn sort_on_disk(records: [Record], bits: Int, edit scratch: Scratch) -> List<Record> {
  var sorter = Sorter.new(bits, scratch.budget), sorted = List<Record>()
  for record in records {
    sorter.add(edit scratch, record)
    expect max(sorter.records.size, sorter.spare.size) <= scratch.budget.run_records
  }

  var merge = sorter.finish(edit scratch)
  while merge.advance(edit scratch) {
    expect max(merge.pool.size, merge.sorted.size) <= scratch.budget.run_records
    sorted.extend(merge.batch())
  }

  sorted
}

test "sorts as the library does, through several levels of merges" (
  order: Order,
  count: Count,
  run_records: RunRecords,
  is_wide: Bool,
  seed: u64,
) {
  var scratch = Scratch.new(".", Budget { page_bytes: 32, run_records })
  bits = if is_wide { 127 } else { 30 }
  records = records_in(order, count, bits, seed)
  expect sort_on_disk(records, bits, edit scratch) == records.sorted()
}

test "the scratch file is hardly larger than the records" {
  var scratch = Scratch.new(".", Budget.of(64 * 1024))
  records = records_in(each(Order.all), 30_000, 127, 1)
  expect sort_on_disk(records, 127, edit scratch) == records.sorted()
  expect scratch.page_count * 512 < records.size * 18
}

test "records that fit in memory never reach the disk" {
  var scratch = Scratch.new("missing", Budget.of(64 * 1024))
  records = records_in(:shuffled, 640, 64, 1)
  expect sort_on_disk(records, 64, edit scratch) == records.sorted()
}
