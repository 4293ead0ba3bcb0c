import system { FakeDisk }
import ./build_helpers { Spread, random_records, tiny }
import ./pages { Ledger, Pages }
import ./plan { Plan }

with Fs, Disk, FileInfo, FileControl = FakeDisk.new()

// Returns the records in order, and the size that the scratch files came to. Also checks that no
// buffer has outgrown the plan.
fn sort_on_disk(
  records: [List<u8>],
  stride: RecordBytes,
  key_bytes: RecordBytes,
  plan: Plan,
) -> (List<List<u8>>, Int) {
  with Pages = Ledger.new(plan) {
    (scratch, pile) = (Scratch.new(".", plan), Buckets.open(1, stride))
    var dealer = pile.dealer(scratch, 0), batch = Batch.new(plan, stride), sorted = List<List<u8>>()
    for record in records {
      dealer.add(scratch, 0, (edit to) => to[..stride].copy_from(record))
    }

    dealer.finish(scratch)
    each_record(
      scratch,
      0,
      pile.close()[0],
      key_bytes,
      edit batch,
      record => sorted.push(record[..stride]),
    )
    expect batch.records.bytes.size == Batch.new(plan, stride).records.bytes.size
    expect batch.handles.size <= plan.batch_records
    (sorted, Pages.page_count() * plan.page_bytes)
  }
}

table Order {
  shuffled
  rising
  falling
}

fn Order.arrange(self, records: [List<u8>]) -> List<List<u8>> {
  match self {
    :shuffled => records
    :rising => records.sorted()
    :falling => records.sorted().reversed()
  }
}

test "sorts as the library does, through several levels of splits" (
  count: u8,
  stride: RecordBytes,
  key_size: RecordBytes,
  spread: Spread,
  order: Order,
  seed: u64,
) {
  key_bytes = min(key_size, stride)
  records = order.arrange(random_records(count, stride, spread, seed))
  (sorted, _) = sort_on_disk(records, stride, key_bytes, tiny)
  expect sorted.is_sorted_by(record => copy record[..key_bytes])
  expect sorted.sorted() == records.sorted()
}

test "the scratch file is hardly larger than the records" {
  records = each(Order.all).arrange(random_records(15_000, 16, each(Spread.all), 1))
  (sorted, scratch_bytes) = sort_on_disk(records, 16, 16, Plan.of(64 << 10, 1))
  expect sorted == records.sorted()
  expect scratch_bytes < records.size * 18
}
