import random

fn expect_sorts(records: [Record]) {
  var sorted = copy records, spare = List<Record>.filled(records.size, 0)
  sort(edit sorted, edit spare)
  expect sorted == records.sorted()
}

// Each field has few values or many, so that buckets are even, lopsided or full of equal records.
fn random_records(count: Size, values: Int, seed: u64) -> List<Record> {
  var rng = random.new(seed)
  List.filled_by(count, _ => {
    (i128(rng.below(values)) << 87) | (i128(rng.below(values)) << 50) | i128(rng.below(values))
  })
}

test "sorts as the library does" (count: u8, seed: u64) {
  for values in [1, 2, 30, 1 << 40] { expect_sorts(random_records(count, values, seed)) }
}

test "sorts long lists" {
  expect_sorts(random_records(100_000, each(1, 3, 50, 1 << 40), 1))
}

test "sorts records that differ in any one bit" {
  expect_sorts(List.filled_by(127 * 30, i => i128(1) << (i % 127)))
}

test "sorts a long list that's nearly all in one bucket" {
  var records = random_records(70_000, 1000, 1)
  for edit record in records { record |= 1 << 110 }
  records[each(0, 69_999)] = each(0, 1 << 126)
  expect_sorts(records)
}

test "each page gets the records that a sort would give it" {
  var records = random_records(each(63, 5000, 70_000), each(3, 1 << 40), 1)
  var spare = List<Record>.filled(records.size, 0)
  expected = records.sorted()
  page_size = each(2, 64, 341)
  sort_into_pages(edit records, edit spare, page_size)
  expect records.chunks(page_size).map(page => page.sorted()).flatten() == expected
}
