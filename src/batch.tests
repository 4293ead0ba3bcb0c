import ./build_helpers { Spread, random_records }

test "sorts as the library does, and reports each tie" (
  count: u8,
  stride: RecordBytes,
  key_size: RecordBytes,
  spread: Spread,
  seed: u64,
) {
  key_bytes = min(key_size, stride)
  plain = random_records(count, stride, spread, seed)
  records = Records { bytes: plain.flatten() + List.filled(40, u8(7)), stride }
  var handles = List.filled_by(count, place => u64(place)), ties = List<(Int, Int)>()
  sort(records, edit handles, key_bytes, 100, (edit tied, rank) => ties.push((rank, tied.size)))

  keys = plain.map(record => copy record[..key_bytes]).sorted()
  expect handles.map(handle => copy records.at(handle)[..key_bytes]) == keys
  expect handles.map(handle => handle & place_mask).sorted() == List.filled_by(count, i => u64(i))

  var expected = List<(Int, Int)>(), next_rank = 100
  for group in keys.chunks_by(key => copy key) {
    if group.size > 1 { expected.push((next_rank, group.size)) }
    next_rank += group.size
  }

  expect ties == expected
}
