// Sorts a bucket that's on disk, on one core. If it's too large for a batch, it's dealt into
// smaller ones first, as often as it takes.
import sorted/numbers
import ./batch { Batch, Differences, RecordBytes, key_word, sort }
import ./buckets { Buckets, drain }
import ./pages { Chain, Scratch }
import ./plan { max_record_bytes }
import ./splitters { Splitters, choose_bounds }

pub const samples_per_bucket = 32

// Consumes a bucket, and calls `visit` with its parts in the order of their keys, which are the
// first `key_bytes` of each record. Equal keys are in the same part. A part fits in the batch, or
// else all of its keys are equal.
pub fn each_part<E>(
  scratch: Scratch,
  worker: Size,
  bucket: Chain,
  key_bytes: RecordBytes,
  edit batch: Batch,
  visit: fn(Chain, edit Batch) fails E,
) {
  if batch.fits(bucket) { return visit(bucket, edit batch) }

  most = batch.records.bytes.size / scratch.plan.page_bytes
  count = min(scratch.plan.buckets_for(bucket.bytes / batch.records.stride) + 2, most)
  (shared, sample_size) = survey(scratch, bucket, count * samples_per_bucket, edit batch)
  if shared >= key_bytes { return visit(bucket, edit batch) }

  batch.handles.clear()
  for place in 0..sample_size {
    batch.handles.push(key_word(batch.records.at(u64(place)), shared, key_bytes))
  }

  numbers.sort_u64s(edit batch.handles)
  bounds = choose_bounds(batch.handles, count)
  for part in split(scratch, worker, bucket, (shared, key_bytes), bounds, edit batch) {
    each_part(scratch, worker, part, key_bytes, edit batch, visit)
  }
}

// Consumes a bucket, and calls `visit` with its records in the order of their keys. The slice goes
// on for at least 8 bytes past the record.
pub fn each_record<E>(
  scratch: Scratch,
  worker: Size,
  bucket: Chain,
  key_bytes: RecordBytes,
  edit batch: Batch,
  visit: fn([u8]) fails E,
) {
  each_part(scratch, worker, bucket, key_bytes, edit batch, (part, edit room) => {
    if not room.fits(part) { return drain(scratch, part, room.records.stride, visit) }
    room.load(scratch, part)
    sort(room.records, edit room.handles, key_bytes, 0, (_, _) => {})
    for handle in room.handles { visit(room.records.at(handle)) }
  })
}

// Copies an even sample of a bucket into the batch. Returns how many bytes all of the bucket's
// records start with, and the size of the sample.
fn survey(scratch: Scratch, bucket: Chain, wanted: Size, edit batch: Batch) -> (Int, Int) {
  stride = batch.records.stride
  gap = (bucket.bytes / stride).ceil_div(min(wanted, batch.capacity)) * stride
  var page = List.filled(scratch.plan.page_bytes + max_record_bytes, u8(0))
  var rest = bucket, differences = Differences.new(), sample_size = 0, next = 0
  while rest.bytes > 0 {
    size = scratch.peek(edit rest, edit page)
    while next < size {
      batch.records.bytes.chunk(sample_size, stride).copy_from(page[next..next + stride])
      sample_size += 1
      next += gap
    }

    next -= size
    for i in 0..size / stride { differences.add(batch.records.bytes, page[i * stride..]) }
  }

  (differences.shared_bytes(), sample_size)
}

// Deals a bucket into new ones, by the `key_word` for a range of each record's bytes. It borrows
// the batch's memory for their pages.
fn split(
  scratch: Scratch,
  worker: Size,
  bucket: Chain,
  key: (Int, Int),
  bounds: [u64],
  edit batch: Batch,
) -> List<Chain> {
  stride = batch.records.stride
  (parts, splitters) = (Buckets.open(bounds.size, stride), Splitters.new(bounds))
  var dealer = parts.dealer_with(scratch, worker, batch.records.bytes.take())
  drain(scratch, bucket, stride, record => {
    dealer.add_copy(scratch, splitters.bucket_of(key_word(record, key.0, key.1)), record)
  })

  batch.records.bytes = dealer.into_pages(scratch)
  parts.close()
}
