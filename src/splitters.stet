// Divides keys among buckets of about the same size, going by a sample of them.

// Returns the highest key of each of up to `count` buckets, in order. A key that's common in the
// sample gets a bucket to itself. So does the first that's chosen, so that with a `count` of three
// or more, different keys can't all fall in one bucket.
pub fn choose_bounds(sorted_sample: [u64], count: Size) -> List<u64> {
  require count >= 2

  if sorted_sample.is_empty() { return [u64.max_value()] }
  quantiles =
    List.filled_by(count - 2, i => sorted_sample[(i + 1) * sorted_sample.size / (count - 1)])
  var bounds = List<u64>()
  for copies in quantiles.chunks_by(key => key) {
    if (copies.size > 1 or bounds.is_empty()) and copies[0] > 0 { bounds.push(copies[0] - 1) }
    bounds.push(copies[0])
  }

  bounds.push(u64.max_value())
  bounds.dedup()
  bounds
}

// The bounds are padded to a power of two, so that every search takes the same steps.
pub type Splitters { bounds: List<u64> }

pub fn Splitters.new(bounds: [u64]) -> Splitters {
  require bounds.size >= 1

  var padded = copy bounds
  padded.grow_to(1 << u64(bounds.size - 1).bit_width(), u64.max_value())
  Splitters { bounds: padded }
}

// Returns the first bucket whose bound isn't below each key. The searches run side by side, with no
// branches.
pub inline fn Splitters.buckets_of<n>(self, keys: [u64; n]) -> [Int; n] {
  var buckets = [0; n], step = @bounds.size >> 1
  while step > 0 {
    for k in 0..n {
      buckets[k] |= step & -Int(@bounds[buckets[k] | (step - 1)] < keys[k])
    }

    step >>= 1
  }

  buckets
}

expect choose_bounds([1, 2, 3, 9, 9, 9, 9, 12], 5) == [2, 3, 8, 9, u64.max_value()]

test "a key's bucket is the first whose bound isn't below it" (
  sample: List<u64>,
  count: u8,
  key: u64,
) {
  bounds = choose_bounds(sample.sorted(), Int(count) + 2)
  expect bounds.is_sorted() and bounds.size <= Int(count) + 2
  for wanted in sample + [key] {
    expect Splitters.new(bounds).buckets_of([wanted])[0] == bounds.count(bound => bound < wanted)
  }
}
