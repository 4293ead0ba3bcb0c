// Divides keys among buckets of about the same size, going by a sample of them.
must only panic explicitly

// Returns the highest key of each of up to `count` buckets, in order. A key that's common in the
// sample gets a bucket to itself. So does the first that's chosen, so that with a `count` of three
// or more, different keys can't all fall in one bucket.
pub fn choose_bounds(sorted_sample: [u64], count: Size) -> List<u64> {
  require 2 <= count <= 1 << 20, sorted_sample.size <= 1 << 40
  claim 1 <= result.size <= count
  claim result[result.size - 1] == u64.max_value()

  if sorted_sample.is_empty() { return [u64.max_value()] }
  quantiles =
    List.filled_by(count - 2, i => sorted_sample[(i + 1) * sorted_sample.size / (count - 1)])
  var bounds = List<u64>()
  runs = quantiles.chunks_by(key => key)
  for done, copies in runs {
    invariant bounds.size <= runs[..done].sum(run => run.size) + 1

    if (copies.size > 1 or bounds.is_empty()) and copies[0] > 0 { bounds.push(copies[0] - 1) }
    bounds.push(copies[0])
  }

  bounds.push(u64.max_value())
  bounds.dedup()
  bounds
}

// A complete search tree of the bounds, so that every search takes the same steps. The root is node
// 1, and a node's children are at twice its number and just after.
pub type Splitters { tree: List<u64>, pub readonly levels: Size }
  claim @tree.size == 1 << @levels

// The node that a key's search has reached after some steps.
spec fn Splitters.node_after(self, key: u64, steps: Int) -> Int {
  decreases steps
  claim if steps >= 0 { 1 << steps <= result < 2 << steps }

  if steps <= 0 { return 1 }
  node = @node_after(key, steps - 1)
  2 * node + if @tree.get(node) is some(bound) and bound < key { 1 } else { 0 }
}

pub spec fn Splitters.bucket(self, key: u64) -> Int { @node_after(key, @levels) - @tree.size }

// Whatever the bounds are, dealing keys into buckets never puts two of them out of order.
pub proof fn buckets_keep_order(splitters: Splitters, low: u64, high: u64) {
  require low <= high
  claim splitters.bucket(low) <= splitters.bucket(high)

  prove every steps in 0..splitters.levels + 1 {
    splitters.node_after(low, steps) <= splitters.node_after(high, steps)
  }
}

pub fn Splitters.new(bounds: [u64]) -> Splitters {
  require bounds.size >= 1
  claim 1 << result.levels < 2 * bounds.size

  levels = u64(bounds.size - 1).bit_width()
  var tree = List.filled(1 << levels, u64.max_value())
  for place in 1..bounds.size {
    tree[(tree.size + place) >> (place.trailing_zeros() + 1)] = bounds[place - 1]
  }

  Splitters { tree, levels }
}

// Returns the first bucket whose bound isn't below the key.
pub inline fn Splitters.bucket_of(self, key: u64) -> Int {
  claim result == @bucket(key)

  var node = 1
  for steps in 0..@levels {
    invariant node == @node_after(key, steps)

    node = @child(node, key)
  }

  node - @tree.size
}

// Does that for each key. Six searches run side by side, so that none waits for its own loads.
// They aren't an array, which the compiler would make into vectors and then fill a lane at a time.
pub fn Splitters.find_all(self, keys: [u64], edit buckets: [u16]) {
  require buckets.size == keys.size, @levels <= 16
  claim every i in 0..keys.size { buckets[i] == @bucket(keys[i]) }

  var at = 0
  while at + 6 <= keys.size {
    invariant at <= keys.size and every i in 0..at { buckets[i] == @bucket(keys[i]) }

    row = keys[at..at + 6]
    var a = 1, b = 1, c = 1, d = 1, e = 1, f = 1
    for steps in 0..@levels {
      invariant a == @node_after(row[0], steps) and b == @node_after(row[1], steps)
      invariant c == @node_after(row[2], steps) and d == @node_after(row[3], steps)
      invariant e == @node_after(row[4], steps) and f == @node_after(row[5], steps)

      (a, b, c) = (@child(a, row[0]), @child(b, row[1]), @child(c, row[2]))
      (d, e, f) = (@child(d, row[3]), @child(e, row[4]), @child(f, row[5]))
    }

    for k, node in [a, b, c, d, e, f] { buckets[at + k] = u16(node - @tree.size) }
    at += 6
  }

  for i in at..keys.size { buckets[i] = u16(@bucket_of(keys[i])) }
}

inline fn Splitters.child(self, node: Int, key: u64) -> Int {
  proved require 0 <= node < @tree.size

  Int(@tree[node] < key) + 2 * node
}

expect choose_bounds([1, 2, 3, 9, 9, 9, 9, 12], 5) == [2, 3, 8, 9, u64.max_value()]

test "a key's bucket is the first whose bound isn't below it" (
  sample: List<u64>,
  count: u8,
  key: u64,
) {
  bounds = choose_bounds(sample.sorted(), Int(count) + 2)
  expect bounds.is_sorted() and bounds.size <= Int(count) + 2
  keys = sample + [key]
  var buckets = List.filled(keys.size, u16(0))
  Splitters.new(bounds).find_all(keys, edit buckets)
  expect buckets == keys.map(wanted => u16(bounds.count(bound => bound < wanted)))
}
