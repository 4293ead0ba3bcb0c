// Sorts records in memory, by their highest bits first, on all cores.
//
// A record is a whole number whose fields are packed side by side, so that the order of the numbers
// is the order that's wanted. The sort allocates next to nothing: its caller lends it a spare slice
// of the same size, and the records move back and forth between the two.
import parallel

pub type Record = i128 where it >= 0  // There are 127 bits for the fields.

const max_insertion_size = 24  // An insertion sort is quicker for a bucket that's this small.
const max_digit_bits = 11
const page_digit_bits = 6        // A few buckets are enough to close in on the edge of a page.
const min_shared_size = 1 << 15  // Fewer records aren't worth sharing among the cores.
const shared_digit_bits = 10
const part_count = 16

// The bits of a record that choose its bucket.
data Digit { shift: Int where 0 <= it < 128, mask: Size }

// How well a bucket has to be sorted: the whole list is in pages, and the bucket is at `offset` in
// it. A bucket of `shared_size` or more is too much for one core to take on.
data Goal { offset: Size, page_size: Int where it >= 1, shared_size: Size }

// The goal for the part of the bucket that begins at `start`.
fn Goal.at(self, start: Int) -> Goal { Goal { ..self, offset: @offset + start } }

fn Goal.is_one_page(self, size: Size) -> Bool { @offset % @page_size + size <= @page_size }

// Sorts `records`, and overwrites `spare`.
pub fn sort(edit records: [Record], edit spare: [Record]) {
  require spare.size == records.size
  tested claim records.is_sorted()

  sort_into_pages(edit records, edit spare, 1)
}

// Gives each page of `page_size` records the ones that a sort would, but in any order, which is
// much less work. It overwrites `spare`.
pub fn sort_into_pages(edit records: [Record], edit spare: [Record], page_size: Int) {
  require spare.size == records.size, page_size >= 1

  shared_size = max(records.size / part_count, min_shared_size)
  sort_shared(edit records, edit spare, Goal { offset: 0, page_size, shared_size })
}

// Sorts a bucket in place, on all cores if it's large.
fn sort_shared(edit records: [Record], edit spare: [Record], goal: Goal) {
  if records.size < goal.shared_size { return sort_pages(edit records, edit spare, false, goal) }

  parts = records.chunks(records.size / part_count).list()
  varying = varying_bits(parallel.map(parts, part => varying_bits(part, records[0])), 0)
  digit = Digit.for_bits(varying, shared_digit_bits) else return
  var bounds = distribute_shared(edit records, edit spare, digit)
  bounds.dedup()
  sort_buckets(edit records, edit spare, bounds, goal)
}

// Puts the records in the order of their digits, and returns the bounds of the buckets. Each part
// is distributed by itself, and then each bucket gathers its piece of every part.
fn distribute_shared(edit records: [Record], edit spare: [Record], digit: Digit) -> List<Int> {
  part_bounds = List.filled_by(part_count + 1, part => part * records.size / part_count)
  piece_bounds = parallel.map_parts(edit spare, part_bounds, (part, edit to) => {
    [0] + distribute(records[part_bounds[part]..part_bounds[part + 1]], edit to, digit)
  })

  bounds = List.filled_by(digit.mask + 2, bucket => piece_bounds.sum(pieces => pieces[bucket]))
  parallel.parts(edit records, bounds, (bucket, edit to) => {
    var at = 0
    for part, pieces in piece_bounds {
      piece = spare[part_bounds[part]..][pieces[bucket]..pieces[bucket + 1]]
      to[at..at + piece.size].copy_from(piece)
      at += piece.size
    }
  })

  bounds
}

// Sorts each bucket, by halving the list of them. `records` runs from the first bound to the last.
fn sort_buckets(edit records: [Record], edit spare: [Record], bounds: [Int], goal: Goal) {
  if bounds.size == 2 or records.size < min_shared_size {
    for k in 1..bounds.size {
      (start, end) = (bounds[k - 1] - bounds[0], bounds[k] - bounds[0])
      sort_shared(edit records[start..end], edit spare[start..end], goal.at(start))
    }

    return
  }

  halfway = bounds.partition_point(bound => bound - bounds[0] < records.size / 2)
  middle = min(halfway, bounds.size - 2)
  cut = bounds[middle] - bounds[0]
  sort_halves(
    edit records[..cut],
    edit records[cut..],
    edit spare[..cut],
    edit spare[cut..],
    (bounds[..middle + 1], bounds[middle..]),
    goal,
  )
}

// Two closures can't edit parts of one slice, so the halves come as separate parameters.
fn sort_halves(
  edit low: [Record],
  edit high: [Record],
  edit low_spare: [Record],
  edit high_spare: [Record],
  bounds: ([Int], [Int]),
  goal: Goal,
) {
  high_goal = goal.at(low.size)
  _ = parallel.both_complete(
    () => sort_buckets(edit low, edit low_spare, bounds.0, goal),
    () => sort_buckets(edit high, edit high_spare, bounds.1, high_goal),
  )
}

// Like `sort_bucket`, but it leaves alone any bucket that's within one page.
fn sort_pages(edit from: [Record], edit to: [Record], should_move: Bool, goal: Goal) {
  if goal.is_one_page(from.size) { return move_if(should_move, from, edit to) }
  if goal.page_size < 1 << page_digit_bits or from.size < 1 << page_digit_bits {
    return sort_bucket(edit from, edit to, should_move)
  }

  digit = Digit.for_bits(varying_bits(from, from[0]), page_digit_bits)
    else return move_if(should_move, from, edit to)
  var start = 0
  for end in distribute(from, edit to, digit) {
    if end > start {
      sort_pages(edit to[start..end], edit from[start..end], not should_move, goal.at(start))
    }

    start = end
  }
}

// Leaves the sorted records in `to` if `should_move`, and otherwise in `from`.
fn sort_bucket(edit from: [Record], edit to: [Record], should_move: Bool) {
  require to.size == from.size

  if from.size <= max_insertion_size { return insertion_sort(edit from, edit to, should_move) }
  most_bits = min(u64(from.size).bit_width(), max_digit_bits)  // about a bucket to each record
  digit = Digit.for_bits(varying_bits(from, from[0]), most_bits)
    else return move_if(should_move, from, edit to)

  // Each stretch of small buckets is finished by one insertion sort, since no record moves far.
  var start = 0, done = 0
  for end in distribute(from, edit to, digit) {
    if end - start > max_insertion_size {
      insertion_sort(edit to[done..start], edit from[done..start], not should_move)
      sort_bucket(edit to[start..end], edit from[start..end], not should_move)
      done = end
    }

    start = end
  }

  insertion_sort(edit to[done..], edit from[done..], not should_move)
}

fn move_if(should_move: Bool, from: [Record], edit to: [Record]) {
  if should_move { to.copy_from(from) }
}

// Returns the bits in which any of the records differs from `reference`.
fn varying_bits(records: [Record], reference: Record) -> Record {
  var bits: Record = 0
  for record in records { bits |= record ^ reference }
  bits
}

// Takes the highest of the bits that vary. Returns none if no bit does.
fn Digit.for_bits(varying: Record, most_bits: Int) -> Digit? {
  if varying == 0 { return none }
  high = u64.wrap(varying >> 64)
  top = if high == 0 { u64.wrap(varying).bit_width() } else { 64 + high.bit_width() }
  bits = min(most_bits, top)
  Digit { shift: top - bits, mask: (1 << bits) - 1 }
}

inline fn Digit.of(self, record: Record) -> Int { Int.wrap(record >> @shift) & @mask }

// Copies the records in the order of their digits, and returns where each digit's bucket ends.
fn distribute(from: [Record], edit to: [Record], digit: Digit) -> List<Int> {
  var cursors = List.filled(digit.mask + 1, 0), total = 0
  for record in from { cursors[digit.of(record)] += 1 }
  for edit cursor in cursors { total += replace(edit cursor, total) }

  for record in from {
    edit cursor = cursors[digit.of(record)]
    to[cursor] = record
    cursor += 1
  }

  cursors
}

inline fn insertion_sort(edit from: [Record], edit to: [Record], should_move: Bool) {
  if should_move {
    for end, record in from { insert(edit to, end, record) }
  } else {
    for end in 1..from.size { insert(edit from, end, from[end]) }
  }
}

// Adds a record to `sorted[..end]`.
inline fn insert(edit sorted: [Record], end: Int, record: Record) {
  var at = end
  while at > 0 and sorted[at - 1] > record {
    sorted[at] = sorted[at - 1]
    at -= 1
  }

  sorted[at] = record
}
