// Sorts records in memory, by their highest bits first.
//
// A record is a whole number whose fields are packed side by side, so that the order of the numbers
// is the order that's wanted. The sort allocates next to nothing: its caller lends it a spare slice
// of the same size, and the records move back and forth between the two.

pub type Record = i128 where it >= 0  // There are 127 bits for the fields.

const max_insertion_size = 24  // An insertion sort is quicker for a bucket that's this small.
const max_digit_bits = 11

// The bits of a record that choose its bucket.
data Digit { shift: Int where 0 <= it < 128, mask: Size }

// Sorts `records`, and overwrites `spare`.
pub fn sort(edit records: [Record], edit spare: [Record]) {
  require spare.size == records.size
  tested claim records.is_sorted()

  sort_bucket(edit records, edit spare, false)
}

// Leaves the sorted records in `to` if `should_move`, and otherwise in `from`.
fn sort_bucket(edit from: [Record], edit to: [Record], should_move: Bool) {
  require to.size == from.size

  if from.size <= max_insertion_size { return insertion_sort(edit from, edit to, should_move) }
  digit = Digit.for_bits(varying_bits(from), from.size) else {
    if should_move { to.copy_from(from) }
    return
  }

  // Each stretch of small buckets is finished by one insertion sort, since no record moves far.
  var start = 0, done = 0
  for end in distribute(from, edit to, digit) {
    if end - start > max_insertion_size {
      insertion_sort(edit to[done..start], edit from[done..start], not should_move)
      sort_bucket(edit to[start..end], edit from[start..end], not should_move)
      done = end
    }

    start = end
  }

  insertion_sort(edit to[done..], edit from[done..], not should_move)
}

// Returns the bits that aren't the same in all of the records.
fn varying_bits(records: [Record]) -> Record {
  first = records.first() else return 0
  var bits: Record = 0
  for record in records { bits |= record ^ first }
  bits
}

// Takes the highest of the bits that vary, and enough of them for about a bucket to each record.
// Returns none if no bit varies.
fn Digit.for_bits(varying: Record, count: Size) -> Digit? {
  if varying == 0 { return none }
  high = u64.wrap(varying >> 64)
  top = if high == 0 { u64.wrap(varying).bit_width() } else { 64 + high.bit_width() }
  bits = min(min(u64(count).bit_width(), max_digit_bits), top)
  Digit { shift: top - bits, mask: (1 << bits) - 1 }
}

inline fn Digit.of(self, record: Record) -> Int { Int.wrap(record >> @shift) & @mask }

// Copies the records in the order of their digits, and returns where each digit's bucket ends.
fn distribute(from: [Record], edit to: [Record], digit: Digit) -> List<Int> {
  var cursors = List.filled(digit.mask + 1, 0), total = 0
  for record in from { cursors[digit.of(record)] += 1 }
  for edit cursor in cursors { total += replace(edit cursor, total) }

  for record in from {
    edit cursor = cursors[digit.of(record)]
    to[cursor] = record
    cursor += 1
  }

  cursors
}

inline fn insertion_sort(edit from: [Record], edit to: [Record], should_move: Bool) {
  if should_move {
    for end, record in from { insert(edit to, end, record) }
  } else {
    for end in 1..from.size { insert(edit from, end, from[end]) }
  }
}

// Adds a record to `sorted[..end]`.
inline fn insert(edit sorted: [Record], end: Int, record: Record) {
  var at = end
  while at > 0 and sorted[at - 1] > record {
    sorted[at] = sorted[at - 1]
    at -= 1
  }

  sorted[at] = record
}
