import random
import system { FakeDisk }
import ./fields { Width }
import ./build_helpers {
  Dump, Pieces, SmallPlan, Suffix, plain_suffixes, roomy, texts_of, tiny, with_documents,
}
import ./plan { Plan }

with Fs, Disk, FileInfo, FileControl = FakeDisk.new()

// Returns the suffix array and the rounds. The records' fields have at least this width.
fn sort_by_doubling(
  documents: [List<u8>],
  plan: Plan,
  width: Width = 1,
) -> (List<Int>, List<Round>) {
  var positions = List<Int>(), reported = List<Round>()
  with_documents(documents, (unsorted, layout) => {
    var index = copy unsorted
    var array = List.filled(layout.suffix_count * layout.position_bytes(), u8(0))
    index.write(layout.array_start() + array.size, layout.trailer())
    fields = Fields { width: max(Fields.up_to(layout.documents_end).width, width) }
    sum = write(Scratch.new(".", plan), index, layout, fields, round => reported.push(round))
    index.read(layout.array_start(), edit array)
    positions = array.chunks(layout.position_bytes()).map(bytes => Int(bytes.load_le64_padded()))
    expect sum == positions.sum()
  })

  (positions, reported)
}

// Returns each position that's tied with another, with all that it's tied with. `length` says how
// many bytes of a position's suffix to compare, if any.
fn plain_groups(suffixes: [Suffix], length: fn(Int) -> Int?) -> Map<Int, List<Int>> {
  var keyed = List<([u8], Int)>(), groups = Map<Int, List<Int>>()
  for suffix in suffixes {
    size = length(suffix.position) else continue
    if size <= suffix.text.size { keyed.push((suffix.text[..size], suffix.position)) }
  }

  for group in keyed.chunks_by(item => copy item.0) {
    positions = group.map(item => item.1).sorted()
    for position in positions {
      if positions.size > 1 { groups[position] = positions }
    }
  }

  groups
}

// A round takes the tied stops, and only the settled ones whose ranks those need.
fn plain_rounds(suffixes: [Suffix]) -> List<Round> {
  padded = suffixes.map(suffix => suffix.text.first_items(24) + List.filled(24, u8(0)))
  stems = plain_groups(
    List.filled_by(padded.size, i => Suffix { ..suffixes[i], text: padded[i] }),
    _ => 24,
  )
  first = plain_groups(suffixes, _ => 25)
  stops = suffixes.map(suffix => suffix.position).sorted().filter(at => {
    moved_on = first.get(at - 1).map(group => group.map(position => position + 1))
    moved_on != stems.get(at) or moved_on != first.get(at)
  })

  numbers = Map.of_pairs(List.filled_by(stops.size, number => (stops[number], number)))
  var expected = List<Round>(), depth = 1, tied = Set.of(stops.filter(at => first.has(at)))
  while not tied.is_empty() {
    carried =
      tied.count(at => not tied.has(stops[(numbers.get(at) else panic("it's a stop")) + depth]))
    expected.push(Round { depth, tied: tied.size, carried })
    depth *= 2
    tied = Set.of(
      plain_groups(suffixes, at => (try stops.get((try numbers.get(at)) + depth - 1)) + 25 - at)
        .keys()
    )
  }

  expected
}

fn expect_plain_answer(documents: [List<u8>], plan: Plan, width: Width = 1) {
  suffixes = plain_suffixes(documents)
  (positions, reported) = sort_by_doubling(documents, plan, width)
  expect positions == suffixes.map(suffix => suffix.position)
  expect reported == plain_rounds(suffixes)
}

test "the order and the rounds are the plain version's, in many buckets and in one" (
  dump: Dump,
  small: SmallPlan,
  width: Width,
) {
  for plan in [tiny, small.plan(), roomy] { expect_plain_answer(texts_of(dump), plan, width) }
}

type Copies = Int where 5 <= it <= 9

// The other document may spoil a cluster for followers, from either end of the dump.
test "the order and the rounds are the plain version's for more copies than a batch holds" (
  pieces: Pieces,
  other: Pieces,
  copies: Copies,
  is_other_first: Bool,
) {
  var documents = texts_of([pieces.first_items(3)]).repeat(copies) + texts_of([other])
  if is_other_first { documents.reverse() }
  expect_plain_answer(documents, tiny)
}

test "banana" {
  expect sort_by_doubling([copy "banana".bytes], tiny) == ([8, 6, 4, 3, 7, 5], [])
}

test "two copies of one byte repeated, at each size around a depth" {
  document = List.filled(each(0, 1, 23, 24, 25, 26, 27, 28, 29, 40, 41), each(u8(0), 'a', 255))
  for plan in [tiny, roomy] { expect_plain_answer([document, [], document], plan) }
}

test "a long passage that's quoted three times" {
  var rng = random.new(1)
  text = List.filled_by(3000, _ => u8(rng.below(2)))
  plan = Plan { ..Plan.of(64 << 10, 1), workers: each(1, 3), window_bytes: each(256, 32 << 10) }
  expect_plain_answer([text, copy text[500..2000], text[1000..] + text[..700]], plan)
}

test "ties at positions that are far past the number of suffixes" {
  twins = List.filled(2, copy "the minister denied it, and then resigned".bytes)
  for plan in [tiny, roomy] {
    expect_plain_answer(List.filled(200, List<u8>()) + twins, plan)
  }
}

test "a passage takes as few rounds when it has more copies than a batch holds" {
  var rng = random.new(1)
  footer = List.filled_by(200, _ => u8(rng.below(256)))
  (_, few) = sort_by_doubling(List.filled(tiny.batch_records, footer), tiny)
  (_, many) = sort_by_doubling(List.filled(tiny.batch_records + 1, footer), tiny)
  expect many.size == few.size
}
