import random
import system { FakeDisk }

with Fs, Disk, FileInfo, FileControl = FakeDisk.new()

const tiny = Budget { page_bytes: 48, run_records: 24 }
const gap = 3  // between documents

// Returns the suffix array and the rounds. The text arrives in pieces of 7 bytes.
fn sort_by_doubling(documents: [List<u8>], budget: Budget) -> (List<Int>, List<Round>) {
  var scratch = Scratch.new(".", budget), suffixes = Suffixes.new(budget), end = 0
  for document in documents {
    for piece in document.chunks(7) {
      suffixes.add_text(edit scratch, end, piece)
      end += piece.size
    }

    suffixes.end_document(edit scratch)
    end += gap
  }

  var positions = List<Int>(), rounds = List<Round>()
  suffixes.sort(edit scratch, round => rounds.push(round), position => positions.push(position))
  (positions, rounds)
}

// The plain version: each suffix with its position, sorted.
fn plain_suffixes(documents: [List<u8>]) -> List<([u8], Int)> {
  var suffixes = List<([u8], Int)>(), start = 0
  for document in documents {
    for at in 0..document.size { suffixes.push((document[at..], start + at)) }
    start += document.size + gap
  }

  suffixes.sorted()
}

// A round takes the tied positions, and only the settled ones whose ranks those need.
fn plain_rounds(suffixes: [([u8], Int)]) -> List<Round> {
  var rounds = List<Round>(), depth = 10
  loop {
    var tied = Set<Int>()
    for i in 1..suffixes.size {
      ((a, a_position), (b, b_position)) = (suffixes[i - 1], suffixes[i])
      if min(a.size, b.size) > depth and a[..depth] == b[..depth] {
        tied.extend([a_position, b_position])
      }
    }

    if tied.is_empty() { return rounds }
    rounds.push(Round {
      depth,
      tied: tied.size,
      carried: tied.count(at => not tied.has(at + depth)),
    })

    depth *= 2
  }
}

fn expect_plain_answer(documents: [List<u8>], budget: Budget) {
  suffixes = plain_suffixes(documents)
  (positions, rounds) = sort_by_doubling(documents, budget)
  expect positions == suffixes.map(suffix => suffix.1)
  expect rounds == plain_rounds(suffixes)
}

// Documents are made of a few pieces, so that they have long stretches in common.
table Piece | bytes: [u8] {
  zero      | [0]
  zeros     | [0; 10]
  highest   | [255; 9]
  letter    | "a"
  letters   | "aaaaaaaaaaa"
  pattern   | "abababababab"
  sentence  | "the minister denied it"
}

type Pieces = List<Piece> where it.size <= 6
type Dump = List<Pieces> where it.size <= 5

test "the order and the rounds are the plain version's, on disk and in memory" (dump: Dump) {
  documents = dump.map(pieces => concat(pieces.map(piece => piece.bytes)))
  for budget in [tiny, Budget.of(1 << 20)] { expect_plain_answer(documents, budget) }
}

test "banana" {
  expect sort_by_doubling([copy "banana".bytes], tiny) == ([5, 3, 1, 0, 4, 2], [])
}

test "two copies of one byte repeated, at each size around a depth" {
  document = List.filled(each(0, 1, 9, 10, 11, 20, 21, 40, 41, 80, 81), each(u8(0), 'a', 255))
  expect_plain_answer([document, [], document], tiny)
}

test "a long passage that's quoted three times" {
  var rng = random.new(1)
  text = List.filled_by(3000, _ => u8(rng.below(2)))
  expect_plain_answer([text, copy text[500..2000], text[1000..] + text[..700]], Budget.of(64 << 10))
}

test "the highest positions" {
  var scratch = Scratch.new(".", tiny), suffixes = Suffixes.new(tiny), positions = List<Int>()
  start = packing.max_position - 50
  suffixes.add_text(edit scratch, start, [255; 50])
  suffixes.end_document(edit scratch)
  suffixes.sort(edit scratch, _ => {}, position => positions.push(position))
  expect positions == List.filled_by(50, i => start + 49 - i)
}
