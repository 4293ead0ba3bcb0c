import system { FakeDisk }
import ./buckets { drain }
import ./fields { max_position }
import ./build_helpers { tiny }
import ./pages { Ledger, Pages }

with Fs, Disk, FileInfo, FileControl = FakeDisk.new(), Pages = Ledger.new(tiny)

// The plain version: how many suffixes are lower, and whether any is equal, in `depth` steps.
fn plain_rank(steps: [u8], at: Size, depth: Size) -> Int {
  List
    .filled_by(steps.size, other => steps[other..].first_items(depth))
    .count(other => other < steps[at..].first_items(depth))
}

fn plain_tied(steps: [u8], depth: Size) -> List<Int> {
  all = List.filled_by(steps.size, at => at)
  all.filter(at => {
    all.any(
      other => other != at and steps[other..].first_items(depth) == steps[at..].first_items(depth)
    )
  })
}

// Each byte stands for a stop, and they're two positions apart.
fn expect_plain_answer(steps: [u8], start: Size) {
  end = start + 2 * steps.size
  (scratch, fields) = (Scratch.new(".", tiny), Fields.up_to(end))
  stops = Piles.open(tiny, fields, entry_fields)
  var piler = stops.piler(scratch, 0), tied = plain_tied(steps, 1)
  for at in 0..steps.size {
    (position, rank) = (start + 2 * at, plain_rank(steps, at, 1))
    piler.add(
      scratch,
      Entry { key: position, rank, position, is_settled: not tied.has(at) }.values(),
    )
  }

  piler.finish(scratch)
  var rounds = List<Round>(), outcomes = List<(Int, Int, Int)>()
  for pile in settle(scratch, fields, stops.close(), end, round => rounds.push(round)) {
    drain(scratch, pile, outcome_fields * fields.width, record => {
      outcome = StopOutcome.read(fields, record)
      outcomes.push((outcome.position, outcome.rank, outcome.rise))
    })
  }

  expect outcomes.sorted() == tied.map(at => {
    rank = plain_rank(steps, at, steps.size)
    (start + 2 * at, rank, rank - plain_rank(steps, at, 1))
  })

  for number, round in rounds {
    depth = 1 << number
    expect round
      == Round { depth, tied: tied.size, carried: tied.count(at => not tied.has(at + depth)) }
    tied = plain_tied(steps, 2 * depth)
  }

  expect tied == []
}

type Steps = List<Bool> where it.size <= 40

test "the outcomes and the rounds are the plain version's" (steps: Steps) {
  expect_plain_answer(steps.map(step => u8(2 * Int(step))) + [1], 0)
}

test "the highest positions" {
  expect_plain_answer(List.filled(49, u8(255)) + [0], max_position - 100)
}
