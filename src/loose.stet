// Finds the places that match a pattern (pattern.stet). Each spelling has its own run of ranks, and
// there may be any number of those, so they're found one at a time and few are kept.
//
// The suffixes between two others share all that those two do. So reading the first and the last
// of some ranks often shows that all of them match, or that none does. If not, they're cut in half.
must only panic explicitly

import io
import ./blocks { Damaged }
import ./fields { Position }
import ./index { Document, Index, Ranks }
import ./ordering { Matches, Room }
import ./pattern { Matcher, Pattern, Progress }
import ./search { Stretch }

const max_kept_runs = 1024

// An entry of the array, and the first piece of its text, which is usually all that's needed.
data Suffix { rank: Position, position: Position, document: Document, head: List<u8> }

fn read_suffix(edit index: Index, rank: Position) -> Suffix {
  position = index.position_at(rank)
  document = index.document_at(position)
  Suffix { rank, position, document, head: index.piece(document, position) }
}

// Returns some of the text that follows the first `depth` bytes. It's empty only if there's none.
fn Suffix.piece(self, edit index: Index, depth: Size) -> List<u8> {
  if depth < @head.size { @head[depth..] } else { index.piece(@document, @position + depth) }
}

// The first `depth` bytes of some suffixes are the same, and take a match this far.
data Shared { depth: Size, progress: Progress }

// The ranks that are left, up to and including `last`'s.
data Part { last: Suffix, shared: Shared }

// The ranks before `start` are done. `floor` is the last of them, or at first the lowest of all. It
// stands in for the suffix at `start`, so that cutting a part in half reads only one more. Each
// part is half of the one below it at most, so there are few.
type Walk { start: Position = 0, floor: Suffix?, parts: List<Part> }

fn Walk.new(edit index: Index) -> Walk {
  last_rank = Position.of(index.layout.suffix_count - 1) else return Walk { floor: none, parts: [] }
  shared = Shared { depth: 0, progress: Progress.new() }
  last = read_suffix(edit index, last_rank)
  Walk { floor: read_suffix(edit index, 0), parts: [Part { last, shared }] }
}

// Returns the next ranks that all match.
fn Walk.next(edit self, edit index: Index, pattern: Pattern) -> Ranks? {
  while @parts.pop() is some(part) {
    floor = @floor else panic("there are suffixes")
    first = if @start == part.last.rank { part.last } else { floor }
    verdict = judge(edit index, pattern, first, part.last, part.shared)
    if verdict is :unsure(shared) {
      middle = read_suffix(edit index, (@start + part.last.rank) / 2)
      @parts.push(Part { last: part.last, shared })
      @parts.push(Part { last: middle, shared })
      continue
    }

    ranks = Ranks { start: @start, end: part.last.rank + 1 }
    (@start, @floor) = (ranks.end, part.last)
    if verdict is :all_match { return ranks }
  }

  none
}

type Verdict = all_match | none_match | unsure(Shared)

// Judges two suffixes and all that are between them, by following both while they're the same.
fn judge(
  edit index: Index,
  pattern: Pattern,
  first: Suffix,
  last: Suffix,
  known: Shared,
) -> Verdict {
  var depth = known.depth, progress = known.progress
  loop {
    (low, high) = (first.piece(edit index, depth), last.piece(edit index, depth))
    same = low.common_prefix(high)
    if same.is_empty() {
      // A suffix that ends here comes before those that go on.
      highest = high.first() else return :none_match
      for byte in (low.first() else 0)..=highest {
        if pattern.after(progress, byte) is not none { return :unsure(Shared { depth, progress }) }
      }

      return :none_match
    }

    for byte in same {
      progress = pattern.after(progress, byte) else return :none_match
      if pattern.is_done(progress) { return :all_match }
    }

    depth += same.size
  }
}

// It keeps the first runs of ranks, and `rest` finds any others again.
pub type Found {
  pattern: read Pattern,
  pub readonly count: Position,
  kept_runs: List<Ranks>,
  rest: Walk,
}

pub fn find(edit index: Index, pattern: Pattern) -> Found {
  var walk = Walk.new(edit index), count: Position = 0, kept_runs = List<Ranks>()
  while kept_runs.size < max_kept_runs and walk.next(edit index, pattern) is some(ranks) {
    kept_runs.push(ranks)
    count += ranks.count()
  }

  rest = copy walk
  while walk.next(edit index, pattern) is some(ranks) { count += ranks.count() }
  Found { pattern, count, kept_runs, rest }
}

Found is Matches {
  fn total(self) -> Position { @count }

  fn each_run<E>(self, edit index: Index, visit: fn(Ranks, edit Index) fails E) {
    for ranks in @kept_runs { visit(ranks, edit index) }
    var walk = copy @rest
    while walk.next(edit index, @pattern) is some(ranks) { visit(ranks, edit index) }
  }
}

// Calls `visit` with each match's spelling, and a stretch that has that in place of the match, in
// the order of the documents and then of the offsets.
pub fn each_match<E>(
  edit index: Index,
  room: Room,
  found: Found,
  context: Size,
  visit: fn([u8], take Stretch) fails E | io.Error,
) {
  var document = Document { name_start: 0, start: 0, end: 0 }, name = List<u8>()
  ordering.each_batch(edit index, found, room, (positions, edit source) => {
    for position in positions {
      start = Position.of(position) else panic("only positions were sorted")
      if not document.has(start) {
        document = source.document_at(start)
        name = source.name(document)
      }

      (end, spelling) = read_match(edit source, document, start, found.pattern)
      before = source.text(document, max(start - context, document.start), start)
      after = source.text(document, end, min(end + context, document.end))
      (offset, text) = (start - before.size - document.start, concat([before, spelling, after]))
      visit(spelling, Stretch { name, offset, text, starts: [before.size] })
    }
  })
}

// Returns where a match ends, and its spelling. It doesn't take the suffix array's word for it.
fn read_match(
  edit index: Index,
  document: Document,
  start: Position,
  pattern: Pattern,
) -> (Position, List<u8>) {
  claim if succeeds { start <= result.0 <= document.end }

  var matcher = Matcher.new()
  loop {
    piece = index.piece(document, start + matcher.size)
    match matcher.add(pattern, piece) {
      :matched => return (start + matcher.size, matcher.spelling)
      :unfinished if not piece.is_empty() => {}
      else => fail Damaged {}
    }
  }
}
