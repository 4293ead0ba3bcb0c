// Finds the places that match a pattern (pattern.stet). Each spelling has its own run of ranks, and
// there may be any number of those, so they're found one at a time and never kept.
//
// The suffixes between two others share all that those two do. So reading the first and the last
// of some ranks often shows that all of them match, or that none does. If not, they're cut in half.
must only panic explicitly

import io
import ./blocks { Damaged }
import ./fields { Position }
import ./index { Document, Index, Ranks }
import ./ordering { Matches, Room }
import ./pattern { Matcher, Pattern, Progress }
import ./search { Stretch }

// The first `depth` bytes of some suffixes are the same, and take a match this far.
data Shared { depth: Size, progress: Progress }

// The ranks that are left before `end`.
data Part { end: Position, shared: Shared }

// The ranks before `start` are done. Each part is half of the one below it at most, so they're few.
type Walk { start: Position = 0, parts: List<Part> }

fn Walk.new(index: Index) -> Walk {
  shared = Shared { depth: 0, progress: Progress.new() }
  Walk { parts: [Part { end: index.layout.suffix_count, shared }] }
}

// Returns the next ranks that all match.
fn Walk.next(edit self, edit index: Index, pattern: Pattern) -> Ranks? {
  while @parts.pop() is some(part) {
    if part.end <= @start { continue }
    ranks = Ranks { start: @start, end: part.end }
    match judge(edit index, pattern, ranks, part.shared) {
      :all_match => {
        @start = ranks.end
        return ranks
      }
      :none_match => @start = ranks.end
      :unsure(shared) => {
        @parts.push(Part { end: ranks.end, shared })
        @parts.push(Part { end: (ranks.start + ranks.end) / 2, shared })
      }
    }
  }

  none
}

type Verdict = all_match | none_match | unsure(Shared)

// Follows the first suffix and the last for as long as they're the same.
fn judge(edit index: Index, pattern: Pattern, ranks: Ranks, known: Shared) -> Verdict {
  require ranks.start < ranks.end

  (first, last) = (index.position_at(ranks.start), index.position_at(ranks.end - 1))
  (first_document, last_document) = (index.document_at(first), index.document_at(last))
  var depth = known.depth, progress = known.progress
  loop {
    low = index.piece(first_document, first + depth)
    high = index.piece(last_document, last + depth)
    same = low.common_prefix(high)
    if same.is_empty() {
      // A suffix that ends here comes before those that go on.
      highest = high.first() else return :none_match
      for byte in (low.first() else 0)..=highest {
        if pattern.after(progress, byte) is not none { return :unsure(Shared { depth, progress }) }
      }

      return :none_match
    }

    for byte in same {
      progress = pattern.after(progress, byte) else return :none_match
      if pattern.is_done(progress) { return :all_match }
    }

    depth += same.size
  }
}

pub type Found { pattern: read Pattern, pub readonly count: Position }

pub fn find(edit index: Index, pattern: Pattern) -> Found {
  var walk = Walk.new(index), count: Position = 0
  while walk.next(edit index, pattern) is some(ranks) { count += ranks.count() }
  Found { pattern, count }
}

Found is Matches {
  fn total(self) -> Position { @count }

  fn each_run<E>(self, edit index: Index, visit: fn(Ranks, edit Index) fails E) {
    var walk = Walk.new(index)
    while walk.next(edit index, @pattern) is some(ranks) { visit(ranks, edit index) }
  }
}

// Calls `visit` with each match's spelling, and a stretch that has that in place of the match, in
// the order of the documents and then of the offsets.
pub fn each_match<E>(
  edit index: Index,
  room: Room,
  found: Found,
  context: Size,
  visit: fn([u8], take Stretch) fails E | io.Error,
) {
  var document = Document { name_start: 0, start: 0, end: 0 }, name = List<u8>()
  ordering.each_batch(edit index, found, room, (positions, edit source) => {
    for position in positions {
      start = Position.of(position) else panic("only positions were sorted")
      if not document.has(start) {
        document = source.document_at(start)
        name = source.name(document)
      }

      (end, spelling) = read_match(edit source, document, start, found.pattern)
      before = source.text(document, max(start - context, document.start), start)
      after = source.text(document, end, min(end + context, document.end))
      (offset, text) = (start - before.size - document.start, concat([before, spelling, after]))
      visit(spelling, Stretch { name, offset, text, starts: [before.size] })
    }
  })
}

// Returns where a match ends, and its spelling. It doesn't take the suffix array's word for it.
fn read_match(
  edit index: Index,
  document: Document,
  start: Position,
  pattern: Pattern,
) -> (Position, List<u8>) {
  claim if succeeds { start <= result.0 <= document.end }

  var matcher = Matcher.new()
  loop {
    piece = index.piece(document, start + matcher.size)
    match matcher.add(pattern, piece) {
      :matched => return (start + matcher.size, matcher.spelling)
      :unfinished if not piece.is_empty() => {}
      else => fail Damaged {}
    }
  }
}
