// Finds the places that match a pattern (pattern.stet). Each spelling has its own run of ranks, and
// there may be any number of those, so they're found one at a time and never kept.
//
// The suffixes between two others share all that those two do. So reading the first and the last
// of some ranks often shows that all of them match, or that none does. If not, they're cut in half.
must only panic explicitly

import ./fields { Position }
import ./index { Index, Ranks }
import ./pattern { Pattern, Progress }

// The first `depth` bytes of some suffixes are the same, and take a match this far.
data Shared { depth: Size, progress: Progress }

// The ranks that are left before `end`.
data Part { end: Position, shared: Shared }

// The ranks before `start` are done. Each part is half of the one below it at most, so they're few.
pub type Walk { start: Position = 0, parts: List<Part> }

pub fn Walk.new(index: Index) -> Walk {
  shared = Shared { depth: 0, progress: Progress.new() }
  Walk { parts: [Part { end: index.layout.suffix_count, shared }] }
}

// Returns the next ranks that all match.
pub fn Walk.next(edit self, edit index: Index, pattern: Pattern) -> Ranks? {
  while @parts.pop() is some(part) {
    if part.end <= @start { continue }
    ranks = Ranks { start: @start, end: part.end }
    match judge(edit index, pattern, ranks, part.shared) {
      :all_match => {
        @start = ranks.end
        return ranks
      }
      :none_match => @start = ranks.end
      :unsure(shared) => {
        @parts.push(Part { end: ranks.end, shared })
        @parts.push(Part { end: (ranks.start + ranks.end) / 2, shared })
      }
    }
  }

  none
}

type Verdict = all_match | none_match | unsure(Shared)

// Follows the first suffix and the last for as long as they're the same.
fn judge(edit index: Index, pattern: Pattern, ranks: Ranks, known: Shared) -> Verdict {
  require ranks.start < ranks.end

  (first, last) = (index.position_at(ranks.start), index.position_at(ranks.end - 1))
  (first_document, last_document) = (index.document_at(first), index.document_at(last))
  var depth = known.depth, progress = known.progress
  loop {
    low = index.piece(first_document, first + depth)
    high = index.piece(last_document, last + depth)
    same = low.common_prefix(high)
    if same.is_empty() {
      // A suffix that ends here comes before those that go on.
      highest = high.first() else return :none_match
      for byte in (low.first() else 0)..=highest {
        if pattern.after(progress, byte) is not none { return :unsure(Shared { depth, progress }) }
      }

      return :none_match
    }

    for byte in same {
      progress = pattern.after(progress, byte) else return :none_match
      if pattern.is_done(progress) { return :all_match }
    }

    depth += same.size
  }
}

pub fn count(edit index: Index, pattern: Pattern) -> Size {
  var walk = Walk.new(index), total: Size = 0
  while walk.next(edit index, pattern) is some(ranks) { total += ranks.count() }
  total
}
