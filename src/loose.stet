// Finds the places that match a pattern (pattern.stet). Each spelling has its own run of ranks, and
// there may be any number of those, so they're found one at a time and few are kept.
//
// The suffixes between two others share all that those two do. So reading the first and the last
// of some ranks often shows that all of them match, or that none does. If not, they're cut in half.
must only panic explicitly

part halving

import io
import ./blocks { Damaged }
import ./fields { Position, max_position }
import ./index { Document, Index, Ranks }
import ./meaning { Contents, lies_between }
import ./ordering { Matches, Room }
import ./pattern { Matcher, Pattern, Progress }
import ./search { Stretch }

const max_kept_runs = 1024

// Whether the suffix that has this rank starts with a match, which is then within its document.
spec fn is_match(contents: Contents, pattern: Pattern, rank: Int) -> Bool {
  opaque

  pattern.accepts(contents.ranked(rank))
}

pub spec fn matches_before(contents: Contents, pattern: Pattern, end: Int) -> Int {
  range_list(0, end).count(rank => is_match(contents, pattern, rank))
}

// An entry of the array, and the first piece of its text, which is usually all that's needed.
data Suffix { rank: Position, position: Position, document: Document, head: List<u8> }

fn read_suffix(edit index: Index, rank: Position) -> Suffix {
  claim index.is_still(old index) and if succeeds { result.rank == rank }
  claim every stored: List<u8> {
    contents = index.contents(stored)
    if succeeds and index.has_read(old index, stored) and contents.has_sound_table() {
      index.agrees_with(stored) and result.is_in(contents)
    }
  }

  position = index.position_at(rank)
  document = index.document_at(position)
  Suffix { rank, position, document, head: index.piece(document, position) }
}

// Returns some of the text that follows the first `depth` bytes. It's empty only if there's none.
fn Suffix.piece(self, edit index: Index, depth: Size) -> List<u8> {
  claim index.is_still(old index)
  claim every stored: List<u8> {
    text = index.contents(stored).ranked(@rank)
    if succeeds and index.has_read(old index, stored) and @is_in(index.contents(stored)) {
      index.agrees_with(stored)
        and appears_at(text, result, depth)
        and result.is_empty() == (depth == text.size)
    }
  }

  if depth < @head.size { @head[depth..] } else { index.piece(@document, @position + depth) }
}

// The first `depth` bytes of some suffixes are the same, and take a match this far.
data Shared { depth: Size, progress: Progress }

// The ranks that are left, up to and including `last`'s.
data Part { last: Suffix, shared: Shared }

// The ranks before `start` are done. `floor` is the last of them, or at first the lowest of all. It
// stands in for the suffix at `start`, so that cutting a part in half reads only one more. Each
// part is half of the one below it at most, so there are few.
type Walk { start: Position = 0, floor: Suffix?, parts: List<Part> }
  claim every part in @parts { @start <= part.last.rank < max_position }
  claim @parts.is_empty() or (@floor is some(floor) and floor.rank <= @start)
  claim every upper in 0..@parts.size {
    every lower in 0..upper { @parts[upper].last.rank < @parts[lower].last.rank }
  }

fn Walk.new(edit index: Index) -> Walk {
  claim index.is_still(old index) and if succeeds { result.start == 0 }
  claim every stored: List<u8> {
    contents = index.contents(stored)
    if succeeds and index.has_read(old index, stored) and contents.is_sound() {
      index.agrees_with(stored) and every pattern: Pattern { result.is_right(contents, pattern) }
    }
  }

  last_rank = Position.of(index.layout.suffix_count - 1) else return Walk { floor: none, parts: [] }
  shared = Shared { depth: 0, progress: Progress.new() }
  last = read_suffix(edit index, last_rank)
  Walk { floor: read_suffix(edit index, 0), parts: [Part { last, shared }] }
}

// Returns the next ranks that all match.
fn Walk.next(edit self, edit index: Index, pattern: Pattern) -> Ranks? {
  claim index.is_still(old index)
  claim if succeeds {
    match result {
      some(ranks) => old @start <= ranks.start and ranks.end == @start
      none => old @start <= @start and @parts.is_empty()
    }
  }

  // Of the ranks that it passes, it returns just those that match.
  claim every stored: List<u8> {
    contents = index.contents(stored)
    if succeeds
        and index.has_read(old index, stored)
        and contents.is_sound()
        and (old self).is_right(contents, pattern) {
      index.agrees_with(stored)
        and @is_right(contents, pattern)
        and every rank in old @start..@start {
          is_match(contents, pattern, rank) == (result is some(ranks) and rank >= ranks.start)
        }
    }
  }

  while @parts.pop() is some(part) {
    invariant every stored: List<u8> {
      contents = index.contents(stored)
      if index.has_read(old index, stored)
          and contents.is_sound()
          and (old self).is_right(contents, pattern) {
        index.agrees_with(stored)
          and @is_right(contents, pattern)
          and every rank in old @start..@start { not is_match(contents, pattern, rank) }
      }
    }

    floor = @floor else panic("there are suffixes")
    first = if @start == part.last.rank { part.last } else { floor }
    verdict = judge(edit index, pattern, first, part.last, part.shared)
    if verdict is :unsure(shared) {
      if @start == part.last.rank { fail Damaged {} }  // One suffix was read in two ways.
      middle = read_suffix(edit index, (@start + part.last.rank) / 2)
      @parts.push(Part { last: part.last, shared })
      @parts.push(Part { last: middle, shared })
      continue
    }

    ranks = Ranks { start: @start, end: part.last.rank + 1 }
    (@start, @floor) = (ranks.end, part.last)
    if verdict is :all_match { return ranks }
  }

  none
}

type Verdict = all_match | none_match | unsure(Shared)

// Judges two suffixes and all that are between them, by following both while they're the same.
fn judge(
  edit index: Index,
  pattern: Pattern,
  first: Suffix,
  last: Suffix,
  known: Shared,
) -> Verdict {
  claim index.is_still(old index)
  claim every stored: List<u8> {
    contents = index.contents(stored)
    if succeeds
        and index.has_read(old index, stored)
        and can_judge(contents, pattern, first, last, known) {
      index.agrees_with(stored) and result.is_right(contents, pattern, first.rank, last.rank)
    }
  }

  var shared = known
  loop {
    invariant index.is_still(old index)
    invariant every stored: List<u8> {
      contents = index.contents(stored)
      if index.has_read(old index, stored) and can_judge(contents, pattern, first, last, known) {
        index.agrees_with(stored) and shared.covers(contents, pattern, first.rank, last.rank)
      }
    }

    depth = shared.depth
    (low, high) = (first.piece(edit index, depth), last.piece(edit index, depth))
    same = low.common_prefix(high)
    if same.is_empty() {
      // A suffix that ends here comes before those that go on.
      if high.first() is some(highest)
          and can_go_on(pattern, shared.progress, low.first() else 0, highest) {
        return :unsure(shared)
      }

      prove every stored: List<u8> {
        contents = index.contents(stored)
        if index.has_read(old index, stored) and can_judge(contents, pattern, first, last, known) {
          Verdict.none_match.is_right(contents, pattern, first.rank, last.rank)
        }
      } by {
        no_byte_between(index.contents(stored), pattern, shared, first.rank, last.rank)
      }

      return :none_match
    }

    for at, byte in same {
      invariant shared.depth == depth + at
      invariant every stored: List<u8> {
        contents = index.contents(stored)
        if index.has_read(old index, stored) and can_judge(contents, pattern, first, last, known) {
          shared.covers(contents, pattern, first.rank, last.rank)
        }
      }

      verdict = shared.after(pattern, byte)
      prove every stored: List<u8> {
        contents = index.contents(stored)
        if index.has_read(old index, stored) and can_judge(contents, pattern, first, last, known) {
          verdict.is_right(contents, pattern, first.rank, last.rank)
        }
      } by {
        same_byte(index.contents(stored), pattern, shared, first.rank, last.rank, byte)
      }

      :unsure(longer) = verdict else return verdict
      shared = longer
    }
  }
}

// Judges suffixes that all go on with this byte.
fn Shared.after(self, pattern: Pattern, byte: u8) -> Verdict {
  progress = pattern.after(@progress, byte) else return :none_match
  if pattern.is_done(progress) { return :all_match }
  :unsure(Shared { depth: Size.of(@depth + 1) else panic("no suffix is so long"), progress })
}

fn can_go_on(pattern: Pattern, progress: Progress, lowest: u8, highest: u8) -> Bool {
  any byte in lowest..=highest { pattern.after(progress, byte) is not none }
}

// It keeps the first runs of ranks, and `rest` finds any others again.
pub type Found {
  pattern: read Pattern,
  pub readonly count: Position,
  kept_runs: List<Ranks>,
  rest: Walk?,
}

pub fn find(edit index: Index, pattern: Pattern) -> Found {
  // In a sound index, it counts every suffix that starts with a match, and no other.
  claim every stored: List<u8> {
    contents = index.contents(stored)
    if succeeds and index.has_read(old index, stored) and contents.is_sound() {
      result.count == matches_before(contents, pattern, contents.layout.suffix_count)
    }
  }

  var walk = Walk.new(edit index), count: Position = 0, kept_runs = List<Ranks>()
  var rest: Walk? = none
  loop {
    invariant index.is_still(old index) and count <= walk.start
    invariant every stored: List<u8> {
      contents = index.contents(stored)
      if index.has_read(old index, stored) and contents.is_sound() {
        index.agrees_with(stored)
          and walk.is_right(contents, pattern)
          and count == matches_before(contents, pattern, walk.start)
      }
    }

    spec from = copy walk.start
    run = walk.next(edit index, pattern)
    size = run?.count() else 0
    prove every stored: List<u8> {
      contents = index.contents(stored)
      if index.has_read(old index, stored) and contents.is_sound() {
        count + size == matches_before(contents, pattern, walk.start)
      }
    } by {
      adds_matches(index.contents(stored), pattern, from, walk.start, size)
    }

    ranks = run else return Found { pattern, count, kept_runs, rest }
    count += size
    if kept_runs.size < max_kept_runs {
      kept_runs.push(ranks)
      if kept_runs.size == max_kept_runs { rest = walk }
    }
  }
}

Found is Matches {
  fn total(self) -> Position { @count }

  fn each_run<E>(self, edit index: Index, visit: fn(Ranks, edit Index) fails E) {
    for ranks in @kept_runs { visit(ranks, edit index) }
    var walk = copy @rest else return
    while walk.next(edit index, @pattern) is some(ranks) { visit(ranks, edit index) }
  }
}

// Calls `visit` with a stretch for each match, in the order of the documents and then of the
// offsets. The stretch has the match's spelling in place of its real bytes.
pub fn each_match<E>(
  edit index: Index,
  room: Room,
  found: Found,
  context: Size,
  visit: fn(take Stretch) fails E | io.Error,
) {
  search.each_in_document(edit index, found, room, (named, positions, edit source) => {
    (document, name) = (named.document, named.name[..])
    for position in positions {
      start = Position.of(position) else panic("only positions were sorted")
      (end, spelling) = read_match(edit source, document, start, found.pattern)
      before = source.text(document, max(start - context, document.start), start)
      after = source.text(document, end, min(end + context, document.end))
      (offset, text) = (start - before.size - document.start, concat([before, spelling, after]))
      visit(Stretch { name, offset, text, starts: [before.size], match_size: spelling.size })
    }
  })
}

// Returns where a match ends, and its spelling. It doesn't take the suffix array's word for it.
fn read_match(
  edit index: Index,
  document: Document,
  start: Position,
  pattern: Pattern,
) -> (Position, List<u8>) {
  claim if succeeds { document.start <= start <= result.0 <= document.end }

  var matcher = Matcher.new()
  loop {
    piece = index.piece(document, start + matcher.size)
    match matcher.add(pattern, piece) {
      :matched => return (start + matcher.size, matcher.spelling)
      :unfinished if not piece.is_empty() => {}
      else => fail Damaged {}
    }
  }
}
