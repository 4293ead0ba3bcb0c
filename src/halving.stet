// Why a loose search finds each match. Only claims use this.
part of loose

// It's what the index really has at its rank.
spec fn Suffix.is_in(self, contents: Contents) -> Bool {
  @document.start <= @position < @document.end <= contents.bytes.size
    and contents.ranked(@rank) == contents.bytes[@position..@document.end]
    and appears_at(contents.ranked(@rank), @head, 0)
}

// The suffixes from `low` to `high` all start with these bytes, in which no match ends.
spec fn Shared.covers(self, contents: Contents, pattern: Pattern, low: Int, high: Int) -> Bool {
  opaque

  0 <= low <= high < contents.layout.suffix_count
    and @depth <= contents.ranked(low).size
    and @depth <= contents.ranked(high).size
    and contents.ranked(low)[..@depth] == contents.ranked(high)[..@depth]
    and pattern.after_all(contents.ranked(high)[..@depth]) == @progress
    and (@depth == 0 or not pattern.is_done(@progress))
}

spec fn can_judge(
  contents: Contents,
  pattern: Pattern,
  first: Suffix,
  last: Suffix,
  known: Shared,
) -> Bool {
  contents.is_sorted()
    and first.is_in(contents)
    and last.is_in(contents)
    and known.covers(contents, pattern, first.rank, last.rank)
}

spec fn Verdict.is_right(self, contents: Contents, pattern: Pattern, low: Int, high: Int) -> Bool {
  match self {
    :all_match => every rank in low..=high { is_match(contents, pattern, rank) }
    :none_match => every rank in low..=high { not is_match(contents, pattern, rank) }
    :unsure(shared) => shared.covers(contents, pattern, low, high)
  }
}

// Its parts have all the ranks that are left, and what it knows of each is true.
spec fn Walk.is_right(self, contents: Contents, pattern: Pattern) -> Bool {
  if @parts.is_empty() { return @start == contents.layout.suffix_count }
  floor = @floor else return false
  @parts[0].last.rank + 1 == contents.layout.suffix_count
    and floor.is_in(contents)
    and every part in @parts {
      part.last.is_in(contents)
        and part.shared.covers(contents, pattern, floor.rank, part.last.rank)
    }
}

proof fn covers_less(
  contents: Contents,
  pattern: Pattern,
  shared: Shared,
  low: Int,
  from: Int,
  to: Int,
  high: Int,
) {
  about shared.covers(contents, pattern, low, high), shared.covers(contents, pattern, from, to)

  require contents.is_sorted(), shared.covers(contents, pattern, low, high)
  require low <= from <= to <= high

  claim shared.covers(contents, pattern, from, to)

  lies_between(contents, low, from, high, shared.depth)
  lies_between(contents, low, to, high, shared.depth)
}

// A match that goes on hasn't failed or ended before.
proof fn was_going_on(pattern: Pattern, text: [u8], earlier: Int, size: Int) {
  require 0 <= earlier < size <= text.size, pattern.after_all(text[..size]) is not none
  claim pattern.after_all(text[..earlier]) is some(progress) and not pattern.is_done(progress)
  decreases size

  if earlier < size - 1 { was_going_on(pattern, text, earlier, size - 1) }
}

// A text whose first `depth` bytes leave a match unfinished needs one more that it can go on with.
proof fn needs_next_byte(pattern: Pattern, text: [u8], depth: Int, progress: Progress) {
  require 0 <= depth <= text.size, pattern.after_all(text[..depth]) == progress
  require depth == 0 or not pattern.is_done(progress)
  claim if depth < text.size {
    pattern.after_all(text[..depth + 1]) == pattern.after(progress, text[depth])
  }

  claim if pattern.accepts(text) {
    depth < text.size and pattern.after(progress, text[depth]) is not none
  }

  prove every size in 1..=text.size {
    if pattern.after_all(text[..size]) is some(last) and pattern.is_done(last) {
      depth < text.size and pattern.after(progress, text[depth]) is not none
    }
  } by {
    if size < depth { was_going_on(pattern, text, size, depth) }
    if size > depth + 1 { was_going_on(pattern, text, depth + 1, size) }
  }
}

// The first and the last have the same next byte, so it settles all of them or none.
proof fn same_byte(
  contents: Contents,
  pattern: Pattern,
  shared: Shared,
  low: Int,
  high: Int,
  byte: u8,
) {
  require contents.is_sorted(), shared.covers(contents, pattern, low, high)
  require contents.ranked(low).get(shared.depth) == byte
  require contents.ranked(high).get(shared.depth) == byte
  claim if shared.after(pattern, byte) returns verdict {
    verdict.is_right(contents, pattern, low, high)
  }

  prove every rank in low..=high {
    match pattern.after(shared.progress, byte) {
      none => not is_match(contents, pattern, rank)
      some(next) => not pattern.is_done(next) or is_match(contents, pattern, rank)
    }
  } by {
    lies_between(contents, low, rank, high, shared.depth)
    needs_next_byte(pattern, contents.ranked(rank), shared.depth, shared.progress)
  }
}

// No match can go on with a byte that's between the first's next one and the last's.
proof fn no_byte_between(
  contents: Contents,
  pattern: Pattern,
  shared: Shared,
  low: Int,
  high: Int,
) {
  require contents.is_sorted(), shared.covers(contents, pattern, low, high)
  require if contents.ranked(high).get(shared.depth) is some(highest) {
    not can_go_on(pattern, shared.progress, contents.ranked(low).get(shared.depth) else 0, highest)
  }

  claim Verdict.none_match.is_right(contents, pattern, low, high)

  prove every rank in low..=high { not is_match(contents, pattern, rank) } by {
    lies_between(contents, low, rank, high, shared.depth)
    needs_next_byte(pattern, contents.ranked(rank), shared.depth, shared.progress)
  }
}

// Of the ranks between `from` and `end`, the last `count` match.
proof fn adds_matches(contents: Contents, pattern: Pattern, from: Int, end: Int, count: Int) {
  require 0 <= from <= end - count <= end
  require every rank in from..end { is_match(contents, pattern, rank) == (rank >= end - count) }
  claim matches_before(contents, pattern, end) == matches_before(contents, pattern, from) + count
  decreases end - from

  if from < end {
    adds_matches(contents, pattern, from, end - 1, max(count - 1, 0))
  }
}
