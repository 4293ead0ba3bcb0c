// What the bytes of an index mean, in the plainest terms. Only claims use this.
part uniqueness

import ./blocks { content_of }
import ./layout { Layout, trailer_bytes }

// An index without its checksums.
pub spec data Contents { bytes: List<u8>, layout: Layout }

// What a file with these bytes says. With no trailer, it says nothing.
pub spec fn Contents.of(stored: [u8]) -> Contents {
  bytes = content_of(stored)
  nothing = Layout { documents_end: 0, document_count: 0, suffix_count: 0 }
  if bytes.size < trailer_bytes { return Contents { bytes, layout: nothing } }
  trailer = bytes[bytes.size - trailer_bytes..]
  Contents { bytes, layout: Layout.from_trailer(trailer) else nothing }
}

pub spec fn Contents.number_at(self, at: Int, size: Int) -> Int {
  if 0 <= at <= at + size <= @bytes.size { little_endian(@bytes[at..at + size]) } else { 0 }
}

// The table is a list of marks: where the first name starts, where its text starts and ends, and so
// on.
pub spec fn Contents.mark(self, number: Int) -> Int {
  opaque

  claim result >= 0

  @number_at(@layout.documents_end + 8 * number, 8)
}

pub spec fn Contents.text_start(self, document: Int) -> Int { @mark(2 * document + 1) }

pub spec fn Contents.text_end(self, document: Int) -> Int { @mark(2 * document + 2) }

pub spec fn Contents.is_in(self, document: Int, position: Int) -> Bool {
  0 <= document < @layout.document_count and @text_start(document) <= position < @text_end(document)
}

// An entry of the suffix array.
pub spec fn Contents.position(self, rank: Int) -> Int {
  opaque

  @number_at(@layout.array_start() + rank * @layout.position_bytes(), @layout.position_bytes())
}

// The text from a position to the end of its document. It's empty if the position isn't in any.
pub spec fn Contents.suffix(self, position: Int) -> [u8] {
  opaque

  document = range_list(0, @layout.document_count).find_where(number => @is_in(number, position))
    else return []
  if @text_end(document) <= @bytes.size { @bytes[position..@text_end(document)] } else { [] }
}

// The suffix that has this rank.
pub spec fn Contents.ranked(self, rank: Int) -> [u8] { @suffix(@position(rank)) }

// The documents follow one another, and none overlaps the next.
pub spec fn Contents.has_sound_table(self) -> Bool {
  (every later in 0..@layout.document_count {
    @text_end(later) <= @layout.documents_end <= @bytes.size
      and every earlier in 0..later { @text_end(earlier) <= @text_start(later) }
  })
}

// The array has each position of the text once, and no other.
pub spec fn Contents.has_each_position(self) -> Bool {
  (every document in 0..@layout.document_count {
    every position in @text_start(document)..@text_end(document) {
      any rank in 0..@layout.suffix_count { @position(rank) == position }
    }
  })
    and (every rank in 0..@layout.suffix_count {
      any document in 0..@layout.document_count { @is_in(document, @position(rank)) }
    })
}

// Whether one position belongs before another in the array. Of equal suffixes, the earlier does.
pub spec fn Contents.comes_before(self, first: Int, second: Int) -> Bool {
  @suffix(first).less(@suffix(second)) or (@suffix(first) == @suffix(second) and first < second)
}

pub spec fn Contents.is_sorted(self) -> Bool {
  every later in 0..@layout.suffix_count {
    every earlier in 0..later { @comes_before(@position(earlier), @position(later)) }
  }
}

// What a build is meant to make.
pub spec fn Contents.is_sound(self) -> Bool {
  @has_sound_table() and @has_each_position() and @is_sorted()
}

// The fragment is at this position, and ends within the document that it starts in.
pub spec fn Contents.has_match(self, fragment: [u8], position: Int) -> Bool {
  appears_at(@bytes, fragment, position) and any document in 0..@layout.document_count {
    @is_in(document, position) and position + fragment.size <= @text_end(document)
  }
}

// These ranks have the position of each match once, and no other.
pub spec fn Contents.lists_matches(self, fragment: [u8], start: Int, end: Int) -> Bool {
  opaque

  (every position in 0..@bytes.size {
    if @has_match(fragment, position) {
      any rank in start..end { @position(rank) == position }
    }
  })
    and (every rank in start..end {
      @has_match(fragment, @position(rank))
        and every earlier in start..rank { @position(earlier) != @position(rank) }
    })
}

// Up to `size` bytes of the suffix that has this rank.
pub spec fn Contents.prefix(self, rank: Int, size: Size) -> [u8] {
  opaque

  suffix = @suffix(@position(rank))
  suffix[..min(size, suffix.size)]
}

pub proof fn suffix_ends_with_its_document(contents: Contents, document: Int, position: Int) {
  about contents.suffix(position), contents.text_end(document)

  require contents.has_sound_table(), contents.is_in(document, position)

  claim contents.suffix(position) == contents.bytes[position..contents.text_end(document)]
}

// Cutting two strings to the same size can make them equal, but can't turn them round.
proof fn cutting_keeps_order(a: [u8], b: [u8], size: Int) {
  require size >= 0, not b.less(a)
  claim not b[..min(size, b.size)].less(a[..min(size, a.size)])

  shared = min(size, min(a.size, b.size))
  (cut_a, cut_b) = (a[..min(size, a.size)], b[..min(size, b.size)])
  if a[..shared] == b[..shared] {
    less_past(b, a, shared)
    less_past(cut_b, cut_a, shared)
  } else {
    // They differ before either is cut, and that decides both orders.
    less_before(b, a, shared)
    less_before(cut_b, cut_a, shared)
  }
}

proof fn prefixes_are_sorted(contents: Contents, size: Size, earlier: Int, later: Int) {
  require contents.is_sorted(), 0 <= earlier <= later < contents.layout.suffix_count
  claim not contents.prefix(later, size).less(contents.prefix(earlier, size))

  (a, b) = (contents.suffix(contents.position(earlier)), contents.suffix(contents.position(later)))
  cutting_keeps_order(a, b, size)
}

// A suffix that's between two others shares all that they do, and its next byte is between theirs.
pub proof fn lies_between(contents: Contents, low: Int, rank: Int, high: Int, size: Int) {
  spec first = contents.ranked(low)
  spec middle = contents.ranked(rank)
  spec last = contents.ranked(high)

  require contents.is_sorted(), 0 <= low <= rank <= high < contents.layout.suffix_count
  require 0 <= size <= first.size, size <= last.size, first[..size] == last[..size]

  claim size <= middle.size and middle[..size] == last[..size]
  claim if size < middle.size { size < last.size and middle[size] <= last[size] }
  claim if size < first.size { size < middle.size and first[size] <= middle[size] }

  prove not middle.less(first) and not last.less(middle)

  // Cut to `size`, it lies between two equal strings.
  cutting_keeps_order(first, middle, size)
  cutting_keeps_order(middle, last, size)  // and the same from above

  // So what comes next decides both orders.
  less_past(middle, first, size)
  less_past(last, middle, size)  // and the same from above
}

proof fn prefix_shows_a_match(contents: Contents, fragment: [u8], size: Size, rank: Int) {
  require contents.is_sound(), 0 <= rank < contents.layout.suffix_count, size == fragment.size
  claim (contents.prefix(rank, size) == fragment)
    == contents.has_match(fragment, contents.position(rank))
}

// What binary searches leave: the ranks on each side of `start` and of `end` have been compared.
pub proof fn edges_decide(contents: Contents, fragment: [u8], size: Size, start: Int, end: Int) {
  require contents.is_sound(),
    0 <= start <= end <= contents.layout.suffix_count,
    size == fragment.size
  require start == 0 or contents.prefix(start - 1, size).less(fragment)
  require start == end or not contents.prefix(start, size).less(fragment)
  require start == end or not fragment.less(contents.prefix(end - 1, size))
  require end == contents.layout.suffix_count or fragment.less(contents.prefix(end, size))
  claim contents.lists_matches(fragment, start, end)

  prove every rank in 0..contents.layout.suffix_count {
    (start <= rank < end) == contents.has_match(fragment, contents.position(rank))
  } by {
    // A match is a prefix that equals the fragment, and each rank is ordered against an edge.
    prefix_shows_a_match(contents, fragment, size, rank)
    if rank < start {
      prefixes_are_sorted(contents, size, rank, start - 1)
    } else if rank < end {
      prefixes_are_sorted(contents, size, start, rank)
      prefixes_are_sorted(contents, size, rank, end - 1)
    } else {
      prefixes_are_sorted(contents, size, end, rank)
    }
  }
}
