// Finds the occurrences of a fragment.
must only panic explicitly

import io
import ./blocks { Damaged, content_bytes, content_of }
import ./fields { Position }
import ./index { Document, Index, Ranks }
import ./meaning { edges_decide }
import ./ordering { Matches, Room }

// Makes two binary searches. The first also narrows the second, so a rare fragment needs few reads.
pub fn find(edit index: Index, fragment: [u8]) -> Ranks {
  // In a sound index, it finds every occurrence, once each, and none that leaves its document.
  claim every stored: List<u8> {
    contents = index.contents(stored)
    if succeeds and index.has_read(old index, stored) and contents.is_sound() {
      contents.lists_matches(fragment, result.start, result.end)
    }
  }

  spec (count, size) = (index.layout.suffix_count, fragment.size)
  var start: Position = 0, high = index.layout.suffix_count, end = high
  while start < high {
    invariant start <= high <= end <= count and index.is_still(old index)
    invariant every stored: List<u8> {
      contents = index.contents(stored)
      if index.has_read(old index, stored) and contents.is_sound() {
        index.agrees_with(stored)
          and (start == 0 or contents.prefix(start - 1, size).less(fragment))
          and (high == count or not contents.prefix(high, size).less(fragment))
          and (end == count or fragment.less(contents.prefix(end, size)))
      }
    }

    middle = (start + high) / 2
    prefix = prefix_at(edit index, middle, fragment.size)
    if prefix.less(fragment) { start = middle + 1 } else { high = middle }
    if high == middle and prefix != fragment { end = middle }
  }

  var low = start
  while low < end {
    invariant start <= low <= end <= count and index.is_still(old index)
    invariant every stored: List<u8> {
      contents = index.contents(stored)
      if index.has_read(old index, stored) and contents.is_sound() {
        index.agrees_with(stored)
          and (start == 0 or contents.prefix(start - 1, size).less(fragment))
          and (start == count or not contents.prefix(start, size).less(fragment))
          and (low == start or not fragment.less(contents.prefix(low - 1, size)))
          and (end == count or fragment.less(contents.prefix(end, size)))
      }
    }

    middle = (low + end) / 2
    if fragment.less(prefix_at(edit index, middle, fragment.size)) {
      end = middle
    } else {
      low = middle + 1
    }
  }

  prove every stored: List<u8> {
    contents = index.contents(stored)
    if index.has_read(old index, stored) and contents.is_sound() {
      contents.lists_matches(fragment, start, low)
    }
  } by {
    edges_decide(index.contents(stored), fragment, size, start, low)
  }

  Ranks { start, end: low }
}

// Returns up to `size` bytes of the suffix that has this rank.
fn prefix_at(edit index: Index, rank: Position, size: Size) -> List<u8> {
  claim index.is_still(old index)
  claim every stored: List<u8> {
    if succeeds and index.has_read(old index, stored) and index.contents(stored).has_sound_table() {
      index.agrees_with(stored) and result == index.contents(stored).prefix(rank, size)
    }
  }

  position = index.position_at(rank)
  document = index.document_at(position)
  index.text(document, position, min(position + size, document.end))
}

// Matches that are close together in one document, and the text that has them and their context.
// That text is at `offset` in the document, and `starts` says where each match is in the text. They
// all have the same `match_size` bytes.
pub data Stretch { name: [u8], offset: Size, text: List<u8>, starts: List<Size>, match_size: Size }

pub data NamedDocument { document: Document, name: List<u8> }

// Calls `visit` with the positions of the matches, in order, some at a time. Those of one call are
// all in the document that it's given.
pub fn each_in_document<E>(
  edit index: Index,
  matches: any Matches,
  room: Room,
  visit: fn(NamedDocument, [Int], edit Index) fails E | Damaged | io.Error,
) {
  var latest: NamedDocument? = none  // A document's matches may go on in the next batch.
  ordering.each_batch(edit index, matches, room, (positions, edit source) => {
    var rest = positions
    while not rest.is_empty() {
      first = Position.of(rest[0]) else panic("only positions were sorted")
      if latest?.document.has(first) != true {
        document = source.document_at(first)
        latest = NamedDocument { document, name: source.name(document) }
      }

      named = latest else panic("it has just been found")
      count = rest.partition_point(position => position < named.document.end)
      visit(named, rest[..count], edit source)
      rest = rest[count..]
    }
  })
}

// Calls `visit` with all the matches, in the order of the documents and then of the offsets.
pub fn each_stretch<E>(
  edit index: Index,
  room: Room,
  fragment: [u8],
  ranks: Ranks,
  context: Size,
  visit: fn(take Stretch) fails E | io.Error,
) {
  each_in_document(edit index, ranks, room, (named, positions, edit source) => {
    var rest = positions
    while not rest.is_empty() {
      if not named.document.has(rest[0]) { panic("the positions are in their document") }

      // A stretch needs no block that its first match doesn't, so damage hides no earlier match.
      reach = fragment.size + context
      limit = (rest[0] + reach).round_up(content_bytes) - reach
      near = rest[..max(rest.partition_point(position => position <= limit), 1)]
      visit(read_stretch(edit source, named.document, named.name, near, fragment, context))
      rest = rest[near.size..]
    }
  })
}

// It doesn't take the suffix array's word for it: the fragment has to be at each position.
fn read_stretch(
  edit index: Index,
  document: Document,
  name: [u8],
  positions: [Int],
  fragment: [u8],
  context: Size,
) -> Stretch {
  require positions.size > 0, document.has(positions[0])

  // The text is all in the document, and no context that fits there is left out.
  claim if succeeds {
    result.offset == max(positions[0] - document.start - context, 0)
      and document.start + result.offset + result.text.size
        == min(positions[positions.size - 1] + fragment.size + context, document.end)
  }

  // Each match is listed at its own offset, is the fragment, and ends within the document.
  claim if succeeds {
    result.match_size == fragment.size
      and result.starts.size == positions.size
      and every i in 0..positions.size {
        document.start + result.offset + result.starts[i] == positions[i]
          and appears_at(result.text, fragment, result.starts[i])
          and positions[i] + fragment.size <= document.end
      }
  }

  // The text is the index's own.
  claim every stored: List<u8> {
    if succeeds and index.has_read(old index, stored) {
      appears_at(content_of(stored), result.text, document.start + result.offset)
    }
  }

  (first, last) = (positions[0], positions[positions.size - 1])
  if not (first <= last < document.end) { panic("the positions are in order") }
  start = max(first - context, document.start)
  text = index.text(document, start, min(last + fragment.size + context, document.end))
  starts = positions.map(position => {
    if not (first <= position <= last) { panic("the positions are in order") }
    if text.slice(position - start, position - start + fragment.size) != fragment {
      fail Damaged {}
    }

    Size(position - start)
  })

  Stretch { name, offset: start - document.start, text, starts, match_size: fragment.size }
}

// Returns the context on each side of a match that's at `start` in a stretch's text.
pub inline fn around(text: [u8], start: Size, match_size: Size, context: Size) -> ([u8], [u8]) {
  claim result.0.size == min(context, start)
  claim result.1.size == min(context, text.size - start - match_size)

  if start + match_size > text.size { panic("a stretch has its matches") }
  (text[..start].last_items(context), text[start + match_size..].first_items(context))
}
