// Finds the occurrences of a fragment.
must only panic explicitly

import ./blocks { Damaged }
import ./fields { Position }
import ./index { Document, Index, Ranks }
import ./ordering { Room }

pub fn find(edit index: Index, fragment: [u8]) -> Ranks {
  start = first_rank_where(edit index, 0, fragment.size, prefix => not prefix.less(fragment))
  end = first_rank_where(edit index, start, fragment.size, prefix => fragment.less(prefix))
  Ranks { start, end }
}

// A binary search, from rank `from`, by the first `size` bytes of each suffix.
fn first_rank_where(
  edit index: Index,
  from: Position,
  size: Size,
  is_reached: fn([u8]) -> Bool,
) -> Position {
  claim if succeeds { result >= from }

  var low = from, high = index.layout.suffix_count
  while low < high {
    middle = (low + high) / 2
    position = index.position_at(middle)
    document = index.document_at(position)
    prefix = index.text(document, position, min(position + size, document.end))
    if is_reached(prefix) { high = middle } else { low = middle + 1 }
  }

  low
}

// An occurrence, with the text on each side. `offset` counts bytes from the start of its document.
pub data Match { name: List<u8>, offset: Size, before: List<u8>, after: List<u8> }

// Calls `visit` with each match, in the order of the documents and then of the offsets.
pub fn each_match<E>(
  edit index: Index,
  room: Room,
  fragment: [u8],
  ranks: Ranks,
  context: Size,
  visit: fn(Match) fails E,
) {
  var document = Document { name_start: 0, start: 0, end: 0 }
  ordering.each_batch(edit index, ranks, room, (positions, edit source) => {
    for number in positions {
      position = Position.of(number) else panic("only positions were sorted")
      if not document.has(position) { document = source.document_at(position) }
      visit(read_match(edit source, document, position, fragment, context))
    }
  })
}

// It doesn't take the suffix array's word for it: the fragment has to be there.
fn read_match(
  edit index: Index,
  document: Document,
  position: Position,
  fragment: [u8],
  context: Size,
) -> Match {
  require document.has(position)

  // The match and its context all fit in the document, and no context that fits is left out.
  claim if succeeds {
    result.offset == position - document.start
      and result.offset + fragment.size <= document.end - document.start
      and result.before.size == min(context, result.offset)
      and result.after.size == min(context, document.end - position - fragment.size)
  }

  end = position + fragment.size
  if end > document.end or index.text(document, position, end) != fragment { fail Damaged {} }
  Match {
    name: index.name(document),
    offset: position - document.start,
    before: index.text(document, max(position - context, document.start), position),
    after: index.text(document, end, min(end + context, document.end)),
  }
}
