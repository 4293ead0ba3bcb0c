// Puts a search's matches in the order of their positions. There may be more than fit in memory.
must only panic explicitly

import io
import masks
import sorted/numbers
import ./batch { Batch }
import ./blocks { Damaged }
import ./buckets { Piles }
import ./fields { Fields, Position }
import ./index { Index, Ranks }
import ./pages { Ledger, Pages, Scratch }
import ./plan { Plan }
import ./sorting

const positions_at_once = 1024

// Up to `memory` bytes may be used to order the positions all at once. If that's too little,
// they're sorted by `plan`, in a file in `folder`.
pub data Room { memory: Size, plan: Plan, folder: Path }

// The matches that a search found. `each_run` gives their ranks, which come to `total`.
pub trait Matches {
  total(self) -> Position
  each_run<E>(self, edit index: Index, visit: fn(Ranks, edit Index) fails E)
    fails E | Damaged | io.Error
}

pub Ranks is Matches {
  fn total(self) -> Position { @count() }

  fn each_run<E>(self, edit index: Index, visit: fn(Ranks, edit Index) fails E) {
    visit(self, edit index)
  }
}

// Calls `visit` with the positions of the matches, in order, some at a time. However they were
// ordered, it checks that none is there twice and that none was lost.
pub fn each_batch<E>(
  edit index: Index,
  matches: any Matches,
  room: Room,
  visit: fn([Int], edit Index) fails E,
) {
  var last = -1, left: Size = matches.total()
  sort_positions(edit index, matches, room, (positions, edit source) => {
    for position in positions {
      if position == last { fail Damaged {} }
      if position < last { panic("the matches weren't put in order") }
      last = position
    }

    left = Size.of(left - positions.size) else panic("a match was made up as they were ordered")
    visit(positions, edit source)
  })

  if left > 0 { panic("a match was lost as they were ordered") }
}

type Way = list | bitmap | disk

// Chooses how to order `count` positions that are below `end`.
fn choose_way(count: Position, end: Position, memory: Size) -> Way {
  claim result != :list or 2 * 8 * count <= memory
  claim result != :bitmap or end < 8 * (memory + 1)

  // On some processors, sorting a list takes a second one.
  (list_bytes, bitmap_bytes) = (16 * count, end / 8)
  if min(list_bytes, bitmap_bytes) > memory { return :disk }
  if list_bytes < bitmap_bytes { :list } else { :bitmap }
}

fn sort_positions<E>(
  edit index: Index,
  matches: any Matches,
  room: Room,
  visit: fn([Int], edit Index) fails E,
) {
  match choose_way(matches.total(), index.layout.documents_end, room.memory) {
    :list => sort_as_list(edit index, matches, visit)
    :bitmap => sort_by_bitmap(edit index, matches, visit)
    :disk => sort_on_disk(edit index, matches, room, visit)
  }
}

fn sort_as_list<E>(edit index: Index, matches: any Matches, visit: fn([Int], edit Index) fails E) {
  var positions = List<Int>()
  positions.reserve_exact(matches.total())
  each_position(edit index, matches, position => positions.push(position))
  numbers.sort_ints(edit positions)
  visit(positions, edit index)
}

fn sort_by_bitmap<E>(
  edit index: Index,
  matches: any Matches,
  visit: fn([Int], edit Index) fails E,
) {
  var bitmap = List.filled(index.layout.documents_end.ceil_div(64), u64(0))
  each_position(edit index, matches, position => {
    bitmap[position / 64] |= u64(1) << (position % 64)
  })

  // A position that's there twice has only one bit.
  if bitmap.sum(word => word.count_ones()) != matches.total() { fail Damaged {} }
  var positions = List<Int>()
  for number, word in bitmap {
    var rest = word
    while rest != 0 {
      positions.push(64 * number + masks.first_set_bit(rest))
      rest = masks.clear_first_set_bit(rest)
    }

    pass_on_if_full(edit positions, edit index, visit)
  }

  visit(positions, edit index)
}

fn sort_on_disk<E>(
  edit index: Index,
  matches: any Matches,
  room: Room,
  visit: fn([Int], edit Index) fails E,
) {
  fields = Fields.up_to(index.layout.documents_end)
  scratch = Scratch.new(room.folder, room.plan)
  with Pages = Ledger.new(room.plan) {
    pile = Piles.open(Plan { ..room.plan, workers: 1 }, fields, 1)
    var piler = pile.piler(scratch, 0)
    each_position(edit index, matches, position => piler.add(scratch, [position]))
    piler.finish(scratch)

    [records] = pile.close() else panic("one worker has one pile")
    var batch = Batch.new(room.plan, fields.width), positions = List<Int>()
    sorting.each_record(scratch, 0, records, fields.width, edit batch, record => {
      positions.push(fields.get(record, 0))
      pass_on_if_full(edit positions, edit index, visit)
    })

    visit(positions, edit index)
  }
}

inline fn each_position<E>(edit index: Index, matches: any Matches, visit: fn(Int) fails E) {
  matches.each_run(edit index, (ranks, edit source) => source.each_position(ranks, visit))
}

inline fn pass_on_if_full<E>(
  edit positions: List<Int>,
  edit index: Index,
  visit: fn([Int], edit Index) fails E,
) {
  if positions.size >= positions_at_once {
    visit(positions, edit index)
    positions.clear()
  }
}
