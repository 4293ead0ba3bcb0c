// Sorts the suffixes of a set of documents on disk, by prefix doubling with discarding (Dementiev,
// Kärkkäinen, Mehnert and Sanders, "Better external memory suffix array construction", 2008).
//
// A suffix stops at the end of its document, and equal suffixes go in the order of their positions.
// Two suffixes are *tied* at a depth if both are longer than that, and agree that far. A position's
// *rank* is the number of suffixes that are known to come before it. A position that's tied with no
// other is *settled*: its rank is its place in the suffix array.
//
// The first ranks come from sorting by the first ten bytes. Then each round doubles the depth:
//   1. `pair_up` goes through the positions in order, and gives each tied one the rank of the
//      position that's `depth` further on. That's in the same document, since the suffix is longer.
//   2. `rank` goes through those pairs of ranks in order, and gives each position its new rank.
//
// If position p is tied at depth 2d, then p + d is tied at depth d. So a settled position that
// nobody needs in one round is needed in no later round, and is dropped for good.
//
// The records' fields, from the highest, are:
//   prefix   the first ten bytes, the suffix's size up to 11, position
//   pair     rank, the rank `depth` further on, position
//   entry    position, rank, a bit that's set if it's settled
//   place    rank, position
import ./budget { Budget }
import ./packing { Packing, Position, max_field_bits }
import ./queue { Queue }
import ./radix { Record }
import ./scratch { Chain, Scratch }
import ./sorter { Merge, Sorter }

const first_depth = 10
const size_bits = 4
const window_mask: i128 = (1 << (8 * first_depth)) - 1
const prefix_packing = Packing { bits: max_field_bits }  // The largest position isn't known yet.

// What went into a round: the positions that were tied at `depth`, and the settled ones that were
// carried in for their sake.
pub data Round { depth: Int, tied: Int, carried: Int }

// Collects the documents' text. `window` has the last `held` bytes, whose suffixes are yet to be
// added, and `end` is the position after them.
pub type Suffixes { prefixes: Sorter, window: i128 = 0, held: Int = 0, end: Position = 0 }

pub fn Suffixes.new(budget: Budget) -> Suffixes {
  Suffixes { prefixes: Sorter.new(8 * first_depth + size_bits + max_field_bits, budget) }
}

// Adds a piece of a document, which starts at position `start`. There may be gaps between
// documents.
pub fn Suffixes.add_text(edit self, edit scratch: Scratch, start: Position, text: [u8]) {
  require start == @end or (start > @end and @held == 0)

  @end = start + text.size
  for i, byte in text {
    if @held == first_depth {
      @add_prefix(edit scratch, start + i - first_depth, first_depth + 1)
    } else {
      @held += 1
    }

    @window = ((@window <<% 8) | i128(byte)) & window_mask
  }
}

// Adds the document's last few suffixes, padded with zeros. Their sizes put them before any longer
// suffix that really has zeros there.
pub fn Suffixes.end_document(edit self, edit scratch: Scratch) {
  for size in reverse 1..=first_depth {
    if size <= @held { @add_prefix(edit scratch, @end - size, size) }
    @window = (@window <<% 8) & window_mask
  }

  @held = 0
}

inline fn Suffixes.add_prefix(edit self, edit scratch: Scratch, position: Int, size: Int) {
  @prefixes.add(edit scratch, prefix_packing.append((@window <<% size_bits) | i128(size), position))
}

// Calls `on_round` as each round starts its ranking, and then `emit` with each position in the
// order of its suffix.
pub fn Suffixes.sort<E>(
  take self,
  edit scratch: Scratch,
  on_round: fn(Round),
  emit: fn(Int) fails E,
) {
  require @held == 0

  packing = Packing.up_to(@end)
  var ranking = rank_prefixes(@prefixes.finish(edit scratch), packing, edit scratch)
  var carried = Queue.new(entry_bits(packing), scratch.budget), runs = List<Chain>()
  var depth = first_depth
  while ranking.tied > 0 {
    runs.push(ranking.places.into_chain(edit scratch))
    pairs =
      pair_up(ranking.entries.finish(edit scratch), edit carried, depth, packing, edit scratch)
    on_round(Round { depth, tied: ranking.tied, carried: carried.count() })
    ranking = rank_pairs(pairs.finish(edit scratch), packing, edit scratch)
    depth *= 2
  }

  runs.push(ranking.places.into_chain(edit scratch))
  var places = Sorter.new(2 * packing.bits, scratch.budget)
  for run in take runs { places.add_run(edit scratch, run) }
  var merge = places.finish(edit scratch)
  while merge.advance(edit scratch) {
    for place in merge.batch() { emit(packing.last(place)) }
  }
}

fn entry_bits(packing: Packing) -> Int { 2 * packing.bits + 1 }

// Turns sorted keys into ranks. A *group* is the positions that had one rank before this round, and
// a new rank is the group's plus the number of its keys that are lower. Each position is held back
// until the next key shows whether it's tied.
type Ranking {
  packing: Packing,
  entries: Sorter,
  places: Queue,  // of the positions that this round has settled, which come out in order
  tied: Int = 0,
  group: Int = -1,
  next_rank: Int = 0,
  key: i128 = -1,
  rank: Int = 0,
  held_position: Int? = none,
  is_held_tied: Bool = false,
}

fn Ranking.new(packing: Packing, budget: Budget) -> Ranking {
  places = Queue.new(2 * packing.bits, budget)
  Ranking { packing, entries: Sorter.new(entry_bits(packing), budget), places }
}

inline fn Ranking.add(edit self, edit scratch: Scratch, group: Int, key: Record, position: Int) {
  is_tied = key == @key
  @release(edit scratch, is_tied or @is_held_tied)
  if group != @group { (@group, @next_rank) = (group, group) }
  if not is_tied { (@key, @rank) = (key, @next_rank) }
  @next_rank += 1
  (@held_position, @is_held_tied) = (position, is_tied)
}

inline fn Ranking.release(edit self, edit scratch: Scratch, is_tied: Bool) {
  position = @held_position else return
  @entries.add(edit scratch, (@packing.append(position, @rank) <<% 1) | i128(Int(not is_tied)))
  if is_tied { @tied += 1 } else { @places.push(edit scratch, @packing.append(@rank, position)) }
}

fn rank_prefixes(take prefixes: Merge, packing: Packing, edit scratch: Scratch) -> Ranking {
  var ranking = Ranking.new(packing, scratch.budget)
  while prefixes.advance(edit scratch) {
    for prefix in prefixes.batch() {
      // A suffix that ends within the prefix keeps its position in its key, so it ties with
      // nothing.
      position = prefix_packing.last(prefix)
      size = prefix_packing.without_last(prefix) & ((1 << size_bits) - 1)
      key = if size > first_depth { prefix - position } else { prefix }
      ranking.add(edit scratch, 0, key, position)
    }
  }

  ranking.release(edit scratch, ranking.is_held_tied)
  ranking
}

fn rank_pairs(take pairs: Merge, packing: Packing, edit scratch: Scratch) -> Ranking {
  var ranking = Ranking.new(packing, scratch.budget)
  while pairs.advance(edit scratch) {
    for pair in pairs.batch() {
      ranks = packing.without_last(pair)
      ranking.add(edit scratch, Int(packing.without_last(ranks)), ranks, packing.last(pair))
    }
  }

  ranking.release(edit scratch, ranking.is_held_tied)
  ranking
}

// Visits entries in the order of their positions. A tied one waits for the entry that's `depth`
// further on, and `needed` collects the settled ones that somebody was waiting for.
type Pairing { packing: Packing, depth: Int, waiting: Queue, needed: Queue, pairs: Sorter }

inline fn Pairing.visit(edit self, edit scratch: Scratch, entry: Record) {
  is_settled = (entry & 1) == 1
  position = Int(@packing.without_last(entry >> 1))

  // Everyone before `position - depth` has been served, so only that position can be below this.
  limit = @packing.append(max(position - @depth + 1, 0), 0) <<% 1
  if @waiting.pop_below(edit scratch, limit) is some(waiter) {
    ranks = @packing.append(@packing.last(waiter >> 1), @packing.last(entry >> 1))
    @pairs.add(edit scratch, @packing.append(ranks, position - @depth))
    if is_settled { @needed.push(edit scratch, entry) }
  }

  if not is_settled { @waiting.push(edit scratch, entry) }
}

// Pairs each tied position with the rank that it needs, from the last round's entries or from those
// that were carried into that round. Leaves in `carried` just the settled entries that were needed.
fn pair_up(
  take entries: Merge,
  edit carried: Queue,
  depth: Int,
  packing: Packing,
  edit scratch: Scratch,
) -> Sorter {
  var pairing = Pairing {
    packing,
    depth,
    waiting: Queue.new(entry_bits(packing), scratch.budget),
    needed: Queue.new(entry_bits(packing), scratch.budget),
    pairs: Sorter.new(3 * packing.bits, scratch.budget),
  }

  while entries.advance(edit scratch) {
    for entry in entries.batch() {
      while carried.pop_below(edit scratch, entry) is some(earlier) {
        pairing.visit(edit scratch, earlier)
      }

      pairing.visit(edit scratch, entry)
    }
  }

  while carried.pop_below(edit scratch, i128.max_value()) is some(later) {
    pairing.visit(edit scratch, later)
  }

  if pairing.waiting.count() > 0 { panic("a rank that was needed had been dropped") }
  carried = pairing.needed
  pairing.pairs
}
