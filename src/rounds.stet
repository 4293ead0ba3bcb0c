// Settles the ranks of tied stops, by prefix doubling with discarding (Dementiev, Kärkkäinen,
// Mehnert and Sanders, "Better external memory suffix array construction", 2008).
//
// suffix_array.stet explains stops and ranks. Here a suffix is read in *steps*, from each stop to
// the next, and the *depth* is how many steps its rank covers. Each round doubles the depth:
//   1. `pair_up` gives each tied stop the rank of the one that's `depth` steps further on. That's in
//      the same document, since a tied stop is never a document's last.
//   2. `rank_pairs` goes through those pairs of ranks in order, and gives each stop its new rank.
//
// The entries are sorted by a key that puts each tied stop just before the one that it needs. At
// first that's the position. Each round then moves the odd entries behind the even ones, so that
// those which were two apart are neighbors.
//
// If a stop is tied at depth 2d, then the one that's d steps on is tied at depth d. So a settled
// stop that nobody needs in one round is needed in no later round, and is dropped for good.
//
// `rise` is how far the rounds have raised a stop's rank. The records' fields are:
//   entry      key, rank, position, rise and below it a bit that's set if it's settled
//   pair       rank, the rank `depth` steps on, the next round's key, position, rise
//   outcome    position, rank, rise
import ./batch { Batch }
import ./buckets { Buckets, Dealer }
import ./crew { Jobs }
import ./fields { Fields }
import ./pages { Chain, Scratch }
import ./plan { Plan }
import ./sorting
import ./windows { Binner, Bins, Ranges }

pub const entry_fields = 4
const pair_fields = 5
pub const outcome_fields = 3

// What went into a round: the stops that were tied at `depth`, and the settled ones that were
// carried in for their sake.
pub data Round { depth: Int, tied: Int, carried: Int }

pub data Entry { key: Int, rank: Int, position: Int, rise: Int = 0, is_settled: Bool }

pub inline fn Entry.add_to(self, scratch: Scratch, edit entries: Binner) {
  entries.add(scratch, [@key, @rank, @position, 2 * @rise + Int(@is_settled)])
}

inline fn Entry.read(fields: Fields, record: [u8]) -> Entry {
  Entry {
    key: fields.get(record, 0),
    rank: fields.get(record, 1),
    position: fields.get(record, 2),
    rise: fields.get(record, 3) / 2,
    is_settled: fields.get(record, 3) % 2 == 1,
  }
}

// Takes the stops' entries, whose keys are their positions and whose ranks are below `rank_end`.
// Calls `on_round` as each round starts its ranking. Returns an outcome for each stop that was
// tied.
pub fn settle(
  scratch: Scratch,
  fields: Fields,
  stops: Bins,
  rank_end: Size,
  on_round: fn(Round),
) -> List<Chain> {
  outcomes = Buckets.open(scratch.plan.workers, outcome_fields * fields.width)
  var entries = stops.close(), depth = 1
  loop {
    count = entries.sum(bin => bin.bytes) / (entry_fields * fields.width)
    stage = Stage {
      fields,
      depth,
      // Ranks are uneven.
      pairs: open_bins(scratch.plan, fields, pair_fields, rank_end, 2 * count),
      next_entries: open_bins(scratch.plan, fields, entry_fields, count, count),
      outcomes,
    }

    carried = stage.pair_up(scratch, entries, count)
    pairs = stage.pairs.close()
    tied = pairs.sum(bin => bin.bytes) / (pair_fields * fields.width)
    if tied > 0 {
      on_round(Round { depth, tied, carried })
      stage.rank_pairs(scratch, pairs)
    }

    entries = stage.next_entries.close()
    if tied == 0 { return outcomes.close() }
    depth *= 2
  }
}

// Two sets of bins are filled at once, so each gets half of the pages.
fn open_bins(plan: Plan, fields: Fields, field_count: Size, end: Size, records: Size) -> Bins {
  most = plan.buckets_for(records).clamp(1, plan.fan_out / 2)
  Bins.open(Ranges { end, shift: 0 }.at_most(most), fields, field_count)
}

// A round, and where it puts its records.
type Stage { fields: Fields, depth: Int, pairs: Bins, next_entries: Bins, outcomes: Buckets }

// An entry whose key has become the next round's, with the one that it was sorted by.
type Sorted { entry: Entry, old_key: Int }

// The first and last entries of a bin, whose neighbors are in other bins.
type Edges { first: Sorted, last: Sorted }

// Pairs each of the `count` entries that's tied with the next one, and returns how many settled
// entries were needed, and so are carried on.
fn Stage.pair_up(self, scratch: Scratch, entries: [Chain], count: Size) -> Int {
  stride = entry_fields * @fields.width
  results = crew.share(scratch.plan.workers, entries.size, worker => {
    var batch = Batch.new(scratch.plan, stride), pairing = @pairing(scratch, worker)
    var edges = List<Edges>()
    while Jobs.next() is some(job) {
      var place = entries[..job].sum(bin => bin.bytes) / stride, seen: Edges? = none
      sorting.each_record(scratch, worker, entries[job], @fields.width, edit batch, record => {
        entry = Entry.read(@fields, record)
        key = place % 2 * count.ceil_div(2) + place / 2
        next = Sorted { entry: Entry { ..entry, key }, old_key: entry.key }
        place += 1
        if edit seen is some(so_far) {
          pairing.join(scratch, replace(edit so_far.last, next), next)
        } else {
          seen = Edges { first: next, last: next }
        }
      })

      if seen is some(ends) { edges.push(ends) }
    }

    (pairing.finish(scratch), edges)
  })

  edges = results.flat_map(result => result.1).sorted_by(ends => ends.first.old_key)
  var pairing = @pairing(scratch, 0)
  for i in 1..edges.size { pairing.join(scratch, edges[i - 1].last, edges[i].first) }
  if edges.last()?.last.entry.is_settled == false { panic(rank_was_dropped) }
  results.sum(result => result.0) + pairing.finish(scratch)
}

const rank_was_dropped: Literal = "a rank that was needed had been dropped"

type Pairing { is_first_round: Bool, pairs: Binner, needed: Binner, carried: Int = 0 }

fn Stage.pairing(self, scratch: Scratch, worker: Size) -> Pairing {
  Pairing {
    is_first_round: @depth == 1,
    pairs: @pairs.binner(scratch, worker),
    needed: @next_entries.binner(scratch, worker),
  }
}

inline fn Pairing.join(edit self, scratch: Scratch, earlier: Sorted, later: Sorted) {
  (entry, next) = (earlier.entry, later.entry)
  if entry.is_settled { return }
  if not @is_first_round and later.old_key != earlier.old_key + 1 { panic(rank_was_dropped) }
  @pairs.add(scratch, [entry.rank, next.rank, entry.key, entry.position, entry.rise])
  if next.is_settled {
    next.add_to(scratch, edit @needed)
    @carried += 1
  }
}

// Returns how many entries it carried.
fn Pairing.finish(edit self, scratch: Scratch) -> Int {
  @pairs.finish(scratch)
  @needed.finish(scratch)
  @carried
}

fn Stage.rank_pairs(self, scratch: Scratch, pairs: [Chain]) {
  crew.share(scratch.plan.workers, pairs.size, worker => {
    var batch = Batch.new(scratch.plan, pair_fields * @fields.width)
    var ranking = Ranking {
      fields: @fields,
      worker,
      entries: @next_entries.binner(scratch, worker),
      outcomes: @outcomes.dealer(scratch, worker),
    }

    while Jobs.next() is some(job) {
      sorting.each_record(scratch, worker, pairs[job], 2 * @fields.width, edit batch, pair => {
        ranking.add(scratch, pair)
      })
    }

    ranking.finish(scratch)
  })
}

// Turns sorted pairs into ranks. A *group* is the stops that had one rank before this round, and a
// new rank is the group's plus the number of its pairs that are lower. Each entry is held back
// until the next pair shows whether it's tied.
type Ranking {
  fields: Fields,
  worker: Size,
  entries: Binner,
  outcomes: Dealer,
  group: Int = -1,
  group_size: Int = 0,  // so far
  later_rank: Int = -1,
  lower: Int = 0,
  held: Entry? = none,
}

inline fn Ranking.add(edit self, scratch: Scratch, pair: [u8]) {
  (group, later_rank) = (@fields.get(pair, 0), @fields.get(pair, 1))
  is_tied = group == @group and later_rank == @later_rank
  @release(scratch, is_tied)
  if group != @group { @group_size = 0 }
  if not is_tied { @lower = @group_size }
  (@group, @later_rank, @group_size) = (group, later_rank, @group_size + 1)
  @held = Entry {
    key: @fields.get(pair, 2),
    rank: group + @lower,
    position: @fields.get(pair, 3),
    rise: @fields.get(pair, 4) + @lower,
    is_settled: not is_tied,
  }
}

inline fn Ranking.release(edit self, scratch: Scratch, is_tied_with_next: Bool) {
  held = @held else return
  entry = Entry { ..held, is_settled: held.is_settled and not is_tied_with_next }
  entry.add_to(scratch, edit @entries)
  if entry.is_settled {
    @outcomes.add_fields(scratch, @worker, @fields, [entry.position, entry.rank, entry.rise])
  }
}

fn Ranking.finish(edit self, scratch: Scratch) {
  @release(scratch, false)
  @entries.finish(scratch)
  @outcomes.finish(scratch)
}
