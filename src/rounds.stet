// Settles the ranks of tied stops, by prefix doubling with discarding (Dementiev, Kärkkäinen,
// Mehnert and Sanders, "Better external memory suffix array construction", 2008).
//
// suffix_array.stet explains stops and ranks. Here a suffix is read in *steps*, from each stop to
// the next, and the *depth* is how many steps its rank covers. Each round doubles the depth:
//   1. `pair_up` gives each tied stop the rank of the one that's `depth` steps further on. That's
//      in the same document, since a tied stop is never a document's last.
//   2. `rank_pairs` goes through those pairs of ranks in order, and gives each stop its new rank.
//
// The entries are sorted by a key that puts each tied stop just before the one that it needs. At
// first that's the position. Each round then moves the odd entries behind the even ones, so that
// those which were two apart are neighbors.
//
// If a stop is tied at depth 2d, then the one that's d steps on is tied at depth d. So a settled
// stop that nobody needs in one round is needed in no later round, and is dropped for good.
import ./batch { Batch }
import ./buckets { Buckets, Dealer, Piler, Piles, drain }
import ./crew { Jobs }
import ./fields { Fields }
import ./pages { Chain, Scratch, record_count }
import ./record_types { Entry, Pair, StopOutcome, entry_fields, outcome_fields, pair_fields }
import ./sorting { samples_per_bucket }
import ./splitters { Splitters, choose_bounds }
import ./tally { RankPair, Tally, lower_in_group }
import ./windows { Binner, Bins, Ranges }

// What went into a round: the stops that were tied at `depth`, and the settled ones that were
// carried in for their sake.
pub data Round { depth: Int, tied: Int, carried: Int }

// Takes the stops' entries, whose keys are their positions, which are below `end`. Calls `on_round`
// as each round starts its ranking. Returns an outcome for each stop that was tied.
pub fn settle(
  scratch: Scratch,
  fields: Fields,
  stops: [Chain],
  end: Size,
  on_round: fn(Round),
) -> List<Chain> {
  // After the first, a round gets nothing but what the latest pairing passed on.
  claim before rank_pairs(_, _, paired, _) { not pair_up called or last pair_up returned paired }

  outcomes = Piles.open(scratch.plan, fields, outcome_fields)

  // `pair_up` needs the entries in bins by their keys, with bounds for their ranks. `rank_pairs`
  // does just that for entries that are carried, so the stops go through it with no pairs to rank.
  unpaired = Paired { pairs: [], carried: stops, key_end: end }
  var entries = rank_pairs(scratch, fields, unpaired, outcomes), depth = 1
  loop {
    paired = pair_up(scratch, fields, entries, depth)
    (tied, carried) = paired.counts(fields)
    if tied == 0 { return outcomes.close() }
    on_round(Round { depth, tied, carried })
    entries = rank_pairs(scratch, fields, paired, outcomes)
    depth *= 2
  }
}

// The entries in bins by their keys, and the bounds of even buckets for the ranks of the tied ones.
type Entries { bins: List<Chain>, count: Size, rank_bounds: List<u64> }

// The pairs in buckets by their ranks, and the entries that go on as they are.
type Paired { pairs: List<Chain>, carried: List<Chain>, key_end: Size }

fn Paired.counts(self, fields: Fields) -> (Size, Size) {
  (
    record_count(@pairs, pair_fields * fields.width),
    record_count(@carried, entry_fields * fields.width),
  )
}

// An entry whose key has become the next round's, with the one that it was sorted by.
type Sorted { entry: Entry, old_key: Int }

const nobody = Sorted {
  entry: Entry { key: 0, rank: 0, position: 0, is_settled: true },
  old_key: 0,
}

// The first and last entries of a bin, whose neighbors are in other bins.
type Edges { first: Sorted, last: Sorted }

// The next round's key for the entry that has `place` of the `count` entries before it.
inline fn next_key(place: Size, count: Size) -> Int { place % 2 * count.ceil_div(2) + place / 2 }

// Each entry gets a key of its own, and the one that was two further on gets the next key.
pub proof fn keys_skip_one(place: Size, other: Size, count: Size) {
  require place < count, other < count
  claim 0 <= next_key(place, count) < count
  claim (next_key(place, count) == next_key(other, count)) == (place == other)
  claim if other == place + 2 { next_key(other, count) == next_key(place, count) + 1 }
}

// Pairs each tied entry with the next one, and carries that on if it's settled.
fn pair_up(scratch: Scratch, fields: Fields, entries: Entries, depth: Int) -> Paired {
  proved require entries.rank_bounds.size <= scratch.plan.fan_out
  claim never uses Piler.add except [Pairing.join]

  stride = entry_fields * fields.width
  stage = Stage {
    fields,
    depth,
    splitters: Splitters.new(entries.rank_bounds),
    pairs: Buckets.open(entries.rank_bounds.size, pair_fields * fields.width),
    carried: Piles.open(scratch.plan, fields, entry_fields),
  }

  found = crew.share(scratch.plan.workers, entries.bins.size, worker => {
    var batch = Batch.new(scratch.plan, stride), pairing = stage.pairing(scratch, worker)
    var edges = List<Edges>()
    while Jobs.next() is some(job) {
      first_place = record_count(entries.bins[..job], stride)
      var place: Size = first_place, first = nobody, last = nobody
      sorting.each_record(scratch, worker, entries.bins[job], fields.width, edit batch, record => {
        entry = Entry.read(fields, record)
        next = Sorted {
          entry: Entry { ..entry, key: next_key(place, entries.count) },
          old_key: entry.key,
        }

        if place == first_place { first = next } else { pairing.join(scratch, last, next) }
        last = next
        place += 1
      })

      if place > first_place { edges.push(Edges { first, last }) }
    }

    batch.finish()
    pairing.finish(scratch)
    edges
  })

  edges = found.flatten().sorted_by(ends => ends.first.old_key)
  if edges.last()?.last.entry.is_settled == false { panic(rank_was_dropped) }
  var pairing = stage.pairing(scratch, 0)
  for i in 1..edges.size { pairing.join(scratch, edges[i - 1].last, edges[i].first) }
  pairing.finish(scratch)
  Paired { pairs: stage.pairs.close(), carried: stage.carried.close(), key_end: entries.count }
}

const rank_was_dropped: Literal = "a rank that was needed had been dropped"

// Where a round's pairing puts its records.
type Stage { fields: Fields, depth: Int, splitters: Splitters, pairs: Buckets, carried: Piles }

// One worker's part in that.
type Pairing { stage: read Stage, pairs: Dealer, carried: Piler }

fn Stage.pairing(self, scratch: Scratch, worker: Size) -> Pairing {
  proved require @pairs.count <= scratch.plan.fan_out

  Pairing {
    stage: self,
    pairs: @pairs.dealer(scratch, worker),
    carried: @carried.piler(scratch, worker),
  }
}

inline fn Pairing.join(edit self, scratch: Scratch, earlier: Sorted, later: Sorted) {
  // A settled entry is carried on, once, if and only if a tied one needs its rank.
  claim before Pairing.carry(_, _, entry) {
    not earlier.entry.is_settled and later.entry.is_settled and entry == later.entry
  }

  claim if succeeds {
    Pairing.carry.calls.size
      == if not earlier.entry.is_settled and later.entry.is_settled { 1 } else { 0 }
  }

  claim never uses Piler.add except [Pairing.carry]

  // A tied entry is paired with that rank, and a settled one with none.
  claim before Pairing.pair(_, _, entry, later_rank) {
    entry == earlier.entry and later_rank == later.entry.rank
  }

  claim if succeeds {
    Pairing.pair.calls.size == if earlier.entry.is_settled { 0 } else { 1 }
  }

  if earlier.entry.is_settled { return }
  if @stage.depth > 1 and later.old_key != earlier.old_key + 1 { panic(rank_was_dropped) }
  @pair(scratch, earlier.entry, later.entry.rank)
  if later.entry.is_settled { @carry(scratch, later.entry) }
}

inline fn Pairing.pair(edit self, scratch: Scratch, entry: Entry, later_rank: Int) {
  pair = Pair {
    rank: entry.rank,
    later_rank,
    key: entry.key,
    position: entry.position,
    rise: entry.rise,
  }

  bucket = @stage.splitters.bucket_of(u64(pair.rank))
  @pairs.add_fields(scratch, bucket, @stage.fields, pair.values())
}

inline fn Pairing.carry(edit self, scratch: Scratch, entry: Entry) {
  @carried.add(scratch, entry.values())
}

fn Pairing.finish(take self, scratch: Scratch) {
  @pairs.finish(scratch)
  @carried.finish(scratch)
}

// Makes the next round's entries: a new one for each pair, and those that were carried.
fn rank_pairs(scratch: Scratch, fields: Fields, paired: Paired, outcomes: Piles) -> Entries {
  claim if succeeds { result.rank_bounds.size <= scratch.plan.fan_out }

  plan = scratch.plan
  (pair_count, carried_count) = paired.counts(fields)
  count = pair_count + carried_count
  most_bins = (plan.buckets_for(count) * 4 / 3).clamp(1, plan.fan_out)
  bins =
    Bins.open(Ranges { end: paired.key_end, shift: 0 }.at_most(most_bins), fields, entry_fields)
  gap = count / (most_bins * samples_per_bucket) + 1
  job_count = paired.carried.size + paired.pairs.size
  samples = crew.share(min(plan.workers, most_bins), job_count, worker => {
    (entries, settled) = (bins.binner(scratch, worker), outcomes.piler(scratch, worker))
    var ranking = Ranking { fields, entries, outcomes: settled, gap }
    ranking.do_jobs(scratch, worker, paired)
    ranking.finish(scratch)
  })

  sample = samples.flatten().sorted()
  bucket_count = (plan.buckets_for(sample.size * gap) + 1).clamp(2, plan.fan_out)
  Entries { bins: bins.close(), count, rank_bounds: choose_bounds(sample, bucket_count) }
}

// Turns sorted pairs into ranks. Each entry is held back until the next pair shows whether it's
// tied.
type Ranking {
  fields: Fields,
  entries: Binner,
  outcomes: Piler,
  sample: List<u64> = [],  // of the ranks of one in `gap` of the entries that are tied
  gap: Size,
  until_sample: Int = 0,
  tally: Tally = Tally.new(),
  held: Entry? = none,
}

// There's a job for each pile of carried entries, and then one for each bucket of pairs.
fn Ranking.do_jobs(edit self, scratch: Scratch, worker: Size, paired: Paired) {
  width = copy @fields.width
  var batch = Batch.new(scratch.plan, pair_fields * width)
  while Jobs.next() is some(job) {
    if paired.carried.get(job) is some(pile) {
      drain(scratch, pile, entry_fields * width, entry => {
        @pass_on(scratch, Entry.read(@fields, entry))
      })
    } else {
      pairs = paired.pairs[job - paired.carried.size]
      sorting.each_record(scratch, worker, pairs, 2 * width, edit batch, pair => {
        @add(scratch, Pair.read(@fields, pair))
      })
    }
  }

  batch.finish()
}

inline fn Ranking.add(edit self, scratch: Scratch, pair: Pair) {
  // The stop's rank rises by the number of its group's pairs that are lower.
  claim if succeeds {
    ranks = RankPair { group: pair.rank, later_rank: pair.later_rank }
    lower = lower_in_group(@tally.pairs, ranks)
    @tally.pairs == old @tally.pairs + [ranks]
      and @held is some(entry)
      and entry.rank == ranks.group + lower
      and entry.rise == pair.rise + lower
      and entry.is_settled == not (old @tally.pairs).has(ranks)
  }

  is_tied = @tally.add(pair.rank, pair.later_rank)
  @release(scratch, is_tied)
  @held = Entry {
    key: pair.key,
    rank: pair.rank + @tally.lower,
    position: pair.position,
    rise: pair.rise + @tally.lower,
    is_settled: not is_tied,
  }
}

inline fn Ranking.release(edit self, scratch: Scratch, is_tied_with_next: Bool) {
  held = @held else return
  entry = Entry { ..held, is_settled: held.is_settled and not is_tied_with_next }
  @pass_on(scratch, entry)
  if entry.is_settled {
    outcome = StopOutcome { position: entry.position, rank: entry.rank, rise: entry.rise }
    @outcomes.add(scratch, outcome.values())
  }
}

inline fn Ranking.pass_on(edit self, scratch: Scratch, entry: Entry) {
  @entries.add(scratch, entry.values())
  @until_sample -= Int(not entry.is_settled)
  if @until_sample < 0 {
    @sample.push(u64(entry.rank))
    @until_sample += @gap
  }
}

// Returns the sample.
fn Ranking.finish(take self, scratch: Scratch) -> List<u64> {
  @release(scratch, false)
  @entries.finish(scratch)
  @outcomes.finish(scratch)
  @sample
}
