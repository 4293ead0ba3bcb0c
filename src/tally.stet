// Counts through a round's pairs, to give each its new rank. A *group* is the stops that had one
// rank before the round, and a new rank is the group's plus the number of its pairs that are lower.

// A stop's rank, and that of the stop that's the round's depth further on.
pub data RankPair { group: Int, later_rank: Int }

pub spec fn RankPair.is_below(self, other: RankPair) -> Bool {
  @group < other.group or (@group == other.group and @later_rank < other.later_rank)
}

// How many of the pairs are in this one's group, and below it.
pub spec fn lower_in_group(pairs: [RankPair], pair: RankPair) -> Int {
  pairs.count(other => other.group == pair.group and other.later_rank < pair.later_rank)
}

pub type Tally {
  last: RankPair = RankPair { group: -1, later_rank: -1 },
  group_size: Int = 0,  // so far
  pub readonly lower: Int = 0,
  pub readonly pairs: ProofOnly<List<RankPair>> = proof_only([]),
}
  claim if @pairs.is_empty() { @last.group < 0 } else { @pairs.has(@last) }
  claim every pair in @pairs { not @last.is_below(pair) }
  claim @group_size == @pairs.count(pair => pair.group == @last.group)
  claim @lower == lower_in_group(@pairs, @last)

pub fn Tally.new() -> Tally { Tally {} }

// Sets `lower` for the next pair, and returns whether it's tied with an earlier one. It checks that
// the pairs come in order, so no later one can be lower.
pub inline fn Tally.add(edit self, group: Size, later_rank: Size) -> Bool {
  spec pair = RankPair { group, later_rank }
  claim @pairs == old @pairs + [pair]
  claim every earlier in old @pairs { not pair.is_below(earlier) }
  claim @lower == lower_in_group(@pairs, pair)
  claim result == (old @pairs).has(pair)

  is_in_group = group == @last.group
  if (group < @last.group) | (is_in_group & (later_rank < @last.later_rank)) {
    panic("the pairs weren't sorted")
  }

  is_tied = is_in_group and later_rank == @last.later_rank
  if not is_in_group { @group_size = 0 }
  if not is_tied { @lower = @group_size }
  @last = RankPair { group, later_rank }
  @group_size += 1
  @pairs = proof_only(@pairs + [@last])
  is_tied
}

test "ties share a rank, and each group starts again" {
  var tally = Tally.new(), found = List<(Bool, Int)>()
  for (group, later_rank) in [(0, 0), (0, 0), (0, 7), (3, 7), (3, 8), (3, 8), (3, 9)] {
    is_tied = tally.add(group, later_rank)
    found.push((is_tied, tally.lower))
  }

  expect found == [(false, 0), (true, 0), (false, 2), (false, 0), (false, 1), (true, 1), (false, 3)]
}
