// The records that a build sorts on disk, after its first ranking. suffix_array.stet explains the
// terms, and fields.stet the packing. A `rise` is how far the rounds have raised a stop's rank.
//
// Each type's `values` are its fields in the order that they're stored, and `read` unpacks them.
// Records are binned and sorted by their first fields, so that order matters.
import ./fields { Fields }

pub const entry_fields = 4
pub const pair_fields = 5
pub const outcome_fields = 3
pub const follower_fields = 2
pub const placement_fields = 2

// A stop that takes part in a round. rounds.stet explains its key.
pub data Entry { key: Int, rank: Int, position: Int, rise: Int = 0, is_settled: Bool }

pub inline fn Entry.values(self) -> [Int; entry_fields] {
  [@key, @rank, @position, 2 * @rise + Int(@is_settled)]
}

pub inline fn Entry.read(fields: Fields, record: [u8]) -> Entry {
  Entry {
    key: fields.get(record, 0),
    rank: fields.get(record, 1),
    position: fields.get(record, 2),
    rise: fields.get(record, 3) / 2,
    is_settled: fields.get(record, 3) % 2 == 1,
  }
}

// A tied stop, with the rank of the stop that's the round's depth further on. Pairs are sorted by
// those two ranks, and `key` is the next round's.
pub data Pair { rank: Size, later_rank: Size, key: Int, position: Int, rise: Int }

pub inline fn Pair.values(self) -> [Int; pair_fields] {
  [@rank, @later_rank, @key, @position, @rise]
}

pub inline fn Pair.read(fields: Fields, record: [u8]) -> Pair {
  claim fields.packs(record, result.values())

  Pair {
    rank: fields.get(record, 0),
    later_rank: fields.get(record, 1),
    key: fields.get(record, 2),
    position: fields.get(record, 3),
    rise: fields.get(record, 4),
  }
}

// The final rank of a stop that was tied.
pub data StopOutcome { position: Int, rank: Int, rise: Int }

pub inline fn StopOutcome.values(self) -> [Int; outcome_fields] { [@position, @rank, @rise] }

pub inline fn StopOutcome.read(fields: Fields, record: [u8]) -> StopOutcome {
  claim fields.packs(record, result.values())

  StopOutcome {
    position: fields.get(record, 0),
    rank: fields.get(record, 1),
    rise: fields.get(record, 2),
  }
}

// A tied position that sits the rounds out.
pub data Follower { position: Int, first_rank: Int }

pub inline fn Follower.values(self) -> [Int; follower_fields] { [@position, @first_rank] }

pub inline fn Follower.read(fields: Fields, record: [u8]) -> Follower {
  claim fields.packs(record, result.values())

  Follower { position: fields.get(record, 0), first_rank: fields.get(record, 1) }
}

// Where in the suffix array a position that was tied belongs.
pub data Placement { rank: Int, position: Int }

pub inline fn Placement.values(self) -> [Int; placement_fields] { [@rank, @position] }

pub inline fn Placement.read(fields: Fields, record: [u8]) -> Placement {
  claim fields.packs(record, result.values())

  Placement { rank: fields.get(record, 0), position: fields.get(record, 1) }
}
