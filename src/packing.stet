// Packs positions and ranks into records. Each takes only as many bits as the largest one needs,
// since the time that a round takes goes mostly by the bytes that it moves.
import ./radix { Record }

pub const max_field_bits = 42  // Three fields have to fit in a record.
pub const max_position = (1 << max_field_bits) - 1

pub type Position = Int where 0 <= it <= max_position
pub type FieldBits = Int where 1 <= it <= max_field_bits

pub data Packing { bits: FieldBits }

// Makes a packing for fields from 0 to `largest`.
pub fn Packing.up_to(largest: Position) -> Packing {
  claim largest < 1 << result.bits

  Packing { bits: max(u64(largest).bit_width(), 1) }
}

// Adds a field at the low end of a record.
pub inline fn Packing.append(self, record: Record, field: Int) -> Record {
  require record < 1 << 85, 0 <= field < 1 << @bits
  claim @last(result) == field and @without_last(result) == record

  (record <<% @bits) | i128(field)
}

pub inline fn Packing.last(self, record: Record) -> Int { Int.wrap(record) & ((1 << @bits) - 1) }

pub inline fn Packing.without_last(self, record: Record) -> Record { record >> @bits }

test "three of the largest fields fit" {
  packing = Packing.up_to(max_position)
  expect packing.append(packing.append(max_position, max_position), max_position) == (1 << 126) - 1
}
