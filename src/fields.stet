// Packs positions and ranks into records. Each takes only as many bytes as the largest one needs,
// since the time that a pass takes goes mostly by the bytes that it moves. They're big-endian, so
// records are in the order of their bytes.

pub const position_bits = 42
pub const max_position = (1 << position_bits) - 1

// This is the width for dumps from 8 MB to 2 GB, and it needs no shifts.
pub const usual_width = 4

pub type Position = Int where 0 <= it <= max_position
pub type Width = Int where 1 <= it <= 6

pub data Fields { width: Width }

// Makes fields for the numbers from 0 to `largest`, with a bit to spare for a flag.
pub fn Fields.up_to(largest: Position) -> Fields {
  claim 2 * largest + 1 < 1 << (8 * result.width)

  Fields { width: u64(largest).bit_width() / 8 + 1 }
}

// The number that a field's own bytes spell.
pub spec fn Fields.stored(self, record: [u8], field: Int) -> Int {
  require 0 <= field, @width * (field + 1) <= record.size

  big_endian(record[@width * field..@width * (field + 1)])
}

// Whether a record's first fields have these values.
pub spec fn Fields.packs(self, record: [u8], values: [Int]) -> Bool {
  @width * values.size <= record.size
    and every field in 0..values.size { @stored(record, field) == values[field] }
}

// Sets a field, and overwrites up to 7 bytes after it.
pub inline fn Fields.put(self, edit record: [u8], field: u8, value: Int) {
  require value >> (8 * @width) == 0
  claim @get(record, field) == value
  claim @width * (Int(field) + 1) <= record.size and @stored(record, field) == value
  claim record[..@width * field] == (old record)[..@width * field]

  if @width == usual_width {
    return record.store_be32(usual_width * Int(field), u32(value))
  }

  record.store_be64(Int(field) * @width, u64(value) << (64 - 8 * @width))
}

// Sets the first fields in order, so that each overwrites only what's still to be set.
pub inline fn Fields.put_all<n>(self, edit record: [u8], values: [Int; n]) {
  claim @width * n <= record.size
  claim every field in 0..n { @stored(record, field) == values[field] }

  if @width == usual_width {
    // With a constant width, this copy of the loop has nothing else to test.
    for field in 0..n {
      Fields { width: usual_width }.put(edit record, u8(field), values[field])
    }
  } else {
    for field in 0..n { @put(edit record, u8(field), values[field]) }
  }
}

pub inline fn Fields.get(self, record: [u8], field: u8) -> Size {
  claim @width * (Int(field) + 1) <= record.size and result == @stored(record, field)

  if @width == usual_width { return record.load_be32(usual_width * Int(field)) }
  Int(record.load_be64(Int(field) * @width) >> (64 - 8 * @width))
}

test "the largest fields fit" {
  fields = Fields.up_to(max_position)
  var record = [u8(0); 32]
  fields.put_all(edit record, [max_position, 0, 2 * max_position + 1])
  expect [u8(0), 1, 2].map(field => fields.get(record, field))
    == [max_position, 0, 2 * max_position + 1]
}
