// Brings records together by ranges of their first field. A *window* is a range that's so short
// that an array in memory can have a slot for each of its numbers, so its records needn't be
// sorted.
import ./buckets { Buckets, Dealer, drain }
import ./fields { Fields, Width, usual_width }
import ./pages { Chain, Scratch }
import ./plan { Plan }

pub type Shift = Int where 0 <= it <= 48

// Cuts the numbers from `start` to `end` into ranges of `1 << shift`.
pub data Ranges { start: Size = 0, end: Size, shift: Shift }

// Makes the shortest ranges that are no more than `most` in number.
pub fn Ranges.at_most(self, most: Size) -> Ranges {
  claim result.start == @start and result.end == @end and result.shift >= @shift
  claim result.count() <= most

  needed = u64(max(@end - @start - 1, 0) / most).bit_width()
  Ranges { ..self, shift: max(needed, @shift) }
}

// Cuts the numbers below `end` into windows, for slots of this width.
pub fn Ranges.windows(end: Size, width: Width, plan: Plan) -> Ranges {
  claim result.start == 0 and result.end == end

  // A window's slots fit in their buffer, with the 8 bytes that the last needs.
  claim (1 << result.shift) * width + 8 <= plan.window_buffer_bytes()

  Ranges { end, shift: u64(plan.window_bytes / width).bit_width() - 1 }
}

pub fn Ranges.count(self) -> Size {
  claim result >= 1 and @end - @start <= result << @shift

  max((@end - @start).ceil_div(1 << @shift), 1)
}

pub inline fn Ranges.find(self, number: Size) -> Int { (number - @start) >> @shift }

// Returns one of the ranges, which is itself cut by `shift`.
pub fn Ranges.part(self, number: Size, shift: Shift) -> Ranges {
  start = @start + (number << @shift)
  Ranges { start, end: min(start + (1 << @shift), @end), shift }
}

// Each number is in exactly one of the ranges, and that's the one that `find` gives.
pub proof fn ranges_cover_each_number_once(ranges: Ranges, number: Size, part: Size, shift: Shift) {
  require ranges.start <= number < ranges.end, part < ranges.count()
  claim 0 <= ranges.find(number) < ranges.count()
  claim (ranges.part(part, shift).start <= number < ranges.part(part, shift).end)
    == (part == ranges.find(number))
}

// A bucket for each range.
pub type Bins { pub readonly ranges: Ranges, fields: Fields, buckets: Buckets }
  claim @buckets.count == @ranges.count()

pub fn Bins.open(ranges: Ranges, fields: Fields, field_count: Size) -> Bins {
  Bins { ranges, fields, buckets: Buckets.open(ranges.count(), field_count * fields.width) }
}

pub fn Bins.close(self) -> List<Chain> { @buckets.close() }

// One worker's way to add to the bins.
pub type Binner { bins: Bins, dealer: Dealer }

pub fn Bins.binner(self, scratch: Scratch, worker: Size) -> Binner {
  proved require @ranges.count() <= scratch.plan.fan_out

  Binner { bins: self, dealer: @buckets.dealer(scratch, worker) }
}

pub inline fn Binner.add<n>(edit self, scratch: Scratch, values: [Int; n]) {
  @dealer.add_fields(scratch, @bins.ranges.find(values[0]), @bins.fields, values)
}

pub fn Binner.finish(take self, scratch: Scratch) { @dealer.finish(scratch) }

// Slots are little-endian, like the suffix array. Each needs 8 bytes from its start.
pub inline fn get_slot(slots: [u8], width: Width, slot: Int) -> Size {
  claim 0 <= slot and (slot + 1) * width <= slots.size
  claim result == little_endian(slots[slot * width..(slot + 1) * width])

  if width == usual_width { return slots.load_le32(slot * 4) }
  Int(slots.load_le64(slot * width) & slot_mask(width))
}

pub inline fn set_slot(edit slots: [u8], width: Width, slot: Int, value: Size) {
  claim 0 <= slot and (slot + 1) * width <= slots.size
  claim if value < 1 << (8 * width) {
    little_endian(slots[slot * width..(slot + 1) * width]) == value
      and slots[..slot * width] == (old slots)[..slot * width]
      and slots[(slot + 1) * width..] == (old slots)[(slot + 1) * width..]
  }

  if width == usual_width { return slots.store_le32(slot * 4, u32(value)) }
  slots.store_le64(slot * width, (slots.load_le64(slot * width) & ~slot_mask(width)) | u64(value))
}

// Adds up the first `count` slots. The sum wraps.
pub simd fn sum_slots(slots: [u8], width: Width, count: Size) -> u64 {
  var sum: u64 = 0
  if width == usual_width {
    for slot in slots[..count * 4].chunks(4) { sum +%= slot.load_le32(0) }
  } else {
    for slot in 0..count { sum +%= u64(get_slot(slots, width, slot)) }
  }

  sum
}

inline fn slot_mask(width: Width) -> u64 { (u64(1) << (8 * width)) - 1 }

// Records that have this many fields, of which the first says where they belong.
pub data Lot { records: Chain, field_count: Size }

// Calls `visit` with each of `windows` in order, its part of each lot, and `slots`, which serves
// for pages between the calls. `visit` has to consume the parts.
pub fn each_window<E>(
  scratch: Scratch,
  worker: Size,
  fields: Fields,
  windows: Ranges,
  lots: [Lot],
  edit slots: List<u8>,
  visit: fn(Ranges, [Lot], edit [u8]) fails E,
) {
  if windows.count() == 1 { return visit(windows, lots, edit slots) }

  ranges = windows.at_most(slots.size / scratch.plan.page_bytes)
  var parts = List.filled(ranges.count(), List<Lot>())
  for lot in lots {
    stride = lot.field_count * fields.width
    buckets = Buckets.open(ranges.count(), stride)
    var dealer = buckets.dealer_with(scratch, worker, slots.take())
    drain(scratch, lot.records, stride, record => {
      dealer.add_copy(scratch, ranges.find(fields.get(record, 0)), record)
    })

    slots = dealer.into_pages(scratch)
    for number, records in buckets.close() { parts[number].push(Lot { ..lot, records }) }
  }

  for number, part in parts {
    each_window(
      scratch,
      worker,
      fields,
      ranges.part(number, windows.shift),
      part,
      edit slots,
      visit,
    )
  }
}
