// Makes a record of each suffix's first bytes, and deals those into buckets by their order.
//
// The records are 32 times as large as the text, so they aren't all made at once. Each *sweep*
// reads the whole text, and takes only the suffixes that belong in its share of the buckets.
//
// A record has the suffix's first 24 bytes, which are its *stem*, padded with zeros. Then comes its
// *tail*, a big-endian word whose fields, from the highest, are:
//   size      the suffix's size, up to 25, which puts it before any that really has those zeros
//   next      the byte after the stem
//   position
//   previous  the byte before the suffix, or 256 at the start of a document
must only panic explicitly

import masks
import sorted/numbers
import ./buckets { Buckets, Dealer }
import ./crew { Jobs }
import ./draft { Draft }
import ./fields { Position, max_position, position_bits }
import ./layout { Layout }
import ./pages { Chain, Scratch }
import ./passages { Passage, PassageReader, job_count, lookahead }
import ./plan { Plan, usual_fan_out }
import ./sorting { samples_per_bucket }
import ./splitters { Splitters, choose_bounds }

pub const stem_bytes = lookahead
pub const prefix_record_bytes = stem_bytes + 8

const max_sweeps = 16
const previous_bits = 9
const no_previous = 256
const next_shift = previous_bits + position_bits
const size_shift = next_shift + 8

const strip_size = 2048  // how many positions are sifted at once
const lanes = 8
const chosen_room = strip_size + lanes

pub data Tail { bits: u64 }

type PrefixSize = Int where 0 <= it <= stem_bytes + 1
type Previous = Int where 0 <= it <= no_previous

inline fn Tail.of(size: PrefixSize, next: u8, position: Position, previous: Previous) -> Tail {
  claim result.size() == size and result.position() == position
  claim result.starts_document() == (previous == no_previous)

  ending = (u64(size) << size_shift) | (u64(next) << next_shift)
  Tail { bits: ending | (u64(position) << previous_bits) | u64(previous) }
}

pub inline fn Tail.read(record: [u8]) -> Tail {
  require record.size >= prefix_record_bytes

  Tail { bits: record.load_be64(stem_bytes) }
}

pub inline fn Tail.size(self) -> Int { Int(@bits >> size_shift) }

pub inline fn Tail.position(self) -> Position { Int((@bits >> previous_bits) & max_position) }

pub inline fn Tail.starts_document(self) -> Bool { (@bits & no_previous) != 0 }

// The size and the next byte.
pub inline fn Tail.ending(self) -> u64 { @bits >> next_shift }

// All but the position.
pub inline fn Tail.surroundings(self) -> u64 { @bits & ~(u64(max_position) << previous_bits) }

// Calls `visit` with each sweep's buckets. All of them together are in the order of their stems,
// and equal stems are in the same one.
pub fn each_sweep<E>(scratch: Scratch, index: Draft, layout: Layout, visit: fn([Chain]) fails E) {
  plan = scratch.plan
  all_bounds = choose_all_bounds(index, layout, plan)
  var lowest: u64 = 0
  per_sweep = max(all_bounds.size.ceil_div(max_sweeps), min(plan.fan_out, usual_fan_out))

  // `Sweep.run` needs a page for each of its buckets.
  prove per_sweep <= plan.fan_out
  for bounds in all_bounds.chunks(per_sweep) {
    prove bounds.size <= plan.fan_out
    sweep = Sweep {
      lowest,
      highest: bounds[bounds.size - 1],
      splitters: Splitters.new(bounds),
      buckets: Buckets.open(bounds.size, prefix_record_bytes),
    }

    sweep.run(scratch, index, layout)
    visit(sweep.buckets.close())
    lowest = sweep.highest.checked_add(1) else break
  }
}

// Returns the highest key of each bucket, of all the sweeps.
fn choose_all_bounds(index: Draft, layout: Layout, plan: Plan) -> List<u64> {
  claim if succeeds { result.size <= max_sweeps * plan.fan_out }

  bucket_count = min(plan.buckets_for(layout.suffix_count), max_sweeps * plan.fan_out)
  if bucket_count <= 1 { return [u64.max_value()] }
  choose_bounds(sample_keys(index, layout, plan, bucket_count * samples_per_bucket), bucket_count)
}

// Returns the first 8 bytes of about `count` suffixes, in order. Each is from an arbitrary place in
// its part of the text, so that text with a period doesn't fool it.
fn sample_keys(index: Draft, layout: Layout, plan: Plan, count: Size) -> List<u64> {
  require count >= 1, layout.suffix_count >= 1
  claim if succeeds { result.size <= count }

  var reader = PassageReader.new(index, layout, plan), sample = List<u64>()
  room = min(count, plan.fan_out * plan.page_bytes / 8)  // The pages aren't in use yet.
  sample.reserve_exact(room)
  gap = layout.suffix_count.ceil_div(room - room / 8)
  for job in 0..job_count(layout, plan) {
    reader.each_passage(job, passage => {
      for part in passage.start / gap..passage.end.ceil_div(gap) {
        position = part * gap + Int((u64(part) *% 0x9e37_79b9_7f4a_7c15).mul_high(u64(gap)))
        if passage.start <= position < passage.end and sample.size < room {
          sample.push(passage.text.load_be64(1 + position - passage.start))
        }
      }
    })
  }

  numbers.sort_u64s(edit sample)
  sample
}

// It takes the suffixes whose first 8 bytes are from `lowest` to `highest`.
type Sweep { lowest: u64, highest: u64, splitters: Splitters, buckets: Buckets }

// The suffixes of a strip that are in the sweep. The arrays have room to write a few too many.
type Chosen {
  count: Int where 0 <= it <= strip_size = 0,
  candidates: [u16; chosen_room] = [0; chosen_room],
  offsets: [u16; chosen_room] = [0; chosen_room],
  keys: [u64; chosen_room] = [0; chosen_room],
  buckets: [u16; chosen_room] = [0; chosen_room],
}

fn Sweep.run(self, scratch: Scratch, index: Draft, layout: Layout) {
  proved require @buckets.count <= scratch.plan.fan_out
  proved require @splitters.levels <= 16
  proved require @buckets.stride == prefix_record_bytes

  crew.share(scratch.plan.workers, job_count(layout, scratch.plan), worker => {
    var reader = PassageReader.new(index, layout, scratch.plan)
    var dealer = @buckets.dealer(scratch, worker), chosen = Chosen {}
    while Jobs.next() is some(job) {
      reader.each_passage(job, passage => {
        for start in passage.start..passage.end by strip_size {
          text = passage.text[start - passage.start..]
          strip = Passage { ..passage, text, start, end: min(start + strip_size, passage.end) }
          @sift(text[1..], strip.end - start, edit chosen)
          @splitters.find_all(chosen.keys[..chosen.count], edit chosen.buckets[..chosen.count])
          chosen.deal(scratch, strip, edit dealer)
        }
      })
    }

    dealer.finish(scratch)
  })
}

// Chooses those of the first `size` suffixes of `text` that are in the sweep. Vectors test two
// bytes of each, and only the candidates that pass have all 8 tested.
simd fn Sweep.sift(self, text: [u8], size: Size, edit chosen: Chosen) {
  require size <= strip_size, size + 72 <= text.size

  // Each suffix that's chosen is in the strip and in the sweep, and has its own key.
  claim every i in 0..chosen.count {
    chosen.offsets[i] < size
      and chosen.keys[i] == text.load_be64(chosen.offsets[i])
      and @lowest <= chosen.keys[i] <= @highest
  }

  (low, high) = (@lowest.be_bytes(), @highest.be_bytes())
  var candidate_count = 0
  for block in 0..size by 64 {
    invariant 0 <= candidate_count <= min(block, size)
    invariant every i in 0..candidate_count { chosen.candidates[i] < size }

    var passed = u64(starts_between(text[block..], low, high))
      | (u64(starts_between(text[block + 32..], low, high)) << 32)
    if size - block < 64 { passed &= (u64(1) << (size - block)) - 1 }

    // Writing a whole row of offsets, needed or not, saves a branch that's hard to predict.
    var at = candidate_count
    candidate_count += passed.count_ones()
    while at < candidate_count {
      invariant passed.count_ones() == max(candidate_count - at, 0)
      invariant size - block >= 64 or passed < 1 << (size - block)
      invariant every i in 0..min(at, candidate_count) { chosen.candidates[i] < size }

      edit row = chosen.candidates[at..at + lanes]
      for k in 0..lanes {
        invariant passed.count_ones() == max(candidate_count - at - k, 0)
        invariant size - block >= 64 or passed < 1 << (size - block)
        invariant every i in 0..min(k, candidate_count - at) { row[i] < size }

        row[k] = u16(block + masks.first_set_bit(passed))
        passed = masks.clear_first_set_bit(passed)
      }

      at += lanes
    }
  }

  var count = 0
  for offset in chosen.candidates[..candidate_count] {
    invariant every i in 0..count {
      chosen.offsets[i] < size
        and chosen.keys[i] == text.load_be64(chosen.offsets[i])
        and @lowest <= chosen.keys[i] <= @highest
    }

    key = text.load_be64(offset)
    (chosen.offsets[count], chosen.keys[count]) = (offset, key)
    count += Int((@lowest <= key) & (key <= @highest))
  }

  chosen.count = count
}

// Returns a bit for each of 32 suffixes, which is set if its first two bytes are within the
// limits'.
inline fn starts_between(text: [u8], low: [u8; 8], high: [u8; 8]) -> u32 {
  require text.size >= 33

  masks.bitmask_x32(k => {
    (first, second) = (text[k], text[k + 1])
    (first >= low[0])
      & ((first != low[0]) | (second >= low[1]))
      & (first <= high[0])
      & ((first != high[0]) | (second <= high[1]))
  })
}

// Makes their records, and deals them.
fn Chosen.deal(self, scratch: Scratch, strip: Passage, edit dealer: Dealer) {
  proved require every i in 0..@count { @offsets[i] < strip.end - strip.start }
  proved require dealer.buckets.stride == prefix_record_bytes

  for i in 0..@count {
    offset = Int(@offsets[i])
    bytes = strip.text[offset..offset + stem_bytes + 2]
    position = strip.start + offset
    size = min(strip.document_end - position, stem_bytes + 1)
    previous = if position == strip.document_start { no_previous } else { Int(bytes[0]) }
    tail = Tail.of(size, bytes[stem_bytes + 1], position, previous)
    dealer.add(scratch, @buckets[i], (edit record) => {
      record.store_be64(stem_bytes, tail.bits)
      record[..stem_bytes].copy_from(bytes[1..stem_bytes + 1])
    })
  }
}
