// Sorts the suffixes of an index's documents on disk, by prefix doubling.
//
// A suffix stops at the end of its document, and equal suffixes go in the order of their positions.
// Suffixes are *tied* while they agree as far as they've been compared. A position's *rank* is the
// number of suffixes that are known to come before it. A position that's tied with no other is
// *settled*: its rank is its place in the suffix array.
//
// Most ties are inside passages that are repeated whole. There, a group of tied positions is just
// the group before it moved on by a byte, so it has to end up in the same order. Positions that are
// seen to be like that are *followers*. The other tied positions are *stops*, and so are the
// settled ones that may come just after a tied one. Two tied suffixes can't part ways before their
// next stops, so:
//   1. first_ranks.stet ranks every position by its first 25 bytes, and finds stops and followers.
//   2. rounds.stet compares 2 stops of each suffix, then 4, and so on until they're all settled.
//   3. `place_tied` raises each follower's rank by as much as that of the stop before it rose.
//   4. `fill_array` puts the positions that were tied in their places.
import ./buckets { drain }
import ./crew { Jobs }
import ./draft { Draft }
import ./fields { Fields, Width }
import ./first_ranks
import ./layout { Layout }
import ./pages { Chain, Ledger, Pages, Scratch }
import ./record_types {
  Follower, Placement, StopOutcome, follower_fields, outcome_fields, placement_fields,
}
import ./rounds { Round }
import ./spares { Spares }
import ./windows { Binner, Bins, Lot, Ranges, each_window, get_slot, set_slot, sum_slots }

// Writes the suffix array into an index that has its documents and their table. Calls `on_round` as
// each round starts its ranking. Returns the sum of the positions that it left in the array, which
// wraps.
pub fn write(
  scratch: Scratch,
  index: Draft,
  layout: Layout,
  fields: Fields,
  on_round: fn(Round),
) -> u64 {
  plan = scratch.plan
  with Pages = Ledger.new(plan) {
    windows = Ranges.windows(layout.documents_end, fields.width, plan)
    followers = Bins.open(windows.at_most(plan.fan_out), fields, follower_fields)
    stops = first_ranks.rank_all(scratch, index, layout, fields, followers)
    outcomes = rounds.settle(scratch, fields, stops, layout.documents_end, on_round)

    ranks = Ranges.windows(layout.suffix_count, layout.position_bytes(), plan)
    places = Bins.open(ranks.at_most(plan.fan_out), fields, placement_fields)
    place_tied(scratch, fields, windows, followers, outcomes, places)
    fill_array(scratch, fields, ranks, places, index, layout)
  }
}

// Of some stops, the one with the highest position, and how far its rank rose.
type LastStop { position: Int = -1, rise: Int = 0 }

inline fn LastStop.of(outcome: StopOutcome) -> LastStop {
  LastStop { position: outcome.position, rise: outcome.rise }
}

inline fn LastStop.note(edit self, stop: LastStop) {
  if stop.position > @position { self = stop }
}

// Adds the final rank of each position that was tied to `places`.
fn place_tied(
  scratch: Scratch,
  fields: Fields,
  windows: Ranges,
  followers: Bins,
  outcomes: [Chain],
  places: Bins,
) {
  proved require followers.ranges.count() <= scratch.plan.fan_out
  proved require places.ranges.count() <= scratch.plan.fan_out

  (outcome_bins, last_stops) = bin_outcomes(scratch, fields, followers.ranges, outcomes)
  follower_bins = followers.close()
  crew.share(scratch.plan.workers, follower_bins.size, worker => {
    var binner = places.binner(scratch, worker)
    var memory = Spares.borrow(scratch.plan.window_buffer_bytes())
    while Jobs.next() is some(job) {
      var last = LastStop {}
      for stop in last_stops[..job] { last.note(stop) }
      lots = [
        Lot { records: follower_bins[job], field_count: follower_fields },
        Lot { records: outcome_bins[job], field_count: outcome_fields },
      ]

      bin = followers.ranges.part(job, windows.shift)
      each_window(scratch, worker, fields, bin, lots, edit memory, (window, parts, edit slots) => {
        place_window(scratch, fields, window, parts, edit slots, edit last, edit binner)
      })
    }

    Spares.give_back(memory)
    binner.finish(scratch)
  })
}

// Returns the outcomes in each of the ranges, and each range's last stop.
fn bin_outcomes(
  scratch: Scratch,
  fields: Fields,
  ranges: Ranges,
  outcomes: [Chain],
) -> (List<Chain>, List<LastStop>) {
  proved require ranges.count() <= scratch.plan.fan_out

  bins = Bins.open(ranges, fields, outcome_fields)
  found = crew.share(scratch.plan.workers, outcomes.size, worker => {
    var binner = bins.binner(scratch, worker), last = List.filled(ranges.count(), LastStop {})
    while Jobs.next() is some(job) {
      drain(scratch, outcomes[job], outcome_fields * fields.width, record => {
        outcome = StopOutcome.read(fields, record)
        binner.add(scratch, outcome.values())
        last[ranges.find(outcome.position)].note(LastStop.of(outcome))
      })
    }

    binner.finish(scratch)
    last
  })

  var last_stops = List.filled(ranges.count(), LastStop {})
  for stops in found {
    for range, stop in stops { last_stops[range].note(stop) }
  }

  (bins.close(), last_stops)
}

// `lots` has a window's followers, and then its outcomes. `last` is the last stop before the
// window, and becomes the last before the next.
fn place_window(
  scratch: Scratch,
  fields: Fields,
  window: Ranges,
  lots: [Lot],
  edit slots: [u8],
  edit last: LastStop,
  edit places: Binner,
) {
  if lots.all(lot => lot.records.bytes == 0) { return }

  // A follower's slot has its first rank plus 1, and any other slot has 0.
  slots[..(window.end - window.start) * fields.width].fill(0)
  drain(scratch, lots[0].records, follower_fields * fields.width, record => {
    follower = Follower.read(fields, record)
    set_slot(edit slots, fields.width, follower.position - window.start, follower.first_rank + 1)
  })

  place_followers(scratch, fields, window, slots, window.start, last.rise, edit places)
  drain(scratch, lots[1].records, outcome_fields * fields.width, record => {
    outcome = StopOutcome.read(fields, record)
    places.add(scratch, Placement { rank: outcome.rank, position: outcome.position }.values())
    place_followers(scratch, fields, window, slots, outcome.position + 1, outcome.rise, edit places)
    last.note(LastStop.of(outcome))
  })
}

// Places the run of followers that begins at `start`, as far as the window goes.
fn place_followers(
  scratch: Scratch,
  fields: Fields,
  window: Ranges,
  slots: [u8],
  start: Size,
  rise: Size,
  edit places: Binner,
) {
  for position in start..window.end {
    slot = get_slot(slots, fields.width, position - window.start)
    if slot == 0 { return }
    places.add(scratch, Placement { rank: slot - 1 + rise, position }.values())
  }
}

fn fill_array(
  scratch: Scratch,
  fields: Fields,
  windows: Ranges,
  places: Bins,
  index: Draft,
  layout: Layout,
) -> u64 {
  (bins, start, width) = (places.close(), layout.array_start(), layout.position_bytes())
  sums = crew.share(scratch.plan.workers, bins.size, worker => {
    var rough = index.rough(), file = copy index, sum: u64 = 0
    var memory = Spares.borrow(scratch.plan.window_buffer_bytes())
    while Jobs.next() is some(job) {
      lots = [Lot { records: bins[job], field_count: placement_fields }]
      bin = places.ranges.part(job, windows.shift)
      each_window(scratch, worker, fields, bin, lots, edit memory, (window, parts, edit slots) => {
        size = (window.end - window.start) * width
        rough.read(start + window.start * width, edit slots[..size])
        fill_slots(scratch, fields, parts[0].records, window.start, width, edit slots)
        file.write(start + window.start * width, slots[..size])
        sum +%= sum_slots(slots, width, window.end - window.start)
      })
    }

    sum
  })

  var total: u64 = 0
  for sum in sums { total +%= sum }
  total
}

// Puts each placement's position in the slot for its rank. The slots start at `first_rank`.
fn fill_slots(
  scratch: Scratch,
  fields: Fields,
  placements: Chain,
  first_rank: Size,
  width: Width,
  edit slots: [u8],
) {
  drain(scratch, placements, placement_fields * fields.width, record => {
    placement = Placement.read(fields, record)
    set_slot(edit slots, width, placement.rank - first_rank, placement.position)
  })
}
