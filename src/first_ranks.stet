// Ranks every position by its first 25 bytes. suffix_array.stet explains the terms.
//
// A *cluster* is two or more suffixes that have the same stem, which is 24 bytes. If they all have
// the same byte before that and the same byte after it, they're followers. A suffix that's in no
// cluster is settled, and so is the one before it, so nobody needs its rank.
import ./batch { Batch, Records, sort }
import ./buckets { Piler, Piles, drain }
import ./crew { Jobs }
import ./draft { Draft }
import ./fields { Fields }
import ./layout { Layout }
import ./pages { Chain, Scratch, record_count }
import ./prefixes { Tail, prefix_record_bytes, stem_bytes }
import ./record_types { Entry, Follower, entry_fields }
import ./sorting
import ./windows { Binner, Bins }

// Writes a rough suffix array, which has tied positions in any order. Adds each follower's position
// and rank to `followers`, and returns the stops' entries.
pub fn rank_all(
  scratch: Scratch,
  index: Draft,
  layout: Layout,
  fields: Fields,
  followers: Bins,
) -> List<Chain> {
  proved require followers.ranges.count() <= scratch.plan.fan_out

  stops = Piles.open(scratch.plan, fields, entry_fields)
  var ranked = 0
  prefixes.each_sweep(scratch, index, layout, buckets => {
    first_rank = ranked
    ranked += record_count(buckets, prefix_record_bytes)
    crew.share(scratch.plan.workers, buckets.size, worker => {
      var batch = Batch.new(scratch.plan, prefix_record_bytes)
      var array = ArrayWriter.new(index.rough(), layout, scratch.plan.piece_bytes)
      var ranker = Ranker {
        worker,
        stops: stops.piler(scratch, worker),
        followers: followers.binner(scratch, worker),
      }

      while Jobs.next() is some(job) {
        array.rank = first_rank + record_count(buckets[..job], prefix_record_bytes)
        ranker.rank_bucket(scratch, buckets[job], edit batch, edit array)
      }

      batch.finish()
      ranker.stops.finish(scratch)
      ranker.followers.finish(scratch)
    })
  })

  stops.close()
}

// A stop is held back until the next one in its cluster shows whether it's tied.
type Stop { tail: Tail, rank: Int, is_tied: Bool }

type Ranker { worker: Size, stops: Piler, followers: Binner, held: Stop? = none }

fn Ranker.rank_bucket(
  edit self,
  scratch: Scratch,
  bucket: Chain,
  edit batch: Batch,
  edit array: ArrayWriter,
) {
  sorting.each_part(scratch, @worker, bucket, stem_bytes, edit batch, (part, edit room) => {
    if not room.fits(part) {
      return @rank_huge_cluster(scratch, part, edit room, edit array)
    }

    room.load(scratch, part)
    @rank_records(scratch, room.records, edit room.handles, array.rank)
    array.write_all(room.records, room.handles)
  })
}

fn Ranker.rank_records(
  edit self,
  scratch: Scratch,
  records: Records,
  edit handles: [u64],
  first_rank: Size,
) {
  sort(records, edit handles, stem_bytes, first_rank, (edit cluster, rank) => {
    if are_followers(records, cluster) {
      for handle in cluster { @add_follower(scratch, Tail.read(records.at(handle)), rank) }
    } else {
      sort(records, edit cluster, prefix_record_bytes, rank, (_, _) => {})
      for i, handle in cluster { @add_stop(scratch, Tail.read(records.at(handle)), rank + i) }
      @release(scratch, false)
    }
  })
}

inline fn are_followers(records: Records, cluster: [u64]) -> Bool {
  first = Tail.read(records.at(cluster[0]))
  cluster.all(handle => follows_with(first, Tail.read(records.at(handle))))
}

// The same test for a cluster that's on disk, which it leaves there.
fn are_huge_followers(scratch: Scratch, cluster: Chain) -> Bool {
  var rest = cluster, page = List.filled(scratch.plan.page_bytes, u8(0)), first: Tail? = none
  while rest.bytes > 0 {
    size = scratch.peek(edit rest, edit page)
    model = first else Tail.read(page)
    first = model
    for record in page[..size].chunks(prefix_record_bytes) {
      if not follows_with(model, Tail.read(record)) { return false }
    }
  }

  true
}

// Whether two suffixes of a cluster have the same byte before their stems, and the same one after.
inline fn follows_with(first: Tail, other: Tail) -> Bool {
  first.size() > stem_bytes
    and not first.starts_document()
    and other.surroundings() == first.surroundings()
}

// Ranks a cluster that doesn't fit in memory.
fn Ranker.rank_huge_cluster(
  edit self,
  scratch: Scratch,
  cluster: Chain,
  edit batch: Batch,
  edit array: ArrayWriter,
) {
  var rank = copy array.rank
  if are_huge_followers(scratch, cluster) {
    drain(scratch, cluster, prefix_record_bytes, record => {
      @add_follower(scratch, Tail.read(record), rank)
      array.add(Tail.read(record).position())
    })
  } else {
    sorting.each_record(scratch, @worker, cluster, prefix_record_bytes, edit batch, record => {
      @add_stop(scratch, Tail.read(record), rank)
      array.add(Tail.read(record).position())
      rank += 1
    })

    @release(scratch, false)
  }

  array.flush()
}

inline fn Ranker.add_follower(edit self, scratch: Scratch, tail: Tail, first_rank: Int) {
  @followers.add(scratch, Follower { position: tail.position(), first_rank }.values())
}

// Takes a cluster's suffixes in the order of their tails. `place` is how many come before this one.
fn Ranker.add_stop(edit self, scratch: Scratch, tail: Tail, place: Int) {
  var stop = Stop { tail, rank: place, is_tied: false }
  if @held is some(held) and tail.size() > stem_bytes and tail.ending() == held.tail.ending() {
    stop = Stop { tail, rank: held.rank, is_tied: true }
  }

  @release(scratch, stop.is_tied)
  @held = stop
}

fn Ranker.release(edit self, scratch: Scratch, is_tied_with_next: Bool) {
  stop = @held.take() else return
  is_settled = not (stop.is_tied or is_tied_with_next)
  if is_settled and (stop.tail.size() < stem_bytes or stop.tail.starts_document()) {
    return  // No tied position can be just before it.
  }

  position = stop.tail.position()
  @stops.add(scratch, Entry { key: position, rank: stop.rank, position, is_settled }.values())
}

// Writes positions into the suffix array. It holds `count` of them, which belong at `rank`.
type ArrayWriter {
  index: Draft,
  start: Size,
  width: Size,
  held: List<u8>,
  count: Size = 0,
  rank: Size = 0,
}

fn ArrayWriter.new(take index: Draft, layout: Layout, piece_bytes: Size) -> ArrayWriter {
  width = layout.position_bytes()
  ArrayWriter { index, start: layout.array_start(), width, held: List.filled(piece_bytes, 0) }
}

fn ArrayWriter.add(edit self, position: Size) {
  if @count * @width + 8 > @held.size { @flush() }
  @held.store_le64(@count * @width, u64(position))
  @count += 1
}

fn ArrayWriter.write_all(edit self, records: Records, handles: [u64]) {
  require @count == 0

  width = copy @width
  for part in handles.chunks((@held.size - 8) / width + 1) {
    edit held = @held[..]
    for i, handle in part {
      held.store_le64(i * width, u64(Tail.read(records.at(handle)).position()))
    }

    @count = part.size
    @flush()
  }
}

fn ArrayWriter.flush(edit self) {
  @index.write(@start + @rank * @width, @held[..@count * @width])
  @rank += replace(edit @count, 0)
}
