// Sorts more records than fit in memory: it writes sorted runs to the scratch file, and merges
// them.
import ./budget { Budget }
import ./queue { Queue }
import ./radix { Record }
import ./scratch { Chain, Scratch }

// `level` counts the merges that made a run. It never rises along `Sorter.runs`.
data Run { chain: Chain, level: Size }

pub type Sorter {
  bits: Int,
  records: List<Record> = [],
  room: Size = 0,
  spare: List<Record> = [],
  runs: List<Run> = [],
}

// Makes a sorter for records that have up to this many bits.
pub fn Sorter.new(bits: Int) -> Sorter { Sorter { bits } }

pub inline fn Sorter.add(edit self, edit scratch: Scratch, record: Record) {
  if @records.size == @room { @make_room(edit scratch) }
  @records.push(record)
}

// Adds records that are in order already.
pub fn Sorter.add_run(edit self, edit scratch: Scratch, take chain: Chain) {
  if chain.size > 0 { @runs.push(Run { chain, level: 0 }) }

  // Merging as soon as there are enough runs keeps the list of them short.
  fan_in = @fan_in(scratch.budget)
  while @runs.size >= fan_in and @runs[@runs.size - fan_in].level == @runs[@runs.size - 1].level {
    @merge_last(edit scratch, fan_in)
  }
}

pub fn Sorter.finish(take self, edit scratch: Scratch) -> Merge {
  if @runs.is_empty() { return Merge { runs: Heap(), pool: @records, room: @room } }

  if not @records.is_empty() { @spill(edit scratch) }
  fan_in = @fan_in(scratch.budget)
  while @runs.size > fan_in {
    @merge_last(edit scratch, min(@runs.size - fan_in + 1, fan_in))
  }

  @start_merge(scratch.budget, @runs.size)
}

// The most runs that can be merged at once.
fn Sorter.fan_in(self, budget: Budget) -> Int {
  budget.run_records / (2 * Chain.new(@bits, budget).page_records)
}

// The buffer grows by steps, so that a small job doesn't take all of a large budget.
fn Sorter.make_room(edit self, edit scratch: Scratch) {
  if @room == scratch.budget.run_records { @spill(edit scratch) }
  @room = min(max(2 * @room, 256), scratch.budget.run_records)
  @records.reserve_exact(@room - @records.size)
}

fn Sorter.spill(edit self, edit scratch: Scratch) {
  sort_with_spare(edit @records, edit @spare)
  var chain = Chain.new(@bits, scratch.budget)
  for page in @records.chunks(chain.page_records) { chain.write_page(edit scratch, page) }
  @records.clear()
  @add_run(edit scratch, chain)
}

fn sort_with_spare(edit records: [Record], edit spare: List<Record>) {
  spare.reserve_exact(max(records.size - spare.size, 0))
  spare.grow_to(records.size, 0)
  radix.sort(edit records, edit spare[..records.size])
}

// Replaces the last few runs with one.
fn Sorter.merge_last(edit self, edit scratch: Scratch, count: Int) {
  level = @runs[@runs.size - count].level + 1
  var merge = @start_merge(scratch.budget, count), merged = Queue.new(@bits, scratch.budget)
  while merge.advance(edit scratch) {
    for record in merge.batch { merged.push(edit scratch, record) }
  }

  @runs.push(Run { chain: merged.into_chain(edit scratch), level })
}

// Gives the last few runs to a merge, and frees the sorter's buffers to make room for it.
fn Sorter.start_merge(edit self, budget: Budget, count: Int) -> Merge {
  require @records.is_empty()

  (@records, @spare, @room) = ([], [], 0)
  runs = @runs.split_off(@runs.size - count).map(run => OpenRun { rest: run.chain, highest: -1 })
  room = min(budget.run_records, runs.sum(run => run.rest.size + run.rest.page_records))
  var pool = List<Record>()
  pool.reserve_exact(room)
  Merge { runs: Heap.of(runs, is_behind), pool, room }
}

// A run that has pages left, and the highest record that has been read from it.
data OpenRun { rest: Chain, highest: i128 }

fn is_behind(a: OpenRun, b: OpenRun) -> Bool { a.highest < b.highest }

// Gives a sorter's records in order, a batch at a time.
//
// It fills its pool with pages, always from the run that's furthest behind. No record on disk is
// below that run's highest, so the pool's records up to there are the next batch. At most a page of
// each run stays in the pool. Sorting the batch costs the same however many runs there are.
pub type Merge {
  pub readonly batch: List<Record> = [],
  runs: Heap<OpenRun>,
  pool: List<Record>,
  room: Size,
}

// Replaces `batch` with the next one. Returns false if there are no more.
pub fn Merge.advance(edit self, edit scratch: Scratch) -> Bool {
  @fill_pool(edit scratch)
  if @pool.is_empty() {
    if not @runs.is_empty() { panic("an empty pool has room for a page") }
    return false
  }

  @batch.reserve_exact(max(@pool.size - @batch.size, 0))
  @batch.grow_to(@pool.size, 0)
  limit = @runs.peek()?.highest else i128.max_value()
  moved = move_up_to(limit, edit @pool, edit @batch[..@pool.size])
  kept = @pool.size - moved
  @batch.truncate(moved)
  radix.sort(edit @batch, edit @pool[kept..])
  @pool.truncate(kept)
  true
}

fn Merge.fill_pool(edit self, edit scratch: Scratch) {
  while @runs.peek() is some(next) and @pool.size + next.rest.page_records <= @room {
    var run = @runs.pop(is_behind) else panic("it was just seen")
    run.rest.read_page(edit scratch, edit @pool)
    run.highest = @pool[@pool.size - 1]
    if run.rest.size > 0 { @runs.push(run, is_behind) }
  }
}

// Moves the records up to `limit` to the start of `batch`, and returns how many there were. The
// others close up at the start of `pool`. Writing each record to both saves a branch.
fn move_up_to(limit: i128, edit pool: [Record], edit batch: [Record]) -> Int {
  require batch.size == pool.size

  var moved = 0
  for i in 0..pool.size {
    record = copy pool[i]
    batch[moved] = record
    pool[i - moved] = record
    moved += Int(record <= limit)
  }

  moved
}
