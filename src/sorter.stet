// Sorts more records than fit in memory: it writes runs to the scratch file, and merges them. A
// run's pages are in order, but the records within a page needn't be, since a merge sorts those.
import ./budget { Budget }
import ./queue { Queue }
import ./radix { Record }
import ./scratch { Chain, Scratch }

// `level` counts the merges that made a run. It never rises along `Sorter.runs`.
data Run { chain: Chain, level: Size }

// The records that aren't in a run yet are `records[..count]`.
pub type Sorter {
  bits: Int,
  records: List<Record>,
  spare: List<Record>,
  count: Size = 0,
  runs: List<Run> = [],
}

// Makes a sorter for records that have up to this many bits. Its buffers take memory only as
// they're used. They never grow, since the allocator would keep the smaller ones too.
pub fn Sorter.new(bits: Int, budget: Budget) -> Sorter {
  size = budget.run_records
  Sorter { bits, records: List.filled(size, 0), spare: List.filled(size, 0) }
}

pub inline fn Sorter.add(edit self, edit scratch: Scratch, record: Record) {
  if @count == @records.size { @spill(edit scratch) }
  @records[@count] = record
  @count += 1
}

// Adds records that are in order already.
pub fn Sorter.add_run(edit self, edit scratch: Scratch, take chain: Chain) {
  require @count == 0

  if chain.size > 0 { @runs.push(Run { chain, level: 0 }) }

  // Merging as soon as there are enough runs keeps the list of them short.
  fan_in = @fan_in(scratch.budget)
  while @runs.size >= fan_in and @runs[@runs.size - fan_in].level == @runs[@runs.size - 1].level {
    @merge_last(edit scratch, fan_in)
  }
}

pub fn Sorter.finish(take self, edit scratch: Scratch) -> Merge {
  if @count > 0 and not @runs.is_empty() { @spill(edit scratch) }
  fan_in = @fan_in(scratch.budget)
  while @runs.size > fan_in {
    @merge_last(edit scratch, min(@runs.size - fan_in + 1, fan_in))
  }

  @start_merge(@runs.size)
}

// The most runs that can be merged at once.
fn Sorter.fan_in(self, budget: Budget) -> Int {
  budget.run_records / (2 * Chain.new(@bits, budget).page_records)
}

fn Sorter.spill(edit self, edit scratch: Scratch) {
  var chain = Chain.new(@bits, scratch.budget)
  radix.sort_into_pages(edit @records[..@count], edit @spare[..@count], chain.page_records)
  for page in @records[..@count].chunks(chain.page_records) { chain.write_page(edit scratch, page) }
  @count = 0
  @add_run(edit scratch, chain)
}

// Replaces the last few runs with one.
fn Sorter.merge_last(edit self, edit scratch: Scratch, run_count: Int) {
  level = @runs[@runs.size - run_count].level + 1
  var merge = @start_merge(run_count), merged = Queue.new(@bits, scratch.budget)
  while merge.advance(edit scratch) {
    for record in merge.batch() { merged.push(edit scratch, record) }
  }

  @runs.push(Run { chain: merged.into_chain(edit scratch), level })
  @records = merge.pool
  @spare = merge.sorted
}

// Gives the last few runs to a merge, along with the sorter's buffers.
fn Sorter.start_merge(edit self, run_count: Int) -> Merge {
  runs =
    @runs.split_off(@runs.size - run_count).map(run => OpenRun { rest: run.chain, highest: -1 })
  Merge {
    runs: Heap.of(runs, is_behind),
    pool: @records.take(),
    pooled: @count,
    sorted: @spare.take(),
  }
}

// A run that has pages left, and the highest record that has been read from it.
data OpenRun { rest: Chain, highest: i128 }

fn is_behind(a: OpenRun, b: OpenRun) -> Bool { a.highest < b.highest }

// Gives a sorter's records in order, a batch at a time.
//
// It fills its pool with pages, always from the run that's furthest behind. No record on disk is
// below that run's highest, so the pool's records up to there are the next batch. At most a page of
// each run stays in the pool. Sorting the batch costs the same however many runs there are.
pub type Merge {
  runs: Heap<OpenRun>,
  pool: List<Record>,
  pooled: Size,
  sorted: List<Record>,
  batch_size: Size = 0,
}

pub fn Merge.batch(self) -> [Record] { @sorted[..@batch_size] }

// Moves on to the next batch. Returns false if there are no more.
pub fn Merge.advance(edit self, edit scratch: Scratch) -> Bool {
  @fill_pool(edit scratch)
  if @pooled == 0 {
    if not @runs.is_empty() { panic("an empty pool has room for a page") }
    return false
  }

  limit = @runs.peek()?.highest else i128.max_value()
  @batch_size = move_up_to(limit, edit @pool[..@pooled], edit @sorted[..@pooled])
  @pooled -= @batch_size
  radix.sort(edit @sorted[..@batch_size], edit @pool[@pooled..@pooled + @batch_size])
  true
}

fn Merge.fill_pool(edit self, edit scratch: Scratch) {
  while @runs.peek() is some(next) and @pooled + next.rest.page_records <= @pool.size {
    var run = @runs.pop(is_behind) else panic("it was just seen")
    count = run.rest.read_page(edit scratch, edit @pool[@pooled..])
    run.highest = @pool[@pooled..@pooled + count].max() else panic("no page is empty")
    @pooled += count
    if run.rest.size > 0 { @runs.push(run, is_behind) }
  }
}

// Moves the records up to `limit` to the start of `batch`, and returns how many there were. The
// others close up at the start of `pool`. Writing each record to both saves a branch.
fn move_up_to(limit: i128, edit pool: [Record], edit batch: [Record]) -> Int {
  require batch.size == pool.size

  var moved = 0
  for i in 0..pool.size {
    record = copy pool[i]
    batch[moved] = record
    pool[i - moved] = record
    moved += Int(record <= limit)
  }

  moved
}
