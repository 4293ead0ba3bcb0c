// A first-in, first-out queue of records, which keeps all but its two ends on disk.
import ./budget { Budget }
import ./radix { Record }
import ./scratch { Chain, Scratch }

// In order, the records are `front[taken..]`, `middle` and `back`.
pub type Queue { front: List<Record> = [], taken: Size = 0, middle: Chain, back: List<Record> = [] }

// Makes an empty queue for records that have up to this many bits.
pub fn Queue.new(bits: Int, budget: Budget) -> Queue { Queue { middle: Chain.new(bits, budget) } }

pub fn Queue.count(self) -> Int { @front.size - @taken + @middle.size + @back.size }

pub inline fn Queue.push(edit self, edit scratch: Scratch, record: Record) {
  @back.push(record)
  if @back.size == @middle.page_records { @write_back(edit scratch) }
}

// Removes and returns the first record, unless the queue is empty or that one is `limit` or more.
pub inline fn Queue.pop_below(edit self, edit scratch: Scratch, limit: Record) -> Record? {
  if @taken == @front.size {
    if @middle.size == 0 and @back.is_empty() { return none }
    @refill_front(edit scratch)
  }

  record = @front[@taken]
  if record >= limit { return none }
  @taken += 1
  record
}

// Moves a queue that nothing was taken from to the disk. Only the last page may be short.
pub fn Queue.into_chain(take self, edit scratch: Scratch) -> Chain {
  require @front.is_empty()

  if not @back.is_empty() { @write_back(edit scratch) }
  @middle
}

fn Queue.write_back(edit self, edit scratch: Scratch) {
  @middle.write_page(edit scratch, @back)
  @back.clear()
}

fn Queue.refill_front(edit self, edit scratch: Scratch) {
  @taken = 0
  if @middle.size > 0 {
    @front.grow_to(@middle.page_records, 0)
    count = @middle.read_page(edit scratch, edit @front)
    @front.truncate(count)
  } else {
    @front.clear()
    swap(edit @front, edit @back)
  }
}
