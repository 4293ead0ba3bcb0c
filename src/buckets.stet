// Deals records into buckets on disk. Any number of workers can add to the same buckets, and the
// records of a bucket come back in no particular order.
import ./fields { Fields }
import ./pages { Chain, Pages, Scratch, link_bytes }
import ./plan { Plan, max_piles }
import ./spares { Spares }

// A set of buckets that are being filled with records of `stride` bytes.
pub type Buckets { set: Size, pub readonly count: Size, pub readonly stride: Size }

pub fn Buckets.open(count: Size, stride: Size) -> Buckets {
  require count >= 1
  claim result.count == count and result.stride == stride

  Buckets { set: Pages.open(count), count, stride }
}

// Returns each bucket's records. All the dealers have to be finished first.
pub fn Buckets.close(self) -> List<Chain> { Pages.close(@set) }

// One worker's page for each bucket. `cursors` says where in `pages` each one's next record goes.
pub type Dealer {
  pub readonly buckets: Buckets,
  worker: Size,
  page_bytes: Size,
  last_start: Size,  // the furthest into its page that a record can start
  pages: List<u8>,
  cursors: List<Size>,
}
  // Each cursor stays in its own bucket's page, and leaves room for the link.
  claim @cursors.size == @buckets.count and @buckets.count * @page_bytes <= @pages.size
  claim u64(@page_bytes).is_power_of_two()
  claim @last_start + @buckets.stride + link_bytes == @page_bytes
  claim every bucket, at in @cursors {
    bucket * @page_bytes <= at <= (bucket + 1) * @page_bytes - link_bytes
  }

// Borrows the worker's full set of pages, of which it may have only one at a time.
pub fn Buckets.dealer(self, scratch: Scratch, worker: Size) -> Dealer {
  proved require @count <= scratch.plan.fan_out

  @dealer_with(scratch, worker, Spares.borrow(scratch.plan.fan_out * scratch.plan.page_bytes))
}

pub fn Buckets.dealer_with(self, scratch: Scratch, worker: Size, take pages: List<u8>) -> Dealer {
  require pages.size >= @count * scratch.plan.page_bytes
  require u64(scratch.plan.page_bytes).is_power_of_two()

  page_bytes = scratch.plan.page_bytes
  Dealer {
    buckets: self,
    worker,
    page_bytes,
    last_start: page_bytes - link_bytes - @stride,
    pages,
    cursors: List.filled_by(@count, bucket => Size(bucket * page_bytes)),
  }
}

// Adds the record that `fill` writes at the start of its slice. It may overwrite 8 bytes more.
pub inline fn Dealer.add(edit self, scratch: Scratch, bucket: Int, fill: fn(edit [u8])) {
  claim @buckets == old @buckets

  var at = @cursors[bucket]
  if (at & (@page_bytes - 1)) > @last_start { at = @flush(scratch, bucket) }

  @cursors[bucket] = at + @buckets.stride
  @pages.prefetch(at + 96)
  fill(edit @pages[at..])
}

pub inline fn Dealer.add_fields<n>(
  edit self,
  scratch: Scratch,
  bucket: Int,
  fields: Fields,
  values: [Int; n],
) {
  @add(scratch, bucket, (edit to) => fields.put_all(edit to, values))
}

// `record` has to go on for 8 bytes past its end.
pub inline fn Dealer.add_copy(edit self, scratch: Scratch, bucket: Int, record: [u8]) {
  stride = copy @buckets.stride
  @add(scratch, bucket, (edit to) => {
    for at in 0..stride by 8 { to.store_le64(at, record.load_le64(at)) }
  })
}

// Writes out a bucket's page, and returns where that page starts.
fn Dealer.flush(edit self, scratch: Scratch, bucket: Size) -> Size {
  claim if succeeds { result == bucket * @page_bytes }

  start = bucket * @page_bytes
  size = @cursors[bucket] - start
  if size > 0 {
    scratch.push(@worker, @buckets.set, bucket, edit @pages[start..start + @page_bytes], size)
  }

  start
}

// Writes out what's left, and returns the pages' memory.
pub fn Dealer.into_pages(take self, scratch: Scratch) -> List<u8> {
  for bucket in 0..@buckets.count { _ = @flush(scratch, bucket) }
  @pages
}

pub fn Dealer.finish(take self, scratch: Scratch) { Spares.give_back(@into_pages(scratch)) }

// A few buckets for records that are only being set aside. They take few pages, and there are
// enough of them for several workers to read them back.
pub type Piles { fields: Fields, buckets: Buckets }

pub fn Piles.open(plan: Plan, fields: Fields, field_count: Size) -> Piles {
  Piles { fields, buckets: Buckets.open(min(plan.workers, max_piles), field_count * fields.width) }
}

pub fn Piles.close(self) -> List<Chain> { @buckets.close() }

// One worker's way to add to the piles.
pub type Piler { fields: Fields, pile: Size, dealer: Dealer }

pub fn Piles.piler(self, scratch: Scratch, worker: Size) -> Piler {
  pages = Spares.borrow(@buckets.count * scratch.plan.page_bytes)
  Piler {
    fields: @fields,
    pile: worker % @buckets.count,
    dealer: @buckets.dealer_with(scratch, worker, pages),
  }
}

pub inline fn Piler.add<n>(edit self, scratch: Scratch, values: [Int; n]) {
  @dealer.add_fields(scratch, @pile, @fields, values)
}

pub fn Piler.finish(take self, scratch: Scratch) { @dealer.finish(scratch) }

// Calls `visit` with each of a bucket's records, and frees its pages. The slice goes on for at
// least 8 bytes past the record.
pub inline fn drain<E>(scratch: Scratch, bucket: Chain, stride: Size, visit: fn([u8]) fails E) {
  var rest = bucket, page = List.filled(scratch.plan.page_bytes, u8(0))
  while rest.bytes > 0 {
    size = scratch.pop(edit rest, edit page)
    var at = 0
    while at < size {
      visit(page[at..])
      at += stride
    }
  }
}
