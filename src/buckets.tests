import io
import system { FakeDisk }
import ./blocks { Misread }
import ./crew { Jobs }
import ./build_helpers { tiny }
import ./pages { Ledger }

with Fs, Disk, FileInfo, FileControl = FakeDisk.new(), Pages = Ledger.new(tiny)

// All the workers deal the numbers, by their remainders.
fn deal(scratch: Scratch, numbers: [u32]) -> List<Chain> {
  buckets = Buckets.open(3, 4)
  _ = crew.share(tiny.workers, numbers.size, worker => {
    var dealer = buckets.dealer(scratch, worker)
    while Jobs.next() is some(job) {
      dealer.add(scratch, numbers[job] % 3, record => record.store_le32(0, numbers[job]))
    }

    dealer.finish(scratch)
  })

  buckets.close()
}

fn expect_dealt(scratch: Scratch, buckets: [Chain], numbers: [u32]) {
  for remainder, bucket in buckets {
    var found = List<u32>()
    drain(scratch, bucket, 4, record => found.push(record.load_le32(0)))
    expect found.sorted() == numbers.filter(number => number % 3 == remainder).sorted()
  }
}

test "each record comes back from its bucket" (first: List<u32>, second: List<u32>) {
  scratch = Scratch.new(".", tiny)
  kept = deal(scratch, first)
  for _ in 0..2 { expect_dealt(scratch, deal(scratch, second), second) }
  expect_dealt(scratch, kept, first)
}

test "workers can take turns in any order" {
  scratch = Scratch.new(".", tiny)
  numbers = List.filled_by(60, i => u32(3 * i))
  simulate(() => expect_dealt(scratch, deal(scratch, numbers), numbers) catch io.Error(_) {})
}

test "pages are reused, and the files have no names" {
  scratch = Scratch.new(".", tiny)
  numbers = List.filled_by(13 * 90, i => u32(i))
  for _ in 0..10 { expect_dealt(scratch, deal(scratch, numbers), numbers) }

  // Each worker may leave a page of each bucket partly empty.
  expect 90 <= Pages.page_count() <= 90 + 3 * tiny.workers
  expect io.list_names(".") == []
}

test "a record that changed on the disk isn't passed on" {
  scratch = Scratch.new(".", tiny)
  buckets = deal(scratch, [3])
  scratch.write(0, [6])
  expect drain(scratch, buckets[0], 4, _ => {}) fails Misread { .. }
}

test "a full disk is a failure" {
  scratch = Scratch.new(".", tiny)
  Fs.free_bytes = 0
  expect deal(scratch, [1]) fails io.Error { reason: :full, .. }
}
