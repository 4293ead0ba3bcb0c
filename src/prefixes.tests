import random
import system { FakeDisk }
import ./buckets { drain }
import ./build_helpers { Dump, Suffix, plain_suffixes, texts_of, tiny, with_documents }
import ./pages { Ledger, Pages }

with Fs, Disk, FileInfo, FileControl = FakeDisk.new()

fn plain_record(suffix: Suffix) -> List<u8> {
  var record = copy suffix.text.first_items(25)
  size = record.size
  record.grow_to(25, 0)
  previous = suffix.previous.map(byte => Int(byte)) else 256
  tail = ((u64(size) * 256 + record[24]) << 51) | u64(suffix.position * 512 + previous)
  record[..24] + tail.be_bytes()
}

fn expect_plain_records(documents: [List<u8>], plan: Plan) {
  var buckets = List<List<List<u8>>>()
  with Pages = Ledger.new(plan) {
    scratch = Scratch.new(".", plan)
    with_documents(documents, (index, layout) => each_sweep(scratch, index, layout, chains => {
      for chain in chains {
        var records = List<List<u8>>()
        drain(scratch, chain, 32, record => records.push(record[..32]))
        if not records.is_empty() { buckets.push(records.sorted()) }
      }
    }))
  }

  expect buckets.flatten() == plain_suffixes(documents).map(plain_record).sorted()
  for i in 1..buckets.size {
    expect buckets[i - 1].all(record => record[..24] != buckets[i][0][..24])
  }
}

test "the sweeps give each suffix's record once, in buckets that are in order" (dump: Dump) {
  for plan in [Plan { ..tiny, window_bytes: 512 }, Plan.of(1 << 20, 4)] {
    expect_plain_records(texts_of(dump), plan)
  }
}

test "a long document among many short and empty ones" {
  var rng = random.new(1)
  var documents = List.filled_by(200, i => List.filled_by(i % 3, _ => u8(rng.below(256))))
  documents[100] = List.filled_by(9000, _ => u8(rng.below(256)))
  expect_plain_records(documents, Plan.of(64 << 10, 1))
}

test "the highest position" {
  tail = Tail.of(25, 255, max_position, 255)
  expect (tail.size(), tail.position(), tail.starts_document()) == (25, max_position, false)
}
