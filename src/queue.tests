import io
import system { FakeDisk }

with Fs, Disk, FileInfo, FileControl = FakeDisk.new()

// A page holds from two to four records.
const tiny = Budget { page_bytes: 48, run_records: 24 }

type Bits = Int where 1 <= it <= 126
type Side = left | right
type Step = push(Side, Record) | pop(Side) | pop_below(Side, Record)

test "two queues in one file agree with plain lists" (steps: List<Step>, bits: Bits) {
  var scratch = Scratch.new(".", tiny)
  var queues = Side.all.map(_ => Queue.new(bits, tiny)), models = Side.all.map(_ => List<Record>())
  end = i128(1) << bits
  for step in steps + [:pop(:left), :pop(:right)] {
    match step {
      :push(side, start) => for i in 1..=3 {
        record = (start % end + end - i % end) % end
        queues[Int(side)].push(edit scratch, record)
        models[Int(side)].push(record)
      }
      :pop(side) => expect_pop(edit queues[Int(side)], edit scratch, edit models[Int(side)], end)
      :pop_below(side, limit) =>
        expect_pop(edit queues[Int(side)], edit scratch, edit models[Int(side)], limit)
    }
  }

  for side, model in models {
    expect queues[side].count() == model.size
    for record in model { expect queues[side].pop_below(edit scratch, end) == record }
    expect queues[side].pop_below(edit scratch, end) is none
  }
}

fn expect_pop(edit queue: Queue, edit scratch: Scratch, edit model: List<Record>, limit: Record) {
  expected: Record? = if model.size > 0 and model[0] < limit { model.remove(0) } else { none }
  expect queue.pop_below(edit scratch, limit) == expected
}

test "pages are reused, and the file has no name" {
  var scratch = Scratch.new(".", tiny), queue = Queue.new(64, tiny)
  for _ in 0..10 {
    for i in 0..40 { queue.push(edit scratch, i) }
    for i in 0..40 { expect queue.pop_below(edit scratch, 40) == i128(i) }
  }

  expect scratch.page_count == 11
  expect io.list_names(".") == []
}

test "a full disk is a failure" {
  var scratch = Scratch.new(".", tiny), queue = Queue.new(64, tiny)
  Fs.free_bytes = 0
  for i in 0..3 { queue.push(edit scratch, i) }
  expect queue.push(edit scratch, 3) fails io.Error { reason: :full, .. }
}
