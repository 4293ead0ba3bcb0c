import io
import random
import sim
import system { FakeDisk }
import tasks
import ./blocks { Misread, block_bytes, checksum, content_bytes }
import ./build_helpers { Dump, Piece, SmallPlan, saved_index, texts_of, tiny }
import ./disk_helpers { Fault, FaultyDevice, Strikes, Struck }
import ./index { Index }

with Fs, Disk, FileInfo, FileControl = FakeDisk.new()

data Named { name: Text, text: List<u8> }

// Builds an index of documents that have any names, and returns its content.
fn index_of(dump: [Named], plan: Plan) -> List<u8> {
  var sources = List<Source>()
  for number, document in dump {
    Fs.write_file("{number}", document.text)
    sources.push(Source { path: "./{number}", name: document.name })
  }

  _ = build(sources, "index", ".", plan, _ => {})
  saved_index()
}

// The plain version, from the format that layout.stet gives.
fn plain_index(dump: [Named]) -> List<u8> {
  var bytes = copy "suffix-index 1\n".bytes, suffixes = List<([u8], Int)>()
  var marks: List<Int> = [bytes.size]
  for document in dump {
    bytes.extend(document.name)
    marks.extend([bytes.size, bytes.size + document.text.size])
    for at in 0..document.text.size { suffixes.push((document.text[at..], bytes.size + at)) }
    bytes.extend(document.text)
  }

  end = bytes.size
  width = if end < 0x100 { 1 } else if end < 0x1_0000 { 2 } else { 3 }
  for mark in marks { bytes.put_le64(u64(mark)) }
  for (_, position) in suffixes.sorted() { bytes.extend(u64(position).le_bytes()[..width]) }
  for number in [end, dump.size, suffixes.size] { bytes.put_le64(u64(number)) }
  bytes
}

// Names can be far longer than their text, and their letter is common in it.
fn with_names(texts: [List<u8>], seed: u64) -> List<Named> {
  var rng = random.new(seed)
  texts.map(text => Named { name: "a".repeat(1 + rng.below([1, 30, 700][rng.below(3)])), text })
}

test "the index is the plain version's, whatever the plan and the names" (
  dump: Dump,
  small: SmallPlan,
  seed: u64,
) {
  named = with_names(texts_of(dump), seed)
  expect index_of(named, small.plan()) == plain_index(named)
}

// Each document is made of fresh bytes, runs, and quotations of what came before.
fn quoting_texts(seed: u64) -> List<List<u8>> {
  var rng = random.new(seed), texts = List<List<u8>>(), all = List<u8>()
  for _ in 0..1 + rng.below(5) {
    start = all.size
    for _ in 0..rng.below(6) {
      (size, from) = (rng.below(120), rng.below(all.size + 1))
      all.append(match rng.below(4) {
        0 => List.filled_by(size / 4, _ => [u8(0), 1, 'a', 255][rng.below(4)])
        1 => all.last_items(1 + rng.below(3)).repeat(size / 3)
        else => copy all[from..].first_items(size)
      })
    }

    texts.push(all[start..])
  }

  texts
}

test "the index is the plain version's for documents that quote each other" (
  small: SmallPlan,
  seed: u64,
) {
  named = with_names(quoting_texts(seed), seed)
  expect index_of(named, small.plan()) == plain_index(named)
}

test "the index is the plain version's where positions gain a byte, or a part ends with a block" {
  text = Piece.sentence.bytes
  documents_end = each(128, 256, 4092 - 40, 4092, 32_768, 65_536) + each(-1..=1)
  name = "a".repeat(documents_end - "suffix-index 1\n".size - 2 * text.size - 1)
  named = [Named { name, text }, Named { name: "b", text }]
  expect index_of(named, Plan { ..tiny, window_bytes: 256 }) == plain_index(named)
}

test "the index is the plain version's, whichever order the workers act in" {
  named =
    with_names([Piece.sentence.bytes + Piece.letters.bytes, Piece.sentence.bytes + "a".bytes], 1)
  expected = plain_index(named)
  simulate(only: [], () => expect index_of(named, tiny) == expected)
}

test "a document that changes while it's read is never indexed as a mixture" {
  (before, after) = (List.filled(40, u8('a')), List.filled(41, u8('b')))
  allowed = [before, after].map(text => plain_index([Named { name: "dump", text }]))
  (source, plan) = (Source { path: "dump", name: "dump" }, Plan { ..tiny, workers: 1 })
  Fs.write_file("dump", before)
  _ = simulate(
    only: [],
    () => tasks.all(
      () => {
        _ = build([source], "index", ".", plan, _ => {}) catch io.Error { reason: :changed, .. } {
          return
        }

        expect allowed.has(saved_index())
      },
      () => {
        for _ in 0..Sim.below(12) { _ = tasks.yield_now() }
        io.open_to_write("dump").write_at(0, after)
      },
    ),
  )
}

test "an array that comes out with a position twice isn't saved" {
  var rng = random.new(1)
  text = List.filled_by(6000, _ => u8(rng.below(256))) + Piece.sentence.bytes.repeat(2)
  plan = Plan.of(64 << 10, 1)
  before = index_of([Named { name: "a", text }], plan)
  number = Index.open("index").layout.array_start().ceil_div(content_bytes)

  // This block's first two ranks are settled before the rounds start, so nothing sets them again.
  expect build([Source { path: "0", name: "b" }], "index", ".", plan, _ => {
    unfinished = Fs.files.keys().first_where(name => name.starts_with("index/."))
      else panic("there's no unfinished index")
    edit block = Fs.files[unfinished].chunk(number, block_bytes)
    stamp = block.load_le32(content_bytes) ^ checksum(0, number, block[..content_bytes])
    block.copy_items(0, 2, 2)
    block.store_le32(content_bytes, checksum(stamp, number, block[..content_bytes]))
  }) fails Garbled {}

  expect saved_index() == before and io.list_names("index") == ["suffixes.idx"]
}

test "whichever write to a scratch file is spoiled, a build fails or makes the right index" {
  set_time_limit(120s)
  text = Piece.sentence.bytes + Piece.letters.bytes + Piece.sentence.bytes
  Fs.write_file("dump", text)
  source = Source { path: "dump", name: "dump" }
  plan = Plan { ..tiny, workers: 1, piece_bytes: 100 }
  device = io.stat("/tmp")?.device else panic("the fake disk has /tmp")
  (fault, call) = (each(Fault.changed_write, Fault.lost_write), each(0..=300))
  with Struck = Strikes.new() {
    with Disk = FaultyDevice { device, fault, call } {
      _ = build([source], "index", "/tmp", plan, _ => {}) catch Misread(_) {
        expect call < 300  // So no write was left out.
        return
      }
    }

    expect saved_index() == plain_index([Named { name: "dump", text }])
  }
}
