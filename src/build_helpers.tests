// Helpers for the tests that build an index, or a part of one.
import io
import random
import ./blocks { Misread }
import ./build
import ./draft { Appender, Draft }
import ./dump { Source }
import ./index { Index }
import ./index_saving
import ./layout { Layout }
import ./plan { Plan }

// Saves any content in checksummed blocks as a folder's index, a piece at a time.
pub fn save_blocks(folder: Path, content: [u8], piece_size: Int) {
  index_saving.save(folder, 2, blank => {
    var appender = Appender.new(blank)
    for piece in content.chunks(piece_size) { appender.add(piece) }
    appender.finish(content.size).finish(content.size)
  })
}

// A page holds one of the largest records, and a batch holds six.
pub const tiny = Plan {
  workers: 3,
  window_bytes: 16,
  batch_records: 6,
  page_bytes: 64,
  fan_out: 4,
  piece_bytes: 16,
}

pub const roomy = Plan.of(1 << 20, 1)

// The documents are named a, b and so on, so a search that strayed into a name would find it.
pub fn name_of(number: Int) -> Text { "{Char(u8('a' + number))}" }

pub fn build_index(documents: [List<u8>], plan: Plan = tiny) {
  var sources = List<Source>()
  for number, text in documents {
    name = name_of(number)
    io.save("./{name}", text)
    sources.push(Source { path: "./{name}", name })
  }

  _ = build.build(sources, "index", ".", plan, _ => {})
}

// Returns the index without its checksums, which it checks.
pub fn saved_index() -> List<u8> {
  var file = blocks.Reader.open("index/suffixes.idx")
  file.read(0, file.size)
}

// Gives one rank the position of another, under good checksums.
pub fn copy_position(from: Size, to: Size) {
  layout = Index.open("index").layout
  (start, width) = (layout.array_start(), layout.position_bytes())
  var content = saved_index()
  content.copy_items(start + from * width, start + to * width, width)
  save_blocks("index", content, 10_000)
}

// A plan whose sizes are all small, and needn't suit each other.
pub data SmallPlan {
  workers: Int where 1 <= it <= 6,
  window_bytes: Int where 16 <= it <= 300,
  batch_records: Int where 4 <= it <= 80,
  page_bits: Int where 6 <= it <= 8,
  fan_out: Int where 4 <= it <= 12,
  piece_bytes: Int where 8 <= it <= 100,
}

pub fn SmallPlan.plan(self) -> Plan {
  Plan {
    workers: @workers,
    window_bytes: @window_bytes,
    batch_records: @batch_records,
    page_bytes: 1 << @page_bits,
    fan_out: @fan_out,
    piece_bytes: @piece_bytes,
  }
}

// How often a byte of a record isn't the usual one.
pub table Spread | one_in: Int {
  even           | 1
  lopsided       | 5
  nearly_equal   | 200
  equal          | 1 << 40
}

pub fn random_records(count: Size, stride: Size, spread: Spread, seed: u64) -> List<List<u8>> {
  var rng = random.new(seed)
  usual = [u8(0), 'a', 255][rng.below(3)]
  List.filled_by(count, _ => {
    List.filled_by(stride, _ => if rng.below(spread.one_in) == 0 {
      u8(rng.below(256))
    } else {
      usual
    })
  })
}

// Documents are made of a few pieces, so that they have long stretches in common.
pub table Piece | bytes: [u8] {
  zero          | [0]
  zeros         | [0; 24]
  highest       | [255; 23]
  letter        | "a"
  letters       | "aaaaaaaaaaaaaaaaaaaaaaaaaa"
  pattern       | "abababababab"
  sentence      | "the minister denied it, and then resigned"
}

pub type Pieces = List<Piece> where it.size <= 6
pub type Dump = List<Pieces> where it.size <= 5

pub fn texts_of(dump: Dump) -> List<List<u8>> {
  dump.map(pieces => concat(pieces.map(piece => piece.bytes)))
}

pub const document_name = "aaa"  // A sort that strayed into it would be misled.

// Calls `scene` with a draft that has the documents and their table.
pub fn with_documents<E>(
  documents: [List<u8>],
  scene: fn(Draft, Layout) fails E | io.Error | Misread,
) {
  var content = List<u8>(), table = List.filled(8, u8(0))
  for document in documents {
    content.extend(document_name)
    table.put_le64(u64(content.size))
    content.extend(document)
    table.put_le64(u64(content.size))
  }

  suffix_count = documents.sum(document => document.size)
  index_saving.save(".", 1, blank => {
    var index = copy blank
    index.write(0, content + table)
    scene(index, Layout {
      documents_end: content.size,
      document_count: documents.size,
      suffix_count,
    })
  })
}

// `previous` is the byte before it in its document.
pub data Suffix { text: [u8], position: Int, previous: u8? }

// The plain version: each suffix of the documents that `with_documents` writes, sorted.
pub fn plain_suffixes(documents: [List<u8>]) -> List<Suffix> {
  var suffixes = List<Suffix>(), start = document_name.size
  for document in documents {
    for at in 0..document.size {
      suffixes.push(Suffix {
        text: document[at..],
        position: start + at,
        previous: document.get(at - 1),
      })
    }

    start += document.size + document_name.size
  }

  suffixes.sorted_by(suffix => (suffix.text, suffix.position))
}
