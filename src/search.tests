import io
import system { FakeDisk }
import ./budget { Budget }
import ./build
import ./dump { Source }
import ./helpers { save_blocks }

with Fs, Disk, FileInfo, FileControl = FakeDisk.new()

const tiny = Budget { page_bytes: 48, run_records: 24 }

// The documents are named a, b and so on, so a search that strayed into a name would find it.
fn name_of(number: Int) -> Text { "{Char(u8('a' + number))}" }

fn build_index(documents: [List<u8>]) {
  var sources = List<Source>()
  for number, text in documents {
    name = name_of(number)
    io.save("./{name}", text)
    sources.push(Source { path: "./{name}", name })
  }

  _ = build.build(sources, "index", ".", helpers.tiny, _ => {})
}

fn search(fragment: [u8], context: Size) -> List<Match> {
  var index = Index.open("index"), scratch = Scratch.new(".", tiny), matches = List<Match>()
  ranks = find(edit index, fragment)
  each_match(edit index, edit scratch, fragment, ranks, context, found => matches.push(found))
  expect ranks.count() == matches.size
  matches
}

// The plain version tries each offset of each document.
fn scan(documents: [List<u8>], fragment: [u8], context: Size) -> List<Match> {
  var matches = List<Match>()
  for number, text in documents {
    for offset in 0..text.size {
      rest = text[offset..].strip_prefix(fragment) else continue
      matches.push(Match {
        name: name_of(number).into_bytes(),
        offset,
        before: text[..offset].last_items(context),
        after: rest.first_items(context),
      })
    }
  }

  matches
}

table Piece | bytes: [u8] {
  zero      | [0]
  highest   | [255]
  a         | "a"
  b         | "b"
  run       | "aaaaaaaaaaaaa"
}

type Pieces = List<Piece> where it.size <= 8
type Dump = List<Pieces> where it.size <= 5
type Context = Int where 0 <= it <= 20

fn bytes_of(pieces: [Piece]) -> List<u8> { concat(pieces.map(piece => piece.bytes)) }

test "a search finds what a scan of each document does" (
  dump: Dump,
  other: Pieces,
  context: Context,
) {
  documents = dump.map(bytes_of)
  build_index(documents)

  // Most fragments come from the documents joined together, so some of them cross a boundary.
  joined = documents.flatten()
  var fragments = [bytes_of(other)] + Piece.all.map(piece => copy piece.bytes)
  for start in 0..joined.size by 7 { fragments.push(joined[start..].first_items(2 + start % 23)) }
  for fragment in fragments {
    expect search(fragment, context) == scan(documents, fragment, context)
  }
}

test "a match doesn't cross documents, with or without the name between them" {
  build_index([copy "top sec".bytes, copy "ret plan".bytes])
  expect search(each("secret", "secb", "secbret", "bret", "atop"), 5) == []
}

// Someone could change an index and mend its checksums, so the reader trusts none of its numbers.
test "a forged index fails or gives real matches" (at: u8, byte: u8) {
  build_index([copy "banana".bytes, [], copy "cabana".bytes])
  var file = blocks.Reader.open("index/suffixes.idx")
  var content = file.read(0, file.size)
  content[Int(at) % content.size] = byte
  save_blocks("index", "suffixes.idx", content, 100)
  matches = search("ana", 100) catch Damaged(_) { return }
  for found in matches {
    expect content.contains(found.before + "ana".bytes + found.after)
  }
}
