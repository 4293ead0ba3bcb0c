import random
import system { FakeDisk }
import ./build_helpers {
  build_index, copy_position, name_of, roomy, save_blocks, saved_index, tiny,
}
import ./loose_helpers { Glyph, Glyphs, fragments_in, pattern_of, plain_match, text_of }
import ./search { around }

with Fs, Disk, FileInfo, FileControl = FakeDisk.new()

fn count_of(fragment: Str) -> Size {
  var index = Index.open("index")
  find(edit index, pattern_of(fragment)).count
}

data Match { name: List<u8>, offset: Size, before: List<u8>, spelling: List<u8>, after: List<u8> }

// With no memory, it orders the matches on disk.
fn search(fragment: Str, context: Size, memory: Size) -> List<Match> {
  var index = Index.open("index"), matches = List<Match>()
  (pattern, room) = (pattern_of(fragment), Room { memory, plan: tiny, folder: "." })
  found = find(edit index, pattern)
  each_match(edit index, room, found, context, (take stretch) => {
    [start] = stretch.starts else panic("a stretch has one match")
    spelling = stretch.text[start..start + stretch.match_size]
    (before, after) = around(stretch.text, start, spelling.size, context)
    expect stretch.text == before + spelling + after
    offset = stretch.offset + start
    matches.push(Match { name: stretch.name, offset, before, spelling, after })
  })

  expect found.count == matches.size
  matches
}

// The plain version tries each offset of each document.
fn scan(documents: [List<u8>], fragment: Str, context: Size) -> List<Match> {
  var matches = List<Match>()
  for number, text in documents {
    for offset in 0..text.size {
      (size, spelling) = plain_match(fragment, text[offset..]) else continue
      matches.push(Match {
        name: name_of(number).into_bytes(),
        offset,
        before: text[..offset].last_items(context),
        spelling: spelling.into_bytes(),
        after: text[offset + size..].first_items(context),
      })
    }
  }

  matches
}

fn expect_plain_search(documents: [List<u8>], fragment: Str, context: Size = 5) {
  expected = scan(documents, fragment, context)
  for memory in [0, 1 << 20] { expect search(fragment, context, memory) == expected }
}

type Context = Int where 0 <= it <= 20
type GlyphDump = List<Glyphs> where it.size <= 4

test "a loose search finds what a scan of each document does" (dump: GlyphDump, context: Context) {
  documents = dump.map(glyphs => text_of(glyphs))
  build_index(documents)

  // The fragments come from the documents joined together, so some of them cross a boundary.
  for fragment in fragments_in(documents.flatten()) + ["a", "k b"] {
    expect_plain_search(documents, fragment, context)
  }
}

fn random_documents(count: Size, size: Size, glyphs: [Glyph]) -> List<List<u8>> {
  var rng = random.new(1)
  List.filled_by(count, _ => text_of(List.filled_by(size, _ => glyphs[rng.below(glyphs.size)])))
}

test "long documents, with many spellings of each fragment" {
  documents = random_documents(2, 2500, Glyph.all)
  build_index(documents, roomy)
  for fragment in ["k", " k ", "K k", "k - k", "\u{10400}’", "© ©"] {
    expect_plain_search(documents, fragment)
  }
}

test "more runs of ranks than are kept" {
  // Each spelling comes once with each ending, so no two matches have neighboring ranks.
  spellings = List.filled_by(2 * max_kept_runs, number => {
    spelling = number.to_radix(2, 11).replace("0", "k").replace("1", "K")
    "{spelling}-{spelling}."
  })

  text = spellings.join("").into_bytes()
  build_index([text], roomy)
  fragment = "k".repeat(11) + "-"
  expect count_of(fragment) == 2 * max_kept_runs
  expect_plain_search([text], fragment)
}

test "runs of white space that are longer than a block, and differ anywhere" {
  run = " \u{a0}".repeat(1500)
  texts = ["k{run}k", "k{run}\nK", "k{run}-", "k{run}", "k\n{run}{run}k", "k{run}k"]
  documents = texts.map(text => copy text.bytes)
  build_index(documents, roomy)
  expect count_of("k k") == 4
  for fragment in ["k k", "k ", " k", "k -"] { expect_plain_search(documents, fragment) }
}

fn read_count() -> Int { Disk.read_at.calls.size + Disk.read_at_yielding.calls.size }

test "once a phrase is rare, the rest of it takes no more reads" {
  documents = random_documents(1, 50_000, [:small_k, :capital_k, :hyphen, :dash, :zero])
  build_index(documents, roomy)
  letters = documents[0].utf8_lossy().char_list().map(letter => "{letter}")
  [short, long] = [30, 200].map(size => {
    before = read_count()
    expect count_of(letters[..size].join("")) == 1
    read_count() - before
  }) else panic("there are two")

  expect 0 < short and long == short
}

test "a match doesn't cross documents, with or without the name between them" {
  build_index([copy "top sec ".bytes, copy " ret plan".bytes])
  expect search(each("SEC ret", "sec b", "sec b ret", "B ret", "Atop", "plan "), 5, 0) == []
}

test "damage to any block gives an error or the right answer" {
  // The search has no need of the ranks of the last document, which takes up whole blocks.
  documents = random_documents(2, 3000, [:small_k, :kelvin, :hyphen, :space, :no_break])
    + [List.filled(6000, u8('z'))]
  build_index(documents, roomy)
  (whole, expected) = (io.read("index/suffixes.idx"), scan(documents, "-k -k- k", 3))
  var errors = 0, answers = 0
  for at in 0..whole.size by 2003 {
    var damaged = copy whole
    damaged[at] ^= 1
    Fs.write_file("index/suffixes.idx", damaged)
    matches = search("-k -k- k", 3, 1000) catch Damaged(_) {
      errors += 1
      continue
    }

    expect matches == expected
    answers += 1
  }

  expect errors > 0 and answers > 0 and not expected.is_empty()
}

// Someone could change an index and mend its checksums, so the reader trusts none of its numbers.
test "a forged index fails or gives real matches" (at: u8, byte: u8) {
  build_index([copy "ha  HA ha".bytes, [], copy "ha\nha h".bytes])
  var content = saved_index()
  content[Int(at) % content.size] = byte
  save_blocks("index", content, 100)
  matches = search("ha ha", 100, each(0, 1000)) catch Damaged(_) { return }
  for found in matches {
    expect found.spelling.lower_ascii() == "ha ha".bytes
    expect content.contains(found.before) and content.contains(found.after)
  }
}

test "a position that doesn't match, among those that do, is refused" {
  build_index([copy "k1k2k3k4k5k6k7k8k9z".bytes], roomy)
  copy_position(each(0, 18), 11)
  expect search("K", 0, each(0, 1000)) fails Damaged {}
}
