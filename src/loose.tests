import random
import system { FakeDisk }
import ./helpers { Glyph, Glyphs, build_index, fragments_in, plain_match, roomy, text_of }

with Fs, Disk, FileInfo, FileControl = FakeDisk.new()

fn pattern_of(fragment: Str) -> Pattern { Pattern.of(fragment) else panic("it was refused") }

fn count_of(fragment: Str) -> Size {
  var index = Index.open("index")
  count(edit index, pattern_of(fragment))
}

// The plain version tries each offset of each document.
fn plain_count(documents: [List<u8>], fragment: Str) -> Int {
  documents.sum(text => {
    List
      .filled_by(text.size, offset => plain_match(fragment, text[offset..]))
      .count(found => found is not none)
  })
}

fn expect_plain_search(documents: [List<u8>], fragment: Str) {
  expect count_of(fragment) == plain_count(documents, fragment)
}

type Dump = List<Glyphs> where it.size <= 4

test "a loose search finds what a scan of each document does" (dump: Dump) {
  documents = dump.map(glyphs => text_of(glyphs))
  build_index(documents)

  // The fragments come from the documents joined together, so some of them cross a boundary.
  for fragment in fragments_in(documents.flatten()) + ["a", "k b"] {
    expect_plain_search(documents, fragment)
  }
}

fn random_documents(count: Size, size: Size, glyphs: [Glyph]) -> List<List<u8>> {
  var rng = random.new(1)
  List.filled_by(count, _ => text_of(List.filled_by(size, _ => glyphs[rng.below(glyphs.size)])))
}

test "long documents, with many spellings of each fragment" {
  documents = random_documents(2, 2500, Glyph.all)
  build_index(documents, roomy)
  for fragment in ["k", " k ", "K k", "k - k", "\u{10400}’", "© ©"] {
    expect_plain_search(documents, fragment)
  }
}

test "runs of white space that are longer than a block, and differ anywhere" {
  run = " \u{a0}".repeat(1500)
  texts = ["k{run}k", "k{run}\nK", "k{run}-", "k{run}", "k\n{run}{run}k", "k{run}k"]
  documents = texts.map(text => copy text.bytes)
  build_index(documents, roomy)
  expect count_of("k k") == 4
  for fragment in ["k k", "k ", " k", "k -"] { expect_plain_search(documents, fragment) }
}

fn read_count() -> Int { Disk.read_at.calls.size + Disk.read_at_yielding.calls.size }

test "once a phrase is rare, the rest of it takes no more reads" {
  documents = random_documents(1, 50_000, [:small_k, :capital_k, :hyphen, :dash, :zero])
  build_index(documents, roomy)
  letters = documents[0].utf8_lossy().char_list().map(letter => "{letter}")
  [short, long] = [30, 200].map(size => {
    before = read_count()
    expect count_of(letters[..size].join("")) == 1
    read_count() - before
  }) else panic("there are two")

  expect 0 < short and long == short
}
