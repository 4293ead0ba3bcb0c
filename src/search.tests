import io
import random
import system { FakeDisk }
import ./build_helpers {
  build_index, copy_position, name_of, roomy, save_blocks, saved_index, tiny,
}
import ./meaning { Contents }

with Fs, Disk, FileInfo, FileControl = FakeDisk.new()

// A search's proof is about sound indexes, so this tries that very condition on a real one.
fn expect_sound(stored: [u8]) {
  tested claim Contents.of(stored).is_sound()
}

type SmallDump = List<Snippets> where it.size <= 3

test "a build makes what a search's proof assumes" (dump: SmallDump) {
  build_index(dump.map(snippets => bytes_of(snippets.first_items(4))))
  expect_sound(io.read("index/suffixes.idx"))
}

data Match { name: List<u8>, offset: Size, before: List<u8>, after: List<u8> }

// With no memory, it orders the matches on disk.
fn search(fragment: [u8], context: Size, memory: Size = 0) -> List<Match> {
  var index = Index.open("index"), matches = List<Match>()
  room = Room { memory, plan: tiny, folder: "." }
  ranks = find(edit index, fragment)
  each_stretch(edit index, room, fragment, ranks, context, (take stretch) => {
    for start in stretch.starts {
      (before, after) = around(stretch.text, start, fragment.size, context)
      matches.push(Match { name: stretch.name, offset: stretch.offset + start, before, after })
    }
  })

  expect ranks.count() == matches.size
  matches
}

// The plain version tries each offset of each document.
fn scan(documents: [List<u8>], fragment: [u8], context: Size) -> List<Match> {
  var matches = List<Match>()
  for number, text in documents {
    for offset in 0..text.size {
      rest = text[offset..].strip_prefix(fragment) else continue
      matches.push(Match {
        name: name_of(number).into_bytes(),
        offset,
        before: text[..offset].last_items(context),
        after: rest.first_items(context),
      })
    }
  }

  matches
}

// These are shorter than the pieces in build_helpers.tests, so that a fragment matches more often.
table Snippet | bytes: [u8] {
  zero        | [0]
  highest     | [255]
  a           | "a"
  b           | "b"
  run         | "aaaaaaaaaaaaa"
}

type Snippets = List<Snippet> where it.size <= 8
type SnippetDump = List<Snippets> where it.size <= 5
type Context = Int where 0 <= it <= 20

fn bytes_of(snippets: [Snippet]) -> List<u8> { concat(snippets.map(snippet => snippet.bytes)) }

test "a search finds what a scan of each document does" (
  dump: SnippetDump,
  other: Snippets,
  context: Context,
) {
  documents = dump.map(bytes_of)
  build_index(documents)

  // Most fragments come from the documents joined together, so some of them cross a boundary.
  joined = documents.flatten()
  var fragments = [bytes_of(other)] + Snippet.all.map(snippet => copy snippet.bytes)
  for start in 0..joined.size by 7 { fragments.push(joined[start..].first_items(2 + start % 23)) }
  for fragment in fragments {
    for memory in [0, 1000] {
      expect search(fragment, context, memory) == scan(documents, fragment, context)
    }
  }
}

test "a search of long documents, whose matches are rare or common" {
  var rng = random.new(1)
  documents = List.filled_by(2, _ => List.filled_by(5000, _ => u8('a' + rng.below(3))))
  build_index(documents, roomy)
  for fragment in ["a", "abc", "abcabc"] {
    for (context, memory) in [(0, 1 << 20), (3, 0), (50, 1 << 20)] {
      expect search(fragment, context, memory) == scan(documents, fragment, context)
    }
  }

  expect search("abcabc", 4500) == scan(documents, "abcabc", 4500)
}

test "matches that fit in memory never reach the disk" {
  build_index([List.filled(200, u8('a')) + "b".bytes])
  Fs.free_bytes = 0
  expect search("a", 0, 100).size == 200 and search("b", 0, 16).size == 1
  expect search("a", 0, 16) fails io.Error { reason: :full, .. }
}

test "a match doesn't cross documents, with or without the name between them" {
  build_index([copy "top sec".bytes, copy "ret plan".bytes])
  expect search(each("secret", "secb", "secbret", "bret", "atop"), 5) == []
}

// Someone could change an index and mend its checksums, so the reader trusts none of its numbers.
test "a forged index fails or gives real matches" (at: u8, byte: u8) {
  build_index([copy "banana".bytes, [], copy "cabana".bytes])
  var content = saved_index()
  content[Int(at) % content.size] = byte
  save_blocks("index", content, 100)
  matches = search("ana", 100, each(0, 1000)) catch Damaged(_) { return }
  for found in matches {
    expect content.contains(found.before + "ana".bytes + found.after)
  }
}

test "a position that's there twice is refused, however the matches are ordered" {
  build_index([List.filled(2000, u8('z')) + "b".repeat(60).bytes + "aaa".bytes], roomy)

  // The few matches of "a" are ordered as a list, and those of "b" by the bitmap.
  (fragment, rank) = each(("a", 0), ("b", 3))
  copy_position(rank, rank + each(1, 2))
  expect search(fragment, 0, each(0, 1000)) fails Damaged {}
}

test "a position that's there twice is refused, even if its copies are in different batches" {
  build_index([List.filled(1100, u8('a'))], roomy)

  // The shortest suffix comes first, so this is the rank of the 1,024th position.
  rank = 1100 - 1024
  copy_position(rank, rank - 1)
  expect search("a", 0) fails Damaged {}
}

test "damage to any block gives an error or the right answer" {
  var rng = random.new(1)
  documents = List.filled_by(3, _ => List.filled_by(3000, _ => u8('a' + rng.below(3))))
  build_index(documents, roomy)
  whole = io.read("index/suffixes.idx")
  var errors = 0, answers = 0
  for at in 0..whole.size by 1009 {
    var damaged = copy whole
    damaged[at] ^= 1
    Fs.write_file("index/suffixes.idx", damaged)
    matches = search("abcabca", 3, 1000) catch Damaged(_) {
      errors += 1
      continue
    }

    expect matches == scan(documents, "abcabca", 3)
    answers += 1
  }

  // A search reads only some of the blocks.
  expect errors > 0 and answers > 0
}

test "any mixture of two indexes' blocks gives an error, or the answer of one of them" {
  var rng = random.new(1)
  older = List.filled_by(5000, _ => u8('a' + rng.below(3)))
  changed_at = each(0, 4900)
  newer = older[..changed_at] + "cabbac".bytes + older[changed_at + each(0, 6)..]
  [old_blocks, new_blocks] = [older, newer].map(text => {
    build_index([text], roomy)
    io.read("index/suffixes.idx").chunks(4096).map(block => copy block)
  }) else panic("there are two")

  for choice in 0..1 << old_blocks.size {
    mixed = List.filled_by(old_blocks.size, number => {
      if (choice >> number) % 2 == 0 { old_blocks[number] } else { new_blocks[number] }
    })

    Fs.write_file("index/suffixes.idx", mixed.flatten())
    for fragment in ["a", "bca", "cabbac"] {
      matches = search(fragment, 3, 1 << 20) catch Damaged(_) {
        expect mixed != old_blocks and mixed != new_blocks
        continue
      }

      expect [older, newer].any(text => matches == scan([text], fragment, 3))
    }
  }
}
