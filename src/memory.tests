// These tests run the real main with a cap on its heap, which a scenario can't have. The cap counts
// only one core, so they keep to budgets that use no more.
import io
import random
import system { FakeDisk, FakeEnv, FakeLog, FakeStdout }
import ./command_helpers { run_main_within }

with Fs, Disk, FileInfo, FileControl = FakeDisk.new(), Env = FakeEnv { trusts_arguments: true }
with Stdout, Console = FakeStdout.new(), Log = FakeLog.new()

// What each command takes beyond its budget, whatever the text. A search gathers its output.
const build_extra_bytes = 128 << 10
const search_extra_bytes = 448 << 10

fn build_within(budget: Size) {
  expect run_main_within(budget + build_extra_bytes, "build -i index -m {budget} dump") == 0
}

fn search_within(budget: Size, arguments: Str) -> u8 {
  Stdout.out = []
  run_main_within(budget + search_extra_bytes, "search -i index -m {budget} -C 0 {arguments}")
}

fn random_letters(size: Size, letter_count: Size) -> List<u8> {
  var rng = random.new(1)
  List.filled_by(size, _ => u8('a' + rng.below(letter_count)))
}

table Hardship {
  long_copies    // most positions are followers
  short_phrases  // most are stops
  one_byte       // one cluster has them all
  many_documents
}

fn Hardship.documents(self) -> List<List<u8>> {
  match self {
    :long_copies => List.filled(2, random_letters(75_000, 20))
    :short_phrases => [random_letters(5000, 2).flat_map(byte => List.filled(12, byte))]
    :one_byte => [List.filled(30_000, u8(0))]
    :many_documents => random_letters(40_000, 20).chunks(100).map(text => copy text)
  }
}

test "a build keeps to its budget" {
  set_time_limit(120s)
  for number, text in each(Hardship.all).documents() {
    Fs.write_file("dump/{number / 20}/{number}", text)
  }

  build_within(each(64 << 10, 384 << 10))
}

test "a search with more matches than its memory holds sorts them on disk" {
  set_time_limit(120s)

  // At 64K, neither a list of the matches nor a bitmap of the text fits.
  text = random_letters(400_000, 5)
  io.save("dump", text)
  build_within(64 << 10)
  var expected = List<u8>()
  for offset, byte in text {
    if byte == 'a' { expected.extend("dump:{offset}: [a]\n") }
  }

  expect search_within(64 << 10, "a") == 0 and Stdout.out == expected
  expect search_within(64 << 10, "--scratch nowhere a") == 2 and Stdout.out == []
  expect Log.lines.join("").contains("nowhere")
  expect search_within(128 << 10, "--scratch nowhere a") == 0 and Stdout.out == expected
}

test "a loose search keeps to its budget, with very many matches and spellings" {
  set_time_limit(120s)
  text = random_letters(400_000, 2).map(byte => if byte == 'a' { byte } else { u8('A') })
  io.save("dump", text)
  build_within(384 << 10)
  var expected = List<u8>()
  for offset in 0..=text.size - 12 {
    expected.extend(concat(["dump:{offset}: [", text[offset..offset + 12], "]\n"]))
  }

  expect search_within(64 << 10, "--loose aaaaaaaaaaaa") == 0 and Stdout.out == expected
  expect search_within(64 << 10, "--loose --scratch nowhere aaaaaaaaaaaa") == 2
}

test "a loose search keeps to its budget, with more white space in one match than it may hold" {
  set_time_limit(120s)
  run = random_letters(2 * search_extra_bytes, 6).map(byte => " \t\n\u{b}\u{c}\r".bytes[byte - 'a'])
  io.save("dump", concat(["Lose", run, "it"]))
  build_within(384 << 10)
  Stdout.out = []
  arguments = "search -i index -m 64K --loose 'lose it'"
  expect run_main_within((64 << 10) + search_extra_bytes, arguments) == 0
  expect Stdout.out == "dump:0: [Lose it]\n".bytes
}

test "a saved list may be far larger than the budget" {
  set_time_limit(120s)
  io.save("dump", random_letters(400_000, 5))
  build_within(384 << 10)
  arguments = each("a", "--loose A")
  expect search_within(64 << 10, arguments) == 0
  printed = replace(edit Stdout.out, [])
  expect printed.size > 2 * ((64 << 10) + search_extra_bytes)
  io.save("hits", "1\n")
  expect search_within(64 << 10, "-o hits {arguments}") == 0 and io.read("hits") == printed

  // An error about the temporary file isn't taken for one about the list.
  expect search_within(64 << 10, "-o hits --scratch nowhere {arguments}") == 2
  expect Log.lines.join("").contains("nowhere") and io.read("hits") == printed
}

test "one line of a list that's replaced may be far larger than the budget" {
  io.save("dump", "a")
  build_within(64 << 10)
  long = "x".repeat(2 * search_extra_bytes)
  is_list = each(true, false)
  io.save("hits", "{long}:0: {long}[{long}{if is_list { "]" } else { "" }}{long}\n")
  expect search_within(64 << 10, "-o hits a") == if is_list { 0 } else { 2 }
}
