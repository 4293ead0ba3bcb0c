// These tests run the real main on a disk that doesn't give back all that was written to it.
import io
import random
import system { FakeDisk, FakeEnv, FakeLog, FakeStdout, OpenFile }
import ./blocks { Damaged, content_bytes }
import ./command_helpers { run_main }
import ./disk_helpers { Fault, FaultyDevice, Strikes, Struck }

with Fs, Disk, FileInfo, FileControl = FakeDisk.new(), Env = FakeEnv { trusts_arguments: true }
with Stdout, Console = FakeStdout.new(), Log = FakeLog.new(), Struck = Strikes.new()

fn words(size: Size) -> List<u8> {
  var rng = random.new(1)
  List.filled_by(size, _ => "etaoin shrdlu"[rng.below(13)])
}

// Reads AB-1042 as aB-1042 from the unfinished index, once that has its full size.
type Misreader { full_size: Size }

Misreader is Disk {
  forward open, open_like, open_to_change, open_above, save_target, draft, draft_in_turn, draft_like
  forward create_to_replace, publish, copy_range, sync, sync_yielding, resize
  forward reserve, truncate_and_reopen, stat_file, lock, is_locked, sync_parent, unlink, keep_open
  forward free_space, close, real_path, read_at, write_at, size

  fn read_at_yielding(self, f: OpenFile, at: Int, edit into: [u8]) -> Disk.read_at_yielding {
    answer = Disk.read_at_yielding(f, at, edit into)
    if Disk.size(f) is :ok(size) and size >= @full_size - 4 {
      if into.find_bytes("AB-1042") is some(found) { into[found] = 'a' }
    }

    answer
  }
}

test "a build that misreads a byte of the text says so, and leaves the old index" {
  text = words(12_000)
  Fs.write_file("dump", text[..6000] + "AB-1042".bytes + text[6000..])
  expect run_main("build -i case -m 64K dump") == 0
  before = io.read("case/suffixes.idx")

  exit_code = with Disk = Misreader { full_size: before.size } {
    run_main("build -i case -m 64K dump")
  }

  Stdout.out = []
  expect run_main("search -i case --count AB-1042") == 0 and Stdout.out == "1\n".bytes
  expect exit_code == 2 and Log.lines.join("").contains("what it wrote didn't read back")
  expect io.read("case/suffixes.idx") == before
}

// The index is in case, and the temporary files are in /tmp.
table Trial           | faulty: Path | memory: Str {
  few_bytes           | "case"       | "64K"
  few_bytes_scratch   | "/tmp"       | "64K"
  quotations          | "case"       | "64K"
  quotations_on_cores | "case"       | "1M"
  long_table          | "case"       | "64K"
  long_table_scratch  | "/tmp"       | "64K"
}

fn Trial.documents(self) -> List<List<u8>> {
  match self {
    :few_bytes | :few_bytes_scratch => [copy "Paid AB-1042.".bytes]
    :quotations | :quotations_on_cores => [words(3000) + "z".bytes, words(3000) + "a".bytes]
    :long_table | :long_table_scratch => List.filled_by(520, number => words(Int(number % 50 == 0)))
  }
}

// Returns the content of each block of the index, or none where a search would find damage.
fn saved_blocks() -> List<List<u8>?> {
  var file = blocks.Reader.open("case/suffixes.idx") catch Damaged(_) { return [none] }
  List.filled_by(file.size.ceil_div(content_bytes), number => {
    start = number * content_bytes
    file.read(start, min(file.size - start, content_bytes)) catch Damaged(_) { return none }
  })
}

test "whichever read or write goes wrong, nothing that's wrong is saved under good checksums" {
  set_time_limit(120s)
  (trial, fault) = (each(Trial.all), each(Fault.all))
  for number, text in trial.documents() { Fs.write_file("dump/{number}", text) }
  Fs.mount("dump")
  build = "build -i case -m {trial.memory} --scratch /tmp dump"
  expect run_main(build) == 0
  right = saved_blocks()
  device = io.stat(trial.faulty)?.device else panic("the folder is there")

  var call = 0
  loop {
    io.save("case/suffixes.idx", "old")
    Log.lines = []
    exit_code = with Disk = FaultyDevice { device, fault, call } { run_main(build) }
    strikes = Struck.restart()
    expect io.list_names("case") == ["suffixes.idx"]
    if exit_code != 0 {
      expect exit_code == 2 and Log.lines.join("").contains("what it wrote didn't read back")
      expect strikes.was_read and io.read_text("case/suffixes.idx") == "old"
    } else if saved_blocks() != right {
      // Damage that the build didn't read again may be left for a search to report.
      expect not strikes.was_read and saved_blocks().has(none)
      for number, block in saved_blocks() { expect block is none or block == right[number] }
    }

    if strikes.spoiled.is_empty() { return }  // Each of the calls has had its turn.
    call += 1
  }
}
