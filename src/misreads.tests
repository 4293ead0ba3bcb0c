// These tests run the real main on a disk that doesn't give back all that was written to it.
import io
import random
import system { FakeDisk, FakeEnv, FakeLog, FakeStdout, OpenFile }
import ./main

with Fs, Disk, FileInfo, FileControl = FakeDisk.new(), Env = FakeEnv { trusts_arguments: true }
with Stdout, Console = FakeStdout.new(), Log = FakeLog.new()

fn run(arguments: Str) -> u8 {
  Env.arguments = arguments.words().map(word => copy word)
  main.main()
}

fn words(size: Size) -> List<u8> {
  var rng = random.new(1)
  List.filled_by(size, _ => "etaoin shrdlu"[rng.below(13)])
}

// Reads AB-1042 as aB-1042 from the unfinished index, once that has its full size.
type Misreader { full_size: Size }

Misreader is Disk {
  forward open, open_like, open_to_change, open_above, save_target, draft, draft_in_turn, draft_like
  forward create_to_replace, publish, copy_range, sync, sync_yielding, resize
  forward reserve, truncate_and_reopen, stat_file, lock, is_locked, sync_parent, unlink, keep_open
  forward free_space, close, real_path, read_at, write_at, size

  fn read_at_yielding(self, f: OpenFile, at: Int, edit into: [u8]) -> Disk.read_at_yielding {
    answer = Disk.read_at_yielding(f, at, edit into)
    if Disk.size(f) is :ok(size) and size >= @full_size - 4 {
      if into.find_bytes("AB-1042") is some(found) { into[found] = 'a' }
    }

    answer
  }
}

test "a build that misreads a byte of the text says so, and leaves the old index" {
  text = words(12_000)
  Fs.write_file("dump", text[..6000] + "AB-1042".bytes + text[6000..])
  expect run("build -i case -m 64K dump") == 0
  before = io.read("case/suffixes.idx")

  exit_code = with Disk = Misreader { full_size: before.size } { run("build -i case -m 64K dump") }
  Stdout.out = []
  expect run("search -i case --count AB-1042") == 0 and Stdout.out == "1\n".bytes
  expect exit_code == 2 and Log.lines.join("").contains("what it wrote didn't read back")
  expect io.read("case/suffixes.idx") == before
}
