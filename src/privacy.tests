// These tests run the real main, and look at a file's mode each time that it's written to.
import file_details
import random
import system { FakeDisk, FakeEnv, FakeLog, FakeStdout, OpenFile }
import ./command_helpers { run_main }

with Fs, Disk, FileInfo, FileControl = FakeDisk.new(), Env = FakeEnv { trusts_arguments: true }
with Stdout, Console = FakeStdout.new(), Log = FakeLog.new(), Written = Modes {}

// The modes of the files that were written to, by whether they had a name.
port type Modes { named: Set<Int> = Set(), unnamed: Set<Int> = Set() }

locked port Written = Modes { note, take_all }

fn Modes.note(edit self, mode: Int, has_name: Bool) {
  if has_name { @named.add(mode) } else { @unnamed.add(mode) }
}

fn Modes.take_all(edit self) -> (List<Int>, List<Int>) {
  modes = replace(edit self, Modes {})
  (modes.named.keys(), modes.unnamed.keys())
}

type Watcher {}

Watcher is Disk {
  forward open, open_like, open_to_change, open_above, save_target, draft, draft_in_turn, draft_like
  forward create_to_replace, publish, copy_range, sync, sync_yielding, resize
  forward reserve, truncate_and_reopen, stat_file, lock, is_locked, sync_parent, unlink, keep_open
  forward free_space, close, real_path, read_at, read_at_yielding, size

  fn write_at(self, f: OpenFile, at: Int, data: [u8]) -> Disk.write_at {
    metadata = file_details.metadata_of(f) catch _ { panic("an open file has a mode") }
    Written.note(metadata.mode, metadata.links > 0)
    Disk.write_at(f, at, data)
  }
}

// Returns the modes that the unfinished index had, and those of the temporary files.
fn modes_during(arguments: Str) -> (List<Int>, List<Int>) {
  with Disk = Watcher {} { expect run_main(arguments) == 0 }
  Written.take_all()
}

fn mode_of(path: Path) -> Int {
  file_details.metadata(path, true)?.mode else panic("it's missing")
}

// There are enough of them for their table to need a temporary file.
fn write_documents() {
  for number in 0..300 { Fs.write_file("dump/{number}", "text") }
}

test "a new index, its new folders and its temporary files are private, whatever the umask" {
  write_documents()
  Fs.default_umask = 0
  file_details.make_folder("cases", 0o777)
  Fs.default_umask = each(0, 0o022, 0o077)
  expect modes_during("build -i cases/new/harbor -m 64K dump") == ([0o600], [0o600])
  expect mode_of("cases/new/harbor/suffixes.idx") == 0o600
  expect [mode_of("cases"), mode_of("cases/new"), mode_of("cases/new/harbor")]
    == [0o777, 0o700, 0o700]
}

test "an index that replaces another is private until it has the old one's mode" {
  write_documents()
  Fs.write_file("case/suffixes.idx", "old")
  mode = each(0o600, 0o640, 0o666)
  file_details.chmod("case/suffixes.idx", mode)
  file_details.chmod("case", 0o755)
  Fs.default_umask = each(0, 0o077)
  expect modes_during("build -i case -m 64K dump") == ([0o600], [0o600])
  expect (mode_of("case"), mode_of("case/suffixes.idx")) == (0o755, mode)
  expect Log.lines == []
}

test "a search's temporary file is private, even if the index is shared" {
  set_time_limit(120s)
  var rng = random.new(1)
  Fs.write_file("dump", List.filled_by(400_000, _ => u8('a' + rng.below(26))))
  Fs.default_umask = 0
  _ = modes_during("build -i case dump")
  file_details.chmod("case/suffixes.idx", 0o666)
  expect modes_during("search -i case -m 64K -C 0 a") == ([], [0o600])
}

test "a saved list is private throughout, even if the one that it replaces wasn't" {
  Fs.write_file("dump", "text")
  Fs.default_umask = 0
  _ = modes_during("build -i case dump")
  if each(none, some(0o644), some(0o666)) is some(mode) {
    Fs.write_file("hits", "1\n")
    file_details.chmod("hits", mode)
  }

  expect modes_during("search -i case -o hits x") == ([0o600], [])
  expect mode_of("hits") == 0o600
}

test "an index and a list can be replaced on a disk that has no modes" {
  Fs.fixed_mode = 0o755
  Fs.write_file("dump", "text")
  for arguments in ["build -i case dump", "search -i case -o hits x"] {
    for _ in 0..2 { _ = modes_during(arguments) }
  }

  expect Fs.files.keys().sorted() == ["case/suffixes.idx", "dump", "hits"]
}
