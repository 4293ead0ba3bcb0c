import system { FakeDisk }

with Fs, Disk, FileInfo, FileControl = FakeDisk.new()

test "a folder that's renamed before its turn isn't silently left out" {
  for name in ["dump/ledger", "dump/witness/statement"] { Fs.write_file(name, "text") }
  expect each_document([Source { path: "dump", name: "dump" }], (_, _) => {
    io.rename("dump/witness", "dump/witnesses")
  }) fails io.Error { reason: :changed, .. }
}

test "whichever call fails, the error has a path that leads to the file or the folder" {
  for name in ["d/sub/x", "e/sub/deep/y", "e/sub/x", "f"] { Fs.write_file(name, "text") }
  sources = [
    Source { path: "d", name: "d" },
    Source { path: "e/", name: "e/" },
    Source { path: "f", name: "f" },
  ]

  paths = ["d", "d/sub", "d/sub/x", "e/", "e/sub", "e/sub/deep", "e/sub/deep/y", "e/sub/x", "f"]
  (failing, last) = (each(0..=200), 200)
  Fs.failing_calls = [failing]
  each_document(sources, (_, file) => {
    _ = file.fail_if_changed(() => file.read_all())
  }) catch io.Error(e) {
    expect failing < last  // So no call was left out.
    expect paths.has(e.path)
  }
}

test "if a document changes while it's read, the error has its full path" {
  Fs.write_file("e/sub/x", "text")
  expect each_document([Source { path: "e", name: "e" }], (_, file) => {
    file.fail_if_changed(() => io.open_to_write("e/sub/x").add("more"))
  }) fails io.Error { path: "e/sub/x", reason: :changed, .. }
}
