import system { FakeDisk }

with Fs, Disk, FileInfo, FileControl = FakeDisk.new()

test "a folder that's renamed before its turn isn't silently left out" {
  for name in ["dump/ledger", "dump/witness/statement"] { Fs.write_file(name, "text") }
  expect each_document([Source { path: "dump", name: "dump" }], (_, _) => {
    io.rename("dump/witness", "dump/witnesses")
  }) fails io.Error { reason: :changed, .. }
}
