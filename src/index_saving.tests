import system { FakeDisk }
import unix { FileControl, FileInfo }

with Fs, Disk, FileInfo, FileControl = FakeDisk.new()

// Returns the files that a kill would leave, while this many saves are under way.
fn files_during(saves: Size) -> Map<Text, List<u8>> {
  if saves == 0 { return copy Fs.files }
  save("index", 1, _ => files_during(saves - 1))
}

test "a save removes what any number of killed ones left, and nothing else" {
  target: Path = each("suffixes.idx", "kept", "below/kept")
  for name in [target.display(), ".hidden", "notes~"] { Fs.write_file("index/{name}", "old") }
  if target.display() != "suffixes.idx" { file_details.make_symlink(target, "index/suffixes.idx") }
  (before, saves) = (Fs.files.keys().sorted(), each(1..=3))
  for name, bytes in files_during(saves) { Fs.write_file(name, bytes) }
  expect Fs.files.size == before.size + saves

  save("index", 1, _ => {})
  expect Fs.files.keys().sorted() == before
}

test "a file that's made private during a save stays so" {
  io.save("suffixes.idx", "old")
  file_details.chmod("suffixes.idx", 0o644)
  save(".", 1, _ => file_details.chmod("suffixes.idx", 0o600))
  expect file_details.metadata("suffixes.idx", true)?.mode == 0o600
}

test "a save gives the file the owner, group and attributes that the old one has by then" {
  io.save("suffixes.idx", "old")
  save(".", 1, _ => {
    earlier = io.open_to_write("suffixes.idx")
    expect FileControl.set_attribute(earlier.handle, "user.tag", "red") == :done
    file_details.set_metadata(earlier, mode: 0o440, user: 7, group: 8)
  })

  saved = file_details.metadata("suffixes.idx", true) else panic("it's missing")
  expect (saved.size, saved.mode, saved.user, saved.group) == (0, 0o440, 7, 8)
  expect FileInfo.get_attribute(io.open("suffixes.idx").handle, "user.tag") == :ok(copy "red".bytes)
}

test "a file that's removed during a save isn't shared any more" {
  io.save("suffixes.idx", "old")
  file_details.chmod("suffixes.idx", 0o644)
  save(".", 1, _ => io.remove("suffixes.idx"))
  expect file_details.metadata("suffixes.idx", true)?.mode == 0o600
}

test "a file that's write-protected, or whose group can't be kept, is refused before any work" {
  (mode, group) = each((0o400, 5), (0o640, 8))
  io.save("suffixes.idx", "old")
  file_details.set_metadata(io.open_to_write("suffixes.idx"), mode: mode, user: 5, group: group)
  file_details.chown("/here", 5, 5)
  Fs.user = 5
  Fs.group = 5
  var has_begun = false
  expect save(".", 1, _ => { has_begun = true }) fails io.Error { reason: :denied, .. }
  expect not has_begun and io.read_text("suffixes.idx") == "old"
}
