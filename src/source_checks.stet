// Checks that a build's sources are there, and that its index isn't among them.
//
// It takes two checks to be sure of the index. The first goes by paths, so it can refuse a build
// before anything is made or read. But it can't see through a link to a folder that the build has
// yet to make, or foresee a change to the dump. So the second looks at each file that's found.
import io
import system
import ./dump { Source }
import ./layout { index_file }
import ./missing_paths

// The index is in or at this name, which is one of those to be indexed.
pub data OwnIndex { name: Text }

// Makes the index's folder, and fails unless the sources are fit to be read.
pub fn check_and_make_folder(sources: [Source], folder: Path) {
  index = index_file(folder)
  for source in sources {
    if missing_paths.is_within(index, source.path, source.name) {
      fail OwnIndex { name: source.name }
    }
  }

  // A source may be a link to this folder, so it's made first. If it can't be, a missing source is
  // the likelier reason, as when both are on a drive that isn't plugged in, so that's reported.
  var folder_failure: io.Error? = none
  io.make_folders(folder) catch failure { folder_failure = failure }
  for source in sources { missing_paths.fail_if_missing(source.path) }
  if folder_failure is some(failure) { fail failure }
}

// Fails if a document is the `unfinished` index, which would grow as fast as it was read, until the
// disk was full.
pub fn check_document(name: [u8], file: io.File, unfinished: io.Stat) {
  if file.stat().is_same_file(unfinished) { fail OwnIndex { name: system.decode_file_name(name) } }
}
