// Saves a search's output in a file.
must only panic explicitly

import file_changes { SaveOptions }
import file_details
import io
import system { FileId, FileTime }
import ./leftovers
import ./originals

// The whole new list has its name, but the disk failed as it was asked to keep that.
pub data Unconfirmed { cause: io.Error }

// A list that doesn't have its name yet. Only `save` makes one.
pub type Unfinished { file: FileId, path: Path }

pub fn Unfinished.add(self, bytes: [u8]) {
  @file.write_at(@file.size(), bytes) catch reason { fail io.error(@path, reason) }
}

// The name that a list is to take, in the open folder that `path` leads to.
data Place { folder: read io.Folder, name: Str, path: Path }

// Changes whenever a file is written to or replaced.
data Version { inode: Int, size: Int, modified: FileTime, changed: FileTime }

fn Place.version(self) -> Version? {
  file = try (file_details.metadata_in(@folder, @name) catch e { fail io.error(@path, e.reason) })
  Version { inode: file.inode, size: file.size, modified: file.modified, changed: file.changed }
}

// Fails unless a list may replace what's there, and returns the version that there was beforehand.
fn Place.check(self, index_folder: Path) -> Version? {
  claim if succeeds and result is not none { originals.protect returned _ }

  version = try @version()
  file = @folder.open(@name) catch e {
    if e.reason is :missing { return none }
    fail io.error(@path, e.reason)
  }

  originals.protect(index_folder, @path, io.File.of(file.into_handle(), @path.display()))
  version
}

// Checks the file again if it's no longer the version that was `checked`. It may have been written
// during the search, or during a check.
fn Place.check_changes(self, checked: Version?, index_folder: Path) {
  // It ends by looking at the file, and finding a version that has passed.
  claim if succeeds {
    last Place.version(_) returned latest
      and (latest == checked or (last Place.check(_, _) returned passed and latest == passed))
      and after Place.check(_, _) returned _ { Place.version returned _ }
  }

  var known = checked
  while @version() != known {
    invariant known == checked or (last Place.check(_, _) returned passed and known == passed)

    known = @check(index_folder)
  }
}

// While it's `reading`, a failure may be about the index or the temporary file.
type Stage = saving | reading | renamed

// Saves what `fill` adds. Whatever fails, the file is the old one or the whole new one, and a
// failure of the saving has `path` as it was typed. A list quotes the documents, so it's private
// even if the old one wasn't, which `io.save_with` can't do.
pub fn save<E>(path: Path, index_folder: Path, fill: fn(Unfinished) fails E | io.Error) {
  // What it replaces is checked first, and looked at again once the list is on the disk.
  claim before originals.protect(searched, _, _) { searched.bytes == index_folder.bytes }
  claim before Place.check_changes(_, checked, _) {
    last Place.check(_, _) returned passed and passed == checked
  }

  claim before file_changes.PendingFile.commit_unsynced(_) {
    system.OpenFile.sync returned _
      and after system.OpenFile.sync(_) returned _ { Place.check_changes returned _ }
  }

  options = SaveOptions { mode: 0o600, overwrite: :any_file }
  var stage = Stage.saving
  target = file_details.resolve_link(path) catch e {
    // A link into a missing folder is denied too.
    fail io.error(
      path,
      if e.reason is :denied and io.stat(path) is none { :missing } else { e.reason },
    )
  }

  file_details.with_parent(target, (folder, name) => {
    if name.is_empty() { fail io.error(path, :is_folder) }
    place = Place { folder, name, path }
    stage = :reading
    checked = place.check(index_folder)
    stage = :saving
    file_changes.with_uncommitted_file_in(folder, name, options, pending => {
      // By itself, :any_file would replace a file that's write-protected.
      if pending.replaces is not none { _ = io.open_to_write(path, create: false) }
      leftovers.remove_lists(folder, pending.file)

      stage = :reading
      fill(Unfinished { file: pending.file, path })
      pending.file.sync() catch reason { fail io.error(path, reason) }
      place.check_changes(checked, index_folder)
      stage = :saving
      pending.commit_unsynced()
      stage = :renamed
      io.sync_parent(target)
    })
  }) catch io.Error(e) {
    match stage {
      :reading => fail e
      :saving => fail io.error(path, e.reason)
      :renamed => fail Unconfirmed { cause: io.error(path, e.reason) }
    }
  }
}
