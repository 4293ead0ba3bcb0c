// Saves a search's output in a file.
must only panic explicitly

import file_changes
import file_details
import io
import system { FileId, FileTime }
import ./leftovers
import ./missing_paths
import ./originals
import ./permissions

// The whole new list has its name, but the disk failed as it was asked to keep that.
pub data Unconfirmed { cause: io.Error }

// A list that doesn't have its name yet. Only `save` makes one.
pub type Unfinished { file: FileId, path: Path }

pub fn Unfinished.add(self, bytes: [u8]) {
  @file.write_at(@file.size(), bytes) catch reason { fail io.error(@path, reason) }
}

fn Unfinished.sync(self) {
  @file.sync() catch reason { fail io.error(@path, reason) }
}

// The name that a list is to take, in the open folder that `path` leads to.
data Place { folder: read io.Folder, name: Str, path: Path }

// Changes whenever a file is written to or replaced.
data Version { inode: Int, size: Int, modified: FileTime, changed: FileTime }

fn Place.version(self) -> Version? {
  file = try (file_details.metadata_in(@folder, @name) catch e { fail io.error(@path, e.reason) })
  Version { inode: file.inode, size: file.size, modified: file.modified, changed: file.changed }
}

// Fails unless a list may replace what's there, and returns the version that there was beforehand.
fn Place.check(self, index_folder: Path) -> Version? {
  claim if succeeds and result is not none { originals.protect returned _ }

  version = try @version()
  file = @folder.open(@name) catch e {
    if e.reason is :missing { return none }
    fail io.error(@path, e.reason)
  }

  originals.protect(index_folder, @path, io.File.of(file.into_handle(), @path.display()))
  version
}

// Checks the file again if it's no longer the version that was `checked`. It may have been written
// during the search, or during a check.
fn Place.check_changes(self, checked: Version?, index_folder: Path) {
  // It ends by looking at the file, and finding a version that has passed.
  claim if succeeds {
    last Place.version(_) returned latest
      and (latest == checked or (last Place.check(_, _) returned passed and latest == passed))
      and after Place.check(_, _) returned _ { Place.version returned _ }
  }

  var known = checked
  while @version() != known {
    invariant known == checked or (last Place.check(_, _) returned passed and known == passed)

    known = @check(index_folder)
  }
}

// Carries a failure of the search or of a check past the place where `save` changes the path. It
// may be about the index or the temporary file.
data ReadingFailure { cause: io.Error }

// Saves what `fill` adds. Whatever fails, the file is the old one or the whole new one. A list
// quotes the documents, so it's private even if the old one wasn't, which `io.save_with` can't do.
//
// A failure of `fill` or of a check keeps its own path. Any other gets `path` as it was typed, and
// is `Unconfirmed` if it comes after the rename.
pub fn save<E>(path: Path, index_folder: Path, fill: fn(Unfinished) fails E | io.Error) {
  // What it replaces is checked first, and looked at again once the list is on the disk.
  claim before originals.protect(searched, _, _) { searched.bytes == index_folder.bytes }
  claim before Place.check_changes(_, checked, _) {
    last Place.check(_, _) returned passed and passed == checked
  }

  claim before file_changes.PendingFile.commit_unsynced(_) {
    system.OpenFile.sync returned _
      and after system.OpenFile.sync(_) returned _ { Place.check_changes returned _ }
  }

  var is_renamed = false
  {
    replace_file(path, index_folder, fill, edit is_renamed) catch io.Error(e) {
      cause = io.error(path, e.reason)  // It may have named the folder or the hidden file.
      if is_renamed { fail Unconfirmed { cause } }
      fail cause
    }
  } catch ReadingFailure(e) {
    fail e.cause
  }
}

// After the rename, it may still fail to sync the name or to close the file.
fn replace_file<E>(
  path: Path,
  index_folder: Path,
  fill: fn(Unfinished) fails E | io.Error,
  edit is_renamed: Bool,
) {
  target = file_details.resolve_link(path) catch e { fail missing_paths.true_failure(path, e) }
  file_details.with_parent(target, (folder, name) => {
    if name.is_empty() { fail io.error(path, :is_folder) }
    place = Place { folder, name, path }
    checked = place.check(index_folder) catch io.Error(cause) { fail ReadingFailure { cause } }
    file_changes.with_uncommitted_file_in(folder, name, permissions.private, pending => {
      permissions.check_writable(folder, name, pending)
      leftovers.remove_lists(folder, pending.file)

      list = Unfinished { file: pending.file, path }
      fill(list) catch io.Error(cause) { fail ReadingFailure { cause } }
      list.sync()
      place.check_changes(checked, index_folder) catch io.Error(cause) {
        fail ReadingFailure { cause }
      }

      pending.commit_unsynced()
      is_renamed = true
      io.sync_parent(target)
    })
  })
}
