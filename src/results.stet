// Saves a search's output in a file.
must only panic explicitly

import file_changes { SaveOptions }
import file_details
import io
import system { FileId }

// The whole new list has its name, but the disk failed as it was asked to keep that.
pub data Unconfirmed { cause: io.Error }

// A list that doesn't have its name yet. Only `save` makes one.
pub type Unfinished { file: FileId, path: Path }

pub fn Unfinished.add(self, bytes: [u8]) {
  @file.write_at(@file.size(), bytes) catch reason { fail io.error(@path, reason) }
}

type Stage = saving | filling | renamed

// Saves what `fill` adds. Whatever fails, the file is the old one or the whole new one, and a
// failure of the saving has `path` as it was typed. A list quotes the documents, so it's private
// even if the old one wasn't, which `io.save_with` can't do.
pub fn save<E>(path: Path, fill: fn(Unfinished) fails E | io.Error) {
  options = SaveOptions { mode: 0o600, overwrite: :any_file }
  var stage = Stage.saving
  target = file_details.resolve_link(path) catch e { fail io.error(path, e.reason) }
  file_details.with_parent(target, (folder, name) => {
    if name.is_empty() { fail io.error(path, :is_folder) }
    file_changes.with_uncommitted_file_in(folder, name, options, pending => {
      // By itself, :any_file would replace a file that's write-protected.
      if pending.replaces is not none { _ = io.open_to_write(path, create: false) }

      stage = :filling
      fill(Unfinished { file: pending.file, path })
      stage = :saving
      pending.file.sync() catch reason { fail io.error(path, reason) }
      pending.commit_unsynced()
      stage = :renamed
      io.sync_parent(target)
    })
  }) catch io.Error(e) {
    match stage {
      :filling => fail e
      :saving => fail io.error(path, e.reason)
      :renamed => fail Unconfirmed { cause: io.error(path, e.reason) }
    }
  }
}
