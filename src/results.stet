// Saves a search's output in a file.
must only panic explicitly

import file_changes { PendingFile, SaveOptions }
import file_details
import io

// Saves what `fill` prints. Whatever fails, the file is the old one or the whole new one, and a
// failure of the saving has `path` as it was typed. A list quotes the documents, so it's private
// even if the old one wasn't, which `io.save_with` can't do.
pub fn save<E>(path: Path, fill: fn(fn([u8]) fails io.Error) fails E | io.Error) {
  options = SaveOptions { mode: 0o600, overwrite: :any_file }
  var is_filling = false
  file_details.with_parent(file_details.resolve_link(path), (folder, name) => {
    if name.is_empty() { fail io.error(path, :is_folder) }
    file_changes.with_uncommitted_file_in(folder, name, options, pending => {
      // By itself, :any_file would replace a file that's write-protected.
      if pending.replaces is not none { _ = io.open_to_write(path, create: false) }

      var size = 0
      is_filling = true
      fill(bytes => {
        pending.file.write_at(size, bytes) catch reason { fail io.error(path, reason) }
        size += bytes.size
      })

      is_filling = false
      commit(pending, path)
    })
  }) catch io.Error(e) {
    fail if is_filling { e } else { io.error(path, e.reason) }
  }
}

// A failure has to leave the old list, so nothing fails once the new one has its name.
fn commit(pending: PendingFile, path: Path) {
  pending.file.sync() catch reason { fail io.error(path, reason) }
  pending.commit_unsynced()
  pending.commit() catch e {
    Log.line("suffix-index: {path} is saved, but a power cut may undo that: {e.reason}")
  }
}
