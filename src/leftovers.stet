// Removes the unfinished files that killed builds and searches left. A save itself would remove
// only the first.
must only panic explicitly

import file_changes
import io
import system { OpenFile }
import unix { FileInfo }

const ending = ".saving~"

// A longer run of free names can only come before a leftover if more saves than this ran at once.
const max_free_names = 100

// Removes all that are beside `target`, which is the index's resolved path within `folder`.
pub fn remove_indexes(folder: Path, target: Str) {
  beside = match target.cut_last('/') {
    (below, some(_)) => folder.inside(below) else panic("a resolved path is plain")
    else => folder
  }

  _ = file_changes.remove_temps(beside)
}

// Removes those for one list's name. `own` is this save's unfinished list, which is in `folder`.
//
// The limits allow a list's own name and the hidden ones that a save makes from it, but no other in
// its folder. So that can't be listed, and `file_changes.remove_temps` would remove too much
// anyway. But a save takes the first name that's free of STEM.saving~, STEM-2.saving~ and so on, so
// these can be tried in turn.
pub fn remove_lists(folder: io.Folder, own: OpenFile) {
  stem = match FileInfo.real_path_of(own) {
    :ok(path) => stem_of(path)
    :failed(:unsupported | :invalid) => return  // The system can't say what it's called.
    :failed(reason) => fail folder.error("", reason)
  }

  var number = 1, free_names = 0
  while free_names < max_free_names {
    name = if number == 1 { "{stem}{ending}" } else { "{stem}-{number}{ending}" }
    if folder.stat(name) is some(stat) {
      if stat.kind == :file { remove_unless_in_use(folder, name) }
      free_names = 0
    } else {
      free_names += 1
    }

    number += 1
  }
}

// A stem is a dot, the list's name or the start of it, another dot and a hash in hex.
fn stem_of(path: Str) -> Text {
  name = path.cut_last('/').1 else path
  (start, some(numbered_hash)) =
    name.trim_suffix(ending).cut_last('.') else panic("an unfinished file's name has a hash")
  "{start}.{numbered_hash.cut('-').0}"
}

fn remove_unless_in_use(folder: io.Folder, name: Str) {
  // A running save holds this lock, so its list is never removed.
  claim before io.Folder.remove(_, _, _) { Disk.lock(at: system.in_use_byte) returned :done }

  {
    file = folder.open_to_write(name, create: false)
    if Disk.lock(file.handle, system.in_use_byte, 1, :exclusive) != :done { return }

    // Its save may have ended before the lock was taken, and another may have the name by now.
    if folder.stat(name) is some(named) and named.is_same_file(file.stat()) {
      folder.remove(name, durable: false)
    }
  } catch io.Error { reason: :missing | :denied, .. } {}  // It's gone, or is another user's.
}
