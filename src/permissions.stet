// The permissions of a new index or list. Each starts private, and an index gets those of the one
// that it replaces, once it's whole.
//
// A save that inherits them does so as it begins. So the new index inherits nothing, and at the end
// it copies them from a *model*, which is a second save that's left empty and then dropped. Unlike
// the old file, a model has been through std's checks, such as that nobody planted it.
must only panic explicitly

import file_changes { PendingFile, SaveOptions, with_uncommitted_file_in }
import file_details
import io
import system { FsError, OpenFile }
import unix { FileControl, FileInfo }

pub const private = SaveOptions { mode: 0o600, overwrite: :any_file }
const inheriting = SaveOptions { mode: 0o600, overwrite: :read_only }

// Fails if the old file is write-protected. A save with `private` would replace it regardless.
pub fn check_writable(folder: io.Folder, name: Str, pending: PendingFile) {
  if pending.replaces is not none { _ = folder.open_to_write(name, create: false) }
}

// Fails now if `inherit` couldn't keep the old file's group, and not once all the work is done.
pub fn check_inheritable(folder: io.Folder, name: Str, pending: PendingFile) {
  earlier = pending.replaces else return
  if earlier.group != group_of(pending.file) {
    // std refuses to begin a save that can't keep a group with rights of its own. So the way to ask
    // is to begin a model, and drop it.
    with_uncommitted_file_in(folder, name, inheriting, _ => {})
  }
}

fn group_of(file: OpenFile) -> Int { file_details.metadata_of(file).group }

// If nothing has that name now, the new file stays private.
pub fn inherit(folder: io.Folder, name: Str, pending: PendingFile) {
  with_uncommitted_file_in(folder, name, inheriting, model => {
    copy_details(model.file, pending.file) catch failure {
      fail folder.error(name, match failure {
        io.Error(e) => e.reason
        FsError(reason) => reason
      })
    }
  })
}

fn copy_details(from: OpenFile, to: OpenFile) {
  for attribute in file_details.attributes(from) {
    // An access list mustn't take effect before the group is right, so it's left for later.
    if attribute.utf8() is some(key) and not key.starts_with("system.posix_acl") {
      value = match FileInfo.get_attribute(from, key) {
        :ok(value) => value
        :failed(reason) => fail reason
      }

      if FileControl.set_attribute(to, key, value) is :failed(reason) { fail reason }
    }
  }

  if not file_details.copy_permissions(from, to) { fail FsError.denied }
}
