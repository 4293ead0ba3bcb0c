// Puts a new index in the old one's place. draft.stet writes its blocks, and results.stet does this
// job for a search's list.
must only panic explicitly

import file_changes
import file_details { resolve_inside_text }
import io
import ./draft { Draft }
import ./layout { index_file }
import ./leftovers
import ./permissions

// Saves what `fill` writes, up to `blocks_at_once` in a call, as the index in `folder`. Whatever
// fails, the file is the old one or the whole new one. It's private until it's whole, and then gets
// the permissions that the old one has.
pub fn save<R: Owned, E>(
  folder: Path,
  blocks_at_once: u16,
  fill: fn(Draft) -> R fails E | io.Error,
) -> R {
  require blocks_at_once >= 1

  target = follow_link(folder)
  leftovers.remove_indexes(folder, target)
  opened = io.Folder.open_to_edit(folder)
  file_changes.with_uncommitted_file_in(opened, target, permissions.private, pending => {
    permissions.check_writable(opened, target, pending)
    permissions.check_inheritable(opened, target, pending)
    blank = Draft.new(pending.file, index_file(folder), blocks_at_once)
    filled = fill(blank)

    // This may take long, so it comes before the permissions are read. It leaves the commit only
    // those to sync.
    blank.sync()
    permissions.inherit(opened, target, pending)
    pending.commit()
    filled
  })
}

// An open folder's calls follow no links. If this is denied too, the save will say why.
fn follow_link(folder: Path) -> Text {
  name: Text = index_file(folder).name()?.text() else panic("a file has a name")
  resolve_inside_text(folder, name, :follow) catch io.Error { reason: :denied, .. } { name }
}
