// Finds the documents in the files and folders that the user named.
import file_trees
import io
import system

// A file or a folder, and its name as the user typed it.
pub data Source { path: Path, name: Text }

// Calls `visit` with each document's name and file. A folder's are in the order of their names, so
// the same dump always gives the same index. Whatever can't be read is a failure, since a search
// would silently miss it. Links, pipes and devices in a folder aren't documents, and are reported.
pub fn each_document<E>(source: Source, visit: fn([u8], io.File) fails E | io.Error) {
  name = system.raw_name_bytes(source.name)
  if io.stat(source.path)?.kind != :folder { return visit(name, io.open(source.path)) }

  prefix = name.trim_end_chars("/") + "/".bytes
  file_trees.walk_in(io.Folder.open_to_read(source.path), entry => {
    full_name = prefix + entry.relative_path
    match entry.event {
      :found(:file) => {
        file = file_trees.open_entry(entry) else fail file_trees.error_at(entry, :missing)
        visit(full_name, file)
      }
      :found(:folder) | :leaving(..) => {}
      :found(_) => {
        Log.line("suffix-index: left out {system.decode_file_name(full_name)}: not a regular file")
      }
      :failed(reason) => fail file_trees.error_at(entry, reason)
    }

    :enter
  })
}
