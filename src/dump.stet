// Finds the documents in the files and folders that the user named.
import crc
import file_trees { WalkEntry }
import io
import system

// A file or a folder, and its name as the user typed it.
pub data Source { path: Path, name: Text }

// Calls `visit` with each document's name and file. A folder's are in the order of their names, so
// the same dump always gives the same index. Whatever can't be read is a failure, since a search
// would silently miss it. Links, pipes and devices in a folder aren't documents, and are reported.
pub fn each_document<E>(sources: [Source], visit: fn([u8], io.File) fails E | io.Error) {
  listings = sources.map(source => read_source(source, visit))

  // A walk can't see what's moved behind it, so each folder has to have the same names at the end.
  for number, source in sources {
    if listings[number] is some(listing) and walk(source.path, _ => {}) != listing {
      fail io.error(source.path, :changed)
    }
  }
}

// Visits a source's documents. For a folder, it returns what `walk` does.
fn read_source<E>(source: Source, visit: fn([u8], io.File) fails E | io.Error) -> u32? {
  name = system.raw_name_bytes(source.name)
  if io.stat(source.path)?.kind != :folder {
    visit(name, io.open(source.path))
    return none
  }

  prefix = name.trim_end_chars("/") + "/".bytes
  walk(source.path, entry => {
    full_name = prefix + entry.relative_path
    if entry.event is :found(:file) {
      file = file_trees.open_entry(entry) else fail file_trees.error_at(entry, :missing)
      visit(full_name, file)
    } else {
      Log.line("suffix-index: left out {system.decode_file_name(full_name)}: not a regular file")
    }
  })
}

// Calls `visit` with all that's below a folder, other than folders. Returns a checksum of their
// names.
fn walk<E>(folder: Path, visit: fn(WalkEntry) fails E | io.Error) -> u32 {
  var listing: u32 = 0
  file_trees.walk_in(io.Folder.open_to_read(folder), entry => {
    match entry.event {
      :found(:folder) | :leaving(..) => {}
      :found(_) => {
        listing = crc.crc32c(crc.crc32c(listing, entry.relative_path), [0])
        visit(entry)
      }
      :failed(reason) => fail file_trees.error_at(entry, reason)
    }

    :enter
  })

  listing
}
