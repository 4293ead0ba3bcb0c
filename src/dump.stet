// Finds the documents in the files and folders that the user named.
import crc
import file_trees { WalkEntry }
import io
import system

// A file or a folder, and its name as the user typed it.
pub data Source { path: Path, name: Text }

// Calls `visit` with each document's name and file. A folder's are in the order of their names, so
// the same dump always gives the same index. Whatever can't be read is a failure, since a search
// would silently miss it. Links, pipes and devices in a folder aren't documents, and are reported.
// A failure has the document's name for its path, and so do those of the file that `visit` gets.
pub fn each_document<E>(sources: [Source], visit: fn([u8], io.File) fails E | io.Error) {
  listings = sources.map(source => read_source(source, visit))

  // A walk can't see what's moved behind it, so each folder has to have the same names at the end.
  for number, source in sources {
    if listings[number] is some(listing) and walk(source, (_, _) => {}) != listing {
      fail io.error(source.path, :changed)
    }
  }
}

// Visits a source's documents. For a folder, it returns what `walk` does.
fn read_source<E>(source: Source, visit: fn([u8], io.File) fails E | io.Error) -> u32? {
  if io.stat(source.path)?.kind != :folder {
    visit(system.raw_name_bytes(source.name), io.open(source.path))
    return none
  }

  walk(source, (name, entry) => {
    if entry.event is :found(:file) {
      visit(name, open_as(system.decode_file_name(name), entry))
    } else {
      Log.line("suffix-index: left out {system.decode_file_name(name)}: not a regular file")
    }
  })
}

// By itself, an entry knows only its path from the folder that's being walked.
fn open_as(name: Str, entry: WalkEntry) -> io.File {
  found = file_trees.open_entry(entry) catch e { fail io.Error { ..e, path: name } }
  file = take found else fail io.Error { path: name, reason: :missing }
  io.File.of(file.into_handle(), name)
}

// Calls `visit` with all that's below a folder, other than folders, and its full name. Returns a
// checksum of their names.
fn walk<E>(folder: Source, visit: fn([u8], WalkEntry) fails E | io.Error) -> u32 {
  prefix = system.raw_name_bytes(folder.name).trim_end_chars("/") + "/".bytes
  var listing: u32 = 0
  file_trees.walk_in(io.Folder.open_to_read(folder.path), entry => {
    name = prefix + entry.relative_path
    match entry.event {
      :found(:folder) | :leaving(..) => {}
      :found(_) => {
        listing = crc.crc32c(crc.crc32c(listing, entry.relative_path), [0])
        visit(name, entry)
      }
      :failed(reason) => fail io.Error { path: system.decode_file_name(name), reason }
    }

    :enter
  })

  listing
}
