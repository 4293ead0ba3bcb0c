// Keeps a saved list from replacing anything but an earlier list. Even a file that reads as one may
// be a document of the index that's searched.
//
// An index has its documents' names as they were typed, but not the folder that they were typed in,
// and a search may not look at them. So a document is known by its name or by its text.
must only panic explicitly

import io
import system
import ./blocks { content_bytes }
import ./index { Document, Index }
import ./layout { index_file }
import ./list_form { Reading }

// What's at `path`, that a list mustn't replace.
pub data Original { path: Text, kind: Kind }
pub type Kind = index | document(Text) | not_a_list

// Fails unless a list may replace `file`, which is at `path`. `folder` is the index's.
pub fn protect(folder: Path, path: Path, file: io.File) {
  claim if succeeds { reads_as_list(file) returned true }

  stat = file.stat()
  if io.stat(index_file(folder)) is some(searched) and searched.is_same_file(stat) {
    fail Original { path: path.display(), kind: :index }
  }

  typed = system.raw_name_bytes(path.display())
  real = system.raw_name_bytes(io.real_path(path))
  var index = Index.open(folder)
  for number in 0..index.layout.document_count {
    document = index.document(number)
    name = index.name(document)
    is_namesake = last_name(name) == last_name(typed) or last_name(name) == last_name(real)
    is_original = (is_namesake and could_name(name, typed, real))
      or (document.end - document.start == stat.size
        and (is_namesake or stat.size > 0)
        and has_text(file, edit index, document))
    if is_original {
      fail Original { path: path.display(), kind: :document(system.decode_file_name(name)) }
    }
  }

  if not reads_as_list(file) { fail Original { path: path.display(), kind: :not_a_list } }
}

fn reads_as_list(file: io.File) -> Bool {
  var reading = Reading.nothing, at: Size = 0
  while reading != :no_list and file.next_at(edit at) is some(piece) {
    reading = reading.after(piece)
  }

  reading.is_list()
}

fn last_name(path: [u8]) -> [u8] { path.cut_last('/').1 else path }

fn names_in(path: [u8]) -> List<[u8]> {
  path.split('/').filter(name => not name.is_empty() and name != ".".bytes)
}

// Whether a document's name is the path that was typed, or has a folder and ends the real path.
fn could_name(name: [u8], typed: [u8], real: [u8]) -> Bool {
  names = names_in(name)
  if names == names_in(typed) { return true }
  ending = names[(names.find_last_where(each => each == "..".bytes) else -1) + 1..]
  ending.size > 1 and names_in(real).last_items(ending.size) == ending
}

fn has_text(file: io.File, edit index: Index, document: Document) -> Bool {
  for start in document.start..document.end by content_bytes {
    text = index.text(document, start, min(start + content_bytes, document.end))
    if file.read_exact(start - document.start, text.size) != text { return false }
  }

  true
}
