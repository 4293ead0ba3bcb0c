// Keeps a saved list from replacing the index that's searched, or one of its documents.
//
// An index has its documents' names as they were typed, but not the folder that they were typed in,
// and a search may not look at them. So a document is known by its name or by its text.
must only panic explicitly

import io
import system
import ./blocks { content_bytes }
import ./index { Document, Index }
import ./layout { index_file }

const max_count_bytes = 20

// The file at `path` is this document, or the index if that's none.
pub data Original { path: Text, document: Text? }

// Fails if saving to `path` would replace an original. `folder` is the index's.
pub fn protect(folder: Path, path: Path) {
  stat = io.stat(path) else return
  if stat.kind != :file { return }
  if io.is_same_file(path, index_file(folder)) {
    fail Original { path: path.display(), document: none }
  }

  typed = system.raw_name_bytes(path.display())
  real = system.raw_name_bytes(io.real_path(path))
  var index = Index.open(folder)
  for number in 0..index.layout.document_count {
    document = index.document(number)
    name = index.name(document)
    is_namesake = last_name(name) == last_name(typed) or last_name(name) == last_name(real)
    is_original = (is_namesake and could_name(name, typed, real))
      or (document.end - document.start == stat.size
        and (is_namesake or not is_bare(path, stat.size))
        and has_text(path, edit index, document))
    if is_original {
      fail Original { path: path.display(), document: system.decode_file_name(name) }
    }
  }
}

fn last_name(path: [u8]) -> [u8] { path.cut_last('/').1 else path }

fn names_in(path: [u8]) -> List<[u8]> {
  path.split('/').filter(name => not name.is_empty() and name != ".".bytes)
}

// Whether a document's name is the path that was typed, or has a folder and ends the real path.
fn could_name(name: [u8], typed: [u8], real: [u8]) -> Bool {
  names = names_in(name)
  if names == names_in(typed) { return true }
  ending = names[(names.find_last_where(each => each == "..".bytes) else -1) + 1..]
  ending.size > 1 and names_in(real).last_items(ending.size) == ending
}

// A list that's empty or just a count may well have some document's text by chance.
fn is_bare(path: Path, size: Int) -> Bool {
  size <= max_count_bytes and io.read(path).trim_end().all(byte => byte.is_digit())
}

fn has_text(path: Path, edit index: Index, document: Document) -> Bool {
  file = io.open(path)
  for start in document.start..document.end by content_bytes {
    text = index.text(document, start, min(start + content_bytes, document.end))
    if file.read_exact(start - document.start, text.size) != text { return false }
  }

  true
}
