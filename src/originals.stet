// Keeps a saved list from replacing anything but an earlier list. Even a file that reads as one may
// be a document of the index that's searched.
//
// An index has its documents' names as they were typed, but not the folder that they were typed in,
// and a search may not look at them. So a document is known by its name or by its text.
must only panic explicitly

import io
import system
import ./blocks { content_bytes }
import ./index { Document, Index }
import ./layout { index_file }
import ./list_form { Reading }

// A list mustn't replace what's at `path`.
pub data Irreplaceable { path: Text, kind: Kind }
pub type Kind = index | document(Text) | not_a_list

// Fails unless a list may replace `file`, which is at `path`. `folder` is the index's.
pub fn protect(folder: Path, path: Path, file: io.File) {
  claim if succeeds { reads_as_list(file) returned true }

  stat = file.stat()
  if io.stat(index_file(folder)) is some(searched) and searched.is_same_file(stat) {
    fail Irreplaceable { path: path.display(), kind: :index }
  }

  candidate = Candidate {
    file,
    size: stat.size,
    typed: system.raw_name_bytes(path.display()),
    real: system.raw_name_bytes(io.real_path(path)),
  }

  var index = Index.open(folder)
  for number in 0..index.layout.document_count {
    document = index.document(number)
    name = index.name(document)
    if candidate.is_document(edit index, document, name) {
      fail Irreplaceable { path: path.display(), kind: :document(system.decode_file_name(name)) }
    }
  }

  if not reads_as_list(file) {
    fail Irreplaceable { path: path.display(), kind: :not_a_list }
  }
}

fn reads_as_list(file: io.File) -> Bool {
  var reading = Reading.nothing, at: Size = 0
  while reading != :no_list and file.next_at(edit at) is some(piece) {
    reading = reading.after(piece)
  }

  reading.is_list()
}

// The file that a list would replace, with its path as it was typed and as it really is.
data Candidate { file: read io.File, size: Int, typed: List<u8>, real: List<u8> }

// There are three ways to know a document, and any one is enough.
fn Candidate.is_document(self, edit index: Index, document: Document, name: [u8]) -> Bool {
  is_namesake = last_name(name) == last_name(@typed) or last_name(name) == last_name(@real)
  if is_namesake and @was_typed_as(name) { return true }
  if is_namesake and @has_path_ending(name) { return true }

  // All empty files have the same text, so that isn't enough by itself.
  (is_namesake or @size > 0) and @has_text_of(edit index, document)
}

fn Candidate.was_typed_as(self, name: [u8]) -> Bool { names_in(name) == names_in(@typed) }

// Whether the real path ends with all of `name` that follows any `..`, which has to have a folder.
fn Candidate.has_path_ending(self, name: [u8]) -> Bool {
  names = names_in(name)
  ending = names[(names.find_last_where(each => each == "..".bytes) else -1) + 1..]
  ending.size > 1 and names_in(@real).last_items(ending.size) == ending
}

fn Candidate.has_text_of(self, edit index: Index, document: Document) -> Bool {
  if document.end - document.start != @size { return false }
  for start in document.start..document.end by content_bytes {
    text = index.text(document, start, min(start + content_bytes, document.end))
    if @file.read_exact(start - document.start, text.size) != text { return false }
  }

  true
}

fn last_name(path: [u8]) -> [u8] { path.cut_last('/').1 else path }

fn names_in(path: [u8]) -> List<[u8]> {
  path.split('/').filter(name => not name.is_empty() and name != ".".bytes)
}
