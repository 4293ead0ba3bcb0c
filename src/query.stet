// Runs a search, and prints or saves what it finds.
import file_changes
import io
import system
import ./excerpt { Lines }
import ./index { Index, Ranks }
import ./layout { index_file }
import ./loose { Found }
import ./meaning { Contents }
import ./ordering { Room }
import ./pages { Scratch }
import ./pattern { Pattern }
import ./results { Unfinished }
import ./search { Stretch }

// A search, as the user asked for it.
pub data Query {
  typed: Str,  // the fragment
  is_loose: Bool,
  is_count_only: Bool,
  context: Size,
  folder: Path,  // the index's
  room: Room,
  output: Path?,
}

// A loose search's fragment isn't UTF-8, or is only white space.
pub data NoPattern {}

// Returns the number of matches.
pub fn Query.print_or_save(self) -> Int {
  // A search changes no file but its scratch file, and the list that it was asked to save.
  claim never uses files except [
    files.read,
    file_changes.create_unnamed,
    Scratch.write,
    results.save,
    Unfinished.add,
  ]
  claim before results.save(_, index_folder, _) {
    @output is not none and index_folder.bytes == @folder.bytes
  }

  // The earlier list is replaced only once the search has ended well.
  claim before file_changes.PendingFile.commit_unsynced(_) { Query.report returned _ }
  claim before file_changes.PendingFile.commit(_) { false }

  // With --output, nothing is printed until the list is saved, and success means that it was.
  claim before io.with_stdout(_) { @output is none or results.save returned _ }
  claim if succeeds { @output is none or results.save returned _ }

  path = @output else return @report(none)
  var count = 0
  results.save(path, @folder, list => { count = @report(list) })
  io.with_stdout(print => print("found {count.with_noun("match", "matches")}\n"))
  count
}

// Adds a search's whole output to `list`, or else prints it, and returns the number of matches.
// With a closure in place of `list`, the search would be compiled twice, which takes more memory.
fn Query.report(self, list: Unfinished?) -> Int {
  claim before io.with_stdout(_) { list is none }

  // Other than by adding to the list, it changes no file but its own scratch file.
  claim never uses files except [
    files.read,
    file_changes.create_unnamed,
    Scratch.write,
    Unfinished.add,
  ]

  if @is_loose { @report_loose(list) } else { @report_exact(list) }
}

fn Query.report_exact(self, list: Unfinished?) -> Int {
  // The ranks that it counts, and passes on to be listed, are every occurrence in a sound index.
  claim before search.each_stretch(_, _, fragment, ranks, _, _) {
    last search.find(_, wanted) returned found and found == ranks and wanted == fragment
  }

  claim every stored: List<u8> {
    contents = Contents.of(stored)
    if succeeds and io.holds(index_file(@folder).display(), stored) and contents.is_sound() {
      last search.find(_, fragment) returned ranks
        and fragment == system.raw_name_bytes(@typed)
        and contents.lists_matches(fragment, ranks.start, ranks.end)
        and result == ranks.count()
    }
  }

  fragment = system.raw_name_bytes(@typed)
  var index = Index.open(@folder)
  ranks = search.find(edit index, fragment)
  @write_out(edit index, :exact(fragment, ranks), list)
  ranks.count()
}

fn Query.report_loose(self, list: Unfinished?) -> Int {
  // It counts, and passes on to be listed, every match of the fragment's pattern in a sound index.
  claim before loose.each_match(_, _, matches, _, _) {
    last loose.find(_, _) returned found and identical(found, matches)
  }

  claim every stored: List<u8> {
    contents = Contents.of(stored)
    if succeeds and io.holds(index_file(@folder).display(), stored) and contents.is_sound() {
      Pattern.of(system.raw_name_bytes(@typed)) is some(pattern)
        and result == loose.matches_before(contents, pattern, contents.layout.suffix_count)
    }
  }

  pattern = Pattern.of(system.raw_name_bytes(@typed)) else fail NoPattern {}
  var index = Index.open(@folder)
  found = loose.find(edit index, pattern)
  @write_out(edit index, :loose(found), list)
  found.count
}

// What a search found, before it has read the matches.
type Hits = exact([u8], Ranks) | loose(read Found)

fn Hits.count(self) -> Int {
  match self {
    :exact(_, ranks) => ranks.count()
    :loose(found) => found.count
  }
}

fn Hits.each_stretch(
  self,
  edit index: Index,
  room: Room,
  context: Size,
  visit: fn(take Stretch) fails io.Error,
) {
  match self {
    :exact(fragment, ranks) =>
      search.each_stretch(edit index, room, fragment, ranks, context, visit)
    :loose(found) => loose.each_match(edit index, room, found, context, visit)
  }
}

// Writes the count, or else a line for each match.
fn Query.write_out(self, edit index: Index, hits: Hits, list: Unfinished?) {
  claim before io.with_stdout(_) { list is none }

  if @is_count_only { return emit(list, "{hits.count()}\n") }

  var lines = Lines.new(@context)
  hits.each_stretch(edit index, @room, lines.reach(), (take stretch) => {
    lines.add(stretch, bytes => emit(list, bytes))
  }) catch failure {
    lines.flush(bytes => emit(list, bytes))  // The matches before the failure are still good.
    fail failure
  }

  lines.flush(bytes => emit(list, bytes))
}

fn emit(list: Unfinished?, bytes: [u8]) {
  if list is some(file) { file.add(bytes) } else { io.with_stdout(print => print(bytes)) }
}
