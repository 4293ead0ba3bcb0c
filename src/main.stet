// The command line. As with grep, it exits with 1 if a search finds nothing, and with 2 if anything
// goes wrong.
import cli
import cores
import io
import settings
import system
import ./blocks { Damaged, Misread }
import ./build { Garbled }
import ./documents { TooMuchText }
import ./dump { Source }
import ./ordering { Room }
import ./originals { Irreplaceable }
import ./pages { Scratch }
import ./plan { MemoryBytes, Plan }
import ./query { NoPattern, Query }
import ./results { Unconfirmed }
import ./source_checks { OwnIndex }

// Indexes more text than fits in memory, and finds any fragment in it.
data Options {
  index: cli.File,        // the folder that holds the index
  memory: Text = "512M",  // how much memory to use, from 64K up
  scratch: cli.File?,     // the folder for the temporary file, if not the index's
  command: Command,
}

type Command =
  // index these files, and all that's in these folders
  | build(documents: NamedPaths, BuildOptions)
  | search(fragment: Fragment, SearchOptions)  // print each occurrence, with its context

type NamedPaths = List<cli.File> where it.size > 0
type Fragment = Text where it.size > 0, "can't be empty"

data BuildOptions {
  verbose: Bool,  // report each round of sorting
}

data SearchOptions {
  context: Size = 40,  // how many bytes to show on each side
  count: Bool,         // print only the number of occurrences
  loose: Bool,         // match any case, white space, quotes and dashes
  output: cli.File?,   // save the results in this file, in place of an earlier list
}

Options is cli.Cli {
  index as "-i --index FOLDER",
  memory as "-m --memory SIZE",
  scratch as "--scratch FOLDER",
  command as "COMMAND"
}

BuildOptions is cli.Cli { verbose as "-v --verbose" }

SearchOptions is cli.Cli {
  context as "-C --context BYTES",
  count as "-c --count",
  loose as "-l --loose",
  output as "-o --output FILE"
}

const tool: Literal = "suffix-index"
const nothing_found: u8 = 1
const trouble: u8 = 2

// The budget is the one that was typed. Every sort on disk is planned within it, and a search
// orders its matches in memory only within it.
claim before parse_budget(size) {
  last cli.read<Options> returned options and size == options.memory
}

claim before Scratch.new(_, plan) {
  last parse_budget returned some(memory) and plan.is_within(memory)
}

claim before ordering.choose_way(_, _, room) {
  last parse_budget returned some(memory) and room <= memory
}

fn parse_budget(size: Str) -> MemoryBytes? {
  MemoryBytes.of(try settings.SizeBase.binary.parse_size(size))
}

fn run_build(
  take documents: NamedPaths,
  options: BuildOptions,
  folder: Path,
  scratch_folder: Path,
  memory: MemoryBytes,
) {
  sort_memory = plan.memory_left(memory, documents.sum(named => plan.name_bytes(named.text().size)))
  var sources = List<Source>()
  sources.reserve_exact(documents.size)
  for named in take documents {
    sources.push(Source { path: named.path(), name: named.text() })
  }

  buffers = Plan.of(sort_memory, cores.count())
  layout = build.build(sources, folder, scratch_folder, buffers, round => {
    if options.verbose {
      Log.line("after step {round.depth}: {round.tied} tied, {round.carried} settled and carried")
    }
  })

  bytes = layout.suffix_count.with_noun("byte", "bytes")
  count = layout.document_count.with_noun("document", "documents")
  io.with_stdout(print => print("indexed {bytes} in {count}\n"))
}

// Returns the number of matches.
fn run_search(
  typed: Str,
  options: SearchOptions,
  folder: Path,
  scratch_folder: Path,
  memory: MemoryBytes,
) -> Int {
  // What query.stet proves of a query holds for the search that was typed.
  claim before Query.print_or_save(query) {
    query.typed == typed
      and query.is_loose == options.loose
      and query.folder.bytes == folder.bytes
      and (query.output is none) == (options.output is none)
  }

  claim never uses files except [Query.print_or_save]

  Query {
    typed,
    is_loose: options.loose,
    is_count_only: options.count,
    context: options.context,
    folder,
    room: Room { memory: memory - memory / 4, plan: Plan.of(memory, 1), folder: scratch_folder },
    output: options.output?.path(),
  }.print_or_save()
}

fn run() -> u8 {
  options = cli.read<Options>(tool)
  memory = parse_budget(options.memory)
    else fail cli.invalid(tool, "--memory takes a size of at least 64K, such as 512M or 2G")
  folder = options.index.path()
  scratch_folder = options.scratch?.path() else folder
  match take options.command {
    :build(documents, how) => run_build(documents, how, folder, scratch_folder, memory)
    :search(fragment, how) => {
      if run_search(fragment, how, folder, scratch_folder, memory) == 0 { return nothing_found }
    }
  }

  0
}

// A log line would cut a path short after 1,000 bytes, so this escapes it a name at a time.
fn quote_whole(path: Str) -> LogLine {
  names = path.split('/').map(name => "{quoted_line(name)}".replace("\"", ""))
  system.unquoted_line("\"{names.join("/")}\"")
}

fn main() -> u8 {
  system.private_file_modes()  // The index and the temporary files have the documents' text.
  run() catch failure {
    match failure {
      cli.Error(e) => cli.report(e)
      NoPattern(_) => cli.report(
        cli.invalid(tool, "--loose takes a fragment that's UTF-8, and not only white space")
      )
      io.Error(e) => io.report(trouble, "{tool}: {quote_whole(e.path)}: {e.reason}")
      Damaged(_) => io.report(trouble, "{tool}: the index is damaged, so build it again")
      Misread(e) =>
        io.report(trouble, "{tool}: what it wrote didn't read back, so check the disk of {e.path}")
      Garbled(_) => io.report(trouble, "{tool}: the new index came out wrong, so it wasn't saved")
      OwnIndex(e) =>
        io.report(trouble, "{tool}: the index can't be among its documents, but it's in {e.name}")
      Irreplaceable(e) => {
        what: LogLine = match e.kind {
          :index => "the index"
          :document(name) => "the document {quote_whole(name)}"
          :not_a_list => "a file that doesn't read as a list"
        }

        io.report(trouble, "{tool}: {quote_whole(e.path)}: saving there would replace {what}")
      }
      Unconfirmed(e) => io.report(
        trouble,
        "{tool}: {quote_whole(e.cause.path)} has the new list, but may not keep it: {e.cause.reason}",
      )
      TooMuchText(_) => io.report(trouble, "{tool}: an index can't hold more than 4 TiB of text")
    }
  }
}
