// The command that drives the engine. As with grep, the exit code is 1 if nothing was found, and 2
// if something went wrong.
import cli
import io
import system
import unix { Terminal }
import ./batch
import ./display
import ./documents { Id }
import ./first_layout { FirstLayout }
import ./index_folder { IndexFolder }
import ./manifest { SegmentSize }
import ./parts { Part }
import ./queries { Query }
import ./records
import ./rendering { Style }
import ./result_page { Limit, PageSize }
import ./results
import ./scopes { Scope }
import ./segment { Segment }
import ./snapshot
import ./writer

// Finds any literal fragment in code review comments and patches.
data Options {
  index: cli.File,  // the folder that holds the index
  command: Command,
}

type Command =
  | init(Init)  // make an empty index
  | put(id: Id, file: cli.FileOrDash?)  // add or replace a document, from a file or standard input
  | remove(ids: Ids)  // remove documents
  | apply(file: cli.FileOrDash?)  // make a batch of puts and removals, all or none
  | get(id: Id)  // print a document
  | search(query: cli.AnyText, Search)  // print the id, number and text of each matching line
  | explain(query: cli.AnyText, Explain)  // show how each segment narrows a search
  | status  // list the segments
  | merge  // drop the masked documents, and join the small segments

data Init {
  segment_size: SegmentSize = 32 << 20,  // seal a segment once its documents reach this size
}

// An id may begin with a dash, so `--in` and `--after` take the next argument, whatever that is.
data Search {
  ids: Bool,                    // print only the ids of the documents that match
  ignore_case: Bool,            // let the letters A to Z match a to z
  prefixes: List<cli.AnyText>,  // search only the ids that begin with PREFIX
  after: cli.AnyText?,          // search only the ids that sort after ID
  limit: Limit?,                // show only the first N documents that match
  max_lines: Limit?,            // show the whole documents that fit in N lines, and at least one
}
  where are_ids(prefixes), "--in must be text with no control characters, and not empty",
    after.map(id => is_id(id)) else true,
    "--after must be text with no control characters, and not empty"

data Explain {
  ignore_case: Bool,            // let the letters A to Z match a to z
  prefixes: List<cli.AnyText>,  // count only the documents whose ids begin with PREFIX
} where are_ids(prefixes), "--in must be text with no control characters, and not empty"

fn is_id(argument: cli.AnyText) -> Bool { Id.of(argument.text()) is not none }

fn are_ids(arguments: [cli.AnyText]) -> Bool { arguments.all(argument => is_id(argument)) }

type Ids = List<Id> where it.size > 0

Options is cli.Cli { index as "INDEX", command as "COMMAND" }
Init is cli.Cli { segment_size as "--segment-size BYTES" }

Search is cli.Cli {
  ids as "-l --ids",
  ignore_case as "-i --ignore-case",
  prefixes as "--in PREFIX",
  after as "--after ID",
  limit as "--limit N",
  max_lines as "--max-lines N"
}

Explain is cli.Cli { ignore_case as "-i --ignore-case", prefixes as "--in PREFIX" }

const found_nothing: u8 = 1
const failed: u8 = 2

// No command removes a segment that the index still lists.
claim before segment.remove(_, number) {
  last manifest.load returned saved and every listing in saved.listings { listing.number != number }
}

// Nor does one remove any for a manifest whose own segments aren't all there to take its place.
claim before segment.remove(_, _) {
  last manifest.load returned saved and every listing in saved.listings {
    any Part.open(_, opened) returned _ { opened.identity() == listing.identity() }
  }
}

// None writes in any other way.
claim never uses files except [
  files.read,
  io.make_folders,
  index_folder.open_to_change,
  IndexFolder.sync,
  manifest.save,
  segment.seal,
  segment.seal_next,
  segment.finish,
  segment.spill,
  segment.remove,
]

// A search, a get and a merge have no way to read a document but the one that skips masked ones.
claim never uses Segment.each_document except [Part.each_live]
claim never uses records.each_document except [Segment.each_document]
claim never uses FirstLayout.each_document except [Segment.each_document]

fn main() -> u8 {
  options = cli.read<Options>("revgrep") catch e { return cli.report(e) }
  run(options.index.path(), options.command) catch e { io.report(failed, "revgrep: {e}") }
}

fn run(folder: Path, command: Command) -> u8 {
  // Every answer is printed in a way that fails if it's lost.
  claim never uses Console except [io.with_stdout]

  match command {
    :init(init) => writer.create(folder, init.segment_size)
    :put(id, file) => put(folder, id, file?.path())
    :remove(ids) => writer.change(folder, (edit change) => for id in ids { change.remove(id) })
    :apply(file) => apply(folder, file?.path())
    :merge => writer.change(folder, (edit change) => change.merge())
    :get(id) => return get(folder, id)
    :search(query, options) => return search(folder, bytes_of(query), options)
    :explain(query, options) => explain(folder, bytes_of(query), options)
    :status => print_lines(snapshot.open(folder).parts.map(part => display.status(part)))
  }

  0
}

// An argument is exactly what was typed, even if that isn't UTF-8.
fn bytes_of(query: cli.AnyText) -> List<u8> { system.raw_name_bytes(query.text()) }

fn scope_of(prefixes: [cli.AnyText], after: cli.AnyText?) -> Scope {
  // Once a prefix has been given, nothing opens up an id that's outside all of them.
  claim every id: List<u8> {
    if result.takes_in(id) and not prefixes.is_empty() {
      any prefix in prefixes { id.starts_with(bytes_of(prefix)) }
    }
  }

  Scope.new(prefixes.map(prefix => bytes_of(prefix)), after.map(id => bytes_of(id)) else [])
}

fn put(folder: Path, id: Id, file: Path?) {
  var text = io.reader_or_stdin(file).read_all()

  // Taking the text frees it once it's been copied.
  writer.change(folder, (edit change) => change.put(id, text.take()))
}

fn apply(folder: Path, file: Path?) {
  writer.change(folder, (edit change) => batch.add_to(edit change, io.reader_or_stdin(file)))
}

fn get(folder: Path, id: Id) -> u8 {
  index = snapshot.open(folder)
  text = index.get(id) else return io.report(found_nothing, "revgrep: there's no document {id}")
  io.with_stdout(print => print(text))
  0
}

fn search(folder: Path, typed: [u8], options: Search) -> u8 {
  style: Style = if options.ids {
    :ids
  } else if Terminal.is_terminal(:output) {
    :terminal
  } else {
    :lines
  }

  query = Query { bytes: typed, ignores_case: options.ignore_case }
  scope = scope_of(options.prefixes, options.after)
  page_size = PageSize { documents: options.limit, lines: options.max_lines }
  has_match = results.print(snapshot.open(folder), query, scope, style, page_size)
  if has_match { 0 } else { found_nothing }
}

fn explain(folder: Path, typed: [u8], options: Explain) {
  query = Query { bytes: typed, ignores_case: options.ignore_case }
  explanations = snapshot.open(folder).explain(query, scope_of(options.prefixes, none))
  print_lines(explanations.map(how => display.explanation(how, typed)))
}

fn print_lines(lines: [Text]) {
  io.with_stdout(print => for line in lines { print("{line}\n") })
}
