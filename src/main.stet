// The command line. This is the only module that reads files or prints.
import cli
import io
import system
import ./folding { Folds }
import ./key_finder { FoundKeys }
import ./keys { Keys }
import ./layout { Layout }
import ./listing
import ./report
import ./routes
import ./search
import ./search_cost { Counter }
import ./writes { Write }

// Explains a contract machine's raw storage writes as changes to named variables.
data Options { command: Command }

type Command =
  // show what each write changed, by name
  | explain(layout: cli.File, writes: cli.FileOrDash, SearchOptions, Explain)
  // find the map keys that the writes use, and print them as a keys file
  | keys(layout: cli.File, writes: cli.FileOrDash, SearchOptions)
  // list each variable's slots, and what else shares them
  | layout(layout: cli.File, SearchOptions)
  // print the slot of a name such as Token.balances[ann]
  | locate(layout: cli.File, names: Names, Locate)

data SearchOptions {
  keys: List<cli.File>,  // a file of known keys, each on a line as KEY or NAME = KEY
  // search this many items at each end of a growing array for maps and arrays inside them
  reach: search.Reach = search.default_reach,
}

data Explain {
  find_keys: Bool,   // first find the map keys that the writes use, as the keys command does
  fold: List<Text>,  // count the changes to a variable such as Pool.balances, and don't print them
}

type Names = List<Text> where it.size > 0

data Locate {
  keys: List<cli.File>,  // a file of known keys, each on a line as KEY or NAME = KEY
}

Options is cli.Cli { command as "COMMAND" }
SearchOptions is cli.Cli { keys as "-k --keys" }
Explain is cli.Cli { fold as "--fold NAME" }
Locate is cli.Cli { keys as "-k --keys" }

table Outcome | exit_code: u8 {
  clean       | 0
  flagged     | 1
  bad_input   | 2
  lost_output | 3
}

type Failure { outcome: Outcome, message: Text }

fn bad_input(message: Str) -> Failure { Failure { outcome: :bad_input, message } }

fn lost_output(cause: io.Error) -> Failure {
  Failure { outcome: :lost_output, message: "the output is incomplete: {cause.text()}" }
}

// A Reader only ends a line at LF. A lone CR ends one too, or a comment would hide those below it.
fn each_line<E>(take input: io.Reader, handle: fn([u8]) fails E) {
  input.each_line(lines => for line in lines.trim_end_chars("\r").split('\r') { handle(line) })
}

fn read_layout(file: cli.File) -> Layout {
  // Outside a comment, the parser refuses a byte that isn't UTF-8, and can say where it is.
  var lines = List<Text>()
  each_line(io.reader(file.path()), line => lines.push(line.utf8_lossy())) catch e {
    fail bad_input("{e.unquoted()}")
  }

  layout.parse(lines.join("\n")) catch e {
    fail bad_input("{file.path()}:{e.line}:{e.column}: {e.message}")
  }
}

fn read_keys(files: [cli.File]) -> Keys {
  var known = Keys.new()
  for file in files { read_key_file(file, edit known) }
  known
}

fn read_key_file(file: cli.File, edit known: Keys) {
  var line_number = 0
  each_line(io.reader(file.path()), line => {
    line_number += 1
    known.add_line(line)
  }) catch e {
    match e {
      keys.KeyError(problem) => fail bad_input("{file.path()}:{line_number}: {problem.message}")
      io.Error(cause) => fail bad_input("{cause.unquoted()}")
    }
  }
}

fn read_writes(file: cli.FileOrDash) -> List<Write> {
  var all = List<Write>(), line_number = 0
  each_line(io.reader_or_stdin(file.path()), line => {
    line_number += 1
    if writes.parse_line(line, line_number) is some(write) { all.push(write) }
  }) catch e {
    match e {
      writes.WriteError(problem) => fail bad_input("{file.text()}:{line_number}: {problem.message}")
      io.Error(cause) => fail bad_input("{cause.unquoted()}")
    }
  }

  all
}

fn print(text: Str) {
  io.with_stdout(add => add(text)) catch e { fail lost_output(e) }
}

// This isn't part of the report, so it goes to standard error and has no say in the exit code.
fn announce_long_searches(edit counter: Counter, declared: Layout, known: Keys) {
  for name in counter.newly_slow_variables(declared, known) {
    io.print_error("slotlens: searching {name} may take long: list fewer keys or lower --reach")
  }
}

// The last round finds nothing, so its count also covers a report that uses the keys.
fn find_keys(declared: Layout, listed: Keys, all: [Write], reach: search.Reach) -> FoundKeys {
  claim every key in listed.all { result.known.all.has(key) }

  var counter = Counter(reach)
  key_finder.find(declared, listed, all, reach, known => {
    announce_long_searches(edit counter, declared, known)
  })
}

// Whatever was announced, the search that follows gets every key and the whole reach.
spec fn searches_in_full(known: Keys, reach: Int, options: SearchOptions) -> Bool {
  announce_long_searches called
    and reach == options.reach
    and any read_keys returned listed { identical(known, listed) }
}

// The same, for a search with the keys that were found too.
spec fn searches_with_found_keys(known: Keys, reach: Int, options: SearchOptions) -> Bool {
  reach == options.reach
    and any find_keys returned found { identical(known, found.known) }
    and any read_keys returned listed {
      every key in listed.all { known.all.has(key) }
    }
}

fn explain(
  layout_file: cli.File,
  writes_file: cli.FileOrDash,
  options: SearchOptions,
  finds_keys: Bool,
  folded_names: [Text],
) -> Outcome {
  claim if succeeds {
    any report.explain returned totals {
      result.exit_code == if totals.needs_attention() { 1 } else { 0 }
    }
  }

  claim before report.explain(_, searched_keys, _, reach, _, _) {
    if finds_keys {
      searches_with_found_keys(searched_keys, reach, options)
    } else {
      searches_in_full(searched_keys, reach, options)
    }
  }

  declared = read_layout(layout_file)
  folds = Folds(folded_names, declared) catch e {
    fail bad_input("--fold {e.name}: expected a declared variable, as MODULE.VARIABLE")
  }

  var known = read_keys(options.keys)
  all = read_writes(writes_file)
  if finds_keys {
    known = find_keys(declared, known, all, options.reach).known
  } else {
    var counter = Counter(options.reach)
    announce_long_searches(edit counter, declared, known)
  }

  var totals = report.Totals {}
  io.with_stdout(add => {
    totals = report.explain(declared, known, all, options.reach, folds, add)
  }) catch e {
    fail lost_output(e)
  }

  if totals.needs_attention() { :flagged } else { :clean }
}

fn list_keys(
  layout_file: cli.File,
  writes_file: cli.FileOrDash,
  options: SearchOptions,
) -> Outcome {
  claim if succeeds {
    any find_keys returned found {
      result.exit_code == if found.has_unclaimed_slots() { 1 } else { 0 }
    }
  }

  declared = read_layout(layout_file)
  listed = read_keys(options.keys)
  all = read_writes(writes_file)
  found = find_keys(declared, listed, all, options.reach)
  print(found.keys_file(declared))
  if found.has_unclaimed_slots() { :flagged } else { :clean }
}

fn list_layout(layout_file: cli.File, options: SearchOptions) -> Outcome {
  claim if succeeds {
    any listing.list returned listed {
      result.exit_code == if listed.has_shared_slots { 1 } else { 0 }
    }
  }

  claim before listing.list(_, searched_keys, reach) {
    searches_in_full(searched_keys, reach, options)
  }

  declared = read_layout(layout_file)
  known = read_keys(options.keys)
  var counter = Counter(options.reach)
  announce_long_searches(edit counter, declared, known)
  listed = listing.list(declared, known, options.reach)
  print(listed.text)
  if listed.has_shared_slots { :flagged } else { :clean }
}

fn locate(layout_file: cli.File, names: Names, options: Locate) -> Outcome {
  declared = read_layout(layout_file)
  known = read_keys(options.keys)
  var text = ""
  for name in names {
    found = routes.parse(name, declared, known) catch e { fail bad_input("{name}: {e.message}") }

    found.route.add_name(declared, known, edit text)
    if found.is_length { text.add(routes.length_suffix) }
    text.add(": {found.place.description()}\n")
  }

  print(text)
  :clean
}

fn run(command: Command) -> Outcome {
  match command {
    :explain(layout_file, writes_file, options, own) =>
      explain(layout_file, writes_file, options, own.find_keys, own.fold)
    :keys(layout_file, writes_file, options) => list_keys(layout_file, writes_file, options)
    :layout(layout_file, options) => list_layout(layout_file, options)
    :locate(layout_file, names, options) => locate(layout_file, names, options)
  }
}

fn main() -> u8 {
  options = cli.read<Options>("slotlens") catch e { return cli.report(e) }
  outcome = run(options.command) catch e {
    return io.report(e.outcome.exit_code, "slotlens: {system.unquoted_line(e.message)}")
  }

  outcome.exit_code
}
