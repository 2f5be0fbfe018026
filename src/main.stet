// The command: reads the files, and prints the report or the first problem.
import cli
import io
import system
import ./lookup { Query }
import ./modules { Source }
import ./report
import ./syntax { Problem }

// Prints the settings tree that one device supports, from its YANG modules.
data Options {
  files: Files,  // the modules, submodules and deviation modules, in any order
  feature_files: List<cli.File>,  // read the device's feature list from FILE
  features: List<Text>,  // add module:feature, module:* or * to that list
  import_only: List<Text>,  // use this module's groupings, but not its nodes or deviations
  preferred: List<Text>,  // where this module deviates a node, set the others' deviations aside
  shows_types: Bool,  // show what each field accepts, in place of its written type
  paths: List<Text>,  // say where a field came from or why it's absent, in place of the tree
}

type Files = List<cli.File> where it.size > 0

Options is cli.Cli {
  files as "MODULE",
  feature_files as "-f --features FILE",
  features as "-e --enable FEATURE",
  import_only as "-i --import-only NAME",
  preferred as "-p --prefer NAME",
  shows_types as "-t --types",
  paths as "-x --explain PATH"
}

fn read_source(file: cli.File) -> Source { Source(file.text(), io.read(file.path())) }

fn make_report(options: Options, queries: [Query]) -> report.Report {
  // A message about the second --enable then begins with "--enable:2".
  enabled = Source("--enable", options.features.join("\n"))
  feature_lists = options.feature_files.map(file => read_source(file)) + [enabled]
  sources = options.files.map(file => read_source(file))
  report.make(report.Request {
    sources,
    feature_lists,
    import_only: options.import_only,
    preferred: options.preferred,
    queries,
    shows_types: options.shows_types,
  })
}

fn stop(exit_code: u8, message: Str) -> u8 {
  io.report(exit_code, "yangtree: {system.unquoted_line(message)}")
}

fn main() -> u8 {
  // No part of a tree or an explanation is printed until the whole report has been made.
  claim before io.with_stdout(_) { report.make returned _ }
  claim never uses Stdout except [io.with_stdout, cli.read, cli.report]

  // A mistake in a module or a feature list ends the run with 1.
  claim if report.make failed _ { result == 1 }

  options = cli.read<Options>("yangtree") catch e { return cli.report(e) }
  var queries = List<Query>()
  for path in options.paths {
    query = lookup.parse(path)
      else return stop(2, "--explain takes a name or a path such as /radio/cell/id, not \"{path}\"")
    queries.push(query)
  }

  made = make_report(options, queries) catch e {
    return match e {
      Problem(problem) => stop(1, "{problem}")
      io.Error(reason) => stop(2, "{reason}")
    }
  }

  for warning in made.warnings {
    Log.line("yangtree: {system.unquoted_line("{warning.place}: warning: {warning.message}")}")
  }

  io.with_stdout(add => add(made.text)) catch e {
    return stop(3, "the output is incomplete: {e.text()}")
  }

  if made.has_undefined_path { 4 } else { 0 }
}
