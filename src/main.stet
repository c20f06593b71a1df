// The command line. README.md describes the commands and their exit codes.
import cli
import io
import system
import ./audit
import ./gaps
import ./lines { Mistake }
import ./report
import ./rows { Row }
import ./run
import ./schema { Schema }
import ./script
import ./sealed { Damaged }
import ./store { Identity }

// Keeps one joined view of tables that separate sources keep changing.
data Options { command: Command }

type Command =
  | init(store: cli.File, schema: cli.File)  // make a store for the sources in a schema
  // play a script, or with none just catch up
  | run(store: cli.File, script: cli.FileOrDash?, run.Options)
  | show(store: cli.File, Show)  // print the view and its stamp
  | status(store: cli.File)      // print how far the view is behind each source
  | verify(store: cli.File)      // join the sources afresh at the view's stamp, and compare
  | compact(store: cli.File)     // replace the view's log with a snapshot

data Show {
  source: Text?,   // print this source's table instead
  missing: Text?,  // print only the rows that this optional source has no match for
  csv: Bool,       // print CSV, with the stamp on standard error
} where source is none or missing is none, "--source and --missing can't be used together"

Options is cli.Cli { command as "COMMAND" }
Show is cli.Cli { source as "--source NAME", missing as "--missing NAME" }

data NoSuchSource { name: Text }
data NotOptional { name: Text }

fn find_optional(declared: Schema, name: Str) -> Int {
  source = declared.find(name) else fail NoSuchSource { name }
  if not declared.tables[source].is_optional { fail NotOptional { name } }
  source
}

fn print_rows(stamp: Str, columns: [Text], take all_rows: Set<Row>, as_csv: Bool) {
  var in_order = all_rows.into_list()
  in_order.sort_with(rows.is_before)
  if as_csv {
    io.print_error(report.stamp_line(stamp))
    io.write_stdout(report.csv_listing(columns, in_order))
  } else {
    io.write_stdout(report.listing(stamp, columns, in_order))
  }
}

fn show_view(top: io.Folder, identity: Identity, missing: Text?, as_csv: Bool) {
  declared = identity.schema
  chased = missing.map(name => find_optional(declared, name))
  var saved = store.read_view(top, identity)
  if chased is some(source) { gaps.keep_unmatched(edit saved.rows, declared, source) }
  print_rows(report.stamp(declared, saved.stamp), declared.columns, take saved.rows, as_csv)
}

fn show_source(top: io.Folder, identity: Identity, name: Str, as_csv: Bool) {
  declared = identity.schema
  index = declared.find(name) else fail NoSuchSource { name }
  source = store.read_source(top, identity, index)
  stamp = report.position(declared, index, source.position())
  print_rows(stamp, declared.column_names(index), source.rows, as_csv)
}

fn show(folder: Path, options: Show) {
  top = store.open_to_read(folder)
  identity = store.read_identity(top)
  match options.source {
    none => show_view(top, identity, options.missing, as_csv: options.csv)
    some(name) => show_source(top, identity, name, as_csv: options.csv)
  }
}

fn verify(folder: Path) {
  contents = store.read(folder)
  audit.check(contents)
  io.write_stdout(
    "the view is the exact join at {report.stamp(contents.schema, contents.view.stamp)}\n"
  )
}

fn compact(folder: Path) {
  var (contents, writer) = store.open_to_write(folder, _ => {})
  writer.compact(take contents.view)
}

fn read_script(file: cli.FileOrDash) -> Text {
  contents = if file.path() is some(path) { io.read(path) } else { io.read_stdin() }
  script.check_ending(contents)
  name = if file.path() is some(path) { "{path}" } else { "standard input" }
  contents.into_text() else fail io.Error { path: name, reason: :not_utf8 }
}

fn carry_out(command: Command) {
  match command {
    :init(folder, file) => store.create(folder.path(), schema.parse(io.read_text(file.path())))
    :run(folder, file, options) => {
      script_text = if file is some(named) { read_script(named) } else { "" }
      run.play(folder.path(), script_text, options)
    }
    :show(folder, options) => show(folder.path(), options)
    :status(folder) => io.write_stdout(report.status(store.read(folder.path())))
    :compact(folder) => compact(folder.path())
    :verify(folder) => verify(folder.path())
  }
}

const refused: u8 = 1
const io_failed: u8 = 2  // cli uses this one too, for a wrong command line.
const damaged: u8 = 3
const output_closed: u8 = 141  // as if by SIGPIPE, after `| head`

fn exit_with(code: u8, message: Str) -> u8 {
  io.report(code, "viewkeeper: {system.unquoted_line(message)}")
}

// A second name for `show` would replace the first, and give other rows than were asked for. The
// options of `run` may be repeated.
fn read_options() -> Options {
  options = cli.read<Options>("viewkeeper")
  if options.command is not :show(_, _) { return options }
  cli.read<Options>("viewkeeper", reject_repeats: true)
}

fn main() -> u8 {
  options = read_options() catch e { return cli.report(e) }
  carry_out(options.command) catch failure {
    return match failure {
      Mistake(mistake) => exit_with(refused, "line {mistake.line}: {mistake.message}")
      NoSuchSource(unknown) => exit_with(refused, "there's no source named {unknown.name}")
      NotOptional(required) =>
        exit_with(refused, "{required.name} is required, so it's never missing")
      store.Refusal(:no_store) =>
        exit_with(refused, "there's no store there, so make one with init")
      store.Refusal(:other_schema) =>
        exit_with(refused, "there's a store with another schema there")
      store.InTheWay(other) =>
        exit_with(refused, "{other.file} is in the way, and init won't replace it")
      io.Error { reason: :closed, .. } => output_closed
      io.Error(error) => exit_with(io_failed, "{error.unquoted()}")
      audit.Mismatch(wrong) => exit_with(
        damaged,
        "the view isn't the join at its stamp: {wrong.missing} missing, {wrong.extra} extra",
      )
      Damaged(damage) => exit_with(damaged, "{damage.file} is damaged: {damage.reason}")
    }
  }

  0
}
