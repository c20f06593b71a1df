// What the tests of whole commands share. They run the real main on a simulated machine.
import server/scenarios { CommandResult, main_host, remove_file, run_command, write_file }
import ./fixtures { trading_schema_text }
import ./main

// Runs a scene on a machine that has just the files `schema` and `script`.
pub fn with_machine(schema: Str = trading_schema_text, script: Str = "", scene: fn()) {
  files: List<(Str, [u8])> = [("schema", schema), ("script", script)]
  scenarios.run(main.main, autostart: false, files: files, scene)
}

// Like `with_machine`, but there's also an empty store of that schema in db.
pub fn with_store(schema: Str = trading_schema_text, script: Str = "", scene: fn()) {
  with_machine(schema, script, () => {
    expect output_of("init db schema") == ""
    scene()
  })
}

// Runs a command that has to succeed, and returns what it printed.
pub fn output_of(arguments: Str, input: [u8] = []) -> Text {
  result = run_command(arguments, input: input)
  expect (result.exit_code, result.stderr) == (0, "")
  result.stdout
}

// How a command ends that prints nothing but this message.
pub fn failure(exit_code: Int, message: Str) -> CommandResult {
  CommandResult { exit_code, stderr: "viewkeeper: {message}\n" }
}

// Returns the positions in a line such as "# orders:1 stock:2".
pub fn stamp_in(line: Str) -> List<Int> {
  line.words().filter_map(word => try word.cut(':').1?.to_int())
}

// Something that a user may do to a store. After `change_and_lag` the view is behind the source.
pub type Deed = change | change_and_lag | catch_up | compact

// A change goes to this source, which has two columns, and moves its `position` on. Its row holds
// `value`.
pub fn Deed.carry_out(self, store: Str, source: Str, edit position: Int, value: Str) {
  match self {
    :change | :change_and_lag => {
      position += 1
      _ = output_of("run {store} - --until 0", input: """
        0 delay {source} notice {if self is :change { 0 } else { 1 }}
        0 insert {source}:{position} k {value}

        """)
    }
    :catch_up => _ = output_of("run {store}")
    :compact => _ = output_of("compact {store}")
  }
}

pub fn files_in(folder: Str) -> Map<Text, List<u8>> {
  main_host().edit_disk(disk => disk.files.filter((path, _) => path.starts_with("{folder}/")))
}

pub fn replace_folder(target: Str, origin: Str) {
  for path, _ in files_in(target) { remove_file(path) }
  for path, contents in files_in(origin) { write_file(target + path[origin.size..], contents) }
}

// The command says just what's damaged, prints nothing else, and leaves the store as it found it.
pub fn expect_damage(command: Str, file: Str, reason: Str) {
  before = files_in("db")
  expect not before.is_empty()
  expect run_command(command) == failure(3, "{file} is damaged: {reason}")
  expect files_in("db") == before
}

// The commands that read every file of db.
pub const full_readers: List<Text> = ["run db", "status db", "verify db", "compact db"]

// Why a source is damaged if it has lost a change, or has made another in its place.
pub const diverged = "its changes aren't those that the view was saved with"
