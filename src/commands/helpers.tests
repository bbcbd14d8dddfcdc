// What the tests of commands share. Each of them has its store in "s".
import io
import sim
import server/scenarios { CommandResult, run_command, write_file }

// Runs a command on the store, expects it to succeed, and returns what it printed.
pub fn output(command: Str, input: Str = "") -> Text {
  result = run_command("s {command}", input)
  expect result.exit_code == 0 and result.stderr == ""
  result.stdout
}

pub fn run_all(commands: [Str]) {
  for command in commands { _ = output(command) }
}

pub fn failure(exit_code: Int, message: Str) -> CommandResult {
  CommandResult { exit_code, stderr: "roller: {message}\n" }
}

// Commands that print all that the two logs of `with_store` can put in the store.
pub const whole_state: List<Text> = [
  "s shifts",
  "s query 0 0 1 1 --need 2",
  "s query 0 0 1 1 --need 2 --include-open",
]

// Commands that print the areas, the one called "job" and the shifts.
pub const area_state: List<Text> = [
  "s areas",
  "s check job --need 2 --include-open",
  "s shifts",
  "s query 0 0 1 1 --need 2",
]

pub const dot = "outline 0 0 0 0 0 0\n"
pub const triangle = "outline 0 0 2 0 0 2\n"

// An area of 44 cells, with rings that overlap and a hole.
pub const road = """
  # the carriageway, a lay-by that overlaps it, and a manhole
  hole 1 1 1 3 4 3 4 1
  outline 0 0 8 0 8 2 2 5 0 5
  outline 7 0 7 1 10 1 10 0 7 0

  """

pub fn store_names() -> List<Text> { scenarios.main_host().run_function(() => io.list_names("s")) }

// Returns every name in the store's folder, and any contents.
pub fn store_contents() -> List<(Text, List<u8>?)> {
  store_names().map(name => (copy name, scenarios.read_file_bytes("s/{name}")))
}

pub fn has_run(id: Int) -> Bool {
  scenarios.read_file_bytes("s/{id.zero_pad(6)}.run") is not none
}

// Flips a bit, so a second call undoes the first.
pub fn damage(path: Str, at: Size = 0) {
  var contents = scenarios.read_file_bytes(path) else panic("{path} should exist")
  contents[at] ^= 1
  write_file(path, contents)
}

// Repeats the test, pausing `command` before each of its file operations in turn to run
// `meanwhile`. It has to make fewer than `limit` of them. The second result is none if it ended
// with no pause.
pub fn pause_at_each_operation<A, B>(
  limit: Int,
  command: concurrent fn() -> A,
  meanwhile: concurrent fn() -> B,
) -> (A, B?) {
  operation = each(1..=limit)
  (result, paused) = sim.pause_at_file_operation(operation, 1m, command, _ => meanwhile())
  if operation == limit { expect paused is none }  // So no operation was left out.
  (result, paused)
}
