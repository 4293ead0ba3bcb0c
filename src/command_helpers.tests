// Helpers for the tests that run the real main.
import system { FakeEnv }
import tasks
import server/scenarios { CommandResult, read_file_bytes, run_command, write_file }
import ./blocks { block_bytes }
import ./main

with Env = FakeEnv { trusts_arguments: true }

// Runs main on the test's own fakes, which a scenario can't have, and returns the exit code.
pub fn run_main(arguments: Str) -> u8 {
  set_arguments(arguments)
  main.main()
}

// Does the same with a cap on the heap. The test fails if that's outgrown.
pub fn run_main_within(cap: Size, arguments: Str) -> u8 {
  set_arguments(arguments)
  tasks.isolated(limits: tasks.Limits { memory: cap }, () => main.main())
}

// As for `run_command`, an argument that has a space in it goes in single quotes.
fn set_arguments(arguments: Str) {
  Env.arguments = []
  for number, part in arguments.split('\'').list() {
    if number % 2 == 1 {
      Env.arguments.push(part)
    } else {
      for word in part.words() { Env.arguments.push(word) }
    }
  }
}

pub fn printing(stdout: Str) -> CommandResult { CommandResult { stdout } }

pub fn trouble_saying(message: Str) -> CommandResult {
  CommandResult { exit_code: 2, stderr: "suffix-index: {message}\n" }
}

// In a scenario, indexes a file `run` of 40,000 `a`s, and damages a block of its text. A binary
// search needs none of that block, so a search for `a` meets the damage only as it lists matches.
pub fn build_damaged_index(folder: Str) {
  write_file("run", "a".repeat(40_000))
  _ = run_command("build -i {folder} run")
  var saved = read_file_bytes("{folder}/suffixes.idx") else panic("there's no index")
  saved[3 * block_bytes] ^= 1
  write_file("{folder}/suffixes.idx", saved)
}
