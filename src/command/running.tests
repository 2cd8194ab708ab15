// Runs the real main on a simulated machine.
import server/scenarios { main_host, read_file, run_command }
import ../main

pub fn with_tool(scene: fn()) { scenarios.run(main.main, autostart: false, scene) }

// What a run prints, which has to succeed with no message.
pub fn printed(arguments: Str) -> Text {
  result = run_command(arguments)
  expect result.exit_code == 0 and result.stderr == ""
  result.stdout
}

pub fn saved(name: Str) -> Text { read_file(name) else panic("{name} wasn't saved") }

fn all_files() -> Map<Text, List<u8>> { main_host().edit_disk(disk => copy disk.files) }

// The message of a run that has to exit with this code, having printed nothing and changed no file.
pub fn refusal(arguments: Str, exit_code: Int) -> Text {
  before = all_files()
  result = run_command(arguments)
  expect result.exit_code == exit_code and result.stdout == "" and all_files() == before
  result.stderr
}
