// Helpers for the tests in this folder, which run the real main on a simulated machine.
import server/scenarios { CommandResult, main_host, read_file, run_command, write_file }
import /src/main

// The plan in the file "plan", and what saving it as pages prints.
pub const small = "verse 3 x 1\ncloth 5 x 3\nthread r red\ngap 0\nband\n r\n"
pub const one_page = CommandResult { stdout: "page 1: columns 1-5, rows 1-3: r 12\n1 page: r 12\n" }

// The start of a plan that has cloth to spare.
pub const roomy = "verse 20 x 14\ncloth 80 x 80\n"

pub fn with_tool(scene: fn()) {
  scenarios.run(main.main, autostart: false, files: [("plan", small), ("old.svg", "old")], scene)
}

pub fn refusal(exit_code: u8, message: Str) -> CommandResult {
  CommandResult { exit_code, stderr: "framefit: {message}\n" }
}

// Expects that `text` is refused with `message`, and that no chart is printed, saved or replaced.
pub fn expect_refused(text: Str, message: Str) {
  write_file("slipped", text)
  expect run_command("", input: text) == refusal(2, message)
  expect run_command("slipped -o chart.svg") == refusal(2, message)
  expect run_command("slipped -o old.svg") == refusal(2, message)
  expect read_file("chart.svg") is none and read_file("old.svg") == "old"
}

// Runs `work` with the machine's disk in place of the test's own.
pub fn on_machine<R>(work: fn() -> R) -> R { main_host().run_function(work) }

// Returns the path of every file and folder on the disk, even hidden ones. A simulated machine
// starts with a folder named data.
pub fn all_paths() -> Text {
  main_host().edit_disk(disk => (disk.files.keys() + disk.folders.keys()).sorted().join(" "))
}

pub fn make_folder(folder: Str) {
  main_host().edit_disk(disk => { disk.folders[folder] = true })
}
