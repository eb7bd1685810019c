// The tests in this folder run the real main on a simulated machine, on a bestiary in "db". This is
// what they share.
import server/scenarios { CommandResult, run_command }
import ../main

// Runs a command that has to succeed, and returns its output.
pub fn output(command: Str) -> Text {
  result = run_command("db {command}")
  expect result == CommandResult { stdout: result.stdout }
  result.stdout
}

// Runs a script that has to succeed.
pub fn apply(script: Str, folder: Str = "db") {
  expect run_command("{folder} apply", input: script) == CommandResult {}
}

// Loads an export into a new bestiary, in "copy".
pub fn load_copy(export: Str) {
  expect run_command("copy init") == CommandResult {}
  apply(export, "copy")
}

pub fn failure(exit_code: Int, message: Str) -> CommandResult {
  CommandResult { exit_code, stderr: "bestiary: {message}\n" }
}

pub fn with_no_bestiary(scene: fn()) { scenarios.run(main.main, autostart: false, () => scene()) }

pub fn with_empty_bestiary(scene: fn()) {
  with_no_bestiary(() => {
    expect output("init") == ""
    scene()
  })
}

pub fn with_bestiary(scene: fn()) {
  with_empty_bestiary(() => {
    for command in [
      "add goblin armor=12 speed=30 kind=humanoid",
      "add boss --parent goblin armor+=5",
      "add king --parent boss armor+=2 speed-=5",
      "add ghost --parent king --clear armor kind=undead",
      "add dragon armor=19 speed=40",
    ] {
      expect output(command) == ""
    }

    scene()
  })
}
