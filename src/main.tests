// Helpers for the tests in command_tests/, which run the real main on a simulated machine.

import server/scenarios { CommandResult, write_file }

pub fn with_empty_disk(scene: fn()) { scenarios.run(main, autostart: false, scene) }

// Writes a course in the folder c. Its texts are a.txt and b.txt.
pub fn write_course(plan_text: Str, dictionary: Str, a: Str = "", b: Str = "") {
  write_file("c/plan.txt", plan_text)
  write_file("c/dictionary.txt", dictionary)
  write_file("c/a.txt", a)
  write_file("c/b.txt", b)
}

pub fn refusal(message: Str) -> CommandResult {
  CommandResult { exit_code: 2, stderr: "untaught: {message}\n" }
}

pub fn break_warning(place: Str, word: Str, week: Int) -> Text {
  "untaught: warning: {place}: {word} may be broken across lines, and isn't known in week {week}\n"
}
