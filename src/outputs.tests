// What the command is expected to print, for the tests that run it.
import server/scenarios { CommandResult }

pub fn printed(chart: Str, warnings: Str = "") -> CommandResult {
  CommandResult { stdout: "{chart}\n", stderr: warnings }
}

pub fn refused(exit_code: u8, message: Str) -> CommandResult {
  CommandResult { exit_code, stderr: "roadmap: {message}\n" }
}

pub fn loops_forever(lines: [Text]) -> CommandResult {
  advice = "Use [return to NAME] to go back just once, or leave the loop by [fine] or [to coda]."
  refused(1, "these directions would loop forever:\n  {lines.join("\n  ")}\n{advice}")
}

pub fn skipped_on_last_pass(direction: Str) -> CommandResult {
  refused(1, "{direction} can't act, since a jump skips it on its last pass. Write the repeat out")
}

pub fn read_as_words(text: Str, line: Int, column: Int) -> Text {
  "roadmap: warning: {text} (line {line}, column {column}) is read as words. "
    + "If it's a mark, put it in square brackets\n"
}
