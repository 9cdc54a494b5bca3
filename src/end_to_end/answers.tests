// The answers that the end-to-end tests expect of the command.
import server/scenarios { CommandResult }

pub const example_report: Str = embed "../../example/report.txt"

pub fn refusal(message: Str) -> CommandResult {
  CommandResult { exit_code: 2, stderr: "glazefit: {message}\n" }
}

pub fn no_plane(panel: Str) -> CommandResult {
  refusal(
    "roof.csv: panel {panel} has no plane, because one of its first three corners is less than 10 mm from the line through the other two (lengths must be in millimetres)"
  )
}

pub fn not_convex(panel: Str) -> CommandResult {
  refusal("roof.csv: panel {panel} isn't convex, so look for swapped labels")
}

// A report is its summary, the example's legend, and then its lists.
pub fn report_of(exit_code: u8, summary: Str, lists: Str) -> CommandResult {
  legend = example_report.lines()[1..4].join("\n")
  CommandResult { exit_code, stdout: "{summary}\n{legend}\n\n{lists}\n" }
}
