// Whole reports are kept in reports/, so that a test only has to show the lines that it's about.
import server/scenarios { CommandResult, run_command }

const saved_reports = embed "reports/"

// Runs the command, and expects it to succeed and print just what's in that file of reports/.
// Returns the report.
pub fn expect_report(arguments: Str, file_name: Str) -> Text {
  (_, bytes) = saved_reports.first_where(file => file.0 == file_name) else panic("no such report")
  report = bytes.utf8() else panic("a saved report isn't text")
  expect run_command(arguments) == CommandResult { stdout: report }
  report
}

// Returns the numbered headings: a search's questions, or the titles of a survey's sections.
pub fn headings(report: Str) -> List<Text> {
  report.lines().filter(line => line.get(0) is some('1'..='9')).map(line => Text(line))
}

// Returns the lines of the example that has this number, such as "2.1".
pub fn example(report: Str, number: Str) -> Text {
  report.split_text("\n\n").first_where(lines => lines.starts_with("  {number} "))
    else panic("no such example")
}
