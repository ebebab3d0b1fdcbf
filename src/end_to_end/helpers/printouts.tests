// What a run is expected to print, and ways to read what it did print.
import server/scenarios { CommandResult }

pub fn printed(lines: [Str]) -> CommandResult { CommandResult { stdout: lines.join("\n") + "\n" } }

pub fn refused(message: Str) -> CommandResult {
  CommandResult { exit_code: 2, stderr: "radar-mosaic: {message}\n" }
}

// The summary and then each table, as lines with their padding taken out.
pub fn paragraphs(outcome: CommandResult) -> List<List<Text>> {
  expect outcome.exit_code == 0
  outcome.stdout.split_text("\n\n")
    .map(part => part.lines().map(line => line.words().list().join(" ")))
}

// The lines of those paragraphs that follow the summary.
pub fn table_lines(parts: [List<Text>]) -> List<Text> { parts[1..].flat_map(table => copy table) }
