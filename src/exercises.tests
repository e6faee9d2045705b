// Helpers for tests that print an exercise and read it back.
import ./academies { Lesson }
import ./amounts { Amount }
import ./model
import ./pressures { BelowZero }
import ./report
import ./samples
import ./shorthand
import ./tables { Tables }
import ./tables_file

pub fn tables_for(lesson: Lesson) -> Tables { tables_file.parse(lesson.tables_text()) }

pub fn printed(layout: Str, tables: Tables = samples.us()) -> Text {
  report.exercise(shorthand.parse(layout, tables), tables)
}

// The page, or else why the layout is below zero.
pub fn outcome(layout: Str, tables: Tables = samples.us()) -> Text {
  printed(layout, tables) catch BelowZero(problem) { report.refusal(problem, tables) }
}

// The lines under one of the page's headings, without their indent.
pub fn lines_under(heading: Str, page: Str) -> List<Text> {
  lines = page.lines()
  start = lines.find_where(line => line.starts_with(heading)) else panic("there's no {heading}")
  rest = lines[start + 1..]
  end = rest.find_where(line => line != "" and not line.starts_with(" ")) else rest.size
  rest[..end].map(line => "{line.trim()}")
}

// Those of them that aren't blank, each as its columns.
pub fn rows_under(heading: Str, page: Str) -> List<List<Text>> {
  rows = model.unpadded(lines_under(heading, page).join("\n"))
  rows.map(row => row.split_text("  ").map(cell => "{cell}"))
}

pub fn amount(word: Str) -> Amount { Amount.read(word) else panic("'{word}' isn't a number") }
