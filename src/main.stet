// hoselay --tables FILE LAYOUT...
import cli
import io
import printf
import scan { ParseError }
import system
import unicode
import ./amounts { TooLarge }
import ./pressures { BelowZero }
import ./report
import ./shorthand
import ./tables_file { BadTables }

// Expands a hose layout, written on one line, into a worked pump pressure exercise.
//
// Write each hose as LENGTHxDIAMETER, a height change as "up 20" or "down 20", and splitters,
// appliances and nozzles by their names in the tables. Put a splitter's lines in parentheses, as in
// '200x2.5 wye(150x1.75 fog150, 100x1.75 up 20 fog125)'.
//
// A line may begin with legs of hose that are laid side by side. Put them in square brackets, and
// then name their appliance, as in '[150x3, 150x2.5] standpipe up 100 150x1.75 fog150'. Legs can't
// branch, or come from different splitters.
//
// To repeat a line or a leg, begin it with a count, as in
// '[2 of 300x2.5] siamese wye(2 of 150x1.75 fog150)'.
data Options {
  tables: cli.File,  // the academy's units, hoses, splitters, appliances and nozzles
  layout: Words,     // the layout, in quotes if it has parentheses or brackets
}

type Words = List<Text> where it.size > 0

Options is cli.Cli { tables as "-t --tables FILE", layout as "LAYOUT" }

table Failure | exit_code: u8 {
  bad_layout  | 1
  bad_tables  | 2
  lost_output | 3
}

fn report_error(failure: Failure, message: Str) -> u8 {
  io.report(failure.exit_code, "hoselay: {system.unquoted_line(message)}")
}

// Returns the exit code. All of standard output goes through here, so that a loss is reported.
fn print_output(text: Str) -> u8 {
  io.with_stdout(print => print(text)) catch e {
    return report_error(:lost_output, "the output is incomplete: {e.text()}")
  }

  0
}

// Shows the layout, with a caret under the byte at `offset`.
fn point_at(layout: Str, offset: Size) -> Text {
  indent = unicode.display_width(printable(layout[..offset]))
  "  {printable(layout)}\n  {" ".repeat(indent)}^"
}

fn printable(text: Str) -> Text {
  printf.replace_control_chars(text.replace("\t", " ").replace("\r", " ").replace("\n", " "))
}

// Console can't report that its output was lost, so nothing is printed by it, even in a library.
claim before Console.line(_) { false }
claim before Console.print(_) { false }

fn main() -> u8 {
  options = cli.read<Options>("hoselay", prints_help: false) catch e {
    if e.reason is not :help { return cli.report(e) }
    return print_output(e.help.map(line => "{line.unquoted()}\n").join(""))
  }

  tables = tables_file.parse(io.read_text(options.tables.path())) catch e {
    return match e {
      io.Error(error) => report_error(:bad_tables, error.unquoted())
      BadTables(bad) => report_error(:bad_tables, "{options.tables.text()}: {bad.message}")
    }
  }

  layout = options.layout.join(" ")
  exercise = report.exercise(shorthand.parse(layout, tables), tables) catch e {
    match e {
      ParseError(error) => {
        code = report_error(:bad_layout, error.message)
        io.print_error(point_at(layout, error.offset))
        return code
      }
      BelowZero(problem) => return report_error(:bad_layout, report.refusal(problem, tables))
      TooLarge(_) => return report_error(:bad_layout, "a figure comes to more than 9 billion")
    }
  }

  print_output(exercise)
}
