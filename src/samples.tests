// The sample tables, for the other modules' tests.
import ./tables { Tables }
import ./tables_file

pub const us_file: [u8] = embed "../tables/us.txt"
pub const metric_file: [u8] = embed "../tables/metric.txt"

fn parsed(file: [u8]) -> Tables {
  tables_file.parse(file.utf8_lossy()) catch e { panic("a sample is wrong: {e.message}") }
}

pub fn us() -> Tables { parsed(us_file) }
pub fn metric() -> Tables { parsed(metric_file) }

// The text of the US tables, with one change.
pub fn us_with(before: Str, after: Str) -> Text { us_file.utf8_lossy().replace(before, after) }
