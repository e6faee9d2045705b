// Tables for the other modules' tests.
import ./tables { Tables }
import ./tables_file

pub const us_file: [u8] = embed "../tables/us.txt"
pub const metric_file: [u8] = embed "../tables/metric.txt"

fn parsed(file: [u8]) -> Tables {
  tables_file.parse(file.utf8_lossy()) catch e { panic("a sample is wrong: {e.message}") }
}

pub fn us() -> Tables { parsed(us_file) }
pub fn metric() -> Tables { parsed(metric_file) }

// The text of the US tables, with `text` at the end, or else in place of some of their own.
pub fn us_with(text: Str, in_place_of: Str? = none) -> Text {
  file = us_file.utf8_lossy()
  if in_place_of is some(own) { file.replace(own, text) } else { "{file}{text}" }
}

// Any figure that the program reads, in billionths.
pub type Billionths = Int where it > 0

pub fn nine_places(billionths: Int) -> Text {
  "{billionths / 1_000_000_000}.{(billionths % 1_000_000_000).zero_pad(9)}"
}

// Tables that round nothing, where a unit of height costs a unit of pressure and hose costs none.
pub fn exact_tables(entries: [Text]) -> Tables {
  constants: List<Text> = [
    "units length m diameter mm flow L/min pressure bar",
    "friction length 1 flow 1",
    "height 1",
    "round 0.000000001",
  ]
  tables_file.parse((constants + entries).join("\n"))
}
