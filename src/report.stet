// The exercise as it's printed.
import ./layout { Lines }
import ./shorthand
import ./tables { Tables }

pub fn exercise(lines: Lines, _tables: Tables) -> Text {
  "LAYOUT\n  {shorthand.normalized(lines)}\n"
}
