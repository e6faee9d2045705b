import scan
import ./academies
import ./model
import ./samples
import ./tables_file

const nested =
  "200x3 wye(150x1.75 fog150, 100x2.5 +20 wye(100x1.5 -40 fog125, tip7/8)), 200x1.75 fog150"

const nested_output: [u8] = embed "../test/nested.out"

fn printed(text: Str, tables: Tables) -> Text { exercise(shorthand.parse(text, tables), tables) }

test "a nested layout is worked as it was by hand" {
  expect printed(nested, samples.us()) == nested_output.utf8_lossy()
}

test "the units and the decimal places come from the tables" {
  text = printed("60x45 up 3.5 fog475", samples.metric())
  expect text.contains("coefficient x (length / 100 m) x (flow / 100 L/min)^2")
  expect text.contains("60 m of 45 mm hose  24.6 x (60/100) x (475/100)^2  333 kPa")
  expect text.contains("700 + 368")
  expect text.contains("1068 kPa")
}

test "a line that gains pressure is subtracted" {
  expect printed("manifold(down 30 fog150)", samples.us())
    .contains("100.0 + 10.0 - 15.0   95.0 psi")
}

fn answer_lines(text: Str) -> List<Text> {
  whole = printed(text, samples.us())
  (_, some(ending)) = whole.cut_text("ANSWER\n") else panic("there's no answer")
  ending.lines().map(line => "{line.trim()}")
}

test "branches that tie both set the pressure" {
  expect answer_lines("wye(100x1.5 fog125, up 75 fog125)") == [
    "Pump pressure: 137.5 psi at 250 gpm",
    "Branch L1.1 (fog125) sets the pressure.",
    "Branch L1.2 (fog125) sets the pressure.",
    "Nothing needs throttling.",
  ]
}

test "an excess that two branches share is throttled once, before they part" {
  expect answer_lines("wye(tip7/8, tip7/8), fog150") == [
    "Pump pressure: 100.0 psi at 470 gpm",
    "Branch L2 (fog150) sets the pressure.",
    "Throttle L1 at the pump by 50.0 psi, down to 50.0 psi.",
  ]
}

test "a pressure below zero gets a caution, at the pump or on a crest" {
  caution =
    "Caution: L1 works out below zero pressure ahead of a fall, where real hose would collapse."
  expect answer_lines("down 220 fog150")[0] == "Pump pressure: -10.0 psi at 150 gpm"
  expect answer_lines("down 220 fog150").has(caution)
  expect answer_lines("up 300 down 220 fog150").has(caution)
  expect answer_lines("up 300 wye(down 220 fog150)").has(caution)
  expect not answer_lines("up 300 down 200 fog150").has(caution)
}

test "with any academy's tables, the normalized line gives the same exercise" (seed: u64) {
  for lesson in academies.lessons(seed) {
    tables = tables_file.parse(lesson.tables_text())
    page = printed(lesson.layout_text(), tables)
    normalized = page.lines()[1]
    expect shorthand.parse(normalized, tables) == shorthand.parse(lesson.layout_text(), tables)
    expect printed(normalized, tables) == page
  }
}

test "a length that's a little off whole sections is refused by any academy" (seed: u64) {
  for lesson in academies.lessons(seed) {
    tables = tables_file.parse(lesson.tables_text())
    row = lesson.academy.hoses[0]
    for length in [row.section / 2, row.section - 1, 3 * row.section + 1] {
      hose = "{academies.number(length)}x{academies.number(row.diameter)}"
      _ = printed("{hose} {lesson.layout_text()}", tables) catch scan.ParseError(e) {
        expect e.message.contains("isn't a whole number")
        continue
      }

      panic("{hose} was accepted")
    }
  }
}

// The page's lines with their padding left out, so that two spaces are between columns.
fn unpadded(page: Str) -> List<Text> {
  rows = page.lines().filter(line => not line.is_empty())
  rows.map(
    row => row.split_text("  ").map(cell => cell.trim()).filter(cell => cell != "").join("  ")
  )
}

test "with any academy's tables, the whole page matches a plain model" (seed: u64) {
  for lesson in academies.lessons(seed) {
    page = printed(lesson.layout_text(), tables_file.parse(lesson.tables_text()))
    expect unpadded(page) == model.page(lesson)
  }
}
