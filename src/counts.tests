import ./academies
import ./exercises { outcome, tables_for }
import ./model
import ./normalizing { normalized }
import ./samples { us_with }
import ./shorthand { parse, refusal, us, with_nozzle }
import ./tables { Tables }
import ./tables_file

test "a count stands for copies of its line or leg, with all that's beyond it" {
  expect us("fog125, 2 of 50x3 +5 fog150, 1 of fog250")
    == us("fog125, 50x3 +5 fog150, 50x3 +5 fog150, fog250")
  expect us("[2 of 50x3 50x3 50x1.5] siamese fog150")
    == us("[100x3 50x1.5, 100x3 50x1.5] siamese fog150")

  twin = "[50x3, 50x3] siamese wye(fog150, fog150)"
  expect us("2 of [2 of 50x3] siamese wye(2 of fog150)") == us("{twin}, {twin}")
}

test "there are several ways to write a count" {
  count = each("2 of ", " 2 OF ", "2\tOf", "2 \u{a0}oF ", "{"0".repeat(30)}2 of ")
  expect us("{count}+5 fog150") == us("+5 fog150, +5 fog150")
}

test "a count is a whole number from 1, then a space and a word of its own" {
  count = each("0", "000", "1.5", "2.0", "2.", ".5", ".")
  not_whole = "a count must be a whole number from 1, in digits alone"
  expect refusal("fog250, {count} of fog150") == "9: {not_whole}"
  expect refusal("[{count} of 50x3] siamese fog150") == "2: {not_whole}"

  no_diameter = "expected 'x' and a diameter after the length"
  expect refusal("2of fog150") == "2: {no_diameter}"
  expect refusal("2 of50x3 fog150") == "3: {no_diameter}"
  expect refusal("1,000 of fog150") == "2: {no_diameter}"
  expect refusal("+2 of fog150").starts_with("4: the tables have no 'of'")
  expect refusal("of fog150").starts_with("1: the tables have no 'of'")
  expect refusal("2 of").starts_with("5: expected a hose")
}

test "a count is a mistake anywhere but at the start of a line or a leg" {
  misplaced = "a count can only be at the start of a line or a leg, and only once"
  expect refusal("{each("50x3", "up 5", "2 of")} 2 of fog150") == "6: {misplaced}"
  expect refusal("[{each("50x3", "1 of")} 2 of 50x3] siamese fog150") == "7: {misplaced}"
  expect refusal("[2 of 50x3] 2 of siamese fog150")
    == "13: expected an appliance's name after the legs"
  expect refusal("wye 2 of (fog150)") == "5: expected '(' and the lines that leave wye"
  expect refusal("fog150 2 of") == "8: expected ',' or the end of the layout"
}

test "each copy takes its own outlet and inlet" {
  expect refusal("wye(3 of fog150)") == "1: wye has 2 outlets, but 3 lines"
  expect refusal("thief(2 of [2 of 50x3] siamese fog150)")
    == "1: thief has 3 outlets, but its lines and legs need 4"
  expect refusal("[3 of 50x3] siamese fog150") == "13: siamese has too few inlets: 2 for 3 legs"
  expect refusal("[1 of 50x3] siamese fog150") == "1: expected two or more legs in the brackets"
}

test "'of' can be a name in the tables" {
  (entry, line) = each(
    ("nozzle of flow 1 pressure 1", "of"),
    ("splitter of outlets 2 loss 0", "of(fog150)"),
    ("appliance of inlets 2 loss 0", "of fog150"),
  )
  tables = tables_file.parse(us_with(entry))
  expect parse("2 of {line}", tables) == parse("{line}, {line}", tables)

  no_count = "{line}, up 2 {line}, 50x3 {line}"
  expect normalized(parse(no_count, tables)) == no_count
}

const too_many = "too many parts: a layout with a count may stand for at most 1,000"

test "a layout with a count may stand for just 1,000 parts, counted before joining" {
  (lines, parts) = each(
    ("1 of fog150", 1),
    ("999 of fog150", 999),
    ("100 of 50x3 50x3 +1 +1 -1 -1 siamese fog150", 800),
    ("100 of [2 of 50x3 50x3] siamese fog150", 600),
    ("[1 of 50x3, 50x1.5] siamese fog150", 4),
    ("wye(wye(2 of fog150))", 4),
    ("50 of thief(3 of 50x3 wye(2 of fog150))", 650),
  )

  // The other parts count whether they're written before the count or after it.
  (before, after) = each(("{lines}, ", ""), ("", ", {lines}"))
  filler = "{"+1 ".repeat(999 - parts)}fog125"
  expect refusal("{before}{filler}{after}") == "accepted"
  expect refusal("{before}+1 {filler}{after}").ends_with(": {too_many}")
}

test "a layout with no count may have more parts" {
  expect us("{"fog150, ".repeat(1000)}fog150").size == 1001
  expect parse("{"up 2 of, ".repeat(1000)}of", with_nozzle("of")).size == 1001
}

test "too many parts are pointed out where that's first found, however high the counts" {
  expect refusal("1000 of fog150") == "accepted"
  expect refusal("1000 of fog150, fog125") == "17: {too_many}"
  expect refusal("[501 of 50x3 50x3] siamese fog150") == "2: {too_many}"

  count = each("1001", "9223372036854775807", "18446744073709551617", "9".repeat(100))
  expect refusal("wye({count} of fog150)") == "5: {too_many}"

  // This stands for 2^100 nozzles. The ninth count from the end is the first with too many.
  expect refusal("{"wye(2 of ".repeat(100)}fog150{")".repeat(100)}") == "824: {too_many}"
}

fn has_too_many_parts(text: Str, tables: Tables) -> Bool {
  _ = parse(text, tables) catch ParseError(e) { return e.message.starts_with("too many parts") }

  false
}

test "a layout with counts gets just what it would with its copies written out" (seed: u64) {
  for lesson in academies.lessons(seed).filter(each => model.typed_parts(each.lays) <= 1000) {
    tables = tables_for(lesson)
    expect outcome(lesson.counted_text(), tables) == outcome(lesson.layout_text(), tables)
  }
}

// A lesson hardly ever has that many parts by chance, so its lines are repeated until it does.
test "any layout with counts is refused if it has over 1,000 parts" (seed: u64) {
  for lesson in academies.lessons(seed) {
    times = 1000 / model.typed_parts(lesson.lays) + 1
    large = academies.Lesson { ..lesson, lays: List.filled(times, lesson.lays).join([]) }
    expect has_too_many_parts(large.counted_text(), tables_for(lesson))
  }
}

test "any layout with counts may be filled up to 1,000 parts, and no further" (seed: u64) {
  for lesson in academies.lessons(seed) {
    room = 1000 - model.typed_parts(lesson.lays)
    if room < 1 { continue }
    tables = tables_for(lesson)
    full = "{room} of x, {lesson.counted_text()}"
    expect parse(full, tables).size == room + lesson.lays.size
    expect has_too_many_parts("x, {full}", tables)
  }
}
