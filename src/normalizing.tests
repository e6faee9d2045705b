import ./academies
import ./exercises { outcome, tables_for }
import ./model
import ./samples { Billionths, exact_tables, nine_places }
import ./shorthand { parse, us }
import ./sketches { Sketch }

test "the normalized line has one spelling, and joins like steps" {
  expect normalized(us("100.0 X 2.50 100x2.5 WYE(+5 +15 FOG150,50x3 50x1.5 -5 +5 tip7/8),fog125"))
    == "200x2.5 wye(up 20 fog150, 50x3 50x1.5 down 5 up 5 tip7/8), fog125"
  expect normalized(us("-1 -2.5 fog150")) == "down 3.5 fog150"
  expect us("+9000000000 +9000000000 fog150") fails amounts.TooLarge {}
}

test "the normalized line has a count for lines or legs that are alike after joining" {
  expect normalized(us("50x3 50x3 FOG150, 2 of 100X3 fog150, 1 of fog125"))
    == "3 of 100x3 fog150, fog125"
  expect normalized(us("[50x3 50x3, 1 of 100x3] siamese wye(+1 +1 fog150, up 2 fog150)"))
    == "[2 of 100x3] siamese wye(2 of up 2 fog150)"
  expect normalized(us("wye(fog150, fog150), wye(2 of fog150)")) == "2 of wye(2 of fog150)"

  unlike = "wye(fog150, fog125), wye(fog125, fog150), wye(2 of fog125), wye(fog125)"
  expect normalized(us(unlike)) == unlike
}

test "like lines or legs that are apart stay apart, and so keep their numbers" {
  var tables = samples.us()
  tables.appliances[0].inlets = 4
  line = each(
    "2 of fog150, fog125, fog150",
    "thief(fog150, fog125, fog150)",
    "[50x3, 50x2.5, 2 of 50x3] siamese fog150",
  )
  expect normalized(parse(line, tables)) == line
}

test "the normalized line has counts just when it could be read back with them" {
  // Each of these lines has 11 parts as it's typed, and 10 after joining.
  typed = "[50x3 50x1.5, 50x3 50x1.5] siamese +1 +1 wye(50x3 fog150, fog125), ".repeat(100)
  at_limit = us(typed.trim_suffix(", "))
  expect normalized(at_limit) == "100 of [2 of 50x3 50x1.5] siamese up 2 wye(50x3 fog150, fog125)"
  expect us(normalized(at_limit)) == at_limit

  over_limit = us("{typed}fog250")
  expect normalized(over_limit) == "{typed.replace("+1 +1", "up 2")}fog250"
  expect us(normalized(over_limit)) == over_limit

  deep = "wye(wye(fog150, fog150), {"siamese ".repeat(996)}fog150)"
  expect normalized(us(deep)) == deep
}

test "the normalized line reads back as the same layout" (sketch: Sketch) {
  lines = us(sketch.shorthand())
  expect us(normalized(lines)) == lines
}

test "the normalized line keeps every digit of any figure" (figures: [Billionths; 4]) {
  [length, diameter, climb, fall] = figures.map(nine_places) else panic("there are four")
  tables = exact_tables([
    "hose {diameter} coefficient 0 section 0.000000001",
    "nozzle n flow 1 pressure 1",
  ])
  line = normalized(parse("{length}x{diameter} +{climb} -{fall} n", tables))
  expect line
    == "{length.without_trailing_zeros()}x{diameter.without_trailing_zeros()}"
      + " up {climb.without_trailing_zeros()} down {fall.without_trailing_zeros()} n"
}

test "with any academy's tables, the normalized line gives the same exercise" (seed: u64) {
  for lesson in academies.lessons(seed) {
    tables = tables_for(lesson)
    page = outcome(lesson.layout_text(), tables)
    line = if model.refusal(lesson) is none {
      page.lines()[1]
    } else {
      normalized(parse(lesson.layout_text(), tables))
    }

    expect parse(line, tables) == parse(lesson.layout_text(), tables)
    expect outcome(line, tables) == page
  }
}
