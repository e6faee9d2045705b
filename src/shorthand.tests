import unicode
import ./academies
import ./exercises { printed, tables_for }
import ./normalizing { normalized }
import ./samples { us_with }
import ./tables { HoseSize, Nozzle, ThresholdLoss }
import ./tables_file

pub fn us(text: Str) -> Lines { parse(text, samples.us()) }

pub fn refusal(text: Str) -> Text {
  _ = us(text) catch ParseError(e) { return "{e.column}: {e.message}" }
  "accepted"
}

test "a line is parsed into a tree" {
  tables = samples.us()
  trunk = Hose.of(tables.hoses[2], 200) else panic("that's four sections")
  attack = Hose.of(tables.hoses[1], 150) else panic("that's three sections")
  left = Line { steps: [:hose(attack), :up(20)], end: :nozzle(tables.nozzles[1]) }
  right = Line { steps: [:down(7.5), :hose(attack)], end: :nozzle(tables.nozzles[3]) }
  expect us("200x2.5 wye(150x1.75 up 20 fog150, down 7.5 150x1.75 tip7/8), fog125") == [
    Line { steps: [:hose(trunk)], end: :splitter(tables.splitters[0], [left, right]) },
    Line { steps: [], end: :nozzle(tables.nozzles[0]) },
  ]
}

test "there are several ways to write the same thing" {
  expect us(" 200.0 X 2.50\tWye ( +20 FOG150 ,50×1.5\u{a0}- 5 fog125 ) ")
    == us("200x2.5 wye(UP 20 fog150, 50x1.5 down 5 fog125)")
}

test "each length has to be whole sections of its own hose" {
  expect refusal("175x1.75 fog150")
    == "1: 175 ft isn't a whole number of 50 ft sections of 1.75 in hose"
  expect refusal("150x3 150x5 fog150")
    == "7: 150 ft isn't a whole number of 100 ft sections of 5 in hose"
  expect refusal("25x3 25x3 fog150")
    == "1: 25 ft isn't a whole number of 50 ft sections of 3 in hose"
  expect refusal("50.000000001x3 fog150").contains("isn't a whole number")
  expect refusal("0x3 fog150") == "1: the length must be more than 0"
}

test "a length that's a little off whole sections is refused by any academy" (seed: u64) {
  for lesson in academies.lessons(seed) {
    tables = tables_for(lesson)
    row = lesson.academy.hoses[0]
    for length in [row.section / 2, row.section - 1, 3 * row.section + 1] {
      hose = "{academies.number(length)}x{academies.number(row.diameter)}"
      _ = printed("{hose} {lesson.layout_text()}", tables) catch ParseError(e) {
        expect e.message.contains("isn't a whole number")
        continue
      }

      panic("{hose} was accepted")
    }
  }
}

test "a section needn't be a whole number of units" {
  var tables = samples.metric()
  tables.hoses[0].section = 15.2
  [Line { steps: [:hose(hose)], .. }] = parse("45.6x38 fog360", tables) else panic("one hose")
  expect hose.sections() == 3
}

test "equipment has to be in the tables" {
  expect refusal("50x2 fog150") == "4: the tables have no 2 in hose, only 1.5, 1.75, 2.5, 3, 4, 5"
  expect refusal("50x3 upper").starts_with("6: the tables have no 'upper', only wye, thief, ")
  expect refusal("200x2.5 fog175")
    == "9: the tables have no 'fog175', only wye, thief, manifold, siamese, standpipe, ladderpipe,"
      + " fog125, fog150, fog250, tip7/8, tip15/16, tip1-1/8, tip1-1/2"
}

pub fn with_nozzle(name: Str) -> Tables {
  tables_file.parse(us_with("nozzle {name} flow 1 pressure 1"))
}

test "an accent may be typed with its letter, or after it" {
  spellings = ["D\u{fc}se", "Du\u{308}se"]
  name = each(spellings)
  expect normalized(parse(each(spellings), with_nozzle(name))) == name
}

test "a name may be in a script that writes its vowels as marks" {
  name = each("नोज़ल", "หัวฉีด", "முனை")
  expect normalized(parse("50x3 {name}", with_nozzle(name))) == "50x3 {name}"
}

test "a Turkish name may be typed in capitals" {
  expect normalized(parse("SİS", with_nozzle("sis"))) == "sis"
  expect normalized(parse("FISKİYE", with_nozzle("fıskiye"))) == "fıskiye"
}

test "a splitter may have spare outlets, but not too few" {
  expect refusal("thief(fog150)") == "accepted"
  expect refusal("thief(fog150, fog150, fog150)") == "accepted"
  expect refusal("50x3 wye(fog150, fog150, fog150)") == "6: wye has 2 outlets, but 3 lines"
  expect refusal("thief(fog150, fog150, fog150, fog150)") == "1: thief has 3 outlets, but 4 lines"
}

test "a mistake is reported where it is" {
  unfinished = "expected a hose, a height change, an appliance, a splitter or a nozzle"
  expect refusal("") == "1: {unfinished}"
  expect refusal("50x3") == "5: {unfinished}"
  expect refusal("wye()") == "5: {unfinished}"
  expect refusal("fog150,") == "8: {unfinished}"
  expect refusal("wye fog150") == "5: expected '(' and the lines that leave wye"
  expect refusal("wye(fog150") == "11: expected ',' or ')'"
  expect refusal("fog150 up 20") == "8: expected ',' or the end of the layout"
  expect refusal("1,000x5 fog150") == "2: expected 'x' and a diameter after the length"
  expect refusal("50x fog150") == "5: expected the diameter"
  expect refusal("up -5 fog150") == "4: expected the height"
  expect refusal("100x3-1/2 fog150").starts_with("6: expected a space here")
  expect refusal("up 20ft fog150").starts_with("6: expected a space here")
}

test "a mistake mentions appliances only if the tables have some" {
  expect refusal("50x3 pipe").contains("manifold, siamese, standpipe, ladderpipe, fog125")

  var tables = samples.us()
  tables.appliances.clear()
  expect parse("50x3", tables) fails ParseError {
    message: "expected a hose, a height change, a splitter or a nozzle",
    ..,
  }
}

test "an appliance may be anywhere in a line, and nothing is joined to it or across it" {
  line = "siamese siamese 50x3 standpipe 50x3 up 5 ladderpipe up 5 wye(siamese fog150)"
  expect normalized(us(line.upper_ascii())) == line
  expect refusal("50x3 siamese").starts_with("13: expected a hose")
  expect refusal("siamese(fog150)").starts_with("8: expected a hose")
  expect refusal("fog150 siamese") == "8: expected ',' or the end of the layout"
}

test "legs keep their order, and each one's hoses are joined" {
  expect normalized(
    us("[150x3,100x2.5 50X2.5]STANDPIPE +100 wye( [ 50x3 50x1.5 50x3 , 50x3 ] siamese 50x3 fog150)")
  ) == "[150x3, 150x2.5] standpipe up 100 wye([50x3 50x1.5 50x3, 50x3] siamese 50x3 fog150)"
}

test "a mistake in the legs is reported where it is" {
  no_hose = "expected a hose: a leg has only hoses"
  expect refusal("[] siamese fog150") == "2: {no_hose}"
  expect refusal("[50x3, {each("", "up 5 50x3", "[50x3, 50x3]", "fog150")}] siamese fog150")
    == "8: {no_hose}"
  expect refusal("[50x3, 50x3 {each("", "+5]", "siamese]", "fog150]", "wye(fog150)]")}")
    == "13: expected a hose, ',' or ']': a leg has only hoses"
  expect refusal("[50x3] siamese fog150") == "1: expected two or more legs in the brackets"
  expect refusal("[50x3, 50x3] {each("", "fog150", "wye(fog150)", "+5 siamese", "50x3 siamese")}")
    == "14: expected an appliance's name after the legs"
  expect refusal("{each("50x3   ", "up 5   ", "siamese")} [50x3, 50x3] siamese fog150")
    == "9: legs can only be at the start of a line"
  expect refusal("[50x3, 25x3 25x3] siamese fog150")
    == "8: 25 ft isn't a whole number of 50 ft sections of 3 in hose"
}

test "each leg takes an inlet, and an outlet of its splitter" {
  twin = "[50x3, 50x3] siamese fog150"
  expect refusal("[200x2.5, 200x2.5, 200x2.5] siamese fog250")
    == "29: siamese has too few inlets: 2 for 3 legs"
  expect refusal("[50x3, 50x3] ladderpipe siamese fog150")
    == "14: ladderpipe has too few inlets: 1 for 2 legs"
  expect refusal("200x4 wye([200x2.5, 200x2.5] siamese fog250, 200x1.75 fog150)")
    == "7: wye has 2 outlets, but its lines and legs need 3"
  expect refusal("thief({twin}, {twin})") == "1: thief has 3 outlets, but its lines and legs need 4"
  expect refusal("wye({twin}), manifold({twin}, {twin}), wye(wye({twin}), fog150)") == "accepted"
}

fn nested(depth: Size) -> Text { "{"wye(".repeat(depth)}fog150{")".repeat(depth)}" }

test "runaway nesting is refused" {
  expect refusal(nested(100)) == "accepted"
  expect refusal(nested(each(101, 20_000))) == "401: splitters can't be nested more than 100 deep"
}

test "a damaged line is read or refused, with no panic" (position: u8, junk: Text) {
  line = each(
    "200x2.5 wye(150x1.75 up 20 fog150, -5 50x1.5 tip7/8)",
    "[50x3 50x3, 100x4] siamese wye([50x3, 50x1.5] standpipe +5 fog150)",
    "2 of [2 of 50x3] siamese thief(2 of +5 fog150, 1 of tip7/8)",
  )
  index = Int(position) % line.size
  _ = refusal("{line[..index]}{junk}{line[index + 1..]}")
}

// Every character that `keep` accepts, in all of Unicode.
fn chars_where(keep: fn(Char) -> Bool) -> List<Char> {
  var chars = List<Char>()
  for code in 0..=0x10ffff {
    if Char.of(u32(code)) is some(char) and keep(char) { chars.push(char) }
  }

  chars
}

// Expects that tables may give a nozzle this name, and that a layout may ask for it in each way.
fn expect_found(name: Str, spellings: [Text]) {
  tables = with_nozzle(name)
  for spelling in spellings {
    expect normalized(parse("up 5 {spelling},{spelling}", tables)) == "up 5 {name}, {name}"
  }
}

test "any letter may be typed whole or in parts, in the tables and in the layout" {
  for letter in chars_where(char => unicode.is_letter(char) and unicode.nfd("{char}") != "{char}") {
    spellings: List<Text> = ["{letter}", unicode.nfc("{letter}"), unicode.nfd("{letter}")]
    for name in spellings { expect_found(name, spellings) }
  }
}

test "any mark may follow a letter in a name, but can't start one" {
  for mark in chars_where(char => unicode.category(char).label.starts_with("M")) {
    expect_found("up{mark}", ["up{mark}"])
    expect with_nozzle("{mark}up") fails tables_file.BadTables { .. }
  }
}

// Unicode's default rules leave out that Turkish and Azerbaijani pair i with İ.
fn other_cases(letter: Char) -> List<Text> {
  turkish: List<Text> = if letter is 'i' | 'İ' { ["i", "İ"] } else { [] }
  turkish + [unicode.upper("{letter}"), unicode.lower("{letter}"), "{unicode.title_char(letter)}"]
}

fn has_case(char: Char) -> Bool { unicode.is_upper(char) or unicode.is_lower(char) }

test "any letter may be typed in either case" {
  for letter in chars_where(char => unicode.is_letter(char) and has_case(char)) {
    expect_found("q{letter}", other_cases(letter).map(other => "q{other}"))
  }
}

// The parser's claims allow it to pick any row of the tables, so these two tests say which.
test "a name finds just its own row, and never one that's like it" {
  names = ["tip", "tip1", "tip1-1/8", "tip11/8", "tip1.", "t\u{ed}p", "xtip", "ti"]
  wanted = each(names)
  var tables = samples.us()
  tables.nozzles = names.map(name => Nozzle { name: "n{name}", flow: 1, pressure: 1 })
  loss = ThresholdLoss { pressure: 0 }
  tables.splitters = names.map(name => Splitter { name: "s{name}", outlets: 2, loss })
  expect normalized(parse("s{wanted}(n{wanted})", tables)) == "s{wanted}(n{wanted})"

  tables.splitters.retain(splitter => splitter.name != "s{wanted}")
  expect parse("s{wanted}(ntip)", tables) fails ParseError { offset: 0, .. }
  tables.nozzles.retain(nozzle => nozzle.name != "n{wanted}")
  expect parse("n{wanted}", tables) fails ParseError { offset: 0, .. }
}

test "a diameter finds just its own row, and never one that's near it" {
  diameters: List<Positive> = [2, 2.000000001, 1.999999999, 2.5, 20, 0.2]
  wanted = each(diameters)
  line = "50x{show(wanted)} fog150"
  var tables = samples.us()
  tables.hoses = diameters.map(diameter => HoseSize { diameter, coefficient: 1, section: 50 })
  expect normalized(parse(line, tables)) == line

  tables.hoses.retain(size => size.diameter != wanted)
  expect parse(line, tables) fails ParseError { offset: 3, .. }
}
