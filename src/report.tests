// The rows and sentences of a page. pages.tests compares whole ones.
import ./academies
import ./exercises { amount, lines_under, printed, rows_under, tables_for }
import ./model { unpadded }
import ./samples { Billionths, exact_tables, nine_places }

test "the units and the decimal places come from the tables" {
  text = printed("60x45 up 3.5 fog475", samples.metric())
  expect text.contains("coefficient x (length / 100 m) x (flow / 100 L/min)^2")
  expect text.contains("60 m of 45 mm hose  24.6 x (60/100) x (475/100)^2  333 kPa")
  expect text.contains("700 + 368")
  expect text.contains("1068 kPa")
}

test "a line that gains pressure is subtracted" {
  expect printed("manifold(down 30 fog150)").contains("100.0 + 10.0 - 15.0   95.0 psi")
}

test "branches that tie both set the pressure" {
  expect lines_under("ANSWER", printed("wye(100x1.5 fog125, up 75 fog125)")) == [
    "Pump pressure: 137.5 psi at 250 gpm",
    "Branch L1.1 (fog125) sets the pressure.",
    "Branch L1.2 (fog125) sets the pressure.",
    "Nothing needs throttling.",
  ]
}

test "an excess that two branches share is throttled once, before they part" {
  expect lines_under("ANSWER", printed("wye(tip7/8, tip7/8), fog150")) == [
    "Pump pressure: 100.0 psi at 470 gpm",
    "Branch L2 (fog150) sets the pressure.",
    "Throttle L1 at the pump by 50.0 psi, down to 50.0 psi.",
  ]
}

// The lessons that get a page.
fn answered_lessons(seed: u64) -> List<academies.Lesson> {
  academies.lessons(seed).filter(lesson => model.refusal(lesson) is none)
}

test "with any academy's tables, the whole page matches a plain model" (seed: u64) {
  for lesson in answered_lessons(seed) {
    page = printed(lesson.layout_text(), tables_for(lesson))
    expect unpadded(page) == model.page(lesson)
  }
}

// This reads the page as a crew would, and doesn't know how the answer should be worked out.
test "a crew that follows the printed answer gives each nozzle its rating" (seed: u64) {
  for lesson in answered_lessons(seed) {
    page = printed(lesson.layout_text(), tables_for(lesson))

    // A line's last row has its whole loss. The sentences above the rows have no columns.
    var lost = Map<Text, Amount>(), current = ""
    for row in rows_under("STEP 2", page).filter(each => each.size > 1) {
      if row[0].starts_with("L") { current = row[0] }
      lost[current] = amount(row[row.size - 1].cut(' ').0)
    }

    var pump = Amount(0)
    for sentence in lines_under("ANSWER", page) {
      match sentence.replace("each leg of ", "").words().list() {
        ["Pump", "pressure:", pressure, ..] => pump = amount(pressure)
        ["Throttle", line, "at", "the", _, "by", drop, ..] => {
          expect amount(drop) > 0
          lost.get_or_insert(line, 0) += amount(drop)
        }
        else => {}
      }
    }

    for row in rows_under("STEP 1", page) {
      nozzle = lesson.academy.nozzles.first_where(each => row[1].ends_with(" to {each.name}"))
        else continue
      var pressure = pump
      for line, loss in lost {
        if "{row[0]}.".starts_with("{line}.") { pressure -= loss }
      }

      expect show(pressure) == academies.number(nozzle.pressure)
    }
  }
}

test "the smallest excess is still throttled, and doesn't set the pressure" {
  var tables = samples.us()
  tables.nozzles[0].pressure = 99.999999999
  expect lines_under("ANSWER", printed("fog125, fog150", tables)) == [
    "Pump pressure: 100.0 psi at 275 gpm",
    "Branch L2 (fog150) sets the pressure.",
    "Throttle L1 at the pump by 0.000000001 psi, down to 99.999999999 psi.",
  ]
}

test "a splitter's row agrees with its loss, at the threshold and just over it" {
  var tables = samples.us()
  tables.nozzles[0].flow = 200
  expect rows_under("STEP 2", printed("wye(fog125, fog150)", tables))[2]
    == ["L1", "wye", "350 isn't over 350 gpm", "0.0 psi"]

  tables.nozzles[0].flow = 200.000000001
  expect rows_under("STEP 2", printed("wye(fog125, fog150)", tables))[2]
    == ["L1", "wye", "350.000000001 is over 350 gpm", "10.0 psi"]
}

test "a friction row shows the length and the flow that the coefficient is quoted for" {
  var tables = samples.us()
  tables.friction.length = 50
  tables.friction.flow = 10
  tables.hoses[2].coefficient = 0.01
  expect rows_under("STEP 2", printed("200x2.5 fog250", tables))[2]
    == ["L1", "200 ft of 2.5 in hose", "0.01 x (200/50) x (250/10)^2", "25.0 psi"]
}

test "each splitter is listed with its own outlets, however many of them are used" {
  expect rows_under("EQUIPMENT", printed("manifold(thief(fog150), wye(fog150))")) == [
    ["1 x", "wye splitter (2 outlets)"],
    ["1 x", "thief splitter (3 outlets)"],
    ["1 x", "manifold splitter (4 outlets)"],
    ["2 x", "fog150 nozzle (150 gpm at 100 psi)"],
  ]
}

// Every claim about an answer would hold of code that refused the layout as too large.
test "a layout is answered exactly, unless a result doesn't fit" (figures: [Billionths; 4]) {
  [first_flow, second_flow, pressure, climb] = figures
  tables = exact_tables([
    "hose 1 coefficient 0 section 1",
    "nozzle a flow {nine_places(first_flow)} pressure {nine_places(pressure)}",
    "nozzle b flow {nine_places(second_flow)} pressure {nine_places(pressure)}",
  ])
  layout = "1x1 up {nine_places(climb)} a, b"
  sums = (pressure.checked_add(climb), first_flow.checked_add(second_flow))
  (some(demand), some(flow)) = sums else {
    expect printed(layout, tables) fails amounts.TooLarge {}
    return
  }

  total = nine_places(flow).without_trailing_zeros()
  expect lines_under("ANSWER", printed(layout, tables)) == [
    "Pump pressure: {nine_places(demand)} bar at {total} L/min",
    "Branch L1 (a) sets the pressure.",
    "Throttle L2 at the pump by {nine_places(climb)} bar, down to {nine_places(pressure)} bar.",
  ]
}
