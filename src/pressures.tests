// Layouts that are refused as below zero, and those that come near to it.
import server/scenarios { CommandResult, run_command }
import ./academies
import ./exercises { amount, lines_under, outcome, printed, rows_under, tables_for }
import ./main { with_tool }
import ./model { unpadded }
import ./samples { Billionths, exact_tables, nine_places }

// What the command gives for a layout that's below zero in `line`.
fn below_zero(line: Str, place: Str, pressure: Str) -> CommandResult {
  stderr = "hoselay: {line} works out below zero pressure {place}: {pressure}\n"
  CommandResult { exit_code: 1, stderr }
}

test "a layout that can't be pumped is refused" with scenarios {
  with_tool(() => {
    expect run_command("-t us '400x2.5 up 300 300x2.5 down 290 fog250'")
      == below_zero("L1", "after height change 1 (up 300 ft)", "-7.5 psi")
    expect run_command("-t us '200x3 wye(150x1.75 fog150, 300x2.5 down 200 tip1-1/8)'")
      == below_zero("L1.2", "at its start", "-7.9 psi")
    expect run_command("-t us '300x2.5 down 200 tip1-1/8'")
      == below_zero("L1", "at its start", "-7.9 psi")
    expect run_command("-t us '400x2.5 up 300 300x2.5 down 275.2 fog250'")
      == below_zero("L1", "after height change 1 (up 300 ft)", "-0.1 psi")
    expect run_command("-t us '200x2.5 fog250, 1000x1.75 down 10 300x2.5 down 250 fog150'")
      == below_zero("L2", "after height change 1 (down 10 ft)", "-11.5 psi")
    expect run_command("-t us '[400x2.5, 400x2.5] standpipe up 300 300x2.5 down 290 fog250'")
      == below_zero("L1", "after height change 1 (up 300 ft)", "-7.5 psi")
  })
}

test "a crest at exactly zero, or a throttled line down a hillside, is answered" with scenarios {
  with_tool(() => {
    crest = run_command("-t us '400x2.5 up 300 300x2.5 down 275 fog250'")
    expect crest.exit_code == 0
    expect crest.stdout.ends_with("""
      ANSWER
        Pump pressure: 200.0 psi at 250 gpm
        Branch L1 (fog250) sets the pressure.
        Nothing needs throttling.

      """)

    hillside = run_command("-t us '200x2.5 fog250, 500x2.5 100x1.75 down 300 fog150'")
    expect hillside.exit_code == 0
    expect hillside.stdout.ends_with("""
      ANSWER
        Pump pressure: 125.0 psi at 400 gpm
        Branch L1 (fog250) sets the pressure.
        Throttle L2 at the pump by 117.6 psi, down to 7.4 psi.

      """)
  })
}

test "a layout that's below zero after an appliance is refused" with scenarios {
  with_tool(() => {
    expect run_command("-t us '100x3 up 10 standpipe 300x3 down 230 fog150'")
      == below_zero("L1", "after appliance 1 (standpipe)", "-9.6 psi")
    expect run_command("-t us '200x3 wye(150x1.75 fog150, standpipe 200x2.5 down 140 tip7/8)'")
      == below_zero("L1.2", "after appliance 1 (standpipe)", "-9.8 psi")
    expect run_command("-t us '100x3 up 10 standpipe 300x3 down 211 fog150'")
      == below_zero("L1", "after appliance 1 (standpipe)", "-0.1 psi")
    expect run_command(
      "-t us '[2 of 100x3] siamese down 10 standpipe LADDERPIPE 300x3 down 230 fog150'"
    ) == below_zero("L1", "after appliance 3 (ladderpipe)", "-9.6 psi")
    expect run_command("-t us '100x3 up 10 standpipe up 10 300x3 down 250 fog150'")
      == below_zero("L1", "after appliance 1 (standpipe)", "-14.6 psi")
  })
}

test "a refusal numbers the lines as if the copies were written out" with scenarios {
  with_tool(() => {
    expect run_command("-t us '2 of 200x2.5 fog250, 2 of 300x2.5 down 200 tip1-1/8'")
      == below_zero("L3", "at its start", "-7.9 psi")
  })
}

test "a pressure below zero is refused, at the pump or on a crest" {
  on_crest = "L1 works out below zero pressure after height change 1 (up 300 ft): -10.0 psi"
  expect outcome("down 220 fog150") == "L1 works out below zero pressure at its start: -10.0 psi"
  expect outcome("up 300 down 220 fog150") == on_crest
  expect outcome("up 300 wye(down 220 fog150)") == on_crest
  expect lines_under("ANSWER", printed("up 300 down 200 fog150"))[0]
    == "Pump pressure: 150.0 psi at 150 gpm"
}

test "the refusal names the first line in the order of STEP 1, and its first place" {
  expect outcome("wye(fog150, down 210 fog150), down 400 fog150")
    == "L1.2 works out below zero pressure at its start: -5.0 psi"
  expect outcome("up 300 wye(down 210 fog150, down 400 fog150)")
    == "L1 works out below zero pressure after height change 1 (up 300 ft): -5.0 psi"
  expect outcome("up 300 down 10 up 300 down 10 up 300 down 510 fog150")
    == "L1 works out below zero pressure after height change 3 (up 300 ft): -10.0 psi"
}

test "the pressure doesn't count between like steps, or after a hose" {
  expect lines_under("ANSWER", printed("1000x1.75 down 10 down 590 fog150"))[0]
    == "Pump pressure: 148.8 psi at 150 gpm"
  expect outcome("1000x1.75 down 10 50x3 down 590 fog150")
    == "L1 works out below zero pressure after height change 1 (down 10 ft): -194.1 psi"
}

test "appliances and height changes are numbered apart, and in their own line" {
  expect outcome("standpipe down 240 fog150")
    == "L1 works out below zero pressure after appliance 1 (standpipe): -20.0 psi"
  expect outcome("standpipe up 300 ladderpipe down 270 fog150")
    == "L1 works out below zero pressure after height change 1 (up 300 ft): -10.0 psi"
  expect outcome("standpipe 50x3 wye(fog150, siamese ladderpipe down 240 fog150)")
    == "L1.2 works out below zero pressure after appliance 2 (ladderpipe): -20.0 psi"
}

test "the pressure doesn't count after any of several appliances that follow a hose or legs" {
  expect lines_under("ANSWER", printed("50x3 standpipe ladderpipe down 260 fog150"))[0]
    == "Pump pressure: 20.9 psi at 150 gpm"
  expect lines_under("ANSWER", printed("[2 of 200x3] standpipe ladderpipe down 260 fog150"))[0]
    == "Pump pressure: 20.9 psi at 150 gpm"
}

test "a crest of any size is refused just when it's below zero" (figures: [Billionths; 3]) {
  [climb, fall, pressure] = figures
  tables = exact_tables([
    "hose 1 coefficient 0 section 1",
    "nozzle n flow 1 pressure {nine_places(pressure)}",
  ])
  layout = "up {nine_places(climb)} down {nine_places(fall)} n"
  crest = pressure - fall
  start = crest.checked_add(climb) else {
    expect printed(layout, tables) fails amounts.TooLarge {}
    return
  }

  if crest >= 0 {
    expect printed(layout, tables).contains("Pump pressure: {nine_places(start)} bar")
    return
  }

  place = if start < 0 {
    "at its start: -{nine_places(-start)}"
  } else {
    height = nine_places(climb).without_trailing_zeros()
    "after height change 1 (up {height} m): -{nine_places(-crest)}"
  }

  expect outcome(layout, tables) == "L1 works out below zero pressure {place} bar"
}

test "a figure that's too large, and never printed, has no say in the refusal" {
  tables = exact_tables(["hose 1 coefficient 1 section 1", "nozzle n flow 1 pressure 5000000000"])

  // The foot of the second fall is at 11 billion.
  valley = "6000000000x1 down 6000000000 1x1 down 6000000000 up 6000000000"
  expect printed("{valley} n", tables).contains("Pump pressure: 5000000001.000000000 bar")
  expect outcome("{valley} 1x1 up 6000000000 down 6000000000 n", tables)
    .ends_with("after height change 4 (up 6000000000 m): -1000000000.000000000 bar")

  // The second branch's excess would be 12 billion.
  expect outcome("up 4000000000 n, down 8000000000 n", tables)
    == "L2 works out below zero pressure at its start: -3000000000.000000000 bar"
}

test "a line that's near zero above a fall gets the model's page or refusal" (seed: u64) {
  for lesson in academies.downhill_lessons(seed) {
    text = outcome(lesson.layout_text(), tables_for(lesson))
    if model.refusal(lesson) is some(reason) {
      expect text == reason
    } else {
      expect unpadded(text) == model.page(lesson)
    }
  }
}

// This knows nothing of where the pressure counts. It puts each fall as early as it could be, along
// the first hose since the last height change, and follows the page's own rows.
test "the water gets past every row of a page" (seed: u64) {
  for lesson in academies.downhill_lessons(seed) {
    tables = tables_for(lesson)
    page = printed(lesson.layout_text(), tables) catch BelowZero(_) { continue }
    var in_order = List<Amount>(), first_hose: Int? = none
    for row in rows_under("STEP 2", page) {
      [part, _, loss] = row.filter(cell => cell != "L1") else continue
      at = if part.starts_with("down ") { first_hose else in_order.size } else { in_order.size }
      in_order.insert(at, amount(loss.cut(' ').0))
      if part == "legs" or part.ends_with(" hose") { first_hose = first_hose else at }
      if part.starts_with("up ") or part.starts_with("down ") { first_hose = none }
    }

    var pressure = amount(lines_under("ANSWER", page)[0].words().list()[2])
    for loss in in_order {
      pressure -= loss
      expect pressure >= 0
    }

    expect lesson.lays[0].end is :nozzle(row)
      and amounts.show(pressure) == academies.number(row.pressure)
  }
}
