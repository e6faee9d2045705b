// A slow, plain model of the whole page, which calls nothing in the program. The program works back
// from the nozzles. This finds each branch's demand first, and then follows the water forward.
import ./academies { Academy, Lay, Lesson, NozzleRow, Part, number }

// The page's lines, with no blank ones and no indent, and with two spaces between columns.
pub fn page(lesson: Lesson) -> List<Text> {
  academy = lesson.academy
  runs = runs_from(lesson.lays, "L", "pump", [], academy)
  has_counts = runs.sum(run => own_parts(run.lay)) <= 1000
  var lines: List<Text> = ["LAYOUT", normalized(lesson.lays, has_counts), "EQUIPMENT"]
  lines += equipment_rows(runs, academy)
  lines.push("STEP 1. Add up the nozzles beyond each line")
  lines += flow_rows(runs, lesson)
  lines.push("STEP 2. Find the pressure lost in each line")
  lines += friction_notes(runs, academy) + runs.flat_map(run => loss_rows(run, academy))
  lines.push("STEP 3. Add up each branch, from the pump to its nozzle")
  lines += demand_rows(runs, academy)
  lines.push("ANSWER")
  lines + answer_rows(runs, lesson)
}

// Puts a printed page in that form.
pub fn unpadded(printed: Str) -> List<Text> {
  rows = printed.lines().filter(line => not line.is_empty())
  rows.map(
    row => row.split_text("  ").map(cell => cell.trim()).filter(cell => cell != "").join("  ")
  )
}

// A line, and where it is. `losses` has the loss of each line from the pump to this one's end.
data Run { label: Text, source: Text, lay: Lay, losses: List<Int> }

fn runs_from(lays: [Lay], prefix: Str, source: Str, losses: [Int], academy: Academy) -> List<Run> {
  var runs = List<Run>()
  for index, lay in lays {
    label = "{prefix}{index + 1}"
    through = (copy losses) + [line_loss(lay, academy)]
    runs.push(Run { label, source, lay, losses: through })
    if lay.end is :splitter(row, beyond) {
      runs += runs_from(beyond, "{label}.", row.name, through, academy)
    }
  }

  runs
}

fn flow(lay: Lay) -> Int {
  match lay.end {
    :nozzle(row) => row.flow
    :splitter(_, beyond) => beyond.sum(flow)
  }
}

fn joined(written: [Part]) -> List<Part> {
  var parts = List<Part>()
  for part in written {
    parts += match (parts.pop(), part) {
      (some(:hose(a, first)), :hose(b, second)) if a == b => [:hose(a, first + second)]
      (some(:up(a)), :up(b)) => [:up(a + b)]
      (some(:down(a)), :down(b)) => [:down(a + b)]
      (some(last), _) => [last, part]
      (none, _) => [part]
    }
  }

  parts
}

fn rounded(numerator: i128, denominator: i128, step: Int) -> Int {
  divisor = denominator * step
  steps = numerator / divisor + if 2 * (numerator % divisor) >= divisor { 1 } else { 0 }
  Int(steps) * step
}

fn part_loss(part: Part, through: Int, academy: Academy) -> Int {
  match part {
    :hose(row, sections) => rounded(
      i128(row.coefficient) * sections * row.section * through * through,
      i128(academy.basis_length) * academy.basis_flow * academy.basis_flow,
      academy.rounding,
    )
    :up(height) => rounded(academy.per_height * height, 1000, academy.rounding)
    :down(height) => -rounded(academy.per_height * height, 1000, academy.rounding)
    :appliance(row) => if through > row.above { row.loss } else { 0 }
  }
}

// A leg's friction, unrounded, but for the divisor that all legs have.
fn unrounded(leg: [Part], share: Int) -> i128 {
  leg.sum(part => {
    :hose(row, sections) = part else panic("a leg has only hoses")
    i128(row.coefficient) * sections * row.section * share * share
  })
}

// Deals the line's flow a portion at a time, with any smaller remainder last.
fn shares(lay: Lay, academy: Academy) -> List<Int> {
  var dealt = List.filled(lay.legs.size, 0), left = flow(lay)
  while left > 0 and not lay.legs.is_empty() {
    portion = min(left, academy.portion)
    var best = 0
    for at, leg in lay.legs {
      if unrounded(leg, dealt[at] + portion) < unrounded(lay.legs[best], dealt[best] + portion) {
        best = at
      }
    }

    dealt[best] += portion
    left -= portion
  }

  dealt
}

// The loss of each hose in each leg.
fn leg_losses(lay: Lay, academy: Academy) -> List<List<Int>> {
  dealt = shares(lay, academy)
  List.filled_by(
    dealt.size,
    at => joined(lay.legs[at]).map(part => part_loss(part, dealt[at], academy)),
  )
}

fn legs_loss(lay: Lay, academy: Academy) -> Int {
  leg_losses(lay, academy).map(leg => leg.sum()).max() else 0
}

fn end_loss(lay: Lay) -> Int {
  if lay.end is :splitter(row, _) and flow(lay) > row.above { row.loss } else { 0 }
}

fn line_loss(lay: Lay, academy: Academy) -> Int {
  legs_loss(lay, academy)
    + joined(lay.parts).sum(part => part_loss(part, flow(lay), academy))
    + end_loss(lay)
}

fn Run.nozzle(self) -> NozzleRow? {
  if @lay.end is :nozzle(row) { row } else { none }
}

fn Run.demand(self) -> Int? { (try @nozzle()).pressure + @losses.sum() }

fn pump_pressure(runs: [Run]) -> Int {
  runs.filter_map(run => run.demand()).max() else panic("there's a nozzle")
}

// The excess that every branch through the line with this label has.
fn shared_excess(label: Str, runs: [Run]) -> Int {
  pump_pressure(runs) - pump_pressure(runs.filter(run => "{run.label}.".starts_with("{label}.")))
}

// The parts of these lines and all that's beyond them, before joining.
pub fn typed_parts(lays: [Lay]) -> Int {
  lays.sum(lay => {
    own = (lay.legs.flat_map(leg => leg) + lay.parts).size + 1
    if lay.end is :splitter(_, beyond) { own + typed_parts(beyond) } else { own }
  })
}

// The parts of just this line, after joining.
fn own_parts(lay: Lay) -> Int {
  (lay.legs.flat_map(leg => joined(leg)) + joined(lay.parts)).size + 1
}

fn normalized(lays: [Lay], has_counts: Bool) -> Text {
  var lines = List<Text>()
  for lay in lays {
    legs = listed(lay.legs.map(leg => "{normalized_parts(leg).trim()}"), has_counts)
    line = (if legs == "" { "" } else { "[{legs}] " }) + normalized_parts(lay.parts)
    lines.push(match lay.end {
      :nozzle(row) => "{line}{row.name}"
      :splitter(row, beyond) => "{line}{row.name}({normalized(beyond, has_counts)})"
    })
  }

  listed(lines, has_counts)
}

// With counts, only the last of several like lines or legs in a row is written.
fn listed(texts: [Text], has_counts: Bool) -> Text {
  var written = List<Text>(), count = 0
  for at, text in texts {
    count += 1
    if has_counts and at + 1 < texts.size and texts[at + 1] == text { continue }
    written.push(if count > 1 { "{count} of {text}" } else { text })
    count = 0
  }

  written.join(", ")
}

fn normalized_parts(parts: [Part]) -> Text {
  words = joined(parts).map(part => match part {
    :hose(row, sections) => "{number(sections * row.section)}x{number(row.diameter)} "
    :up(height) => "up {number(height)} "
    :down(height) => "down {number(height)} "
    :appliance(row) => "{row.name} "
  })

  words.join("")
}

fn equipment_rows(runs: [Run], academy: Academy) -> List<Text> {
  var rows = List<Text>()
  for row in academy.hoses {
    count = runs
      .flat_map(run => run.lay.legs.flat_map(leg => leg) + run.lay.parts)
      .sum(part => if part is :hose(used, sections) and used == row { sections } else { 0 })
    section = "{academy.length(row.section)} section"
    rows.push("{count} x  {number(row.diameter)} {academy.diameter_unit} hose ({section})")
  }

  for row in academy.splitters {
    count = runs.count(run => run.lay.end is :splitter(used, _) and used == row)
    rows.push("{count} x  {row.name} splitter ({row.outlets} outlets)")
  }

  for row in academy.appliances {
    count = runs.flat_map(run => run.lay.parts).count(part => part == :appliance(row))
    rows.push("{count} x  {row.name} appliance ({row.inlets.with_noun("inlet")})")
  }

  for row in academy.nozzles {
    rating = "{academy.flow(row.flow)} at {number(row.pressure)} {academy.pressure_unit}"
    rows.push("{runs.count(run => run.nozzle() == row)} x  {row.name} nozzle ({rating})")
  }

  rows.filter(row => not row.starts_with("0 x"))
}

fn flow_rows(runs: [Run], lesson: Lesson) -> List<Text> {
  academy = lesson.academy
  var rows = List<Text>()
  for run in runs {
    start = "{run.label}  {run.source} to"
    rows.push(match run.lay.end {
      :nozzle(row) => "{start} {row.name}  {academy.flow(row.flow)}"
      :splitter(row, beyond) => "{start} {row.name}  {flow_sum(beyond, academy)}"
    })

    if not run.lay.legs.is_empty() and run.lay.parts[0] is :appliance(row) {
      terms = shares(run.lay, academy).map(share => number(share)).join(" + ")
      rows.push("legs to {row.name}  {terms} = {academy.flow(flow(run.lay))}")
    }
  }

  if lesson.lays.size > 1 {
    rows.push("Pump  all lines  {flow_sum(lesson.lays, academy)}")
  }

  rows
}

fn flow_sum(lays: [Lay], academy: Academy) -> Text {
  terms = if lays.size > 1 { "{lays.map(lay => number(flow(lay))).join(" + ")} = " } else { "" }
  "{terms}{academy.flow(lays.sum(flow))}"
}

fn friction_notes(runs: [Run], academy: Academy) -> List<Text> {
  length = academy.length(academy.basis_length)
  var notes: List<Text> = [
    "Friction loss = coefficient x (length / {length}) x (flow / {academy.flow(academy.basis_flow)})^2",
    "Friction and height are rounded to the nearest {academy.pressure(academy.rounding)}.",
  ]
  if runs.any(run => run.lay.legs.size > 0) {
    portion = academy.flow(academy.portion)
    notes.push("Legs share their line's flow, in portions of {portion}, to even out their losses.")
  }

  notes
}

fn leg_rows(lay: Lay, academy: Academy) -> List<Text> {
  if lay.legs.is_empty() { return [] }
  var rows = List<Text>()
  for at, share in shares(lay, academy) {
    for part in joined(lay.legs[at]) {
      loss = academy.figure(part_loss(part, share, academy))
      rows.push("leg {at + 1}: {part_working(part, share, academy)} = {loss}")
    }
  }

  sums = leg_losses(lay, academy).map(leg => leg.map(loss => academy.figure(loss)).join(" + "))
  rows + ["legs  greatest of {sums.join(", ")}  {academy.pressure(legs_loss(lay, academy))}"]
}

fn loss_rows(run: Run, academy: Academy) -> List<Text> {
  through = flow(run.lay)
  var rows = leg_rows(run.lay, academy)
  for part in joined(run.lay.parts) {
    loss = part_loss(part, through, academy)
    rows.push("{part_working(part, through, academy)}  {academy.pressure(loss)}")
  }

  if run.lay.end is :splitter(row, _) {
    reason = threshold_working(row.above, through, academy)
    rows.push("{row.name}  {reason}  {academy.pressure(end_loss(run.lay))}")
  }

  if rows.size > 1 {
    rows.push("total  {academy.pressure(line_loss(run.lay, academy))}")
  }

  if rows.is_empty() { rows.push("no hose  {academy.pressure(0)}") }
  rows[0] = "{run.label}  {rows[0]}"
  rows
}

fn threshold_working(above: Int, through: Int, academy: Academy) -> Text {
  verb = if through <= above { "isn't" } else { "is" }
  comparison = "{number(through)} {verb} over {academy.flow(above)}"
  if above == 0 { "from the tables" } else { comparison }
}

fn part_working(part: Part, through: Int, academy: Academy) -> Text {
  per_height = number(academy.per_height)
  match part {
    :hose(row, sections) => {
      length = sections * row.section
      "{academy.length(length)} of {number(row.diameter)} {academy.diameter_unit} hose"
        + "  {number(row.coefficient)} x ({number(length)}/{number(academy.basis_length)})"
        + " x ({number(through)}/{number(academy.basis_flow)})^2"
    }
    :up(height) => "up {academy.length(height)}  {per_height} x {number(height)}"
    :down(height) => "down {academy.length(height)}  {per_height} x {number(-height)}"
    :appliance(row) => "{row.name}  {threshold_working(row.above, through, academy)}"
  }
}

fn demand_rows(runs: [Run], academy: Academy) -> List<Text> {
  var rows: List<Text> = ["Branch  Nozzle  Nozzle + line losses  Demand  Excess"]
  for run in runs {
    (some(nozzle), some(demand)) = (run.nozzle(), run.demand()) else continue
    terms = ([nozzle.pressure] + run.losses).map(term => academy.figure(term))
    sum = terms.join(" + ").replace("+ -", "- ")
    excess = academy.pressure(pump_pressure(runs) - demand)
    rows.push("{run.label}  {nozzle.name}  {sum}  {academy.pressure(demand)}  {excess}")
  }

  rows
}

// What the throttle at the start of this line takes off, or 0 if it has none.
fn Run.drop(self, runs: [Run]) -> Int {
  (feeder, own_number) = @label.cut_last('.')
  shared_excess(@label, runs) - if own_number is none { 0 } else { shared_excess(feeder, runs) }
}

// The pressure where this line starts, after any throttle on it.
fn Run.start_pressure(self, runs: [Run]) -> Int {
  pump_pressure(runs) - @losses[..@losses.size - 1].sum() - shared_excess(@label, runs)
}

fn answer_rows(runs: [Run], lesson: Lesson) -> List<Text> {
  academy = lesson.academy
  pump = pump_pressure(runs)
  var setters = List<Text>(), throttles = List<Text>()
  for run in runs {
    if run.nozzle() is some(nozzle) and run.demand() == pump {
      setters.push("Branch {run.label} ({nozzle.name}) sets the pressure.")
    }

    drop = run.drop(runs)
    if drop > 0 {
      setting = "by {academy.pressure(drop)}, down to {academy.pressure(run.start_pressure(runs))}"
      what = if run.lay.legs.is_empty() { run.label } else { "each leg of {run.label}" }
      throttles.push("Throttle {what} at the {run.source} {setting}.")
    }
  }

  if throttles.is_empty() { throttles.push("Nothing needs throttling.") }
  pump_row = "Pump pressure: {academy.pressure(pump)} at {academy.flow(lesson.lays.sum(flow))}"
  [pump_row] + setters + throttles
}

// Why the layout gets no page, if the pressure is below zero at a place where it counts.
pub fn refusal(lesson: Lesson) -> Text? {
  academy = lesson.academy
  runs = runs_from(lesson.lays, "L", "pump", [], academy)
  for run in runs {
    var pressure = run.start_pressure(runs)
    var places: List<(Text, Int)> = [("at its start", pressure)]
    pressure -= legs_loss(run.lay, academy)
    parts = joined(run.lay.parts)
    for at, part in parts {
      pressure -= part_loss(part, flow(run.lay), academy)
      changes = parts[..at + 1].count(each => each is :up(_) | :down(_))
      appliances = parts[..at + 1].count(each => each is :appliance(_))
      place = match part {
        :hose(_, _) => continue
        :appliance(_) if has_hose_or_legs_between(parts[..at], run.lay) => continue
        :appliance(row) => "after appliance {appliances} ({row.name})"
        :up(height) => "after height change {changes} (up {academy.length(height)})"
        :down(height) => "after height change {changes} (down {academy.length(height)})"
      }

      places.push((place, pressure))
    }

    if places.first_where(each => each.1 < 0) is some((place, there)) {
      return "{run.label} works out below zero pressure {place}: {academy.pressure(there)}"
    }
  }

  none
}

// Whether any lie between the end of `earlier` and its last height change, or else its line's
// start.
fn has_hose_or_legs_between(earlier: [Part], lay: Lay) -> Bool {
  match earlier.find_last_where(part => part is :up(_) | :down(_)) {
    some(change) => earlier[change..].any(part => part is :hose(_, _))
    none => not lay.legs.is_empty() or earlier.any(part => part is :hose(_, _))
  }
}

fn Academy.length(self, length: Int) -> Text { "{number(length)} {@length_unit}" }
fn Academy.flow(self, rate: Int) -> Text { "{number(rate)} {@flow_unit}" }
fn Academy.pressure(self, pressure: Int) -> Text { "{@figure(pressure)} {@pressure_unit}" }

// A pressure has at least as many decimal places as the rounding step.
fn Academy.figure(self, pressure: Int) -> Text {
  number(pressure, number(@rounding).cut('.').1?.size else 0)
}
