// The exercise as it's printed.
import unicode
import ./amounts { Amount, Positive, show }
import ./answer { Answer }
import ./branches { Branch }
import ./equipment
import ./layout { Hose, Lines, Step }
import ./legs { WorkedLegs }
import ./losses
import ./normalizing
import ./pressures { BelowZero }
import ./tables { Tables, ThresholdLoss }
import ./throttles { Throttle }
import ./working { Supply, WorkedLine, WorkedStep }

pub fn exercise(lines: Lines, tables: Tables) -> Text {
  solved = answer.solve(lines, tables)
  listed = list_lines(solved.pump, [], "pump")
  [
    section("LAYOUT", normalizing.normalized(lines)),
    section("EQUIPMENT", equipment_list(lines, tables)),
    section("STEP 1. Add up the nozzles beyond each line", flows(solved.pump, listed, tables)),
    section("STEP 2. Find the pressure lost in each line", line_losses(listed, tables)),
    section("STEP 3. Add up each branch, from the pump to its nozzle", demands(solved, tables)),
    section("ANSWER", settings(solved, tables).join("\n")),
  ].join("\n")
}

fn equipment_list(lines: Lines, tables: Tables) -> Text {
  var rows = List<List<Text>>()
  for (item, count) in equipment.list(lines, tables) {
    (name, detail) = match item {
      :section(size) =>
        (tables.hose_name(size.diameter), "{show(size.section)} {tables.units.length} section")
      :splitter(splitter) => ("{splitter.name} splitter", "{splitter.outlets} outlets")
      :appliance(appliance) => (
        "{appliance.name} appliance",
        if appliance.inlets == 1 { "1 inlet" } else { "{appliance.inlets} inlets" },
      )
      :nozzle(nozzle) => (
        "{nozzle.name} nozzle",
        "{flow_text(nozzle.flow, tables)} at {show(nozzle.pressure)} {tables.units.pressure}",
      )
    }

    rows.push(["{count} x", "{name} ({detail})"])
  }

  unicode.format_table(rows, [:right])
}

// A line, with its place in the layout. `source` names the pump or the splitter that it leaves.
type ListedLine { label: Text, source: Text, line: read WorkedLine }

// Lists the lines in the order that they were written.
fn list_lines(supply: Supply, route: [Int], source: Str) -> List<ListedLine> {
  var listed = List<ListedLine>()
  for index, line in supply.lines {
    own_route = (copy route) + [index + 1]
    listed.push(ListedLine { label: label(own_route), source: copy source, line })
    if line.end is :splitter(splitter, _, beyond) {
      listed.append(list_lines(beyond, own_route, splitter.name))
    }
  }

  listed
}

// L1.2 is the second line from the splitter at the end of the pump's first line.
fn label(route: [Int]) -> Text { "L{route.map(number => "{number}").join(".")}" }

fn flows(pump: Supply, listed: [ListedLine], tables: Tables) -> Text {
  var rows = List<List<Text>>()
  for each in listed {
    (end, sum) = match each.line.end {
      :nozzle(nozzle) => (nozzle.name[..], flow_text(each.line.flow, tables))
      :splitter(splitter, _, beyond) => (splitter.name[..], flow_sum(beyond, tables))
    }

    rows.push([each.label, "{each.source} to {end}", sum])
    if each.line.legs is some(legs) { rows.push(shares_row(legs, each.line.flow, tables)) }
  }

  if pump.lines.size > 1 { rows.push(["Pump", "all lines", flow_sum(pump, tables)]) }
  unicode.format_table(rows, [])
}

fn shares_row(legs: WorkedLegs, flow: Positive, tables: Tables) -> List<Text> {
  shares = legs.runs.map(leg => show(leg.share)).join(" + ")
  ["", "legs to {legs.appliance.name}", "{shares} = {flow_text(flow, tables)}"]
}

fn flow_sum(supply: Supply, tables: Tables) -> Text {
  total = flow_text(supply.flow, tables)
  if supply.lines.size == 1 { return total }
  "{supply.lines.map(line => show(line.flow)).join(" + ")} = {total}"
}

fn line_losses(listed: [ListedLine], tables: Tables) -> Text {
  var rows = List<List<Text>>()
  for each in listed {
    for at, row in take loss_rows(each.line, tables) {
      heading = if at == 0 { each.label } else { "" }
      loss = row.loss.map(pressure => pressure_text(pressure, tables)) else ""
      rows.push([heading, row.part, row.sum, loss])
    }
  }

  "{loss_notes(listed, tables)}\n\n{unicode.format_table(rows, [:left, :left, :left, :right])}"
}

fn loss_notes(listed: [ListedLine], tables: Tables) -> Text {
  length = "{show(tables.friction.length)} {tables.units.length}"
  flow = flow_text(tables.friction.flow, tables)
  var notes = """
    Friction loss = coefficient x (length / {length}) x (flow / {flow})^2
    Friction and height are rounded to the nearest {pressure_text(tables.rounding, tables)}.
    """
  if listed.any(each => each.line.legs is not none) {
    portion = flow_text(tables.portion else panic("tables that allow legs have a portion"), tables)
    notes.add("\nLegs share their line's flow, in portions of {portion}, to even out their losses.")
  }

  notes
}

// A part of a line, how its loss is found, and that loss. The last column adds up to the line's
// total, so a row that doesn't count toward that has no `loss`.
data LossRow { part: Text, sum: Text, loss: Amount? }

// A line's rows, in the order that the water flows.
fn loss_rows(line: WorkedLine, tables: Tables) -> List<LossRow> {
  var rows = List<LossRow>()
  if line.legs is some(legs) { rows += leg_rows(legs, tables) }
  for step in line.steps { rows.push(step_row(step, line.flow, tables)) }
  if line.end is :splitter(splitter, loss, _) {
    sum = threshold_reason(splitter.loss, line.flow, tables)
    rows.push(LossRow { part: splitter.name, sum, loss })
  }

  if rows.size != 1 {
    part = if rows.is_empty() { "no hose" } else { "total" }
    rows.push(LossRow { part, sum: "", loss: line.loss })
  }

  rows
}

// A row for each hose in each leg, and then one for what the legs cost their line.
fn leg_rows(legs: WorkedLegs, tables: Tables) -> List<LossRow> {
  var rows = List<LossRow>()
  for index, leg in legs.runs {
    for worked in leg.hoses {
      rows.push(LossRow {
        part: "leg {index + 1}: {step_name(:hose(worked.hose), tables)}",
        sum: "{friction_sum(worked.hose, leg.share, tables)} = {figure(worked.loss, tables)}",
        loss: none,
      })
    }
  }

  sums = legs.runs.map(leg => leg.hoses.map(hose => figure(hose.loss, tables)).join(" + "))
  rows.push(LossRow { part: "legs", sum: "greatest of {sums.join(", ")}", loss: legs.loss })
  rows
}

// Says why a splitter's or an appliance's loss counts, or doesn't.
fn threshold_reason(loss: ThresholdLoss, flow: Positive, tables: Tables) -> Text {
  above = loss.above else return "from the tables"
  comparison = if losses.is_over_threshold(above, flow) { "is over" } else { "isn't over" }
  "{show(flow)} {comparison} {flow_text(above, tables)}"
}

fn step_row(worked: WorkedStep, flow: Positive, tables: Tables) -> LossRow {
  per_height = show(tables.pressure_per_height)
  sum = match worked.step {
    :hose(hose) => friction_sum(hose, flow, tables)
    :up(height) => "{per_height} x {show(height)}"
    :down(height) => "{per_height} x -{show(height)}"
    :appliance(appliance) => threshold_reason(appliance.loss, flow, tables)
  }

  LossRow { part: step_name(worked.step, tables), sum, loss: worked.loss }
}

fn friction_sum(hose: Hose, flow: Amount, tables: Tables) -> Text {
  length_factor = "({show(hose.length)}/{show(tables.friction.length)})"
  flow_factor = "({show(flow)}/{show(tables.friction.flow)})^2"
  "{show(hose.size.coefficient)} x {length_factor} x {flow_factor}"
}

fn step_name(step: Step, tables: Tables) -> Text {
  unit = tables.units.length
  match step {
    :hose(hose) => "{show(hose.length)} {unit} of {tables.hose_name(hose.size.diameter)}"
    :up(height) => "up {show(height)} {unit}"
    :down(height) => "down {show(height)} {unit}"
    :appliance(appliance) => appliance.name
  }
}

fn demands(solved: Answer, tables: Tables) -> Text {
  var rows: List<List<Text>> = [["Branch", "Nozzle", "Nozzle + line losses", "Demand", "Excess"]]
  for branch in solved.branches {
    rows.push([
      label(branch.route),
      branch.nozzle.name,
      demand_sum(branch, tables),
      pressure_text(branch.demand, tables),
      pressure_text(branch.excess, tables),
    ])
  }

  unicode.format_table(rows, [:left, :left, :left, :right, :right])
}

fn demand_sum(branch: Branch, tables: Tables) -> Text {
  var sum = figure(branch.nozzle.pressure, tables)
  for loss in branch.losses {
    sum.add(" {if loss < 0 { "-" } else { "+" }} {figure(loss, tables).trim_prefix("-")}")
  }

  sum
}

const no_throttles = "Nothing needs throttling."

// Says how to set the pump and each valve, a sentence at a time.
fn settings(solved: Answer, tables: Tables) -> List<Text> {
  spec setters = solved.branches.filter(branch => branch.excess == 0)
  claim result.size == 1 + setters.size + max(solved.throttles.size, 1)
  claim result[0] == pump_sentence(solved.pump, tables)

  // Just the branches with no excess are said to set the pressure.
  claim every i in 0..setters.size { result[1 + i] == setter_sentence(setters[i]) }

  // Every throttle is given, however small it is.
  claim every i, throttle in solved.throttles {
    result[1 + setters.size + i] == throttle_sentence(throttle, tables)
  }

  claim if solved.throttles.is_empty() { result[result.size - 1] == no_throttles }

  var sentences: List<Text> = [pump_sentence(solved.pump, tables)]
  sentences += solved.branches.filter(branch => branch.excess == 0).map(setter_sentence)
  sentences += solved.throttles.map(throttle => throttle_sentence(throttle, tables))
  if solved.throttles.is_empty() { sentences.push(no_throttles) }
  sentences
}

fn pump_sentence(pump: Supply, tables: Tables) -> Text {
  "Pump pressure: {pressure_text(pump.pressure, tables)} at {flow_text(pump.flow, tables)}"
}

fn setter_sentence(branch: Branch) -> Text {
  "Branch {label(branch.route)} ({branch.nozzle.name}) sets the pressure."
}

fn throttle_sentence(throttle: Throttle, tables: Tables) -> Text {
  legs = if throttle.has_legs { "each leg of " } else { "" }
  place = "{legs}{label(throttle.route)} at the {throttle.splitter else "pump"}"
  drop = pressure_text(throttle.drop, tables)
  "Throttle {place} by {drop}, down to {pressure_text(throttle.pressure, tables)}."
}

// Says where a layout is below zero. Height changes and appliances are each numbered, since two may
// be alike.
pub fn refusal(problem: BelowZero, tables: Tables) -> Text {
  appliances = problem.passed.count(step => step is :appliance(_))
  changes = problem.passed.count(step => step.is_height_change())
  place = match problem.passed.last() {
    some(:appliance(appliance)) => "after appliance {appliances} ({appliance.name})"
    some(change) => "after height change {changes} ({step_name(change, tables)})"
    none => "at its start"
  }

  pressure = pressure_text(problem.pressure, tables)
  "{label(problem.route)} works out below zero pressure {place}: {pressure}"
}

fn section(title: Str, body: Str) -> Text {
  indented = body.trim_end().lines().map(line => if line.is_empty() { "\n" } else { "  {line}\n" })
  "{title}\n{indented.join("")}"
}

fn flow_text(flow: Amount, tables: Tables) -> Text { "{show(flow)} {tables.units.flow}" }

fn pressure_text(pressure: Amount, tables: Tables) -> Text {
  "{figure(pressure, tables)} {tables.units.pressure}"
}

fn figure(pressure: Amount, tables: Tables) -> Text { amounts.show_like(pressure, tables.rounding) }
