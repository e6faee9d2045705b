// Reads the one-line shorthand for a layout.
//
//     lines = [ count ] line { "," [ count ] line }
//     line  = [ legs APPLIANCE ] { step } ( NOZZLE | SPLITTER "(" lines ")" )
//     legs  = "[" [ count ] leg { "," [ count ] leg } "]"
//     leg   = hose { hose }
//     step  = hose | ( "up" | "+" | "down" | "-" ) HEIGHT | APPLIANCE
//     hose  = LENGTH "x" DIAMETER
//     count = DIGITS " " "of"
import scan { ParseError, Scanner }
import ./amounts { Positive, show }
import ./counts { Tally, misses_no_count }
import ./layout {
  End, Hose, Leg, Legs, Line, Lines, Step, add_hose, add_step, are_buildable_legs, end_parts,
  is_buildable, is_buildable_end, is_stocked, is_stocked_leg, line_parts,
}
import ./scanning { Name, eat, expect_word_end, next_name, next_offset, parse_number, peek }
import ./tables { Appliance, Splitter, Tables, find_by_key }

// No real layout comes near this. It keeps a runaway line from overflowing the stack.
pub const max_nesting = 100

pub fn parse(text: Str, tables: Tables) -> Lines {
  claim if succeeds {
    every line in result { is_buildable(line, tables) }
  }

  // Counts never make a layout of over 1,000 parts.
  claim if succeeds and counts.parse_count returned some(_) {
    result.sum(line => line_parts(line)) <= 1000
  }

  var input = scan.new(text), tally = Tally {}
  lines = parse_lines(edit input, edit tally, tables, 0)
  if peek(edit input) is not none { fail input.error("expected ',' or the end of the layout") }
  lines
}

fn parse_lines(edit input: Scanner, edit tally: Tally, tables: Tables, depth: Int) -> Lines {
  claim if succeeds {
    every line in result { is_buildable(line, tables) }
  }

  // The tally has every part of every copy, and also those that joining has removed.
  claim if succeeds {
    tally.parts >= (old tally).parts + result.sum(line => line_parts(line))
  }

  claim if succeeds { misses_no_count(old tally, tally) }
  claim if succeeds { not tally.is_over_limit() }

  var lines = List<Line>()
  while lines.is_empty() or eat(edit input, ",") {
    invariant tally.parts >= (old tally).parts + lines.sum(line => line_parts(line))

    copies = counts.parse_copies(
      edit input,
      edit tally,
      (edit rest, edit one) => parse_line(edit rest, edit one, tables, depth),
    )
    lines.append(copies)
  }

  lines
}

fn parse_line(edit input: Scanner, edit tally: Tally, tables: Tables, depth: Int) -> Line {
  claim if succeeds { is_buildable(result, tables) }
  claim if succeeds { tally.parts >= (old tally).parts + line_parts(result) }
  claim if succeeds { misses_no_count(old tally, tally) }

  legs = parse_legs(edit input, edit tally, tables)
  (steps, typed_steps) = parse_steps(edit input, tables)
  if peek(edit input) == '[' { fail input.error("legs can only be at the start of a line") }

  // The legs' appliance and the end are parts too. The end is added before it's read, since the
  // limit is checked as each line beyond it ends.
  tally.parts += (if legs is none { 0 } else { 1 }) + typed_steps + 1
  Line { legs, steps, end: parse_end(edit input, edit tally, tables, depth) }
}

// Returns the steps after joining, and how many were typed.
fn parse_steps(edit input: Scanner, tables: Tables) -> (List<Step>, Size) {
  var steps = List<Step>(), typed: Size = 0
  while parse_step(edit input, tables) is some(step) {
    add_step(edit steps, step)
    typed += 1
  }

  (steps, typed)
}

// Returns none, and consumes only spaces, if what comes next isn't a bracket.
fn parse_legs(edit input: Scanner, edit tally: Tally, tables: Tables) -> Legs? {
  claim if succeeds { are_buildable_legs(result, tables) }
  claim if succeeds {
    tally.parts >= (old tally).parts + (result?.runs.sum(leg => leg.size) else 0)
  }

  claim if succeeds { misses_no_count(old tally, tally) }

  start = next_offset(edit input)
  if not eat(edit input, "[") { return none }

  var legs = List<Leg>()
  while legs.is_empty() or eat(edit input, ",") {
    invariant tally.parts >= (old tally).parts + legs.sum(leg => leg.size)

    copies = counts.parse_copies(
      edit input,
      edit tally,
      (edit rest, edit one) => parse_leg(edit rest, edit one, tables),
    )
    legs.append(copies)
  }

  if not eat(edit input, "]") {
    fail input.error("expected a hose, ',' or ']': a leg has only hoses")
  }

  if legs.size < 2 {
    fail input.error_at(start, "expected two or more legs in the brackets")
  }

  appliance = parse_joining_appliance(edit input, tables, legs.size)
  Legs { runs: legs, appliance }
}

fn parse_leg(edit input: Scanner, edit tally: Tally, tables: Tables) -> Leg {
  claim if succeeds { is_stocked_leg(result, tables) }
  claim if succeeds { tally.parts >= (old tally).parts + result.size }

  if not is_at_hose(edit input) { fail input.error("expected a hose: a leg has only hoses") }
  var leg: Leg = [parse_hose(edit input, tables)], typed: Size = 1
  while is_at_hose(edit input) {
    add_hose(edit leg, parse_hose(edit input, tables))
    typed += 1
  }

  tally.parts += typed
  leg
}

// Reads the appliance that a line's legs go into.
fn parse_joining_appliance(edit input: Scanner, tables: Tables, leg_count: Size) -> Appliance {
  claim if succeeds { tables.appliances.has(result) and leg_count <= result.inlets }

  name = next_name(edit input)
  appliance = find_by_key(tables.appliances, name.key)
    else fail input.error_at(name.start, "expected an appliance's name after the legs")
  if leg_count > appliance.inlets {
    shortage = "{appliance.inlets} for {leg_count} legs"
    fail input.error_at(name.start, "{appliance.name} has too few inlets: {shortage}")
  }

  appliance
}

fn is_at_hose(edit input: Scanner) -> Bool { peek(edit input) is some('0'..='9' | '.') }

// Returns none, and consumes only spaces, if what comes next isn't a step.
fn parse_step(edit input: Scanner, tables: Tables) -> Step? {
  claim if succeeds and result is some(step) { is_stocked(step, tables) }

  if is_at_hose(edit input) { return :hose(parse_hose(edit input, tables)) }
  if eat(edit input, "+") { return :up(parse_height(edit input)) }
  if eat(edit input, "-") { return :down(parse_height(edit input)) }

  var ahead = input
  step: Step = match next_name(edit ahead).key {
    "up" => :up(parse_height(edit ahead))
    "down" => :down(parse_height(edit ahead))
    key => :appliance(try find_by_key(tables.appliances, key))
  }

  input = ahead
  step
}

fn parse_height(edit input: Scanner) -> Positive {
  height = parse_number(edit input, "the height")
  expect_word_end(input)
  height
}

fn parse_hose(edit input: Scanner, tables: Tables) -> Hose {
  claim if succeeds { tables.hoses.has(result.size) }

  start = input.offset()
  counts.expect_no_count(input)
  length = parse_number(edit input, "the length")
  if not (eat(edit input, "x") or eat(edit input, "X") or eat(edit input, "×")) {
    fail input.error("expected 'x' and a diameter after the length")
  }

  diameter_start = next_offset(edit input)
  diameter = parse_number(edit input, "the diameter")
  expect_word_end(input)

  size = tables.hoses.first_where(each => each.diameter == diameter) else {
    kind = tables.hose_name(diameter)
    known = tables.hoses.map(each => show(each.diameter)).join(", ")
    fail input.error_at(diameter_start, "the tables have no {kind}, only {known}")
  }

  Hose.of(size, length) else {
    unit = tables.units.length
    sections = "{show(size.section)} {unit} sections of {tables.hose_name(diameter)}"
    fail input.error_at(start, "{show(length)} {unit} isn't a whole number of {sections}")
  }
}

fn parse_end(edit input: Scanner, edit tally: Tally, tables: Tables, depth: Int) -> End {
  claim if succeeds { is_buildable_end(result, tables) }

  // This end's own part is in the tally already.
  claim if succeeds { tally.parts >= (old tally).parts + end_parts(result) - 1 }
  claim if succeeds { misses_no_count(old tally, tally) }

  name = next_name(edit input)
  if name.typed.is_empty() { fail unfinished_line(input, tables) }
  if find_by_key(tables.nozzles, name.key) is some(nozzle) { return :nozzle(nozzle) }

  splitter = find_by_key(tables.splitters, name.key) else fail unknown_name(input, name, tables)
  lines = parse_lines_beyond(edit input, edit tally, tables, name, depth)
  check_outlets(input, name, splitter, lines)
  :splitter(splitter, lines)
}

fn unfinished_line(input: Scanner, tables: Tables) -> ParseError {
  appliance = if tables.appliances.is_empty() { "" } else { ", an appliance" }
  input.error("expected a hose, a height change{appliance}, a splitter or a nozzle")
}

fn unknown_name(input: Scanner, name: Name, tables: Tables) -> ParseError {
  input.error_at(name.start, "the tables have no '{name.typed}', only {tables.names().join(", ")}")
}

// Reads the lines that leave a splitter, which has `depth` others between it and the pump.
fn parse_lines_beyond(
  edit input: Scanner,
  edit tally: Tally,
  tables: Tables,
  splitter: Name,
  depth: Int,
) -> Lines {
  if depth == max_nesting {
    fail input.error_at(splitter.start, "splitters can't be nested more than {max_nesting} deep")
  }

  if not eat(edit input, "(") {
    fail input.error("expected '(' and the lines that leave {splitter.typed}")
  }

  lines = parse_lines(edit input, edit tally, tables, depth + 1)
  if not eat(edit input, ")") { fail input.error("expected ',' or ')'") }
  lines
}

fn check_outlets(input: Scanner, name: Name, splitter: Splitter, lines: [Line]) {
  taken = lines.sum(line => line.outlets())
  if taken > splitter.outlets {
    takers = if taken == lines.size { "{taken} lines" } else { "its lines and legs need {taken}" }
    fail input.error_at(name.start, "{name.typed} has {splitter.outlets} outlets, but {takers}")
  }
}
