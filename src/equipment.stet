// What it takes to build a layout.
import ./layout { Hose, Leg, Legs, Line, Step, is_buildable }
import ./tables { Appliance, HoseSize, Nozzle, Splitter, Tables }

// `:section` is one section of hose.
pub type Item = section(HoseSize) | splitter(Splitter) | appliance(Appliance) | nozzle(Nozzle)

// Returns each item that the layout uses and its count, in the order of the tables.
pub fn list(lines: [Line], tables: Tables) -> List<(Item, i128)> {
  // Each row has an item that the layout uses, and how many it uses.
  claim every row in result {
    row.1 > 0 and row.1 == lines.sum(line => used_in(row.0, line))
  }

  // No item in the tables that's used is left out, or listed more often than the tables have it.
  claim every item: Item {
    result.count(row => row.0 == item)
      == if lines.sum(line => used_in(item, line)) > 0 { entries_for(item, tables) } else { 0 }
  }

  // A layout that was read with these tables uses nothing else, so all that it uses is listed.
  claim if every line in lines { is_buildable(line, tables) } {
    every item: Item {
      if lines.sum(line => used_in(item, line)) > 0 { result.count(row => row.0 == item) > 0 }
    }
  }

  prove every item: Item {
    if entries_for(item, tables) == 0 and every line in lines { is_buildable(line, tables) } {
      lines.sum(line => used_in(item, line)) == 0
    }
  } by {
    only_entries_are_used(item, lines, tables)
  }

  items = all_items(tables)
  var rows = List<(Item, i128)>()
  for at, next in items {
    invariant every item: Item {
      rows.count(row => row.0 == item)
        == if lines.sum(line => used_in(item, line)) > 0 {
          items[..at].count(each => each == item)
        } else {
          0
        }
    }

    number = count(next, lines)
    if number > 0 { rows.push((next, number)) }
  }

  rows
}

fn all_items(tables: Tables) -> List<Item> {
  claim every item: Item {
    result.count(each => each == item) == entries_for(item, tables)
  }

  tables.hoses.map(size => Item.section(size))
    + tables.splitters.map(splitter => Item.splitter(splitter))
    + tables.appliances.map(appliance => Item.appliance(appliance))
    + tables.nozzles.map(nozzle => Item.nozzle(nozzle))
}

// The count is an i128, since each of many hoses may have as many sections as an Int holds.
pub fn count(item: Item, lines: [Line]) -> i128 {
  claim result == lines.sum(line => used_in(item, line))

  var total: i128 = 0
  for line in lines { total += count_in_line(item, line) }

  total
}

fn count_in_line(item: Item, line: Line) -> i128 {
  claim result == used_in(item, line)

  var total: i128 = 0
  if line.legs is some(legs) { total += count_in_legs(item, legs) }

  spec in_legs = total
  for at, step in line.steps {
    invariant total == in_legs + line.steps[..at].sum(each => used_in_step(item, each))

    if step is :hose(hose) and item == :section(hose.size) { total += hose.sections() }
    if step is :appliance(appliance) and item == :appliance(appliance) { total += 1 }
  }

  match line.end {
    :nozzle(nozzle) => if item == :nozzle(nozzle) { total += 1 }
    :splitter(splitter, lines) => {
      if item == :splitter(splitter) { total += 1 }
      total += count(item, lines)
    }
  }

  total
}

fn count_in_legs(item: Item, legs: Legs) -> i128 {
  claim result == used_in_legs(item, legs)

  var total: i128 = 0
  for leg in legs.runs { total += count_in_leg(item, leg) }
  if item == :appliance(legs.appliance) { total += 1 }

  total
}

fn count_in_leg(item: Item, leg: Leg) -> i128 {
  claim result == sections_in_leg(item, leg)

  var total: i128 = 0
  for hose in leg {
    if item == :section(hose.size) { total += hose.sections() }
  }

  total
}

// How many of `item` are in a line, and beyond it.
spec fn used_in(item: Item, line: Line) -> Int {
  in_legs = if line.legs is some(legs) { used_in_legs(item, legs) } else { 0 }
  in_legs + line.steps.sum(step => used_in_step(item, step)) + match line.end {
    :nozzle(nozzle) => if item is :nozzle(wanted) and wanted == nozzle { 1 } else { 0 }
    :splitter(splitter, lines) => lines.sum(each => used_in(item, each))
      + if item is :splitter(wanted) and wanted == splitter { 1 } else { 0 }
  }
}

spec fn used_in_legs(item: Item, legs: Legs) -> Int {
  legs.runs.sum(leg => sections_in_leg(item, leg)) + used_in_step(item, :appliance(legs.appliance))
}

spec fn used_in_step(item: Item, step: Step) -> Int {
  match step {
    :hose(hose) => sections_in(item, hose)
    :appliance(appliance) => if item is :appliance(wanted) and wanted == appliance { 1 } else { 0 }
    :up(_) | :down(_) => 0
  }
}

spec fn sections_in_leg(item: Item, leg: Leg) -> Int { leg.sum(hose => sections_in(item, hose)) }

spec fn sections_in(item: Item, hose: Hose) -> Int {
  if item is :section(size) and hose.size == size {
    hose.length.units / size.section.units
  } else {
    0
  }
}

spec fn entries_for(item: Item, tables: Tables) -> Int {
  match item {
    :section(size) => tables.hoses.count(each => each == size)
    :splitter(splitter) => tables.splitters.count(each => each == splitter)
    :appliance(appliance) => tables.appliances.count(each => each == appliance)
    :nozzle(nozzle) => tables.nozzles.count(each => each == nozzle)
  }
}

proof fn only_entries_are_used(item: Item, lines: [Line], tables: Tables) {
  require entries_for(item, tables) == 0, every line in lines { is_buildable(line, tables) }
  claim lines.sum(line => used_in(item, line)) == 0

  prove every line in lines { used_in(item, line) == 0 } by {
    if line.end is :splitter(_, beyond) { only_entries_are_used(item, beyond, tables) }
  }
}
