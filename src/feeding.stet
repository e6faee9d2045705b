// What it takes to feed every nozzle, and why a layout that isn't refused does so.
//
// This is all for proofs. The program works back from the nozzles, and this follows the water the
// other way. Pressures are in an Amount's smallest units.
import ./layout { Line }
import ./pressures { has_hose_since_height_change, is_clear, is_clear_line }
import ./tables { Tables }
import ./working { Supply, WorkedLine, WorkedStep, is_worked, is_worked_line, lost_in_legs }

// Follows the water forward from `pressure`, through each throttle, hose, slope and splitter. No
// throttle may have to add pressure, the water has to get into each line and past each of its
// steps, and each nozzle has to get just what it's rated for.
pub spec fn feeds_every_nozzle(supply: Supply, pressure: Int) -> Bool {
  every line in supply.lines {
    supply.pressure >= line.need
      and feeds_line(line, pressure - (supply.pressure.units - line.need.units))
  }
}

// Neither check of the steps replaces the other. `gets_past` looks at every step, but it rests on
// `has_hose_since_height_change`, as the rule for refusing a layout does, so a slip there would
// loosen them both. `clears_every_height` looks only at height changes, and would still hold.
spec fn feeds_line(line: WorkedLine, pressure: Int) -> Bool {
  past_legs = pressure - lost_in_legs(line)
  left = past_legs - line.steps.sum(step => step.loss.units)
  pressure >= 0
    and clears_every_height(line.steps, past_legs)
    and (every passed in 0..=line.steps.size { gets_past(line, passed, past_legs) })
    and match line.end {
      :nozzle(nozzle) => left == nozzle.pressure.units
      :splitter(_, loss, beyond) => feeds_every_nozzle(beyond, left - loss.units)
    }
}

// Whether `pressure` takes the water to the end of each climb and each fall.
spec fn clears_every_height(steps: [WorkedStep], pressure: Int) -> Bool {
  every at in 0..steps.size {
    steps[at].step is :hose(_) | :appliance(_)
      or steps[..at + 1].sum(step => step.loss.units) <= pressure
  }
}

// Whether `pressure` takes the water past that many steps, whatever they are. A fall that's written
// later can only help where the water has already been through some of the hose that it's along.
spec fn gets_past(line: WorkedLine, passed: Int, pressure: Int) -> Bool {
  help = if has_hose_since_height_change(line, passed) { next_fall(line.steps, passed) } else { 0 }
  0 <= passed <= line.steps.size
    and line.steps[..passed].sum(step => step.loss.units) <= pressure + help
}

// What the first height change from `at` on gives back, or 0 if it's a climb or there's none.
spec fn next_fall(steps: [WorkedStep], at: Int) -> Int {
  decreases steps.size - at

  worked = steps.get(at) else return 0
  match worked.step {
    :down(_) => -worked.loss.units
    :up(_) => 0
    :hose(_) | :appliance(_) => next_fall(steps, at + 1)
  }
}

// The pressure that's worked back from the nozzles feeds them all.
pub proof fn every_nozzle_is_fed(supply: Supply, lines: [Line], tables: Tables) {
  require is_worked(supply, lines, tables), is_clear(supply)
  claim feeds_every_nozzle(supply, supply.pressure.units)

  prove every i in 0..lines.size { feeds_line(supply.lines[i], supply.lines[i].need.units) } by {
    if supply.lines[i].end is :splitter(_, _, beyond) and lines[i].end is :splitter(_, rest) {
      every_nozzle_is_fed(beyond, rest, tables)
    }

    line_is_fed(supply.lines[i], lines[i], tables)
  }
}

// It's enough to look at the places where the pressure counts.
proof fn line_is_fed(worked: WorkedLine, line: Line, tables: Tables) {
  require is_worked_line(worked, line, tables), is_clear_line(worked)

  require if worked.end is :splitter(_, _, beyond) {
    feeds_every_nozzle(beyond, beyond.pressure.units)
  }

  claim feeds_line(worked, worked.need.units)

  past_legs = worked.need.units - lost_in_legs(worked)
  prove every step in worked.steps {
    (step.step is :down(_) and step.loss <= 0) or (step.step is not :down(_) and step.loss >= 0)
  }

  prove clears_every_height(worked.steps, past_legs)
  prove every passed in 0..=worked.steps.size { gets_past(worked, passed, past_legs) } by {
    next_fall_is_enough(worked.steps, passed, past_legs)
  }
}

// Only a fall raises the pressure, so any shortfall lasts until the next height change.
proof fn next_fall_is_enough(steps: [WorkedStep], passed: Int, pressure: Int) {
  require 0 <= passed <= steps.size,
    (every step in steps { step.step is :down(_) or step.loss >= 0 }),
    clears_every_height(steps, pressure),
    steps.sum(step => step.loss.units) <= pressure
  decreases steps.size - passed
  claim steps[..passed].sum(step => step.loss.units) <= pressure + next_fall(steps, passed)

  if passed < steps.size { next_fall_is_enough(steps, passed + 1, pressure) }
}
