// The answer to an exercise. A branch is the whole way from the pump to one nozzle.
import ./amounts { Amount, add, subtract }
import ./layout { Line, Lines }
import ./pressures { BelowZero, is_clear, is_clear_line, is_first, is_past_hose }
import ./tables { Nozzle, Tables }
import ./throttles { Throttle, fits, surplus, taken_off }
import ./working { Supply, WorkedLine, WorkedStep, is_worked, is_worked_line, lost_in_legs }

pub data Answer { pump: Supply, branches: List<Branch>, throttles: List<Throttle> }

// `route` says which line is taken at the pump and at each splitter, counting from 1, and `losses`
// has each of those lines' loss. `demand` is the pump pressure that would suit this branch.
pub data Branch {
  route: List<Int>,
  losses: List<Amount>,
  nozzle: Nozzle,
  demand: Amount,
  excess: Amount,
}

pub fn solve(lines: Lines, tables: Tables) -> Answer {
  claim if succeeds { is_worked(result.pump, lines, tables) }

  // Each nozzle is listed, with its demand and its excess.
  claim if succeeds {
    are_listed(result.branches, demands(result.pump, 0), result.pump.pressure)
  }

  // There's one branch for each of the layout's nozzles, in the order that they're written.
  claim if succeeds {
    result.branches.map(branch => branch.route) == routes(result.pump, [])
  }

  // Its route leads to its nozzle, past its losses, and those add up to its demand.
  claim if succeeds {
    every branch in result.branches {
      follows(branch, result.pump, 0)
        and branch.demand.units
          == branch.nozzle.pressure.units + branch.losses.sum(loss => loss.units)
    }
  }

  // The most demanding branch sets the pump pressure.
  claim if succeeds {
    every branch in result.branches { branch.excess >= 0 }
  }

  claim if succeeds {
    any branch in result.branches { branch.excess == 0 }
  }

  // No nozzle is starved or overpressured.
  claim if succeeds { feeds_every_nozzle(result.pump, result.pump.pressure.units) }

  // The same goes for a crew that sets just the listed throttles.
  claim if succeeds {
    every branch in result.branches {
      result.pump.pressure.units
          - taken_off(result.throttles, branch.route)
          - branch.losses.sum(loss => loss.units)
        == branch.nozzle.pressure.units
    }
  }

  // Each of them is on one of the layout's lines, and lowers the pressure to what that line needs.
  claim if succeeds {
    every throttle in result.throttles {
      throttle.drop > 0 and fits(throttle, result.pump, none, 0)
    }
  }

  // Nobody is told to set the pump or a throttle below zero.
  claim if succeeds {
    result.pump.pressure >= 0 and every throttle in result.throttles { throttle.pressure >= 0 }
  }

  // The layout is refused as below zero just when it is, and at the first such place.
  claim if working.work(lines, tables) returns worked and not is_clear(worked) {
    fails BelowZero(_)
  }

  claim if fails BelowZero(problem) {
    working.work(lines, tables) returns worked
      and not is_clear(worked)
      and is_first(problem, worked, 0)
  }

  pump = working.work(lines, tables)
  pressures.check(pump)
  branches = branches_from(pump, Approach { route: [], losses: [], loss: 0 }, pump.pressure)
  proof pressure_is_right(pump, lines, tables, 0)
  listed = throttles.list(pump)
  prove every branch in branches {
    surplus(pump, branch.route, 0)
        + branch.losses.sum(loss => loss.units)
        + branch.nozzle.pressure.units
      == pump.pressure.units
  } by {
    surplus_is_excess(branch, pump, lines, tables, 0)
  }

  prove every throttle in listed { throttle.drop >= 0 and throttle.pressure >= 0 } by {
    throttle_is_not_negative(throttle, pump, none, lines, tables, 0)
  }

  Answer { pump, branches, throttles: listed }
}

// The way from the pump to some point, and the pressure that's lost on it.
data Approach { route: List<Int>, losses: List<Amount>, loss: Amount }

fn branches_from(supply: Supply, approach: Approach, pump_pressure: Amount) -> List<Branch> {
  proved require approach.losses.size == approach.route.size
  proved require approach.loss.units == approach.losses.sum(loss => loss.units)
  claim if succeeds {
    are_listed(result, demands(supply, approach.loss.units), pump_pressure)
  }

  claim if succeeds {
    result.map(branch => branch.route) == routes(supply, approach.route)
  }

  claim if succeeds {
    every branch in result { continues(branch, approach, supply) }
  }

  var branches = List<Branch>()
  for at, line in supply.lines {
    invariant are_listed(
      branches,
      supply.lines[..at].flat_map(each => line_demands(each, approach.loss.units)),
      pump_pressure,
    )

    through = Approach {
      route: (copy approach.route) + [at + 1],
      losses: (copy approach.losses) + [line.loss],
      loss: add(approach.loss, line.loss),
    }

    match line.end {
      :nozzle(nozzle) => {
        demand = add(through.loss, nozzle.pressure)
        excess = subtract(pump_pressure, demand)
        branches.push(Branch {
          route: through.route,
          losses: through.losses,
          nozzle,
          demand,
          excess,
        })
      }
      :splitter(_, _, beyond) => branches.append(branches_from(beyond, through, pump_pressure))
    }
  }

  branches
}

// The route to each nozzle beyond the place that `route` leads to, in the order that they're
// written.
spec fn routes(supply: Supply, route: [Int]) -> [List<Int>] {
  first_routes(supply, route, supply.lines.size)
}

// The same, for only the first `count` of the supply's lines.
spec fn first_routes(supply: Supply, route: [Int], count: Int) -> [List<Int>] {
  if not 1 <= count <= supply.lines.size { return [] }
  first_routes(supply, route, count - 1) + match supply.lines[count - 1].end {
    :nozzle(_) => [route + [count]]
    :splitter(_, _, beyond) => first_routes(beyond, route + [count], beyond.lines.size)
  }
}

// Whether the branch's route, from its number at `depth` on, leads from `supply` to its nozzle, and
// its losses are those of the lines on the way.
spec fn follows(branch: Branch, supply: Supply, depth: Int) -> Bool {
  decreases branch.route.size - depth

  if not 0 <= depth < branch.route.size or branch.losses.size != branch.route.size { return false }
  line = supply.lines.get(branch.route[depth] - 1) else return false
  branch.losses[depth] == line.loss and match line.end {
    :nozzle(nozzle) => branch.nozzle == nozzle and branch.route.size == depth + 1
    :splitter(_, _, beyond) => follows(branch, beyond, depth + 1)
  }
}

// Whether the branch begins with `approach`, goes on from `supply`, and adds up.
spec fn continues(branch: Branch, approach: Approach, supply: Supply) -> Bool {
  approach.route.is_prefix_of(branch.route)
    and approach.losses.is_prefix_of(branch.losses)
    and follows(branch, supply, approach.route.size)
    and branch.demand.units == branch.nozzle.pressure.units + branch.losses.sum(loss => loss.units)
}

// For each nozzle beyond `supply`, its pressure plus all the losses on the way to it, of which
// `lost` came earlier.
spec fn demands(supply: Supply, lost: Int) -> [Int] {
  supply.lines.flat_map(line => line_demands(line, lost))
}

spec fn line_demands(line: WorkedLine, lost: Int) -> [Int] {
  match line.end {
    :nozzle(nozzle) => [lost + line.loss.units + nozzle.pressure.units]
    :splitter(_, _, beyond) => demands(beyond, lost + line.loss.units)
  }
}

spec fn are_listed(branches: [Branch], wanted: [Int], pump_pressure: Amount) -> Bool {
  branches.map(branch => branch.demand.units) == wanted
    and every branch in branches { branch.excess == pump_pressure - branch.demand }
}

// Follows the water forward from `pressure`, through each throttle, hose, slope and splitter. No
// throttle may have to add pressure, the water has to get into each line and past each of its
// steps, and each nozzle has to get just what it's rated for.
spec fn feeds_every_nozzle(supply: Supply, pressure: Int) -> Bool {
  every line in supply.lines {
    supply.pressure >= line.need
      and feeds_line(line, pressure - (supply.pressure.units - line.need.units))
  }
}

spec fn feeds_line(line: WorkedLine, pressure: Int) -> Bool {
  past_legs = pressure - lost_in_legs(line)
  left = past_legs - line.steps.sum(step => step.loss.units)
  pressure >= 0
    and clears_every_height(line.steps, past_legs)
    and (every passed in 0..=line.steps.size { gets_past(line, passed, past_legs) })
    and match line.end {
      :nozzle(nozzle) => left == nozzle.pressure.units
      :splitter(_, loss, beyond) => feeds_every_nozzle(beyond, left - loss.units)
    }
}

spec fn clears_every_height(steps: [WorkedStep], pressure: Int) -> Bool {
  every at in 0..steps.size {
    steps[at].step is :hose(_) | :appliance(_)
      or steps[..at + 1].sum(step => step.loss.units) <= pressure
  }
}

// Whether `pressure` takes the water past that many steps, whatever they are. A fall that's written
// later can only help where the water has already been through some of the hose that it's along.
spec fn gets_past(line: WorkedLine, passed: Int, pressure: Int) -> Bool {
  help = if is_past_hose(line, passed) { next_fall(line.steps, passed) } else { 0 }
  0 <= passed <= line.steps.size
    and line.steps[..passed].sum(step => step.loss.units) <= pressure + help
}

// What the first height change from `at` on gives back, or 0 if it's a climb or there's none.
spec fn next_fall(steps: [WorkedStep], at: Int) -> Int {
  decreases steps.size - at

  worked = steps.get(at) else return 0
  match worked.step {
    :down(_) => -worked.loss.units
    :up(_) => 0
    :hose(_) | :appliance(_) => next_fall(steps, at + 1)
  }
}

// The pressure that's worked back from the nozzles is the highest demand, and feeds them all.
proof fn pressure_is_right(supply: Supply, lines: [Line], tables: Tables, lost: Int) {
  require is_worked(supply, lines, tables), is_clear(supply)
  claim every demand in demands(supply, lost) { demand <= lost + supply.pressure.units }
  claim demands(supply, lost).has(lost + supply.pressure.units)
  claim feeds_every_nozzle(supply, supply.pressure.units)

  prove every i in 0..lines.size {
    (every demand in line_demands(supply.lines[i], lost) {
      demand <= lost + supply.lines[i].need.units
    })
      and line_demands(supply.lines[i], lost).has(lost + supply.lines[i].need.units)
      and feeds_line(supply.lines[i], supply.lines[i].need.units)
  } by {
    if supply.lines[i].end is :splitter(_, _, beyond) and lines[i].end is :splitter(_, rest) {
      pressure_is_right(beyond, rest, tables, lost + supply.lines[i].loss.units)
    }

    line_is_fed(supply.lines[i], lines[i], tables)
  }
}

// It's enough to look at the places where the pressure counts.
proof fn line_is_fed(worked: WorkedLine, line: Line, tables: Tables) {
  require is_worked_line(worked, line, tables), is_clear_line(worked)

  require if worked.end is :splitter(_, _, beyond) {
    feeds_every_nozzle(beyond, beyond.pressure.units)
  }

  claim feeds_line(worked, worked.need.units)

  past_legs = worked.need.units - lost_in_legs(worked)
  prove every step in worked.steps {
    (step.step is :down(_) and step.loss <= 0) or (step.step is not :down(_) and step.loss >= 0)
  }

  prove clears_every_height(worked.steps, past_legs)
  prove every passed in 0..=worked.steps.size { gets_past(worked, passed, past_legs) } by {
    next_fall_is_enough(worked.steps, passed, past_legs)
  }
}

// Only a fall raises the pressure, so any shortfall lasts until the next height change.
proof fn next_fall_is_enough(steps: [WorkedStep], passed: Int, pressure: Int) {
  require 0 <= passed <= steps.size,
    (every step in steps { step.step is :down(_) or step.loss >= 0 }),
    clears_every_height(steps, pressure),
    steps.sum(step => step.loss.units) <= pressure
  decreases steps.size - passed
  claim steps[..passed].sum(step => step.loss.units) <= pressure + next_fall(steps, passed)

  if passed < steps.size { next_fall_is_enough(steps, passed + 1, pressure) }
}

// The surplus along a branch is what's supplied, less what its lines and its nozzle use.
proof fn surplus_is_excess(
  branch: Branch,
  supply: Supply,
  lines: [Line],
  tables: Tables,
  depth: Int,
) {
  require is_worked(supply, lines, tables), follows(branch, supply, depth)
  decreases branch.route.size - depth
  claim surplus(supply, branch.route, depth)
      + branch.losses[depth..].sum(loss => loss.units)
      + branch.nozzle.pressure.units
    == supply.pressure.units

  at = branch.route[depth] - 1
  if supply.lines[at].end is :splitter(_, _, beyond) and lines[at].end is :splitter(_, rest) {
    surplus_is_excess(branch, beyond, rest, tables, depth + 1)
  }
}

proof fn throttle_is_not_negative(
  throttle: Throttle,
  supply: Supply,
  splitter: Text?,
  lines: [Line],
  tables: Tables,
  depth: Int,
) {
  require is_worked(supply, lines, tables),
    is_clear(supply),
    fits(throttle, supply, splitter, depth)
  decreases throttle.route.size - depth
  claim throttle.drop >= 0 and throttle.pressure >= 0

  at = throttle.route[depth] - 1
  if depth + 1 < throttle.route.size
      and supply.lines[at].end is :splitter(next, _, beyond)
      and lines[at].end is :splitter(_, rest) {
    throttle_is_not_negative(throttle, beyond, next.name, rest, tables, depth + 1)
  }
}
