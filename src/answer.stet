// The answer to an exercise. A branch is the whole way from the pump to one nozzle.
import ./amounts { Amount, add, subtract }
import ./layout { Line, Lines }
import ./tables { Nozzle, Tables }
import ./working { Supply, WorkedLine, is_worked }

pub data Answer { pump: Supply, branches: List<Branch> }

// `route` says which line is taken at the pump and at each splitter, counting from 1, and `losses`
// has each of those lines' loss. `demand` is the pump pressure that would suit this branch.
pub data Branch {
  route: List<Int>,
  losses: List<Amount>,
  nozzle: Nozzle,
  demand: Amount,
  excess: Amount,
}

pub fn solve(lines: Lines, tables: Tables) -> Answer {
  claim if succeeds { is_worked(result.pump, lines, tables) }

  // Each nozzle is listed, with its demand and its excess.
  claim if succeeds {
    are_listed(result.branches, demands(result.pump, 0), result.pump.pressure)
  }

  // The most demanding branch sets the pump pressure.
  claim if succeeds {
    every branch in result.branches { branch.excess >= 0 }
  }

  claim if succeeds {
    any branch in result.branches { branch.excess == 0 }
  }

  // No nozzle is starved or overpressured.
  claim if succeeds { feeds_every_nozzle(result.pump, result.pump.pressure.units) }

  pump = working.work(lines, tables)
  branches = branches_from(pump, Approach { route: [], losses: [], loss: 0 }, pump.pressure)
  proof pressure_is_right(pump, lines, tables, 0)
  Answer { pump, branches }
}

// The way from the pump to some point, and the pressure that's lost on it.
data Approach { route: List<Int>, losses: List<Amount>, loss: Amount }

fn branches_from(supply: Supply, approach: Approach, pump_pressure: Amount) -> List<Branch> {
  claim if succeeds {
    are_listed(result, demands(supply, approach.loss.units), pump_pressure)
  }

  var branches = List<Branch>()
  for at, line in supply.lines {
    through = Approach {
      route: (copy approach.route) + [at + 1],
      losses: (copy approach.losses) + [line.loss],
      loss: add(approach.loss, line.loss),
    }

    match line.end {
      :nozzle(nozzle) => {
        demand = add(through.loss, nozzle.pressure)
        excess = subtract(pump_pressure, demand)
        branches.push(Branch {
          route: through.route,
          losses: through.losses,
          nozzle,
          demand,
          excess,
        })
      }
      :splitter(_, _, beyond) => branches.append(branches_from(beyond, through, pump_pressure))
    }
  }

  branches
}

// For each nozzle beyond `supply`, its pressure plus all the losses on the way to it, of which
// `lost` came earlier.
spec fn demands(supply: Supply, lost: Int) -> [Int] {
  supply.lines.flat_map(line => line_demands(line, lost))
}

spec fn line_demands(line: WorkedLine, lost: Int) -> [Int] {
  match line.end {
    :nozzle(nozzle) => [lost + line.loss.units + nozzle.pressure.units]
    :splitter(_, _, beyond) => demands(beyond, lost + line.loss.units)
  }
}

spec fn are_listed(branches: [Branch], wanted: [Int], pump_pressure: Amount) -> Bool {
  branches.map(branch => branch.demand.units) == wanted
    and every branch in branches { branch.excess == pump_pressure - branch.demand }
}

// Follows the water forward from `pressure`, through each throttle, hose, slope and splitter. No
// throttle may have to add pressure, and each nozzle has to get just what it's rated for.
spec fn feeds_every_nozzle(supply: Supply, pressure: Int) -> Bool {
  every line in supply.lines {
    supply.pressure >= line.need
      and feeds_line(line, pressure - (supply.pressure.units - line.need.units))
  }
}

spec fn feeds_line(line: WorkedLine, pressure: Int) -> Bool {
  left = pressure - line.steps.sum(step => step.loss.units)
  match line.end {
    :nozzle(nozzle) => left == nozzle.pressure.units
    :splitter(_, loss, beyond) => feeds_every_nozzle(beyond, left - loss.units)
  }
}

// The pressure that's worked back from the nozzles is the highest demand, and feeds them all.
proof fn pressure_is_right(supply: Supply, lines: [Line], tables: Tables, lost: Int) {
  require is_worked(supply, lines, tables)
  claim every demand in demands(supply, lost) { demand <= lost + supply.pressure.units }
  claim demands(supply, lost).has(lost + supply.pressure.units)
  claim feeds_every_nozzle(supply, supply.pressure.units)

  prove every i in 0..lines.size {
    (every demand in line_demands(supply.lines[i], lost) {
      demand <= lost + supply.lines[i].need.units
    })
      and line_demands(supply.lines[i], lost).has(lost + supply.lines[i].need.units)
      and feeds_line(supply.lines[i], supply.lines[i].need.units)
  }
}
