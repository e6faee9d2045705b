// Lists a worked layout's branches. A branch is the whole way from the pump to one nozzle.
import ./amounts { Amount, add, subtract }
import ./layout { Line }
import ./tables { Nozzle, Tables }
import ./throttles { surplus }
import ./working { Supply, WorkedLine, is_worked }

// `route` says which line is taken at the pump and at each splitter, counting from 1, and `losses`
// has each of those lines' loss. `demand` is the pump pressure that would suit this branch.
pub data Branch {
  route: List<Int>,
  losses: List<Amount>,
  nozzle: Nozzle,
  demand: Amount,
  excess: Amount,
}

// Lists the branches in the order that their nozzles were written.
pub fn list(pump: Supply) -> List<Branch> {
  branches_from(pump, Approach { route: [], losses: [], loss: 0 }, pump.pressure)
}

// The way from the pump to some point, and the pressure that's lost on it.
data Approach { route: List<Int>, losses: List<Amount>, loss: Amount }

fn branches_from(supply: Supply, approach: Approach, pump_pressure: Amount) -> List<Branch> {
  proved require approach.losses.size == approach.route.size
  proved require approach.loss.units == approach.losses.sum(loss => loss.units)
  claim if succeeds {
    are_listed(result, demands(supply, approach.loss.units), pump_pressure)
  }

  claim if succeeds {
    result.map(branch => branch.route) == routes(supply, approach.route)
  }

  claim if succeeds {
    every branch in result { continues(branch, approach, supply) }
  }

  var branches = List<Branch>()
  for at, line in supply.lines {
    invariant are_listed(
      branches,
      supply.lines[..at].flat_map(each => line_demands(each, approach.loss.units)),
      pump_pressure,
    )

    through = Approach {
      route: (copy approach.route) + [at + 1],
      losses: (copy approach.losses) + [line.loss],
      loss: add(approach.loss, line.loss),
    }

    match line.end {
      :nozzle(nozzle) => {
        demand = add(through.loss, nozzle.pressure)
        excess = subtract(pump_pressure, demand)
        branches.push(Branch {
          route: through.route,
          losses: through.losses,
          nozzle,
          demand,
          excess,
        })
      }
      :splitter(_, _, beyond) => branches.append(branches_from(beyond, through, pump_pressure))
    }
  }

  branches
}

// The route to each nozzle beyond the place that `route` leads to, in the order that they're
// written.
pub spec fn routes(supply: Supply, route: [Int]) -> [List<Int>] {
  first_routes(supply, route, supply.lines.size)
}

// The same, for only the first `count` of the supply's lines.
spec fn first_routes(supply: Supply, route: [Int], count: Int) -> [List<Int>] {
  if not 1 <= count <= supply.lines.size { return [] }
  first_routes(supply, route, count - 1) + match supply.lines[count - 1].end {
    :nozzle(_) => [route + [count]]
    :splitter(_, _, beyond) => first_routes(beyond, route + [count], beyond.lines.size)
  }
}

// Whether the branch's route, from its number at `depth` on, leads from `supply` to its nozzle, and
// its losses are those of the lines on the way.
pub spec fn follows(branch: Branch, supply: Supply, depth: Int) -> Bool {
  decreases branch.route.size - depth

  if not 0 <= depth < branch.route.size or branch.losses.size != branch.route.size { return false }
  line = supply.lines.get(branch.route[depth] - 1) else return false
  branch.losses[depth] == line.loss and match line.end {
    :nozzle(nozzle) => branch.nozzle == nozzle and branch.route.size == depth + 1
    :splitter(_, _, beyond) => follows(branch, beyond, depth + 1)
  }
}

// Whether the branch begins with `approach`, goes on from `supply`, and adds up.
spec fn continues(branch: Branch, approach: Approach, supply: Supply) -> Bool {
  approach.route.is_prefix_of(branch.route)
    and approach.losses.is_prefix_of(branch.losses)
    and follows(branch, supply, approach.route.size)
    and branch.demand.units == branch.nozzle.pressure.units + branch.losses.sum(loss => loss.units)
}

// For each nozzle beyond `supply`, its pressure plus all the losses on the way to it, of which
// `lost` came earlier.
pub spec fn demands(supply: Supply, lost: Int) -> [Int] {
  supply.lines.flat_map(line => line_demands(line, lost))
}

spec fn line_demands(line: WorkedLine, lost: Int) -> [Int] {
  match line.end {
    :nozzle(nozzle) => [lost + line.loss.units + nozzle.pressure.units]
    :splitter(_, _, beyond) => demands(beyond, lost + line.loss.units)
  }
}

pub spec fn are_listed(branches: [Branch], wanted: [Int], pump_pressure: Amount) -> Bool {
  branches.map(branch => branch.demand.units) == wanted
    and every branch in branches { branch.excess == pump_pressure - branch.demand }
}

// The pressure that's worked back from the nozzles is the highest demand.
pub proof fn pressure_is_highest_demand(supply: Supply, lines: [Line], tables: Tables, lost: Int) {
  require is_worked(supply, lines, tables)
  claim every demand in demands(supply, lost) { demand <= lost + supply.pressure.units }
  claim demands(supply, lost).has(lost + supply.pressure.units)

  prove every i in 0..lines.size {
    (every demand in line_demands(supply.lines[i], lost) {
      demand <= lost + supply.lines[i].need.units
    }) and line_demands(supply.lines[i], lost).has(lost + supply.lines[i].need.units)
  } by {
    if supply.lines[i].end is :splitter(_, _, beyond) and lines[i].end is :splitter(_, rest) {
      pressure_is_highest_demand(beyond, rest, tables, lost + supply.lines[i].loss.units)
    }
  }
}

// The surplus along a branch is what's supplied, less what its lines and its nozzle use.
pub proof fn surplus_is_excess(
  branch: Branch,
  supply: Supply,
  lines: [Line],
  tables: Tables,
  depth: Int,
) {
  require is_worked(supply, lines, tables), follows(branch, supply, depth)
  decreases branch.route.size - depth
  claim surplus(supply, branch.route, depth)
      + branch.losses[depth..].sum(loss => loss.units)
      + branch.nozzle.pressure.units
    == supply.pressure.units

  at = branch.route[depth] - 1
  if supply.lines[at].end is :splitter(_, _, beyond) and lines[at].end is :splitter(_, rest) {
    surplus_is_excess(branch, beyond, rest, tables, depth + 1)
  }
}
