// The answer to an exercise, and the rules that every answer keeps.
import ./branches { Branch, are_listed, demands, follows, routes }
import ./feeding { feeds_every_nozzle }
import ./layout { Lines }
import ./pressures { BelowZero, is_clear, is_first }
import ./tables { Tables }
import ./throttles { Throttle, fits, surplus, taken_off }
import ./working { Supply, is_worked }

pub data Answer { pump: Supply, branches: List<Branch>, throttles: List<Throttle> }

pub fn solve(lines: Lines, tables: Tables) -> Answer {
  claim if succeeds { is_worked(result.pump, lines, tables) }

  // Each nozzle is listed, with its demand and its excess.
  claim if succeeds {
    are_listed(result.branches, demands(result.pump, 0), result.pump.pressure)
  }

  // There's one branch for each of the layout's nozzles, in the order that they're written.
  claim if succeeds {
    result.branches.map(branch => branch.route) == routes(result.pump, [])
  }

  // Its route leads to its nozzle, past its losses, and those add up to its demand.
  claim if succeeds {
    every branch in result.branches {
      follows(branch, result.pump, 0)
        and branch.demand.units
          == branch.nozzle.pressure.units + branch.losses.sum(loss => loss.units)
    }
  }

  // The most demanding branch sets the pump pressure.
  claim if succeeds {
    every branch in result.branches { branch.excess >= 0 }
  }

  claim if succeeds {
    any branch in result.branches { branch.excess == 0 }
  }

  // No nozzle is starved or overpressured.
  claim if succeeds { feeds_every_nozzle(result.pump, result.pump.pressure.units) }

  // The same goes for a crew that sets just the listed throttles.
  claim if succeeds {
    every branch in result.branches {
      result.pump.pressure.units
          - taken_off(result.throttles, branch.route)
          - branch.losses.sum(loss => loss.units)
        == branch.nozzle.pressure.units
    }
  }

  // Each of them is on one of the layout's lines, and lowers the pressure to what that line needs.
  claim if succeeds {
    every throttle in result.throttles {
      throttle.drop > 0 and fits(throttle, result.pump, none, 0)
    }
  }

  // Nobody is told to set the pump or a throttle below zero.
  claim if succeeds {
    result.pump.pressure >= 0 and every throttle in result.throttles { throttle.pressure >= 0 }
  }

  // The layout is refused as below zero just when it is, and at the first such place.
  claim if working.work(lines, tables) returns worked and not is_clear(worked) {
    fails BelowZero(_)
  }

  claim if fails BelowZero(problem) {
    working.work(lines, tables) returns worked
      and not is_clear(worked)
      and is_first(problem, worked, 0)
  }

  pump = working.work(lines, tables)
  pressures.check(pump)
  proof branches.pressure_is_highest_demand(pump, lines, tables, 0)
  proof feeding.every_nozzle_is_fed(pump, lines, tables)

  listed_branches = branches.list(pump)
  prove every branch in listed_branches {
    surplus(pump, branch.route, 0)
        + branch.losses.sum(loss => loss.units)
        + branch.nozzle.pressure.units
      == pump.pressure.units
  } by {
    branches.surplus_is_excess(branch, pump, lines, tables, 0)
  }

  listed_throttles = throttles.list(pump)
  prove every throttle in listed_throttles { throttle.drop >= 0 and throttle.pressure >= 0 } by {
    throttles.throttle_is_not_negative(throttle, pump, none, lines, tables, 0)
  }

  Answer { pump, branches: listed_branches, throttles: listed_throttles }
}
