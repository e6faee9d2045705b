// The valves that have to be partly closed, so that no nozzle gets more than its rating.
import ./amounts { Amount }
import ./layout { Line }
import ./pressures { is_clear }
import ./tables { Tables }
import ./working { Supply, is_worked }

// A valve at the start of the line that `route` leads to. It takes off `drop`, which leaves
// `pressure`. `splitter` names the splitter that the line leaves, or is none at the pump. If
// the line has legs, each of them has such a valve.
pub data Throttle {
  route: List<Int>,
  splitter: Text?,
  has_legs: Bool,
  drop: Amount,
  pressure: Amount,
}

// Lists the throttles in the order that their lines were written.
pub fn list(pump: Supply) -> List<Throttle> {
  // Each one that's listed is right for its line, and takes something off.
  claim if succeeds {
    every throttle in result { throttle.drop != 0 and fits(throttle, pump, none, 0) }
  }

  // None is left out, or listed twice.
  claim if succeeds {
    every way: List<Int> { taken_off(result, way) == surplus(pump, way, 0) }
  }

  list_from(pump, [], none)
}

fn list_from(supply: Supply, route: [Int], splitter: Text?) -> List<Throttle> {
  claim if succeeds {
    every throttle in result {
      throttle.drop != 0
        and route.is_prefix_of(throttle.route)
        and fits(throttle, supply, splitter, route.size)
    }
  }

  claim if succeeds {
    every way: List<Int> {
      taken_off(result, way)
        == if route.is_prefix_of(way) { surplus(supply, way, route.size) } else { 0 }
    }
  }

  var throttles = List<Throttle>()
  for at, line in supply.lines {
    invariant every way: List<Int> {
      taken_off(throttles, way)
        == if route.is_prefix_of(way) and route.size < way.size and way[route.size] <= at {
          surplus(supply, way, route.size)
        } else {
          0
        }
    }

    own_route = (copy route) + [at + 1]

    drop = supply.throttle(line)
    if drop != 0 {
      has_legs = line.legs is not none
      throttles.push(Throttle { route: own_route, splitter, has_legs, drop, pressure: line.need })
    }

    if line.end is :splitter(next, _, beyond) {
      throttles.append(list_from(beyond, own_route, next.name))
    }
  }

  throttles
}

// What the listed throttles take off the water that goes along `way`.
pub spec fn taken_off(throttles: [Throttle], way: [Int]) -> Int {
  throttles.sum(throttle => if throttle.route.is_prefix_of(way) { throttle.drop.units } else { 0 })
}

// How much more is supplied than is needed, added up over the lines along `way`. It leaves `supply`
// by its number at `depth`.
pub spec fn surplus(supply: Supply, way: [Int], depth: Int) -> Int {
  decreases way.size - depth

  if not 0 <= depth < way.size { return 0 }
  line = supply.lines.get(way[depth] - 1) else return 0
  supply.pressure.units - line.need.units + match line.end {
    :nozzle(_) => 0
    :splitter(_, _, beyond) => surplus(beyond, way, depth + 1)
  }
}

// Whether the throttle's route, from its number at `depth` on, leads from `supply` to a line, and
// the throttle brings what's supplied there down to what that line needs.
pub spec fn fits(throttle: Throttle, supply: Supply, splitter: Text?, depth: Int) -> Bool {
  decreases throttle.route.size - depth

  if not 0 <= depth < throttle.route.size { return false }
  line = supply.lines.get(throttle.route[depth] - 1) else return false
  if depth + 1 < throttle.route.size {
    return line.end is :splitter(next, _, beyond) and fits(throttle, beyond, next.name, depth + 1)
  }

  throttle.splitter == splitter
    and throttle.has_legs == (line.legs is not none)
    and throttle.pressure == line.need
    and throttle.pressure.units + throttle.drop.units == supply.pressure.units
}

pub proof fn throttle_is_not_negative(
  throttle: Throttle,
  supply: Supply,
  splitter: Text?,
  lines: [Line],
  tables: Tables,
  depth: Int,
) {
  require is_worked(supply, lines, tables),
    is_clear(supply),
    fits(throttle, supply, splitter, depth)
  decreases throttle.route.size - depth
  claim throttle.drop >= 0 and throttle.pressure >= 0

  at = throttle.route[depth] - 1
  if depth + 1 < throttle.route.size
      and supply.lines[at].end is :splitter(next, _, beyond)
      and lines[at].end is :splitter(_, rest) {
    throttle_is_not_negative(throttle, beyond, next.name, rest, tables, depth + 1)
  }
}
