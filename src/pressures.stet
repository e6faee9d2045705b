// Refuses a layout that works out below zero pressure, since no crew could pump it.
//
// A height change happens along the hose before it, so from a hose to the next height change, the
// pressure isn't known. It counts just where a line starts, after any throttle on it, after each
// height change, and after each appliance that follows one of those with no hose or legs between.
import ./amounts { Amount }
import ./layout { Step }
import ./working { Supply, WorkedLine, lost_in_legs }

// The pressure is below zero in the line that `route` leads to, after the steps in `passed`.
pub data BelowZero { route: List<Int>, passed: List<Step>, pressure: Amount }

// Fails at the first place that's below zero, in the order that the layout was written.
pub fn check(pump: Supply) {
  claim succeeds == is_clear(pump)
  claim if fails BelowZero(problem) { is_first(problem, pump, 0) }

  check_from(pump, [])
}

fn check_from(supply: Supply, route: [Int]) {
  claim succeeds == is_clear(supply)
  claim if fails BelowZero(problem) {
    route.is_prefix_of(problem.route) and is_first(problem, supply, route.size)
  }

  for at, line in supply.lines {
    own_route = (copy route) + [at + 1]
    check_line(line, own_route)
    if line.end is :splitter(_, _, beyond) { check_from(beyond, own_route) }
  }
}

fn check_line(line: WorkedLine, route: [Int]) {
  claim succeeds == is_clear_up_to(line, line.steps.size + 1)
  claim if fails BelowZero(problem) { problem.route == route and is_first_in_line(problem, line) }

  if line.need < 0 { fail BelowZero { route, passed: [], pressure: line.need } }

  // At the foot of a fall, this may be more than an Amount holds. Where it's first below zero it
  // fits, since the losses that took it there did.
  var units = i128(line.need.units) - (line.legs?.loss.units else 0)
  var is_checked = line.legs is none
  for at, worked in line.steps {
    invariant is_checked == not has_hose_since_height_change(line, at)

    units -= worked.loss.units
    is_checked = match worked.step {
      :hose(_) => false
      :up(_) | :down(_) => true
      :appliance(_) => is_checked
    }

    if is_checked and units < 0 {
      passed = line.steps[..at + 1].map(each => each.step)
      fail BelowZero { route, passed, pressure: Amount.units(Int(units)) }
    }
  }
}

// Whether no line that leaves `supply`, or is beyond it, is below zero at a place that counts.
pub spec fn is_clear(supply: Supply) -> Bool {
  every line in supply.lines { is_clear_line(line) }
}

pub spec fn is_clear_line(line: WorkedLine) -> Bool {
  is_clear_up_to(line, line.steps.size + 1)
    and if line.end is :splitter(_, _, beyond) { is_clear(beyond) } else { true }
}

// Whether the line isn't below zero at any place that's fewer than `limit` steps along it.
pub spec fn is_clear_up_to(line: WorkedLine, limit: Int) -> Bool {
  every passed in 0..limit { not is_below_zero(line, passed) }
}

// Whether the place that's `passed` steps along the line counts, and is below zero.
pub spec fn is_below_zero(line: WorkedLine, passed: Int) -> Bool {
  0 <= passed <= line.steps.size
    and (passed == 0 or not has_hose_since_height_change(line, passed))
    and pressure_after(line, passed) < 0
}

// Whether water that's gone through any legs and `passed` steps has been through hose since its
// last height change, or since the line's start if there's been none.
pub spec fn has_hose_since_height_change(line: WorkedLine, passed: Int) -> Bool {
  if not 0 < passed <= line.steps.size { return line.legs is not none }
  match line.steps[passed - 1].step {
    :hose(_) => true
    :up(_) | :down(_) => false
    :appliance(_) => has_hose_since_height_change(line, passed - 1)
  }
}

// The pressure that's `passed` steps along the line. Any legs lie between its start and its steps.
spec fn pressure_after(line: WorkedLine, passed: Int) -> Int {
  if not 0 < passed <= line.steps.size { return line.need.units }
  line.need.units - lost_in_legs(line) - line.steps[..passed].sum(worked => worked.loss.units)
}

// Whether the problem's route, from its number at `depth` on, leads from `supply` to the first line
// that's below zero, and the problem is that line's first.
pub spec fn is_first(problem: BelowZero, supply: Supply, depth: Int) -> Bool {
  decreases problem.route.size - depth

  if not 0 <= depth < problem.route.size { return false }
  at = problem.route[depth] - 1
  line = supply.lines.get(at) else return false
  if any earlier in 0..at { not is_clear_line(supply.lines[earlier]) } { return false }
  if depth + 1 == problem.route.size { return is_first_in_line(problem, line) }
  is_clear_up_to(line, line.steps.size + 1)
    and line.end is :splitter(_, _, beyond)
    and is_first(problem, beyond, depth + 1)
}

spec fn is_first_in_line(problem: BelowZero, line: WorkedLine) -> Bool {
  passed = problem.passed.size
  is_below_zero(line, passed)
    and is_clear_up_to(line, passed)
    and problem.passed == line.steps[..passed].map(worked => worked.step)
    and problem.pressure.units == pressure_after(line, passed)
}
