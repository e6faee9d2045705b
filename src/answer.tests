import ./amounts { Amount }
import ./samples
import ./shorthand
import ./sketches { HoseKind, Sketch }

fn solved(text: Str) -> Answer { solve(shorthand.parse(text, samples.us()), samples.us()) }

test "each branch has its route, its losses and its excess" {
  answer = solved("100x5 wye(100x2.5 wye(up 10 fog125, fog125), up 40 fog250)")
  expect answer.branches.map(branch => (branch.route, branch.losses, branch.excess))
    == [([1, 1, 1], [12, 12.5, 5], 2.5), ([1, 1, 2], [12, 12.5, 0], 7.5), ([1, 2], [12, 20], 0)]
  expect answer.pump.pressure == 132
}

test "in a tie, neither branch has an excess" {
  answer = solved("wye(100x1.5 fog125, up 75 fog125)")
  expect answer.branches.map(branch => branch.excess) == [0, 0]
}

test "a line counts its greatest leg's loss once, and is throttled as one" {
  var tables = samples.us()
  tables.portion = 10
  answer =
    solve(shorthand.parse("[200x2.5, 100x3 100x2.5] siamese tip1-1/8, fog150", tables), tables)
  line = answer.pump.lines[0]
  expect line.legs is some(legs)
    and legs.runs.map(leg => (leg.share, leg.loss)) == [(120, 5.8), (145, 5.9)]
  expect (line.loss, line.need) == (5.9, 55.9)
  expect answer.throttles
    == [Throttle { route: [1], splitter: none, has_legs: true, drop: 44.1, pressure: 55.9 }]
}

test "the legs' loss counts toward the pressure on a crest" {
  expect solved("[400x2.5, 400x2.5] standpipe up 300 300x2.5 down 290 fog250") fails BelowZero {
    pressure: -7.5,
    ..,
  }
}

// The rest of this file is a second model. model.tests covers more of the program, but its lessons
// come from a seed, with made-up tables and splitters at most 3 deep. This one is given sketches,
// which may nest deeper, use the figures in tables/us.txt, and shrink to a small layout when they
// fail. It checks the answer's own figures, and not the page. It also decides what's below zero in
// another way, from the demands beyond each place, so that the two don't share a mistake.
//
// It follows the spec's words from the pump outward, in whole tenths of a psi.

fn model_flow(sketch: Sketch) -> Int {
  match sketch {
    :nozzle(kind) => kind.flow
    :then(_, rest) => model_flow(rest)
    :wye(a, b) => model_flow(a) + model_flow(b)
    :thief(a, b, c) => model_flow(a) + model_flow(b) + model_flow(c)
  }
}

fn model_demands(sketch: Sketch, lost: Int) -> List<Int> {
  flow = model_flow(sketch)
  past_splitter = lost + if flow > 350 { 100 } else { 0 }
  match sketch {
    :nozzle(kind) => [lost + 10 * kind.pressure]
    :then(:up(height), rest) => model_demands(rest, lost + 5 * height)
    :then(:down(height), rest) => model_demands(rest, lost - 5 * height)
    :then(:hose(kind, sections), rest) => model_run(kind, sections, rest, lost)
    :wye(a, b) => model_demands(a, past_splitter) + model_demands(b, past_splitter)
    :thief(a, b, c) => model_demands(a, past_splitter)
      + model_demands(b, past_splitter)
      + model_demands(c, past_splitter)
  }
}

// An unbroken run of one size of hose is rounded once.
fn model_run(kind: HoseKind, sections: Int, rest: Sketch, lost: Int) -> List<Int> {
  if rest is :then(:hose(next, more), after) and next == kind {
    return model_run(kind, sections + more, after, lost)
  }

  flow = model_flow(rest)
  product = kind.coefficient_hundredths * sections * kind.section * flow * flow
  model_demands(rest, lost + (product + 5_000_000) / 10_000_000)
}

// Whether a line of the sketch is below zero at its start or after a height change. The pressure at
// such a place is the highest demand beyond it. `is_checked` is whether the sketch begins at one.
fn model_is_below_zero(sketch: Sketch, is_checked: Bool = true) -> Bool {
  if is_checked and model_demands(sketch, 0).all(demand => demand < 0) { return true }
  match sketch {
    :nozzle(_) => false
    :then(:hose(_, _), rest) => model_is_below_zero(rest, false)
    :then(:up(_), rest) => model_is_below_zero(rest, rest is not :then(:up(_), _))
    :then(:down(_), rest) => model_is_below_zero(rest, rest is not :then(:down(_), _))
    :wye(a, b) => model_is_below_zero(a) or model_is_below_zero(b)
    :thief(a, b, c) => model_is_below_zero(a) or model_is_below_zero(b) or model_is_below_zero(c)
  }
}

fn tenths(count: Int) -> Amount { Amount.units(count * 100_000_000) }

test "the answer matches a plain model" (first: Sketch, second: Sketch?) {
  var lines: List<Sketch> = [first]
  if second is some(other) { lines.push(other) }
  text = lines.map(sketch => sketch.shorthand()).join(",")
  if lines.any(sketch => model_is_below_zero(sketch)) {
    expect solved(text) fails pressures.BelowZero { .. }
    return
  }

  wanted = lines.flat_map(sketch => model_demands(sketch, 0))
  highest = wanted.max() else panic("there's a nozzle")

  answer = solved(text)
  expect answer.pump.flow == Amount(lines.sum(model_flow))
  expect answer.pump.pressure == tenths(highest)
  expect answer.branches.map(branch => branch.demand) == wanted.map(tenths)
  expect answer.branches.map(branch => branch.excess) == wanted.map(each => tenths(highest - each))
  for branch in answer.branches {
    expect branch.losses.sum() + branch.nozzle.pressure == branch.demand
  }
}
