import ./samples
import ./shorthand

fn worked(text: Str) -> Supply { work(shorthand.parse(text, samples.us()), samples.us()) }

test "a single line needs its nozzle's pressure and its losses" {
  supply = worked("200x1.75 up 20 fog150")
  expect supply.lines[0].steps.map(step => step.loss) == [69.8, 10]
  expect (supply.flow, supply.pressure) == (150, 179.8)
}

test "a hose before a splitter carries both nozzles" {
  supply = worked("200x2.5 wye(100x2.5 fog250, 150x1.75 fog150)")
  trunk = supply.lines[0]
  :splitter(_, loss, outlets) = trunk.end else panic("it ends in a wye")
  expect (trunk.flow, trunk.steps[0].loss, loss) == (400, 64, 10)
  expect outlets.lines.map(line => line.need) == [112.5, 152.3]
  expect outlets.throttle(outlets.lines[0]) == 39.8
  expect supply.pressure == 226.3
}

test "the pump may feed several lines" {
  supply = worked("200x1.75 fog150, 200x1.75 tip7/8")
  expect (supply.flow, supply.pressure) == (310, 169.8)
  expect supply.throttle(supply.lines[1]) == 40.4
}

test "the highest need is chosen even when all are below zero" {
  expect worked("down 300 fog150, down 220 fog150").pressure == -10
}
