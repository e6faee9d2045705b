import ./samples

fn hose_loss(length: Positive, diameter: Positive, flow: Positive, tables: Tables) -> Amount {
  size = tables.hoses.first_where(each => each.diameter == diameter) else panic("no such hose")
  step_loss(:hose(Hose.of(size, length) else panic("not whole sections")), flow, tables)
}

test "friction matches figures worked by hand" {
  expect hose_loss(100, 2.5, 100, samples.us()) == 2
  expect hose_loss(200, 2.5, 300, samples.us()) == 36
  expect hose_loss(200, 1.75, 150, samples.us()) == 69.8  // 69.75
  expect hose_loss(1000, 5, 1000, samples.us()) == 80
  expect hose_loss(60, 45, 475, samples.metric()) == 333  // 333.0225
}

test "a coefficient may be quoted for any length and flow" {
  var tables = samples.us()
  tables.friction.length = 1
  tables.friction.flow = 10
  tables.hoses[1].coefficient = 0.00155
  expect hose_loss(200, 1.75, 150, tables) == 69.8
}

test "a loss that doesn't fit is a failure" {
  expect hose_loss(9_000_000_000, 1.5, 9_000_000_000, samples.us()) fails amounts.TooLarge {}
}

test "a fall gives back just what the same climb takes, even at a half step" {
  expect step_loss(:up(20.1), 100, samples.us()) == 10.1
  expect step_loss(:down(20.1), 100, samples.us()) == -10.1
}

test "a splitter's loss starts just above its threshold" {
  wye = samples.us().splitters[0]
  expect threshold_loss(wye.loss, 350) == 0
  expect threshold_loss(wye.loss, 350.001) == 10
}
