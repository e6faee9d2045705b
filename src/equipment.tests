import ./samples
import ./shorthand

test "like items are added up across the branches, and unused ones are left out" {
  us = samples.us()
  lines = shorthand.parse("300x5 wye(50x1.75 up 50 100x1.75 fog150, wye(100x1.75 fog150))", us)
  expect list(lines, us) == [
    (:section(us.hoses[1]), 5),
    (:section(us.hoses[5]), 3),
    (:splitter(us.splitters[0]), 2),
    (:nozzle(us.nozzles[1]), 2),
  ]
}

test "every leg's sections are counted, and so is each appliance" {
  us = samples.us()
  lines = shorthand.parse("[100x3, 100x3] siamese 50x3 ladderpipe siamese fog150", us)
  expect list(lines, us) == [
    (:section(us.hoses[3]), 5),
    (:appliance(us.appliances[0]), 2),
    (:appliance(us.appliances[2]), 1),
    (:nozzle(us.nozzles[1]), 1),
  ]
}

test "a count may be too large for an Int" {
  var us = samples.us()
  us.hoses[3].section = 0.000000001
  lines = shorthand.parse("9000000000x3 fog150, 9000000000x3 fog150", us)
  expect "{count(:section(us.hoses[3]), lines)}" == "18000000000000000000"
}
