// Whole pages, just as the command prints them. Each one is a file in test/pages.
import server/scenarios { CommandResult, run_command, write_file }
import ./main { with_tool }
import ./samples { us_with }

const pages = embed "../test/pages/"

fn expect_page(name: Str, layout: Str, tables: Str = samples.us_file.utf8_lossy()) {
  (_, page) = pages.first_where(file => file.0 == "{name}.out") else panic("there's no {name}.out")
  with_tool(() => {
    write_file("own", tables)
    expect run_command("--tables own '{layout}'") == CommandResult { stdout: page.utf8_lossy() }
  })
}

fn us_with_triamese() -> Text {
  triamese = "appliance triamese inlets 3 loss 10 above 350\nappliance standpipe"
  us_with(triamese, in_place_of: "appliance standpipe")
}

// Branches and appliances.

test "a nested layout is worked as it was by hand" with scenarios {
  layout =
    "200x3 wye(150x1.75 fog150, 100x2.5 +20 wye(100x1.5 -40 fog125, tip7/8)), 200x1.75 fog150"
  expect_page("nested", layout)
}

test "a metric page rounds each half step away from zero" with scenarios {
  layout = "-2.55 60x65 wye(30x45 up 3.25 fog475, 45x38 fog360)"
  expect_page("metric", layout, samples.metric_file.utf8_lossy())
}

test "branches that tie may have throttled ones between them" with scenarios {
  expect_page(
    "tie_around_throttles",
    "200x4 thief(150x1.75 fog150, 100x2.5 wye(100x1.75 tip7/8, 50x1.75 tip7/8), 150x1.75 fog150)",
  )
}

test "an appliance is a step in its line" with scenarios {
  expect_page("appliance", "50x3 100x3 standpipe 50x3 up 40 100x1.75 fog150")
}

test "a loss counts only over its threshold, and 'above 0' is no threshold" with scenarios {
  entries = """
    splitter gated outlets 2 loss 2.25 above 0
    appliance eductor inlets 1 loss 7 above 0
    appliance meter inlets 1 loss 3 above 150
    nozzle fog200 flow 200 pressure 75
    """
  layout = "100x3 siamese meter wye(eductor meter 100x1.75 fog150, gated(meter fog200))"
  expect_page("thresholds", layout, us_with(entries))
}

// Legs.

test "twin lines feed a standpipe" with scenarios {
  layout = "[150x3,100x2.5 50X2.5]STANDPIPE +100 wye(150x1.75 fog150, 100x1.75 tip7/8)"
  expect_page("twin_lines", layout)
}

test "a line with legs is throttled as one" with scenarios {
  layout = "[300x2.5, 300x2.5] siamese 100x4 ladderpipe up 65 tip1-1/2,"
    + " [200x2.5, 200x2.5, 200x2.5] triamese fog250"
  expect_page("throttled_legs", layout, us_with_triamese())
}

test "legs may leave a splitter, and have several hoses" with scenarios {
  layout = "200x4 thief([200x2.5, 100x3 100x2.5] siamese tip1-1/8, 200x1.75 fog150)"
  expect_page("legs_from_splitter", layout, us_with("share 10", in_place_of: "share 0.1"))
}

test "a leg whose share is 0 is still listed and shown" with scenarios {
  layout = "[600x1.5, 100x4] siamese fog250, fog150"
  expect_page("idle_leg", layout, us_with("share 100", in_place_of: "share 0.1"))
}

// Counts.

test "each copy that a count stands for has its own equipment and rows" with scenarios {
  expect_page("counts", "[2 of 300x2.5] siamese wye(2 of 150x1.75 fog150)")
}

test "LAYOUT has a count even if none was typed" with scenarios {
  layout = "200x3 thief(100x1.75 50x1.75 FOG150, 150X1.75 fog150, 200x2.5 fog250)"
  expect_page("untyped_count", layout)
}

test "a line with a count may have counts of its own" with scenarios {
  layout = "2 OF 200x3 wye(1 of 100x1.75 +20 fog125, 100x1.75 up 20 fog125),"
    + " 1 of [2 of 300x2.5, 300x3] triamese tip1-1/2"
  expect_page("nested_counts", layout, us_with_triamese())
}

// Layouts that come near to being refused as below zero.

test "a hose down a hillside gets its page" with scenarios {
  expect_page("hillside", "400x1.75 down 120 tip7/8")
}

test "exactly zero after an appliance is answered" with scenarios {
  expect_page("zero_after_appliance", "100x3 up 10 standpipe 300x3 down 210.8 fog150")
}

test "the pressure doesn't count after the appliance that legs go into" with scenarios {
  expect_page("appliance_after_legs", "[2 of 600x2.5] siamese down 200 tip1-1/2")
}

test "the pressure doesn't count after an appliance that follows a hose" with scenarios {
  expect_page("appliance_after_hose", "100x2.5 up 10 600x2.5 standpipe 100x2.5 down 150 tip1-1/8")
}
