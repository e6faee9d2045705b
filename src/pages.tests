// Whole pages, just as the command prints them. Each one is a file in test/pages.
import server/scenarios { CommandResult, run_command, write_file }
import ./main { with_tool }
import ./samples { us_with }

const pages = embed "../test/pages/"

fn expect_page(name: Str, layout: Str, tables: Str = samples.us_file.utf8_lossy()) {
  (_, page) = pages.first_where(file => file.0 == "{name}.out") else panic("there's no {name}.out")
  with_tool(() => {
    write_file("own", tables)
    expect run_command("--tables own '{layout}'") == CommandResult { stdout: page.utf8_lossy() }
  })
}

test "a metric page rounds each half step away from zero" with scenarios {
  layout = "-2.55 60x65 wye(30x45 up 3.25 fog475, 45x38 fog360)"
  expect_page("metric", layout, samples.metric_file.utf8_lossy())
}

test "branches that tie may have throttled ones between them" with scenarios {
  expect_page(
    "tie_around_throttles",
    "200x4 thief(150x1.75 fog150, 100x2.5 wye(100x1.75 tip7/8, 50x1.75 tip7/8), 150x1.75 fog150)",
  )
}

test "a loss counts only over its threshold, and 'above 0' is no threshold" with scenarios {
  entries = """
    splitter gated outlets 2 loss 2.25 above 0
    appliance eductor inlets 1 loss 7 above 0
    appliance meter inlets 1 loss 3 above 150
    nozzle fog200 flow 200 pressure 75
    """
  layout = "100x3 siamese meter wye(eductor meter 100x1.75 fog150, gated(meter fog200))"
  expect_page("thresholds", layout, "{samples.us_file.utf8_lossy()}{entries}")
}

test "a leg whose share is 0 is still listed and shown" with scenarios {
  layout = "[600x1.5, 100x4] siamese fog250, fog150"
  expect_page("idle_leg", layout, us_with("share 0.1", "share 100"))
}
