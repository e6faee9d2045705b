// These tests run the real main on a simulated machine.
import server/scenarios { CommandResult, run_command, start_command, write_file }
import ./academies
import ./model
import ./samples

fn with_tool(scene: fn()) {
  files: [(Str, [u8]); 3] = [
    ("us", samples.us_file),
    ("metric", samples.metric_file),
    ("bad", "round 1\nround 2\n"),
  ]
  scenarios.run(main, autostart: false, files: files, scene)
}

test "a layout may be one argument or several" with scenarios {
  with_tool(() => {
    whole = run_command("--tables us '-10 100X1.750 FOG150'")
    expect whole.stdout.starts_with("LAYOUT\n  down 10 100x1.75 fog150\n")
    expect run_command("-t us -10 100X1.750 FOG150") == CommandResult { stdout: whole.stdout }
  })
}

test "a mistake in the layout is pointed out, and no exercise is printed" with scenarios {
  with_tool(() => {
    expect run_command("-t us '200×2.5\twye(175x1.75 fog150)'") == CommandResult {
      exit_code: 1,
      stderr: """
        hoselay: 175 ft isn't a whole number of 50 ft sections of 1.75 in hose
          200×2.5 wye(175x1.75 fog150)
                      ^

        """,
    }

    expect run_command("-t us +9000000000 +9000000000 fog150")
      == CommandResult { exit_code: 1, stderr: "hoselay: a figure comes to more than 9 billion\n" }
  })
}

// What the command gives for a layout that's below zero in `line`.
fn below_zero(line: Str, place: Str, pressure: Str) -> CommandResult {
  stderr = "hoselay: {line} works out below zero pressure {place}: {pressure}\n"
  CommandResult { exit_code: 1, stderr }
}

test "a layout that can't be pumped is refused" with scenarios {
  with_tool(() => {
    expect run_command("-t us '400x2.5 up 300 300x2.5 down 290 fog250'")
      == below_zero("L1", "after height change 1 (up 300 ft)", "-7.5 psi")
    expect run_command("-t us '200x3 wye(150x1.75 fog150, 300x2.5 down 200 tip1-1/8)'")
      == below_zero("L1.2", "at its start", "-7.9 psi")
    expect run_command("-t us '300x2.5 down 200 tip1-1/8'")
      == below_zero("L1", "at its start", "-7.9 psi")
    expect run_command("-t us '400x2.5 up 300 300x2.5 down 275.2 fog250'")
      == below_zero("L1", "after height change 1 (up 300 ft)", "-0.1 psi")
    expect run_command("-t us '200x2.5 fog250, 1000x1.75 down 10 300x2.5 down 250 fog150'")
      == below_zero("L2", "after height change 1 (down 10 ft)", "-11.5 psi")
  })
}

test "a mistake in the shorthand is reported ahead of a line that's below zero" with scenarios {
  with_tool(() => {
    run = run_command("-t us 'down 220 fog150, 75x3 fog150'")
    expect run.exit_code == 1
    expect run.stderr.starts_with("hoselay: 75 ft isn't a whole number")
  })
}

test "a hose down a hillside gets its page, with no caution" with scenarios {
  with_tool(() => {
    expect run_command("-t us '400x1.75 down 120 tip7/8'") == CommandResult {
      stdout: """
        LAYOUT
          400x1.75 down 120 tip7/8

        EQUIPMENT
          8 x  1.75 in hose (50 ft section)
          1 x  tip7/8 nozzle (160 gpm at 50 psi)

        STEP 1. Add up the nozzles beyond each line
          L1  pump to tip7/8  160 gpm

        STEP 2. Find the pressure lost in each line
          Friction loss = coefficient x (length / 100 ft) x (flow / 100 gpm)^2
          Friction and height are rounded to the nearest 0.1 psi.

          L1  400 ft of 1.75 in hose  15.5 x (400/100) x (160/100)^2  158.7 psi
              down 120 ft             0.5 x -120                      -60.0 psi
              total                                                    98.7 psi

        STEP 3. Add up each branch, from the pump to its nozzle
          Branch  Nozzle  Nozzle + line losses     Demand   Excess
          L1      tip7/8  50.0 + 98.7           148.7 psi  0.0 psi

        ANSWER
          Pump pressure: 148.7 psi at 160 gpm
          Branch L1 (tip7/8) sets the pressure.
          Nothing needs throttling.

        """,
    }
  })
}

test "a crest at exactly zero, or a throttled line down a hillside, is answered" with scenarios {
  with_tool(() => {
    crest = run_command("-t us '400x2.5 up 300 300x2.5 down 275 fog250'")
    expect crest.exit_code == 0
    expect crest.stdout.ends_with("""
      ANSWER
        Pump pressure: 200.0 psi at 250 gpm
        Branch L1 (fog250) sets the pressure.
        Nothing needs throttling.

      """)

    hillside = run_command("-t us '200x2.5 fog250, 500x2.5 100x1.75 down 300 fog150'")
    expect hillside.exit_code == 0
    expect hillside.stdout.ends_with("""
      ANSWER
        Pump pressure: 125.0 psi at 400 gpm
        Branch L1 (fog250) sets the pressure.
        Throttle L2 at the pump by 117.6 psi, down to 7.4 psi.

      """)
  })
}

test "an appliance is a step in its line" with scenarios {
  with_tool(() => {
    expect run_command("-t us '50x3 100x3 standpipe 50x3 up 40 100x1.75 fog150'") == CommandResult {
      stdout: """
        LAYOUT
          150x3 standpipe 50x3 up 40 100x1.75 fog150

        EQUIPMENT
          2 x  1.75 in hose (50 ft section)
          4 x  3 in hose (50 ft section)
          1 x  standpipe appliance (2 inlets)
          1 x  fog150 nozzle (150 gpm at 100 psi)

        STEP 1. Add up the nozzles beyond each line
          L1  pump to fog150  150 gpm

        STEP 2. Find the pressure lost in each line
          Friction loss = coefficient x (length / 100 ft) x (flow / 100 gpm)^2
          Friction and height are rounded to the nearest 0.1 psi.

          L1  150 ft of 3 in hose     0.8 x (150/100) x (150/100)^2    2.7 psi
              standpipe               from the tables                 25.0 psi
              50 ft of 3 in hose      0.8 x (50/100) x (150/100)^2     0.9 psi
              up 40 ft                0.5 x 40                        20.0 psi
              100 ft of 1.75 in hose  15.5 x (100/100) x (150/100)^2  34.9 psi
              total                                                   83.5 psi

        STEP 3. Add up each branch, from the pump to its nozzle
          Branch  Nozzle  Nozzle + line losses     Demand   Excess
          L1      fog150  100.0 + 83.5          183.5 psi  0.0 psi

        ANSWER
          Pump pressure: 183.5 psi at 150 gpm
          Branch L1 (fog150) sets the pressure.
          Nothing needs throttling.

        """,
    }
  })
}

test "tables that are missing or wrong end with 2" with scenarios {
  with_tool(() => {
    expect run_command("-t x fog150")
      == CommandResult { exit_code: 2, stderr: "hoselay: x: no such file or folder\n" }
    expect run_command("-t bad fog150")
      == CommandResult { exit_code: 2, stderr: "hoselay: bad: line 2: 'round' is given twice\n" }
  })
}

test "the tables and the layout are both needed" with scenarios {
  with_tool(() => {
    expect run_command("fog150").exit_code == 2
    expect run_command("-t us").exit_code == 2
    expect run_command("--help").stdout.contains("LENGTHxDIAMETER")
  })
}

test "a reader that goes away ends the tool with 141" with scenarios {
  with_tool(() => {
    process = start_command(each("-t us fog150", "--help"))
    process.close_output()
    expect process.wait_for_exit(1m) == 141
  })
}

const readme: [u8] = embed "../README.md"

test "the README's example is just what the command prints" with scenarios {
  text = readme.utf8_lossy()
  (_, some(example)) =
    text.cut_text("out/hoselay --tables tables/us.txt ") else panic("there's no command")
  (layout, some(rest)) = example.cut_text("\n\n```text\n") else panic("there's no page")
  with_tool(() => {
    expect run_command("-t us {layout}") == CommandResult { stdout: rest.cut_text("```").0 }
  })
}

test "the command gives the model's page or refusal, for any academy" (seed: u64) with scenarios {
  with_tool(
    () => for lesson in academies.lessons(seed) {
      write_file("own", lesson.tables_text())
      run = run_command("-t own '{lesson.layout_text()}'")
      if model.refusal(lesson) is some(reason) {
        expect run == CommandResult { exit_code: 1, stderr: "hoselay: {reason}\n" }
      } else {
        expect (run.exit_code, run.stderr) == (0, "")
        expect model.unpadded(run.stdout) == model.page(lesson)
      }
    }
  )
}
