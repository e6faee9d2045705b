// These tests run the real main on a simulated machine.
import server/scenarios { CommandResult, run_command, start_command, write_file }
import ./academies
import ./model
import ./samples { us_with }

// Runs `scene` on a machine that has the files us, metric and bad.
pub fn with_tool(scene: fn()) {
  files: [(Str, [u8]); 3] = [
    ("us", samples.us_file),
    ("metric", samples.metric_file),
    ("bad", "round 1\nround 2\n"),
  ]
  scenarios.run(main, autostart: false, files: files, scene)
}

test "a layout may be one argument or several" with scenarios {
  with_tool(() => {
    whole = run_command("--tables us '-10 100X1.750 FOG150'")
    expect whole.stdout.starts_with("LAYOUT\n  down 10 100x1.75 fog150\n")
    expect run_command("-t us -10 100X1.750 FOG150") == CommandResult { stdout: whole.stdout }
  })
}

test "a mistake in the layout is pointed out, and no exercise is printed" with scenarios {
  with_tool(() => {
    expect run_command("-t us '200×2.5\twye(175x1.75 fog150)'") == CommandResult {
      exit_code: 1,
      stderr: """
        hoselay: 175 ft isn't a whole number of 50 ft sections of 1.75 in hose
          200×2.5 wye(175x1.75 fog150)
                      ^

        """,
    }

    expect run_command("-t us +9000000000 +9000000000 fog150")
      == CommandResult { exit_code: 1, stderr: "hoselay: a figure comes to more than 9 billion\n" }
  })
}

// What the command gives for a layout that's below zero in `line`.
fn below_zero(line: Str, place: Str, pressure: Str) -> CommandResult {
  stderr = "hoselay: {line} works out below zero pressure {place}: {pressure}\n"
  CommandResult { exit_code: 1, stderr }
}

test "a layout that can't be pumped is refused" with scenarios {
  with_tool(() => {
    expect run_command("-t us '400x2.5 up 300 300x2.5 down 290 fog250'")
      == below_zero("L1", "after height change 1 (up 300 ft)", "-7.5 psi")
    expect run_command("-t us '200x3 wye(150x1.75 fog150, 300x2.5 down 200 tip1-1/8)'")
      == below_zero("L1.2", "at its start", "-7.9 psi")
    expect run_command("-t us '300x2.5 down 200 tip1-1/8'")
      == below_zero("L1", "at its start", "-7.9 psi")
    expect run_command("-t us '400x2.5 up 300 300x2.5 down 275.2 fog250'")
      == below_zero("L1", "after height change 1 (up 300 ft)", "-0.1 psi")
    expect run_command("-t us '200x2.5 fog250, 1000x1.75 down 10 300x2.5 down 250 fog150'")
      == below_zero("L2", "after height change 1 (down 10 ft)", "-11.5 psi")
  })
}

test "a mistake in the shorthand is reported ahead of a line that's below zero" with scenarios {
  (hose, length) = each(("75x3", 75), ("25x3 25x3", 25))
  with_tool(() => {
    run = run_command("-t us 'down 220 fog150, {hose} fog150'")
    expect (run.exit_code, run.stdout) == (1, "")
    expect run.stderr.starts_with(
      "hoselay: {length} ft isn't a whole number of 50 ft sections of 3 in hose\n"
    )
  })
}

test "a loss that's too large is reported ahead of a line that's below zero" with scenarios {
  with_tool(() => {
    expect run_command("-t us 'down 220 fog150, 9000000000x1.5 tip1-1/2'")
      == CommandResult { exit_code: 1, stderr: "hoselay: a figure comes to more than 9 billion\n" }
  })
}

test "a hose down a hillside gets its page, with no caution" with scenarios {
  with_tool(() => {
    expect run_command("-t us '400x1.75 down 120 tip7/8'") == CommandResult {
      stdout: """
        LAYOUT
          400x1.75 down 120 tip7/8

        EQUIPMENT
          8 x  1.75 in hose (50 ft section)
          1 x  tip7/8 nozzle (160 gpm at 50 psi)

        STEP 1. Add up the nozzles beyond each line
          L1  pump to tip7/8  160 gpm

        STEP 2. Find the pressure lost in each line
          Friction loss = coefficient x (length / 100 ft) x (flow / 100 gpm)^2
          Friction and height are rounded to the nearest 0.1 psi.

          L1  400 ft of 1.75 in hose  15.5 x (400/100) x (160/100)^2  158.7 psi
              down 120 ft             0.5 x -120                      -60.0 psi
              total                                                    98.7 psi

        STEP 3. Add up each branch, from the pump to its nozzle
          Branch  Nozzle  Nozzle + line losses     Demand   Excess
          L1      tip7/8  50.0 + 98.7           148.7 psi  0.0 psi

        ANSWER
          Pump pressure: 148.7 psi at 160 gpm
          Branch L1 (tip7/8) sets the pressure.
          Nothing needs throttling.

        """,
    }
  })
}

test "a crest at exactly zero, or a throttled line down a hillside, is answered" with scenarios {
  with_tool(() => {
    crest = run_command("-t us '400x2.5 up 300 300x2.5 down 275 fog250'")
    expect crest.exit_code == 0
    expect crest.stdout.ends_with("""
      ANSWER
        Pump pressure: 200.0 psi at 250 gpm
        Branch L1 (fog250) sets the pressure.
        Nothing needs throttling.

      """)

    hillside = run_command("-t us '200x2.5 fog250, 500x2.5 100x1.75 down 300 fog150'")
    expect hillside.exit_code == 0
    expect hillside.stdout.ends_with("""
      ANSWER
        Pump pressure: 125.0 psi at 400 gpm
        Branch L1 (fog250) sets the pressure.
        Throttle L2 at the pump by 117.6 psi, down to 7.4 psi.

      """)
  })
}

test "an appliance is a step in its line" with scenarios {
  with_tool(() => {
    expect run_command("-t us '50x3 100x3 standpipe 50x3 up 40 100x1.75 fog150'") == CommandResult {
      stdout: """
        LAYOUT
          150x3 standpipe 50x3 up 40 100x1.75 fog150

        EQUIPMENT
          2 x  1.75 in hose (50 ft section)
          4 x  3 in hose (50 ft section)
          1 x  standpipe appliance (2 inlets)
          1 x  fog150 nozzle (150 gpm at 100 psi)

        STEP 1. Add up the nozzles beyond each line
          L1  pump to fog150  150 gpm

        STEP 2. Find the pressure lost in each line
          Friction loss = coefficient x (length / 100 ft) x (flow / 100 gpm)^2
          Friction and height are rounded to the nearest 0.1 psi.

          L1  150 ft of 3 in hose     0.8 x (150/100) x (150/100)^2    2.7 psi
              standpipe               from the tables                 25.0 psi
              50 ft of 3 in hose      0.8 x (50/100) x (150/100)^2     0.9 psi
              up 40 ft                0.5 x 40                        20.0 psi
              100 ft of 1.75 in hose  15.5 x (100/100) x (150/100)^2  34.9 psi
              total                                                   83.5 psi

        STEP 3. Add up each branch, from the pump to its nozzle
          Branch  Nozzle  Nozzle + line losses     Demand   Excess
          L1      fog150  100.0 + 83.5          183.5 psi  0.0 psi

        ANSWER
          Pump pressure: 183.5 psi at 150 gpm
          Branch L1 (fog150) sets the pressure.
          Nothing needs throttling.

        """,
    }
  })
}

test "a layout that's below zero after an appliance is refused" with scenarios {
  with_tool(() => {
    expect run_command("-t us '100x3 up 10 standpipe 300x3 down 230 fog150'")
      == below_zero("L1", "after appliance 1 (standpipe)", "-9.6 psi")
    expect run_command("-t us '200x3 wye(150x1.75 fog150, standpipe 200x2.5 down 140 tip7/8)'")
      == below_zero("L1.2", "after appliance 1 (standpipe)", "-9.8 psi")
    expect run_command("-t us '100x3 up 10 standpipe 300x3 down 211 fog150'")
      == below_zero("L1", "after appliance 1 (standpipe)", "-0.1 psi")
    expect run_command(
      "-t us '[2 of 100x3] siamese down 10 standpipe LADDERPIPE 300x3 down 230 fog150'"
    ) == below_zero("L1", "after appliance 3 (ladderpipe)", "-9.6 psi")
    expect run_command("-t us '100x3 up 10 standpipe up 10 300x3 down 250 fog150'")
      == below_zero("L1", "after appliance 1 (standpipe)", "-14.6 psi")
  })
}

test "exactly zero after an appliance is answered" with scenarios {
  with_tool(() => {
    layout = "100x3 up 10 standpipe 300x3 down 210.8 fog150"
    expect run_command("-t us '{layout}'") == CommandResult {
      stdout: """
        LAYOUT
          100x3 up 10 standpipe 300x3 down 210.8 fog150

        EQUIPMENT
          8 x  3 in hose (50 ft section)
          1 x  standpipe appliance (2 inlets)
          1 x  fog150 nozzle (150 gpm at 100 psi)

        STEP 1. Add up the nozzles beyond each line
          L1  pump to fog150  150 gpm

        STEP 2. Find the pressure lost in each line
          Friction loss = coefficient x (length / 100 ft) x (flow / 100 gpm)^2
          Friction and height are rounded to the nearest 0.1 psi.

          L1  100 ft of 3 in hose  0.8 x (100/100) x (150/100)^2     1.8 psi
              up 10 ft             0.5 x 10                          5.0 psi
              standpipe            from the tables                  25.0 psi
              300 ft of 3 in hose  0.8 x (300/100) x (150/100)^2     5.4 psi
              down 210.8 ft        0.5 x -210.8                   -105.4 psi
              total                                                -68.2 psi

        STEP 3. Add up each branch, from the pump to its nozzle
          Branch  Nozzle  Nozzle + line losses    Demand   Excess
          L1      fog150  100.0 - 68.2          31.8 psi  0.0 psi

        ANSWER
          Pump pressure: 31.8 psi at 150 gpm
          Branch L1 (fog150) sets the pressure.
          Nothing needs throttling.

        """,
    }
  })
}

test "the pressure doesn't count after the appliance that legs go into" with scenarios {
  with_tool(() => {
    layout = "[2 of 600x2.5] siamese down 200 tip1-1/2"
    expect run_command("-t us '{layout}'") == CommandResult {
      stdout: """
        LAYOUT
          [2 of 600x2.5] siamese down 200 tip1-1/2

        EQUIPMENT
          24 x  2.5 in hose (50 ft section)
           1 x  siamese appliance (2 inlets)
           1 x  tip1-1/2 nozzle (600 gpm at 80 psi)

        STEP 1. Add up the nozzles beyond each line
          L1  pump to tip1-1/2  600 gpm
              legs to siamese   300 + 300 = 600 gpm

        STEP 2. Find the pressure lost in each line
          Friction loss = coefficient x (length / 100 ft) x (flow / 100 gpm)^2
          Friction and height are rounded to the nearest 0.1 psi.
          Legs share their line's flow, in portions of 0.1 gpm, to even out their losses.

          L1  leg 1: 600 ft of 2.5 in hose  2 x (600/100) x (300/100)^2 = 108.0
              leg 2: 600 ft of 2.5 in hose  2 x (600/100) x (300/100)^2 = 108.0
              legs                          greatest of 108.0, 108.0              108.0 psi
              siamese                       600 is over 350 gpm                    10.0 psi
              down 200 ft                   0.5 x -200                           -100.0 psi
              total                                                                18.0 psi

        STEP 3. Add up each branch, from the pump to its nozzle
          Branch  Nozzle    Nozzle + line losses    Demand   Excess
          L1      tip1-1/2  80.0 + 18.0           98.0 psi  0.0 psi

        ANSWER
          Pump pressure: 98.0 psi at 600 gpm
          Branch L1 (tip1-1/2) sets the pressure.
          Nothing needs throttling.

        """,
    }
  })
}

test "the pressure doesn't count after an appliance that follows a hose" with scenarios {
  with_tool(() => {
    layout = "100x2.5 up 10 600x2.5 standpipe 100x2.5 down 150 tip1-1/8"
    expect run_command("-t us '{layout}'") == CommandResult {
      stdout: """
        LAYOUT
          100x2.5 up 10 600x2.5 standpipe 100x2.5 down 150 tip1-1/8

        EQUIPMENT
          16 x  2.5 in hose (50 ft section)
           1 x  standpipe appliance (2 inlets)
           1 x  tip1-1/8 nozzle (265 gpm at 50 psi)

        STEP 1. Add up the nozzles beyond each line
          L1  pump to tip1-1/8  265 gpm

        STEP 2. Find the pressure lost in each line
          Friction loss = coefficient x (length / 100 ft) x (flow / 100 gpm)^2
          Friction and height are rounded to the nearest 0.1 psi.

          L1  100 ft of 2.5 in hose  2 x (100/100) x (265/100)^2   14.0 psi
              up 10 ft               0.5 x 10                       5.0 psi
              600 ft of 2.5 in hose  2 x (600/100) x (265/100)^2   84.3 psi
              standpipe              from the tables               25.0 psi
              100 ft of 2.5 in hose  2 x (100/100) x (265/100)^2   14.0 psi
              down 150 ft            0.5 x -150                   -75.0 psi
              total                                                67.3 psi

        STEP 3. Add up each branch, from the pump to its nozzle
          Branch  Nozzle    Nozzle + line losses     Demand   Excess
          L1      tip1-1/8  50.0 + 67.3           117.3 psi  0.0 psi

        ANSWER
          Pump pressure: 117.3 psi at 265 gpm
          Branch L1 (tip1-1/8) sets the pressure.
          Nothing needs throttling.

        """,
    }
  })
}

fn us_with_triamese() -> Text {
  triamese = "appliance triamese inlets 3 loss 10 above 350\nappliance standpipe"
  us_with("appliance standpipe", triamese)
}

test "twin lines feed a standpipe" with scenarios {
  with_tool(() => {
    layout = "[150x3,100x2.5 50X2.5]STANDPIPE +100 wye(150x1.75 fog150, 100x1.75 tip7/8)"
    expect run_command("-t us '{layout}'") == CommandResult {
      stdout: """
        LAYOUT
          [150x3, 150x2.5] standpipe up 100 wye(150x1.75 fog150, 100x1.75 tip7/8)

        EQUIPMENT
          5 x  1.75 in hose (50 ft section)
          3 x  2.5 in hose (50 ft section)
          3 x  3 in hose (50 ft section)
          1 x  wye splitter (2 outlets)
          1 x  standpipe appliance (2 inlets)
          1 x  fog150 nozzle (150 gpm at 100 psi)
          1 x  tip7/8 nozzle (160 gpm at 50 psi)

        STEP 1. Add up the nozzles beyond each line
          L1    pump to wye        150 + 160 = 310 gpm
                legs to standpipe  189.9 + 120.1 = 310 gpm
          L1.1  wye to fog150      150 gpm
          L1.2  wye to tip7/8      160 gpm

        STEP 2. Find the pressure lost in each line
          Friction loss = coefficient x (length / 100 ft) x (flow / 100 gpm)^2
          Friction and height are rounded to the nearest 0.1 psi.
          Legs share their line's flow, in portions of 0.1 gpm, to even out their losses.

          L1    leg 1: 150 ft of 3 in hose    0.8 x (150/100) x (189.9/100)^2 = 4.3
                leg 2: 150 ft of 2.5 in hose  2 x (150/100) x (120.1/100)^2 = 4.3
                legs                          greatest of 4.3, 4.3                    4.3 psi
                standpipe                     from the tables                        25.0 psi
                up 100 ft                     0.5 x 100                              50.0 psi
                wye                           310 isn't over 350 gpm                  0.0 psi
                total                                                                79.3 psi
          L1.1  150 ft of 1.75 in hose        15.5 x (150/100) x (150/100)^2         52.3 psi
          L1.2  100 ft of 1.75 in hose        15.5 x (100/100) x (160/100)^2         39.7 psi

        STEP 3. Add up each branch, from the pump to its nozzle
          Branch  Nozzle  Nozzle + line losses     Demand    Excess
          L1.1    fog150  100.0 + 79.3 + 52.3   231.6 psi   0.0 psi
          L1.2    tip7/8  50.0 + 79.3 + 39.7    169.0 psi  62.6 psi

        ANSWER
          Pump pressure: 231.6 psi at 310 gpm
          Branch L1.1 (fog150) sets the pressure.
          Throttle L1.2 at the wye by 62.6 psi, down to 89.7 psi.

        """,
    }
  })
}

test "a line with legs is throttled as one" with scenarios {
  with_tool(() => {
    write_file("triamese", us_with_triamese())
    layout = "[300x2.5, 300x2.5] siamese 100x4 ladderpipe up 65 tip1-1/2,"
      + " [200x2.5, 200x2.5, 200x2.5] triamese fog250"
    expect run_command("-t triamese '{layout}'") == CommandResult {
      stdout: """
        LAYOUT
          [2 of 300x2.5] siamese 100x4 ladderpipe up 65 tip1-1/2, [3 of 200x2.5] triamese fog250

        EQUIPMENT
          24 x  2.5 in hose (50 ft section)
           1 x  4 in hose (100 ft section)
           1 x  siamese appliance (2 inlets)
           1 x  triamese appliance (3 inlets)
           1 x  ladderpipe appliance (1 inlet)
           1 x  fog250 nozzle (250 gpm at 100 psi)
           1 x  tip1-1/2 nozzle (600 gpm at 80 psi)

        STEP 1. Add up the nozzles beyond each line
          L1    pump to tip1-1/2  600 gpm
                legs to siamese   300 + 300 = 600 gpm
          L2    pump to fog250    250 gpm
                legs to triamese  83.4 + 83.3 + 83.3 = 250 gpm
          Pump  all lines         600 + 250 = 850 gpm

        STEP 2. Find the pressure lost in each line
          Friction loss = coefficient x (length / 100 ft) x (flow / 100 gpm)^2
          Friction and height are rounded to the nearest 0.1 psi.
          Legs share their line's flow, in portions of 0.1 gpm, to even out their losses.

          L1  leg 1: 300 ft of 2.5 in hose  2 x (300/100) x (300/100)^2 = 54.0
              leg 2: 300 ft of 2.5 in hose  2 x (300/100) x (300/100)^2 = 54.0
              legs                          greatest of 54.0, 54.0               54.0 psi
              siamese                       600 is over 350 gpm                  10.0 psi
              100 ft of 4 in hose           0.2 x (100/100) x (600/100)^2         7.2 psi
              ladderpipe                    from the tables                      25.0 psi
              up 65 ft                      0.5 x 65                             32.5 psi
              total                                                             128.7 psi
          L2  leg 1: 200 ft of 2.5 in hose  2 x (200/100) x (83.4/100)^2 = 2.8
              leg 2: 200 ft of 2.5 in hose  2 x (200/100) x (83.3/100)^2 = 2.8
              leg 3: 200 ft of 2.5 in hose  2 x (200/100) x (83.3/100)^2 = 2.8
              legs                          greatest of 2.8, 2.8, 2.8             2.8 psi
              triamese                      250 isn't over 350 gpm                0.0 psi
              total                                                               2.8 psi

        STEP 3. Add up each branch, from the pump to its nozzle
          Branch  Nozzle    Nozzle + line losses     Demand     Excess
          L1      tip1-1/2  80.0 + 128.7          208.7 psi    0.0 psi
          L2      fog250    100.0 + 2.8           102.8 psi  105.9 psi

        ANSWER
          Pump pressure: 208.7 psi at 850 gpm
          Branch L1 (tip1-1/2) sets the pressure.
          Throttle each leg of L2 at the pump by 105.9 psi, down to 102.8 psi.

        """,
    }
  })
}

test "legs may leave a splitter, and have several hoses" with scenarios {
  with_tool(() => {
    write_file("coarse", us_with("share 0.1", "share 10"))
    layout = "200x4 thief([200x2.5, 100x3 100x2.5] siamese tip1-1/8, 200x1.75 fog150)"
    expect run_command("-t coarse '{layout}'") == CommandResult {
      stdout: """
        LAYOUT
          200x4 thief([200x2.5, 100x3 100x2.5] siamese tip1-1/8, 200x1.75 fog150)

        EQUIPMENT
          4 x  1.75 in hose (50 ft section)
          6 x  2.5 in hose (50 ft section)
          2 x  3 in hose (50 ft section)
          2 x  4 in hose (100 ft section)
          1 x  thief splitter (3 outlets)
          1 x  siamese appliance (2 inlets)
          1 x  fog150 nozzle (150 gpm at 100 psi)
          1 x  tip1-1/8 nozzle (265 gpm at 50 psi)

        STEP 1. Add up the nozzles beyond each line
          L1    pump to thief      265 + 150 = 415 gpm
          L1.1  thief to tip1-1/8  265 gpm
                legs to siamese    120 + 145 = 265 gpm
          L1.2  thief to fog150    150 gpm

        STEP 2. Find the pressure lost in each line
          Friction loss = coefficient x (length / 100 ft) x (flow / 100 gpm)^2
          Friction and height are rounded to the nearest 0.1 psi.
          Legs share their line's flow, in portions of 10 gpm, to even out their losses.

          L1    200 ft of 4 in hose           0.2 x (200/100) x (415/100)^2         6.9 psi
                thief                         415 is over 350 gpm                  10.0 psi
                total                                                              16.9 psi
          L1.1  leg 1: 200 ft of 2.5 in hose  2 x (200/100) x (120/100)^2 = 5.8
                leg 2: 100 ft of 3 in hose    0.8 x (100/100) x (145/100)^2 = 1.7
                leg 2: 100 ft of 2.5 in hose  2 x (100/100) x (145/100)^2 = 4.2
                legs                          greatest of 5.8, 1.7 + 4.2            5.9 psi
                siamese                       265 isn't over 350 gpm                0.0 psi
                total                                                               5.9 psi
          L1.2  200 ft of 1.75 in hose        15.5 x (200/100) x (150/100)^2       69.8 psi

        STEP 3. Add up each branch, from the pump to its nozzle
          Branch  Nozzle    Nozzle + line losses     Demand     Excess
          L1.1    tip1-1/8  50.0 + 16.9 + 5.9      72.8 psi  113.9 psi
          L1.2    fog150    100.0 + 16.9 + 69.8   186.7 psi    0.0 psi

        ANSWER
          Pump pressure: 186.7 psi at 415 gpm
          Branch L1.2 (fog150) sets the pressure.
          Throttle each leg of L1.1 at the thief by 113.9 psi, down to 55.9 psi.

        """,
    }
  })
}

test "legs need their inlets, their outlets and a share, and can't be below zero" with scenarios {
  with_tool(() => {
    expect run_command("-t us '[200x2.5, 200x2.5, 200x2.5] siamese fog250'") == CommandResult {
      exit_code: 1,
      stderr: """
        hoselay: siamese has too few inlets: 2 for 3 legs
          [200x2.5, 200x2.5, 200x2.5] siamese fog250
                                      ^

        """,
    }

    crowded = "200x4 wye([200x2.5, 200x2.5] siamese fog250, 200x1.75 fog150)"
    expect run_command("-t us '{crowded}'") == CommandResult {
      exit_code: 1,
      stderr: "hoselay: wye has 2 outlets, but its lines and legs need 3\n  {crowded}\n        ^\n",
    }

    expect run_command("-t us '[400x2.5, 400x2.5] standpipe up 300 300x2.5 down 290 fog250'")
      == below_zero("L1", "after height change 1 (up 300 ft)", "-7.5 psi")

    write_file("own", us_with("share 0.1", ""))
    expect run_command("-t own '200x2.5 fog250'")
      == CommandResult { exit_code: 2, stderr: "hoselay: own: a line is missing: share FLOW\n" }
  })
}

test "each copy that a count stands for has its own equipment and rows" with scenarios {
  with_tool(() => {
    layout = "[2 of 300x2.5] siamese wye(2 of 150x1.75 fog150)"
    expect run_command("-t us '{layout}'") == CommandResult {
      stdout: """
        LAYOUT
          [2 of 300x2.5] siamese wye(2 of 150x1.75 fog150)

        EQUIPMENT
           6 x  1.75 in hose (50 ft section)
          12 x  2.5 in hose (50 ft section)
           1 x  wye splitter (2 outlets)
           1 x  siamese appliance (2 inlets)
           2 x  fog150 nozzle (150 gpm at 100 psi)

        STEP 1. Add up the nozzles beyond each line
          L1    pump to wye      150 + 150 = 300 gpm
                legs to siamese  150 + 150 = 300 gpm
          L1.1  wye to fog150    150 gpm
          L1.2  wye to fog150    150 gpm

        STEP 2. Find the pressure lost in each line
          Friction loss = coefficient x (length / 100 ft) x (flow / 100 gpm)^2
          Friction and height are rounded to the nearest 0.1 psi.
          Legs share their line's flow, in portions of 0.1 gpm, to even out their losses.

          L1    leg 1: 300 ft of 2.5 in hose  2 x (300/100) x (150/100)^2 = 13.5
                leg 2: 300 ft of 2.5 in hose  2 x (300/100) x (150/100)^2 = 13.5
                legs                          greatest of 13.5, 13.5              13.5 psi
                siamese                       300 isn't over 350 gpm               0.0 psi
                wye                           300 isn't over 350 gpm               0.0 psi
                total                                                             13.5 psi
          L1.1  150 ft of 1.75 in hose        15.5 x (150/100) x (150/100)^2      52.3 psi
          L1.2  150 ft of 1.75 in hose        15.5 x (150/100) x (150/100)^2      52.3 psi

        STEP 3. Add up each branch, from the pump to its nozzle
          Branch  Nozzle  Nozzle + line losses     Demand   Excess
          L1.1    fog150  100.0 + 13.5 + 52.3   165.8 psi  0.0 psi
          L1.2    fog150  100.0 + 13.5 + 52.3   165.8 psi  0.0 psi

        ANSWER
          Pump pressure: 165.8 psi at 300 gpm
          Branch L1.1 (fog150) sets the pressure.
          Branch L1.2 (fog150) sets the pressure.
          Nothing needs throttling.

        """,
    }
  })
}

test "LAYOUT has a count even if none was typed" with scenarios {
  with_tool(() => {
    layout = "200x3 thief(100x1.75 50x1.75 FOG150, 150X1.75 fog150, 200x2.5 fog250)"
    expect run_command("-t us '{layout}'") == CommandResult {
      stdout: """
        LAYOUT
          200x3 thief(2 of 150x1.75 fog150, 200x2.5 fog250)

        EQUIPMENT
          6 x  1.75 in hose (50 ft section)
          4 x  2.5 in hose (50 ft section)
          4 x  3 in hose (50 ft section)
          1 x  thief splitter (3 outlets)
          2 x  fog150 nozzle (150 gpm at 100 psi)
          1 x  fog250 nozzle (250 gpm at 100 psi)

        STEP 1. Add up the nozzles beyond each line
          L1    pump to thief    150 + 150 + 250 = 550 gpm
          L1.1  thief to fog150  150 gpm
          L1.2  thief to fog150  150 gpm
          L1.3  thief to fog250  250 gpm

        STEP 2. Find the pressure lost in each line
          Friction loss = coefficient x (length / 100 ft) x (flow / 100 gpm)^2
          Friction and height are rounded to the nearest 0.1 psi.

          L1    200 ft of 3 in hose     0.8 x (200/100) x (550/100)^2   48.4 psi
                thief                   550 is over 350 gpm             10.0 psi
                total                                                   58.4 psi
          L1.1  150 ft of 1.75 in hose  15.5 x (150/100) x (150/100)^2  52.3 psi
          L1.2  150 ft of 1.75 in hose  15.5 x (150/100) x (150/100)^2  52.3 psi
          L1.3  200 ft of 2.5 in hose   2 x (200/100) x (250/100)^2     25.0 psi

        STEP 3. Add up each branch, from the pump to its nozzle
          Branch  Nozzle  Nozzle + line losses     Demand    Excess
          L1.1    fog150  100.0 + 58.4 + 52.3   210.7 psi   0.0 psi
          L1.2    fog150  100.0 + 58.4 + 52.3   210.7 psi   0.0 psi
          L1.3    fog250  100.0 + 58.4 + 25.0   183.4 psi  27.3 psi

        ANSWER
          Pump pressure: 210.7 psi at 550 gpm
          Branch L1.1 (fog150) sets the pressure.
          Branch L1.2 (fog150) sets the pressure.
          Throttle L1.3 at the thief by 27.3 psi, down to 125.0 psi.

        """,
    }
  })
}

test "a line with a count may have counts of its own" with scenarios {
  with_tool(() => {
    write_file("triamese", us_with_triamese())
    layout = "2 OF 200x3 wye(1 of 100x1.75 +20 fog125, 100x1.75 up 20 fog125),"
      + " 1 of [2 of 300x2.5, 300x3] triamese tip1-1/2"
    expect run_command("-t triamese '{layout}'") == CommandResult {
      stdout: """
        LAYOUT
          2 of 200x3 wye(2 of 100x1.75 up 20 fog125), [2 of 300x2.5, 300x3] triamese tip1-1/2

        EQUIPMENT
           8 x  1.75 in hose (50 ft section)
          12 x  2.5 in hose (50 ft section)
          14 x  3 in hose (50 ft section)
           2 x  wye splitter (2 outlets)
           1 x  triamese appliance (3 inlets)
           4 x  fog125 nozzle (125 gpm at 100 psi)
           1 x  tip1-1/2 nozzle (600 gpm at 80 psi)

        STEP 1. Add up the nozzles beyond each line
          L1    pump to wye       125 + 125 = 250 gpm
          L1.1  wye to fog125     125 gpm
          L1.2  wye to fog125     125 gpm
          L2    pump to wye       125 + 125 = 250 gpm
          L2.1  wye to fog125     125 gpm
          L2.2  wye to fog125     125 gpm
          L3    pump to tip1-1/2  600 gpm
                legs to triamese  167.6 + 167.5 + 264.9 = 600 gpm
          Pump  all lines         250 + 250 + 600 = 1100 gpm

        STEP 2. Find the pressure lost in each line
          Friction loss = coefficient x (length / 100 ft) x (flow / 100 gpm)^2
          Friction and height are rounded to the nearest 0.1 psi.
          Legs share their line's flow, in portions of 0.1 gpm, to even out their losses.

          L1    200 ft of 3 in hose           0.8 x (200/100) x (250/100)^2           10.0 psi
                wye                           250 isn't over 350 gpm                   0.0 psi
                total                                                                 10.0 psi
          L1.1  100 ft of 1.75 in hose        15.5 x (100/100) x (125/100)^2          24.2 psi
                up 20 ft                      0.5 x 20                                10.0 psi
                total                                                                 34.2 psi
          L1.2  100 ft of 1.75 in hose        15.5 x (100/100) x (125/100)^2          24.2 psi
                up 20 ft                      0.5 x 20                                10.0 psi
                total                                                                 34.2 psi
          L2    200 ft of 3 in hose           0.8 x (200/100) x (250/100)^2           10.0 psi
                wye                           250 isn't over 350 gpm                   0.0 psi
                total                                                                 10.0 psi
          L2.1  100 ft of 1.75 in hose        15.5 x (100/100) x (125/100)^2          24.2 psi
                up 20 ft                      0.5 x 20                                10.0 psi
                total                                                                 34.2 psi
          L2.2  100 ft of 1.75 in hose        15.5 x (100/100) x (125/100)^2          24.2 psi
                up 20 ft                      0.5 x 20                                10.0 psi
                total                                                                 34.2 psi
          L3    leg 1: 300 ft of 2.5 in hose  2 x (300/100) x (167.6/100)^2 = 16.9
                leg 2: 300 ft of 2.5 in hose  2 x (300/100) x (167.5/100)^2 = 16.8
                leg 3: 300 ft of 3 in hose    0.8 x (300/100) x (264.9/100)^2 = 16.8
                legs                          greatest of 16.9, 16.8, 16.8            16.9 psi
                triamese                      600 is over 350 gpm                     10.0 psi
                total                                                                 26.9 psi

        STEP 3. Add up each branch, from the pump to its nozzle
          Branch  Nozzle    Nozzle + line losses     Demand    Excess
          L1.1    fog125    100.0 + 10.0 + 34.2   144.2 psi   0.0 psi
          L1.2    fog125    100.0 + 10.0 + 34.2   144.2 psi   0.0 psi
          L2.1    fog125    100.0 + 10.0 + 34.2   144.2 psi   0.0 psi
          L2.2    fog125    100.0 + 10.0 + 34.2   144.2 psi   0.0 psi
          L3      tip1-1/2  80.0 + 26.9           106.9 psi  37.3 psi

        ANSWER
          Pump pressure: 144.2 psi at 1100 gpm
          Branch L1.1 (fog125) sets the pressure.
          Branch L1.2 (fog125) sets the pressure.
          Branch L2.1 (fog125) sets the pressure.
          Branch L2.2 (fog125) sets the pressure.
          Throttle each leg of L3 at the pump by 37.3 psi, down to 106.9 psi.

        """,
    }
  })
}

test "a mistake with a count is pointed out" with scenarios {
  (layout, indent, message) = each(
    ("200x3 wye(3 of 150x1.75 fog150)", 6, "wye has 2 outlets, but 3 lines"),
    (
      "200x2.5 fog250, 0 of 150x1.75 fog150",
      16,
      "a count must be a whole number from 1, in digits alone",
    ),
    (
      "200x2.5 2 of 150x1.75 fog150",
      8,
      "a count can only be at the start of a line or a leg, and only once",
    ),
    (
      "201 of 200x3 wye(150x1.75 fog150, fog150)",
      0,
      "too many parts: a layout with a count may stand for at most 1,000",
    ),
  )
  stderr = "hoselay: {message}\n  {layout}\n  {" ".repeat(indent)}^\n"
  with_tool(() => {
    expect run_command("-t us '{layout}'") == CommandResult { exit_code: 1, stderr }
  })
}

test "a refusal numbers the lines as if the copies were written out" with scenarios {
  with_tool(() => {
    expect run_command("-t us '2 of 200x2.5 fog250, 2 of 300x2.5 down 200 tip1-1/8'")
      == below_zero("L3", "at its start", "-7.9 psi")
  })
}

test "tables that are missing or wrong end with 2" with scenarios {
  with_tool(() => {
    expect run_command("-t x fog150")
      == CommandResult { exit_code: 2, stderr: "hoselay: x: no such file or folder\n" }
    expect run_command("-t bad fog150")
      == CommandResult { exit_code: 2, stderr: "hoselay: bad: line 2: 'round' is given twice\n" }
  })
}

test "the tables and the layout are both needed" with scenarios {
  with_tool(() => {
    expect run_command("fog150").exit_code == 2
    expect run_command("-t us").exit_code == 2
    expect run_command("--help").stdout.contains("LENGTHxDIAMETER")
    expect run_command("--help").stdout.contains("[150x3, 150x2.5] standpipe")
    expect run_command("--help").stdout.contains("[2 of 300x2.5] siamese wye(2 of 150x1.75 fog150)")
  })
}

test "a reader that goes away ends the tool with 141" with scenarios {
  with_tool(() => {
    process = start_command(each("-t us fog150", "--help"))
    process.close_output()
    expect process.wait_for_exit(1m) == 141
  })
}

const readme: [u8] = embed "../README.md"

test "the README's example is just what the command prints" with scenarios {
  text = readme.utf8_lossy()
  (_, some(example)) =
    text.cut_text("out/hoselay --tables tables/us.txt ") else panic("there's no command")
  (layout, some(rest)) = example.cut_text("\n\n```text\n") else panic("there's no page")
  with_tool(() => {
    expect run_command("-t us {layout}") == CommandResult { stdout: rest.cut_text("```").0 }
  })
}

test "the command gives the model's page or refusal, for any academy" (seed: u64) with scenarios {
  with_tool(
    () => for lesson in academies.lessons(seed) {
      write_file("own", lesson.tables_text())
      run = run_command("-t own '{lesson.layout_text()}'")
      if model.refusal(lesson) is some(reason) {
        expect run == CommandResult { exit_code: 1, stderr: "hoselay: {reason}\n" }
      } else {
        expect (run.exit_code, run.stderr) == (0, "")
        expect model.unpadded(run.stdout) == model.page(lesson)
      }
    }
  )
}
