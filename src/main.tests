// The command itself, run on a simulated machine. pages.tests compares its whole pages.
import server/scenarios { CommandResult, run_command, start_command, write_file }
import ./academies
import ./model
import ./samples { us_with }

// Runs `scene` on a machine that has the files us and bad.
pub fn with_tool(scene: fn()) {
  files: [(Str, [u8]); 2] = [("us", samples.us_file), ("bad", "round 1\nround 2\n")]
  scenarios.run(main, autostart: false, files: files, scene)
}

test "a layout may be one argument or several" with scenarios {
  with_tool(() => {
    whole = run_command("--tables us '-10 100X1.750 FOG150'")
    expect whole.stdout.starts_with("LAYOUT\n  down 10 100x1.75 fog150\n")
    expect run_command("-t us -10 100X1.750 FOG150") == CommandResult { stdout: whole.stdout }
  })
}

test "a mistake in the layout is pointed out, and no exercise is printed" with scenarios {
  with_tool(() => {
    expect run_command("-t us '200×2.5\twye(175x1.75 fog150)'") == CommandResult {
      exit_code: 1,
      stderr: """
        hoselay: 175 ft isn't a whole number of 50 ft sections of 1.75 in hose
          200×2.5 wye(175x1.75 fog150)
                      ^

        """,
    }

    expect run_command("-t us +9000000000 +9000000000 fog150")
      == CommandResult { exit_code: 1, stderr: "hoselay: a figure comes to more than 9 billion\n" }
  })
}

test "a mistake in the shorthand is reported ahead of a line that's below zero" with scenarios {
  (hose, length) = each(("75x3", 75), ("25x3 25x3", 25))
  with_tool(() => {
    run = run_command("-t us 'down 220 fog150, {hose} fog150'")
    expect (run.exit_code, run.stdout) == (1, "")
    expect run.stderr.starts_with(
      "hoselay: {length} ft isn't a whole number of 50 ft sections of 3 in hose\n"
    )
  })
}

test "a loss that's too large is reported ahead of a line that's below zero" with scenarios {
  with_tool(() => {
    expect run_command("-t us 'down 220 fog150, 9000000000x1.5 tip1-1/2'")
      == CommandResult { exit_code: 1, stderr: "hoselay: a figure comes to more than 9 billion\n" }
  })
}

test "legs need their inlets, their outlets and a share" with scenarios {
  with_tool(() => {
    expect run_command("-t us '[200x2.5, 200x2.5, 200x2.5] siamese fog250'") == CommandResult {
      exit_code: 1,
      stderr: """
        hoselay: siamese has too few inlets: 2 for 3 legs
          [200x2.5, 200x2.5, 200x2.5] siamese fog250
                                      ^

        """,
    }

    crowded = "200x4 wye([200x2.5, 200x2.5] siamese fog250, 200x1.75 fog150)"
    expect run_command("-t us '{crowded}'") == CommandResult {
      exit_code: 1,
      stderr: "hoselay: wye has 2 outlets, but its lines and legs need 3\n  {crowded}\n        ^\n",
    }

    write_file("own", us_with("", in_place_of: "share 0.1"))
    expect run_command("-t own '200x2.5 fog250'")
      == CommandResult { exit_code: 2, stderr: "hoselay: own: a line is missing: share FLOW\n" }
  })
}

test "a mistake with a count is pointed out" with scenarios {
  (layout, indent, message) = each(
    ("200x3 wye(3 of 150x1.75 fog150)", 6, "wye has 2 outlets, but 3 lines"),
    (
      "200x2.5 fog250, 0 of 150x1.75 fog150",
      16,
      "a count must be a whole number from 1, in digits alone",
    ),
    (
      "200x2.5 2 of 150x1.75 fog150",
      8,
      "a count can only be at the start of a line or a leg, and only once",
    ),
    (
      "201 of 200x3 wye(150x1.75 fog150, fog150)",
      0,
      "too many parts: a layout with a count may stand for at most 1,000",
    ),
  )
  stderr = "hoselay: {message}\n  {layout}\n  {" ".repeat(indent)}^\n"
  with_tool(() => {
    expect run_command("-t us '{layout}'") == CommandResult { exit_code: 1, stderr }
  })
}

test "tables that are missing or wrong end with 2" with scenarios {
  with_tool(() => {
    expect run_command("-t x fog150")
      == CommandResult { exit_code: 2, stderr: "hoselay: x: no such file or folder\n" }
    expect run_command("-t bad fog150")
      == CommandResult { exit_code: 2, stderr: "hoselay: bad: line 2: 'round' is given twice\n" }
  })
}

test "the tables and the layout are both needed" with scenarios {
  with_tool(() => {
    expect run_command("fog150").exit_code == 2
    expect run_command("-t us").exit_code == 2
    expect run_command("--help").stdout.contains("LENGTHxDIAMETER")
    expect run_command("--help").stdout.contains("[150x3, 150x2.5] standpipe")
    expect run_command("--help").stdout.contains("[2 of 300x2.5] siamese wye(2 of 150x1.75 fog150)")
  })
}

test "a reader that goes away ends the tool with 141" with scenarios {
  with_tool(() => {
    process = start_command(each("-t us fog150", "--help"))
    process.close_output()
    expect process.wait_for_exit(1m) == 141
  })
}

const readme: [u8] = embed "../README.md"

test "the README's example is just what the command prints" with scenarios {
  text = readme.utf8_lossy()
  (_, some(example)) =
    text.cut_text("out/hoselay --tables tables/us.txt ") else panic("there's no command")
  (layout, some(rest)) = example.cut_text("\n\n```text\n") else panic("there's no page")
  with_tool(() => {
    expect run_command("-t us {layout}") == CommandResult { stdout: rest.cut_text("```").0 }
  })
}

test "the command gives the model's page or refusal, for any academy" (seed: u64) with scenarios {
  with_tool(
    () => for lesson in academies.lessons(seed) {
      write_file("own", lesson.tables_text())
      run = run_command("-t own '{lesson.layout_text()}'")
      if model.refusal(lesson) is some(reason) {
        expect run == CommandResult { exit_code: 1, stderr: "hoselay: {reason}\n" }
      } else {
        expect (run.exit_code, run.stderr) == (0, "")
        expect model.unpadded(run.stdout) == model.page(lesson)
      }
    }
  )
}
