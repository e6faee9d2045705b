// These tests run the real main on a simulated machine.
import server/scenarios { CommandResult, run_command, start_command, write_file }
import ./academies
import ./model
import ./samples

fn with_tool(scene: fn()) {
  files: [(Str, [u8]); 3] = [
    ("us", samples.us_file),
    ("metric", samples.metric_file),
    ("bad", "round 1\nround 2\n"),
  ]
  scenarios.run(main, autostart: false, files: files, scene)
}

test "a layout may be one argument or several" with scenarios {
  with_tool(() => {
    whole = run_command("--tables us '-10 100X1.750 FOG150'")
    expect whole.stdout.starts_with("LAYOUT\n  down 10 100x1.75 fog150\n")
    expect run_command("-t us -10 100X1.750 FOG150") == CommandResult { stdout: whole.stdout }
  })
}

test "a mistake in the layout is pointed out, and no exercise is printed" with scenarios {
  with_tool(() => {
    expect run_command("-t us '200×2.5\twye(175x1.75 fog150)'") == CommandResult {
      exit_code: 1,
      stderr: """
        hoselay: 175 ft isn't a whole number of 50 ft sections of 1.75 in hose
          200×2.5 wye(175x1.75 fog150)
                      ^

        """,
    }

    expect run_command("-t us +9000000000 +9000000000 fog150")
      == CommandResult { exit_code: 1, stderr: "hoselay: a figure comes to more than 9 billion\n" }
  })
}

test "tables that are missing or wrong end with 2" with scenarios {
  with_tool(() => {
    expect run_command("-t x fog150")
      == CommandResult { exit_code: 2, stderr: "hoselay: x: no such file or folder\n" }
    expect run_command("-t bad fog150")
      == CommandResult { exit_code: 2, stderr: "hoselay: bad: line 2: 'round' is given twice\n" }
  })
}

test "the tables and the layout are both needed" with scenarios {
  with_tool(() => {
    expect run_command("fog150").exit_code == 2
    expect run_command("-t us").exit_code == 2
    expect run_command("--help").stdout.contains("LENGTHxDIAMETER")
  })
}

test "a reader that goes away ends the tool with 141" with scenarios {
  with_tool(() => {
    process = start_command("-t us fog150")
    process.close_output()
    expect process.wait_for_exit(1m) == 141
  })
}

const readme: [u8] = embed "../README.md"

test "the README's example is just what the command prints" with scenarios {
  text = readme.utf8_lossy()
  (_, some(example)) =
    text.cut_text("out/hoselay --tables tables/us.txt ") else panic("there's no command")
  (layout, some(rest)) = example.cut_text("\n\n```text\n") else panic("there's no page")
  with_tool(() => {
    expect run_command("-t us {layout}") == CommandResult { stdout: rest.cut_text("```").0 }
  })
}

test "the command prints the model's page for any academy's file" (seed: u64) with scenarios {
  lesson = academies.lessons(seed)[0]
  with_tool(() => {
    write_file("own", lesson.tables_text())
    run = run_command("-t own '{lesson.layout_text()}'")
    expect (run.exit_code, run.stderr) == (0, "")
    expect model.unpadded(run.stdout) == model.page(lesson)
  })
}
