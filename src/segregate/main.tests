// These tests run the real main on a simulated machine.
import server/scenarios { CommandResult, run_command, write_file }

const rules_csv = "first,second,ruling\ngas,toxic,allowed\ngas,acid,forbidden\n"

// Runs the command with the table above, on a load that has these rows.
fn expect_run(arguments: Str, rows: Str, expected: CommandResult) {
  scenarios.run(main, autostart: false, files: [("table", rules_csv)], () => {
    write_file("load", "unit,item,primary,subsidiary\n{rows}")
    write_file("binary", [0xff, 0xfe])
    expect run_command(arguments) == expected
  })
}

test "it exits with 0 if every unit passes" with scenarios {
  expect_run("table load", "P1,tank,gas,\nP1,jar,toxic,\n", CommandResult {
    stdout: "P1: ok\n1 unit checked, 0 refused\n",
  })
}

test "an empty load has nothing to refuse" with scenarios {
  expect_run("table load", "", CommandResult { stdout: "0 units checked, 0 refused\n" })
}

test "it lists every refusal, and exits with 1" with scenarios {
  expect_run("table load", "P1,tank,gas,\nP2,tin,acid,\nP1,jar,toxic,acid;gas\n", CommandResult {
    exit_code: 1,
    stdout: """
      P1: REFUSED
        forbidden: tank (gas) with jar (acid)
        unlisted: tank (gas) with jar (gas)
      P2: ok
      2 units checked, 1 refused

      """,
  })
}

test "bad input gives no verdicts, and exits with 2" with scenarios {
  (arguments, message) = each(
    ("table load", `load: line 3: there's already an item called "tank"`),
    ("load table", "load: line 1: expected the header first,second,ruling"),
    ("table missing", "missing: no such file or folder"),
    ("binary load", "binary: it isn't UTF-8 text"),
  )
  expect_run(arguments, "P1,tank,gas,\nP2,tank,gas,\n", CommandResult {
    exit_code: 2,
    stderr: "segregate: {message}\n",
  })
}
