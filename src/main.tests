// Tests of the command line: its options, bad input and lost output. What each command prints is
// tested beside its report, as in check_report.tests.
import server/scenarios { CommandResult, run_command, start_command }
import ./inputs { open_slots, pets_file, plain_slots, site_with, three_tiers, two_tiers }

// Runs the scene on a simulated machine that has the real main, and a file named pets.
pub fn with_tool(scene: fn()) {
  scenarios.run(main, autostart: false, files: [("pets", pets_file)], scene)
}

test "search needs a range of positive weights" with scenarios {
  with_tool(() => {
    result =
      run_command(each("search pets", "search pets --min 0 --max 5", "search pets --min 6 --max 5"))
    expect result.exit_code == 2 and result.stdout == ""
  })
}

test "plan needs a range of positive weights, and at least one slot" with scenarios {
  options = each("--min 1", "--min 0 --max 5", "--min 6 --max 5", "--max 5 --min-slots 0")
  with_tool(() => {
    result = run_command("plan pets {options}")
    expect result.exit_code == 2 and result.stdout == ""
  })
}

test "check and search don't know --first-ad" with scenarios {
  command = each("check -", "search - --max 20")
  input = site_with(three_tiers, open_slots, [
    `{"name": "Autos", "ads": {"básico": 120, "plata": 14, "oro": 6}}`,
    `{"name": "Motos", "ads": {"básico": 33, "plata": 4}}`,
  ])
  with_tool(() => {
    result = run_command("{command} --first-ad", input: input)
    expect result.exit_code == 2 and result.stdout == ""
    expect result.stderr.contains("unknown") and result.stderr.contains("--first-ad")
  })
}

test "bad input exits with 2" with scenarios {
  with_tool(() => {
    expect run_command("check x")
      == CommandResult { exit_code: 2, stderr: "exposure: \"x\": no such file or folder\n" }
    expect run_command("check -", input: pets_file.replace("0.5", "1.5")) == CommandResult {
      exit_code: 2,
      stderr: "exposure: -: \"slots[1].visibility\": must be 0 to 1\n",
    }

    expect run_command("check").exit_code == 2
  })
}

test "a category can't have more slots than the site" with scenarios {
  input = site_with(two_tiers, open_slots, [
    `{"name": "Autos", "ads": {"básico": 120, "oro": 6}, "slots": 4}`,
  ])
  with_tool(() => {
    expect run_command("check -", input: input) == CommandResult {
      exit_code: 2,
      stderr: "exposure: -: \"categories[0].slots\": must be at most 3, the site's number of slots\n",
    }
  })
}

test "a tier's name with the wrong capitals is refused" with scenarios {
  input =
    site_with(two_tiers, plain_slots(1), [`{"name": "Autos", "ads": {"básico": 9, "Oro": 1}}`])
  with_tool(() => {
    expect run_command("check -", input: input) == CommandResult {
      exit_code: 2,
      stderr: "exposure: -: \"categories[0].ads\": there's no tier named \"Oro\"\n",
    }
  })
}

test "a reader that goes away ends the tool with 141" with scenarios {
  with_tool(() => {
    process = start_command("check pets")
    process.close_output()
    expect process.wait_for_exit(1m) == 141
  })
}
