// These tests run `plan` through the real main. first_ad.tests and paid_tiers.tests have more.
import random
import server/scenarios { CommandResult, run_command }
import ./inputs { open_slots, pets_file, reserved_slots, site_with, three_tiers, two_tiers }
import ./main { with_tool }
import ./model
import ./region { Range }
import ./samples { Shape }
import ./site { Promise }

test "plan lists the changes, and then checks the planned site" with scenarios {
  input = site_with(three_tiers, open_slots, [
    `{"name": "Autos", "ads": {"básico": 120, "plata": 14, "oro": 6}}`,
    `{"name": "Botes", "ads": {"básico": 1, "plata": 1, "oro": 1}}`,
    `{"name": "Mascotas", "ads": {"básico": 6, "plata": 1, "oro": 1}, "weights": {"oro": 20}}`,
    `{"name": "Libros", "ads": {"básico": 9}}`,
  ])
  expected = """
    Categories to change: 3 of 4
      Autos: 3 slots, básico 1, plata 4 (was 3), oro 6 (was 5)
      Botes: 2 slots (was 3), básico 1, plata 5 (was 3), oro 9 (was 5)
      Mascotas: 3 slots, básico 1, plata 6 (was 3), oro 10 (was 20)

    Autos: 3 of 3 slots filled
      tier    weight  ads  appears  exposure
      básico       1  120  1.4264%   1.0916%
      plata        4   14  5.6231%   4.3173%
      oro          6    6  8.3511%   6.4257%
      kept:   plata gets 3.9547x the exposure of básico (3x promised)
      kept:   oro gets 5.8860x the exposure of básico (5x promised)

    Botes: 2 of 2 slots filled
      tier    weight  ads   appears  exposure
      básico       1    1  20.0000%  17.3333%
      plata        5    1  85.7142%  75.2380%
      oro          9    1  94.2857%  87.4285%
      kept:   plata gets 4.3406x the exposure of básico (3x promised)
      kept:   oro gets 5.0439x the exposure of básico (5x promised)

    Mascotas: 3 of 3 slots filled
      tier    weight  ads   appears  exposure
      básico       1    6  21.6720%  15.0811%
      plata        6    1  79.2207%  62.4025%
      oro         10    1  90.7467%  77.1103%
      kept:   plata gets 4.1377x the exposure of básico (3x promised)
      kept:   oro gets 5.1130x the exposure of básico (5x promised)

    Libros: 3 of 3 slots filled
      tier    weight  ads   appears  exposure
      básico       1    9  33.3333%  25.5555%

    Every promise is kept.

    """
  with_tool(() => {
    expect run_command("plan - --max 10", input: input) == CommandResult { stdout: expected }
  })
}

test "plan says so when nothing has to change" with scenarios {
  input = site_with(two_tiers, open_slots, [
    `{"name": "Botes", "ads": {"básico": 2, "oro": 1}, "slots": 1, "weights": {"básico": 2, "oro": 10}}`,
  ])
  expected = """
    Categories to change: 0 of 1

    Botes: 1 of 1 slot filled
      tier    weight  ads  appears  exposure
      básico       2    2      1/7       1/7
      oro         10    1      5/7       5/7
      kept:   oro gets 5x the exposure of básico (5x promised)

    Every promise is kept.

    """
  with_tool(() => {
    expect run_command("plan - --min 2 --max 10 --exact", input: input)
      == CommandResult { stdout: expected }
  })
}

test "a shortened strip keeps its reserved slots" with scenarios {
  input = site_with(three_tiers, reserved_slots, [
    `{"name": "Mascotas", "ads": {"básico": 4, "plata": 1, "oro": 1}}`,
    `{"name": "Arte", "ads": {"básico": 1, "plata": 1, "oro": 1}}`,
    `{"name": "Motos", "ads": {"básico": 2, "oro": 1}, "slots": 2}`,
  ])
  expected = """
    Categories to change: 3 of 3
      Mascotas: 3 slots (was 4), básico 1, plata 5 (was 3), oro 5
      Arte: 2 slots (was 4), básico 1, plata 3, oro 5
      Motos: 1 slot (was 2), básico 1, plata 3, oro 5

    Mascotas: 3 of 3 slots filled
      tier    weight  ads    appears   exposure
      básico       1    4   29.1666%   19.7222%
      plata        5    1   83.3333%   61.1111%
      oro          5    1  100.0000%  100.0000%
      kept:   plata gets 3.0985x the exposure of básico (3x promised)
      kept:   oro gets 5.0704x the exposure of básico (5x promised)

    Arte: 2 of 2 slots filled
      tier    weight  ads    appears   exposure
      básico       1    1   25.0000%   20.0000%
      plata        3    1   75.0000%   60.0000%
      oro          5    1  100.0000%  100.0000%
      kept:   plata gets 3.0000x the exposure of básico (3x promised)
      kept:   oro gets 5.0000x the exposure of básico (5x promised)

    Motos: 1 of 1 slot filled
      tier    weight  ads    appears   exposure
      básico       1    2    0.0000%    0.0000%
      oro          5    1  100.0000%  100.0000%
      kept:   oro is seen and básico never is (5x promised)

    Every promise is kept.

    """
  with_tool(() => {
    expect run_command("plan - --max 10", input: input) == CommandResult { stdout: expected }
  })
}

test "a category with no plan stays as it is, and one below --min-slots is tried as it is"
    with scenarios {
  input = site_with(two_tiers, open_slots, [
    `{"name": "Arte", "ads": {"básico": 1, "oro": 1}}`,
    `{"name": "Autos", "ads": {"básico": 120, "oro": 6}}`,
    `{"name": "Botes", "ads": {"básico": 2, "oro": 1}, "slots": 1, "weights": {"oro": 2}}`,
  ])
  expected = """
    Categories to change: 2 of 3
      Autos: 3 slots, básico 1, oro 6 (was 5)
      Botes: 1 slot, básico 1, oro 5 (was 2)
    Categories with no plan: 1 of 3
      Arte

    Arte: 2 of 3 slots filled
      tier    weight  ads    appears  exposure
      básico       1    1  100.0000%  83.3333%
      oro          5    1  100.0000%  96.6666%
      BROKEN: oro gets 1.1600x the exposure of básico (5x promised)

    Autos: 3 of 3 slots filled
      tier    weight  ads   appears  exposure
      básico       1  120   1.9379%   1.4832%
      oro          6    6  11.2412%   8.6677%
      kept:   oro gets 5.8436x the exposure of básico (5x promised)

    Botes: 1 of 1 slot filled
      tier    weight  ads   appears  exposure
      básico       1    2  14.2857%  14.2857%
      oro          5    1  71.4285%  71.4285%
      kept:   oro gets 5.0000x the exposure of básico (5x promised)

    Broken promises (1 of 3):
      Arte: oro gets 1.1600x the exposure of básico (5x promised)

    Categories with no plan: 1 of 3 (listed above)

    """
  with_tool(() => {
    expect run_command("plan - --max 10 --min-slots 2", input: input)
      == CommandResult { exit_code: 1, stdout: expected }
  })
}

test "a name in a plan can't send codes to the terminal" with scenarios {
  input = pets_file.replace(each("Pets", "gold"), `a\u001b[2J\nb`)
  (min_slots, line_count) = each((1, 10), (2, 14))
  with_tool(() => {
    result = run_command("plan - --max 8 --min-slots {min_slots}", input: input)
    expect result.stdout.lines().size == line_count and not result.stdout.bytes.has(27)
  })
}

test "--json prints the whole site, and names the categories with no plan on standard error"
    with scenarios {
  input = site_with(two_tiers, open_slots, [
    `{"name": "Botes", "ads": {"básico": 7, "oro": 1}}`,
    `{"name": "Arte", "ads": {"básico": 1, "oro": 1}}`,
    `{"name": "Libros", "ads": {"básico": 9, "oro": 0}}`,
  ])
  expected = """
    \{
      "tiers": [
        \{
          "name": "básico",
          "weight": 1
        },
        \{
          "name": "oro",
          "weight": 5
        }
      ],
      "promises": [
        \{
          "tier": "oro",
          "times": 5.000000000,
          "versus": "básico"
        }
      ],
      "slots": [
        \{
          "visibility": 1.000000000000000000
        },
        \{
          "visibility": 0.800000000000000000
        },
        \{
          "visibility": 0.500000000000000000
        }
      ],
      "categories": [
        \{
          "name": "Botes",
          "ads": \{
            "básico": 7,
            "oro": 1
          },
          "weights": \{
            "básico": 1,
            "oro": 9
          },
          "slots": 2
        },
        \{
          "name": "Arte",
          "ads": \{
            "básico": 1,
            "oro": 1
          }
        },
        \{
          "name": "Libros",
          "ads": \{
            "básico": 9
          }
        }
      ]
    }

    """
  with_tool(() => {
    expect run_command("plan - --max 10 --min-slots 2 --json", input: input) == CommandResult {
      exit_code: 1,
      stdout: expected,
      stderr: "Categories with no plan: 1 of 3\n  Arte\n",
    }
  })
}

test "--json prints the planned site, whose check is the report that the plan showed"
    with scenarios {
  set_time_limit(120s)
  var rng = random.new(u64(each(0..4)))
  var site =
    samples.site(edit rng, Shape { tiers: 3, slots: 4, most_ads: 6, most_weight: 7, categories: 8 })
  samples.add_own_settings(edit rng, edit site)
  site.promises = [
    Promise { tier: 1, times: 1.5, versus: 0 },
    Promise { tier: 2, times: 2.000000001, versus: 0 },
  ]

  min_slots = each(1, 3)
  first_ad = each(false, true)
  (planned, unplanned) = model.planned_site(site, Range { low: 1, high: 5 }, min_slots, first_ad)
  var no_plan = unplanned.map(name => "  {name}\n").join(""), ending = ""
  if not unplanned.is_empty() {
    no_plan = "Categories with no plan: {unplanned.size} of 8\n{no_plan}"
    ending = "\nCategories with no plan: {unplanned.size} of 8 (listed above)\n"
  }

  input = samples.to_json(site)
  command = "plan - --max 5 --min-slots {min_slots}" + if first_ad { " --first-ad" } else { "" }
  with_tool(() => {
    written = run_command("{command} --json", input: input)
    expect site_file.parse(written.stdout) == planned and written.stderr == no_plan
    expect written.exit_code == if unplanned.is_empty() { 0 } else { 1 }
    expect run_command("{command} --json --exact", input: input) == written

    for flag in ["", " --exact"] {
      shown = run_command(command + flag, input: input)
      checked = run_command("check -{flag}", input: written.stdout)
      (heading, rest) = shown.stdout.cut_text("\n\n")
      expect rest == checked.stdout + ending and "{heading}\n".ends_with(no_plan)
      expect shown.exit_code == written.exit_code and shown.stderr == ""
    }

    // Once a plan is live, there's nothing more to change.
    expect run_command(command, input: written.stdout).stdout
      .starts_with("Categories to change: 0 of 8\n{no_plan}\n")
  })
}
