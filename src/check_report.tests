// These tests run `check` through the real main.
import random
import server/scenarios { CommandResult, run_command }
import ./inputs { pets_file, reserved_slots, site_with, three_tiers, two_tiers }
import ./main { with_tool }
import ./report_model { modeled_check }
import ./samples { Shape }

fn check_changed(before: Str, after: Str) -> CommandResult {
  run_command("check -", input: pets_file.replace(before, after))
}

test "check shows the chances and lists the broken promises" with scenarios {
  expected = """
    Pets: 2 of 2 slots filled
      tier   weight  ads   appears  exposure
      basic       1    2  55.0000%  37.5000%
      gold        3    1  90.0000%  75.0000%
      BROKEN: gold gets 2.0000x the exposure of basic (3x promised)

    Broken promises (1 of 1):
      Pets: gold gets 2.0000x the exposure of basic (3x promised)

    """
  with_tool(() => {
    expect run_command("check pets") == CommandResult { exit_code: 1, stdout: expected }
  })
}

test "--exact shows fractions, and kept promises exit with 0" with scenarios {
  expected = """
    Pets: 2 of 2 slots filled
      tier   weight  ads  appears  exposure
      basic       1    2    11/20       3/8
      gold        3    1     9/10       3/4
      kept:   gold gets 2x the exposure of basic (1.5x promised)

    Every promise is kept.

    """
  with_tool(() => {
    expect run_command("check - --exact", input: pets_file.replace(`"times": 3`, `"times": 1.5`))
      == CommandResult { stdout: expected }
  })
}

test "check prints just what the model gives, and exits by its verdicts" with scenarios {
  shape = each(
    Shape { tiers: 2, slots: 27, most_ads: 40, most_weight: 9, categories: 2 },
    Shape { tiers: 3, slots: 2, most_ads: 3, most_weight: 9, categories: 30 },
    Shape { tiers: 6, slots: 3, most_ads: 1_000_000, most_weight: 50, categories: 4 },
  )

  // The promises are only just kept in the first category, or else in all of them.
  var rng = random.new(u64(each(0..3)))
  var site = samples.site(edit rng, shape)
  if each(false, true) { samples.add_own_settings(edit rng, edit site) }
  fitted = Site { ..site, categories: site.categories[..each(1, shape.categories)] }
  site.promises = samples.tightest_promises(fitted, site.weights)

  with_tool(() => {
    for is_exact in [false, true] {
      var result = run_command(
        if is_exact { "check - --exact" } else { "check -" },
        input: samples.to_json(site),
      )
      result.stdout = result.stdout.lines().map(line => line.words().list().join(" ")).join("\n")
      expect result == modeled_check(site, is_exact)
    }
  })
}

test "check uses each category's own weights and length" with scenarios {
  input = site_with(two_tiers, reserved_slots, [
    `{"name": "Autos", "ads": {"básico": 3, "oro": 1}, "slots": 2}`,
    `{"name": "Botes", "ads": {"básico": 2, "oro": 2}, "slots": 2, "weights": {"oro": 9}}`,
    `{"name": "Arte", "ads": {"básico": 1, "oro": 1}}`,
  ])
  expected = """
    Autos: 2 of 2 slots filled
      tier    weight  ads  appears  exposure
      básico       1    3      1/3      4/15
      oro          5    1        1         1
      BROKEN: oro gets 15/4x the exposure of básico (5x promised)

    Botes: 2 of 2 slots filled
      tier    weight  ads  appears  exposure
      básico       1    2     1/11      4/55
      oro          9    2    10/11    91/110
      kept:   oro gets 91/8x the exposure of básico (5x promised)

    Arte: 2 of 4 slots filled
      tier    weight  ads  appears  exposure
      básico       1    1        1       4/5
      oro          5    1        1         1
      BROKEN: oro gets 5/4x the exposure of básico (5x promised)

    Broken promises (2 of 3):
      Autos: oro gets 15/4x the exposure of básico (5x promised)
      Arte: oro gets 5/4x the exposure of básico (5x promised)

    """
  with_tool(() => {
    expect run_command("check - --exact", input: input)
      == CommandResult { exit_code: 1, stdout: expected }
  })
}

test "tiers that share reserved slots compete for them, and leave the rest to others"
    with scenarios {
  slots = concat([
    `[{"reserved_for": ["plata", "oro"]}, {"reserved_for": ["plata", "oro"], "visibility": 0.8},`,
    ` {"visibility": 0.5}]`,
  ]).utf8_lossy()
  input = site_with(three_tiers, slots, [
    `{"name": "Botes", "ads": {"básico": 3, "plata": 1, "oro": 1}}`,
    `{"name": "Arte", "ads": {"básico": 2, "plata": 1}}`,
  ])
  expected = """
    Botes: 3 of 3 slots filled
      tier    weight  ads  appears  exposure
      básico       1    3      1/3       1/6
      plata        3    1        1       7/8
      oro          5    1        1     37/40
      kept:   plata gets 21/4x the exposure of básico (3x promised)
      kept:   oro gets 111/20x the exposure of básico (5x promised)

    Arte: 3 of 3 slots filled
      tier    weight  ads  appears  exposure
      básico       1    2        1     13/20
      plata        3    1        1         1
      BROKEN: plata gets 20/13x the exposure of básico (3x promised)

    Broken promises (1 of 3):
      Arte: plata gets 20/13x the exposure of básico (3x promised)

    """
  with_tool(() => {
    expect run_command("check - --exact", input: input)
      == CommandResult { exit_code: 1, stdout: expected }
  })
}

test "a category may have few ads or none" with scenarios {
  with_tool(() => {
    expect check_changed(`"basic": 2, "gold": 1`, "") == CommandResult {
      stdout: "Pets: 0 of 2 slots filled\n  no ads\n\nNo promise applies to any category.\n",
    }

    expect check_changed(`"basic": 2, `, "").stdout.starts_with("Pets: 1 of 2 slots filled\n")
  })
}

test "a tier that's never seen has no multiple" with scenarios {
  slots = `{"visibility": 1}, {"visibility": 0.5}`
  with_tool(() => {
    expect check_changed(slots, `{"reserved_for": ["gold"]}`).stdout
      .contains("kept:   gold is seen and basic never is (3x promised)")
    expect check_changed(slots, `{"visibility": 0}`).stdout
      .contains("BROKEN: neither gold nor basic is ever seen (3x promised)")
  })
}

test "a tiny chance isn't shown as zero, and a strip that's never seen breaks a promise"
    with scenarios {
  input = site_with(two_tiers, `[{"visibility": 0}, {"visibility": 0.5}]`, [
    `{"name": "Autos", "ads": {"básico": 3000000, "oro": 2}, "weights": {"oro": 9}}`,
    `{"name": "Arte", "ads": {"básico": 2, "oro": 1}, "slots": 1}`,
  ])
  expected = """
    Autos: 2 of 2 slots filled
      tier    weight      ads   appears  exposure
      básico       1  3000000  <0.0001%  <0.0001%
      oro          9        2   0.0005%   0.0001%
      kept:   oro gets 8.9999x the exposure of básico (5x promised)

    Arte: 1 of 1 slot filled
      tier    weight  ads   appears  exposure
      básico       1    2  14.2857%   0.0000%
      oro          5    1  71.4285%   0.0000%
      BROKEN: neither oro nor básico is ever seen (5x promised)

    Broken promises (1 of 2):
      Arte: neither oro nor básico is ever seen (5x promised)

    """
  with_tool(() => {
    expect run_command("check -", input: input) == CommandResult { exit_code: 1, stdout: expected }
  })
}

test "a name can't send codes to the terminal" with scenarios {
  with_tool(() => {
    for name in ["Pets", "gold", "basic"] {
      result = check_changed(name, `a\u001b[2J\nb`)
      expect result.exit_code == 1 and result.stdout.lines().size == 8
      expect not result.stdout.bytes.has(27)
    }
  })
}
