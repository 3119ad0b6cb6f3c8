// These tests run `search` through the real main.
import server/scenarios { CommandResult, run_command }
import ./inputs { offering, open_slots, pets_file, plain_slots, site_with, three_tiers, two_tiers }
import ./main { with_tool }

test "search proposes weights, and shows the check with them" with scenarios {
  expected = """
    The nearest weights from 1 to 9 that keep every promise:
      tier   today  proposed
      basic      1         1
      gold       3         8

    Pets: 2 of 2 slots filled
      tier   weight  ads  appears  exposure
      basic       1    2    23/45     11/36
      gold        8    1    44/45       8/9
      kept:   gold gets 32/11x the exposure of basic (2.9x promised)

    Every promise is kept.

    """
  with_tool(() => {
    expect run_command(
      "search - --max 9 --exact",
      input: pets_file.replace(`"times": 3`, `"times": 2.9`),
    ) == CommandResult { stdout: expected }
  })
}

test "search says when today's weights will do" with scenarios {
  with_tool(() => {
    result = run_command("search - --max 9", input: pets_file.replace(`"times": 3`, `"times": 2`))
    expect result.exit_code == 0 and result.stdout.starts_with("Today's weights need no change.\n")
  })
}

test "search shows the check when today's weights need no change" with scenarios {
  tiers = offering([("básico", 1), ("oro", 6)], [("oro", 5, "básico")])
  input = site_with(tiers, `[{}, {"visibility": 0.8}]`, [
    `{"name": "Autos", "ads": {"básico": 120, "oro": 6}}`,
  ])
  expected = """
    Today's weights need no change.

    Autos: 2 of 2 slots filled
      tier    weight  ads  appears  exposure
      básico       1  120  1.2870%   1.1578%
      oro          6    6  7.5930%   6.8436%
      kept:   oro gets 5.9108x the exposure of básico (5x promised)

    Every promise is kept.

    """
  with_tool(() => {
    expect run_command("search - --max 9", input: input) == CommandResult { stdout: expected }
  })
}

test "of two sets that are equally near, search proposes the lower weight for the earlier tier"
    with scenarios {
  tiers = offering([("básico", 4), ("oro", 4)], [("oro", 1.2, "básico")])
  input = site_with(tiers, plain_slots(1), [`{"name": "Botes", "ads": {"básico": 3, "oro": 2}}`])
  expected = """
    The nearest weights from 1 to 9 that keep every promise:
      tier    today  proposed
      básico      4         3
      oro         4         4

    Botes: 1 of 1 slot filled
      tier    weight  ads  appears  exposure
      básico       3    3     3/17      3/17
      oro          4    2     4/17      4/17
      kept:   oro gets 4/3x the exposure of básico (1.2x promised)

    Every promise is kept.

    """
  with_tool(() => {
    expect run_command("search - --max 9 --exact", input: input)
      == CommandResult { stdout: expected }
  })
}

test "search proposes only shared weights, and leaves a category's own settings alone"
    with scenarios {
  input = site_with(three_tiers, open_slots, [
    `{"name": "Autos", "ads": {"básico": 120, "plata": 14, "oro": 6}}`,
    `{"name": "Mascotas", "ads": {"básico": 6, "plata": 1, "oro": 1}, "slots": 2, "weights": {"oro": 20}}`,
  ])
  expected = """
    The nearest weights from 1 to 10 that keep every promise:
      tier    today  proposed
      básico      1         1
      plata       3         4
      oro         5         6

    Autos: 3 of 3 slots filled
      tier    weight  ads  appears  exposure
      básico       1  120  1.4264%   1.0916%
      plata        4   14  5.6231%   4.3173%
      oro          6    6  8.3511%   6.4257%
      kept:   plata gets 3.9547x the exposure of básico (3x promised)
      kept:   oro gets 5.8860x the exposure of básico (5x promised)

    Mascotas: 2 of 2 slots filled
      tier    weight  ads   appears  exposure
      básico       1    6  11.0875%   9.5366%
      plata        4    1  42.7586%  36.8735%
      oro         20    1  90.7161%  85.9062%
      kept:   plata gets 3.8664x the exposure of básico (3x promised)
      kept:   oro gets 9.0079x the exposure of básico (5x promised)

    Every promise is kept.

    """
  with_tool(() => {
    expect run_command("search - --max 10", input: input) == CommandResult { stdout: expected }
  })
}

test "if no weights will do, search names the categories that stand in the way" with scenarios {
  expected = """
    No weights from 2 to 9 keep every promise.
    These categories can't be satisfied even alone:
      Pets

    """
  input = pets_file.replace(
    `{"name": "Pets"`,
    `{"name": "Cars", "ads": {"basic": 90, "gold": 4}}, {"name": "Pets"`,
  )
  with_tool(() => {
    expect run_command("search - --min 2 --max 9", input: input)
      == CommandResult { exit_code: 1, stdout: expected }
  })
}

test "search counts a category that has all its own weights" with scenarios {
  input = site_with(two_tiers, open_slots, [
    `{"name": "Autos", "ads": {"básico": 120, "oro": 6}}`,
    `{"name": "Botes", "ads": {"básico": 30, "oro": 2}, "weights": {"básico": 1, "oro": 4}}`,
  ])
  expected = """
    No weights from 1 to 10 keep every promise.
    These categories can't be satisfied even alone:
      Botes

    """
  with_tool(() => {
    expect run_command("search - --max 10", input: input)
      == CommandResult { exit_code: 1, stdout: expected }
  })
}

test "search says when the categories only conflict with each other" with scenarios {
  // Each category has two of the tiers, and each tier has to beat the next, in a circle.
  circle = offering([("a", 1), ("b", 1), ("c", 1)], [("a", 2, "b"), ("b", 2, "c"), ("c", 2, "a")])
  input = site_with(circle, plain_slots(1), [
    `{"name": "x", "ads": {"a": 1, "b": 1}}`,
    `{"name": "y", "ads": {"b": 1, "c": 1}}`,
    `{"name": "z", "ads": {"c": 1, "a": 1}}`,
  ])
  expected = """
    No weights from 1 to 9 keep every promise.
    Each category could be satisfied alone, but they need different weights.

    """
  with_tool(() => {
    expect run_command("search - --max 9", input: input)
      == CommandResult { exit_code: 1, stdout: expected }
  })
}

test "search says when a cap on a tier leaves the categories needing different weights"
    with scenarios {
  tiers = offering([("básico", 1), ("oro", 5)], [("oro", 5, "básico"), ("básico", 0.16, "oro")])
  input = site_with(tiers, `[{}, {"visibility": 0.8}]`, [
    `{"name": "Autos", "ads": {"básico": 120, "oro": 6}}`,
    `{"name": "Botes", "ads": {"básico": 8, "oro": 1}}`,
  ])
  expected = """
    No weights from 1 to 20 keep every promise.
    Each category could be satisfied alone, but they need different weights.

    """
  with_tool(() => {
    expect run_command("search - --max 20", input: input)
      == CommandResult { exit_code: 1, stdout: expected }
  })
}
