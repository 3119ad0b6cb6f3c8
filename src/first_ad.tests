// The rule that `plan --first-ad` readies a category for a first ad, through the real main.
import server/scenarios { CommandResult, run_command }
import ./inputs { open_slots, reserved_slots, site_with, three_tiers }
import ./main { with_tool }

test "--first-ad readies an empty tier's weight, which plan alone leaves as it is" with scenarios {
  input = site_with(three_tiers, open_slots, [
    `{"name": "Autos", "ads": {"básico": 120, "plata": 14, "oro": 6}}`,
    `{"name": "Motos", "ads": {"básico": 33, "plata": 4}}`,
  ])
  expected = """
    Categories to change: 2 of 2
      Autos: 3 slots, básico 1, plata 4 (was 3), oro 6 (was 5)
      Motos: 3 slots, básico 1, plata 4 (was 3), oro 6 (was 5)

    Autos: 3 of 3 slots filled
      tier    weight  ads  appears  exposure
      básico       1  120  1.4264%   1.0916%
      plata        4   14  5.6231%   4.3173%
      oro          6    6  8.3511%   6.4257%
      kept:   plata gets 3.9547x the exposure of básico (3x promised)
      kept:   oro gets 5.8860x the exposure of básico (5x promised)

    Motos: 3 of 3 slots filled
      tier    weight  ads   appears  exposure
      básico       1   33   6.2592%   4.7758%
      plata        4    4  23.3615%  18.0991%
      kept:   plata gets 3.7897x the exposure of básico (3x promised)

    Every promise is kept.

    """
  without = expected.replace("oro 6 (was 5)\n\n", "oro 5\n\n")
  with_tool(() => {
    expect run_command("plan - --max 20 --first-ad", input: input)
      == CommandResult { stdout: expected }
    expect run_command("plan - --max 20", input: input) == CommandResult { stdout: without }
  })
}

test "--first-ad may shorten a strip, and a count of 0 is like a tier that's left out"
    with scenarios {
  input = site_with(three_tiers, open_slots, [
    `{"name": "Botes", "ads": {"básico": 6, "plata": 0}}`,
    `{"name": "Arte", "ads": {"básico": 2}}`,
    `{"name": "Nueva", "ads": {}}`,
  ])
  expected = """
    Categories to change: 2 of 3
      Botes: 2 slots (was 3), básico 1, plata 4 (was 3), oro 10 (was 5)
      Arte: 1 slot (was 3), básico 1, plata 3, oro 5

    Botes: 2 of 2 slots filled
      tier    weight  ads   appears  exposure
      básico       1    6  33.3333%  30.0000%

    Arte: 1 of 1 slot filled
      tier    weight  ads   appears  exposure
      básico       1    2  50.0000%  50.0000%

    Nueva: 0 of 3 slots filled
      no ads

    No promise applies to any category.

    """
  with_tool(() => {
    expect run_command("plan - --max 20 --first-ad", input: input)
      == CommandResult { stdout: expected }
  })
}

test "--first-ad starts from a category's own settings" with scenarios {
  input = site_with(three_tiers, open_slots, [
    `{"name": "Libros", "ads": {"básico": 9}, "weights": {"oro": 12}, "slots": 2}`,
    `{"name": "Arte", "ads": {"básico": 2}, "slots": 1}`,
  ])
  expected = """
    Categories to change: 1 of 2
      Libros: 2 slots, básico 1, plata 4 (was 3), oro 12

    Libros: 2 of 2 slots filled
      tier    weight  ads  appears  exposure
      básico       1    9      2/9       1/5

    Arte: 1 of 1 slot filled
      tier    weight  ads  appears  exposure
      básico       1    2      1/2       1/2

    No promise applies to any category.

    """
  with_tool(() => {
    expect run_command("plan - --max 12 --first-ad --exact", input: input)
      == CommandResult { stdout: expected }
  })
}

test "a first ad gets the slot that's reserved for its tier" with scenarios {
  slots = `[{"visibility": 1, "reserved_for": ["oro"]}, {"visibility": 0.8}, {"visibility": 0.5}]`
  input = site_with(three_tiers, slots, [`{"name": "Botes", "ads": {"básico": 12}}`])
  expected = """
    Categories to change: 1 of 1
      Botes: 3 slots, básico 1, plata 4 (was 3), oro 5

    Botes: 3 of 3 slots filled
      tier    weight  ads   appears  exposure
      básico       1   12  25.0000%  19.1666%

    No promise applies to any category.

    """
  with_tool(() => {
    expect run_command("plan - --max 12 --first-ad", input: input)
      == CommandResult { stdout: expected }
  })
}

test "a category that can't be ready for a first ad has no plan" with scenarios {
  input = site_with(three_tiers, open_slots, [
    `{"name": "Arte", "ads": {"básico": 2}}`,
    `{"name": "Libros", "ads": {"básico": 40}}`,
  ])
  expected = """
    Categories to change: 1 of 2
      Libros: 3 slots, básico 1, plata 4 (was 3), oro 6 (was 5)
    Categories with no plan: 1 of 2
      Arte

    Arte: 2 of 3 slots filled
      tier    weight  ads    appears  exposure
      básico       1    2  100.0000%  90.0000%

    Libros: 3 of 3 slots filled
      tier    weight  ads  appears  exposure
      básico       1   40  7.5000%   5.7500%

    No promise applies to any category.

    Categories with no plan: 1 of 2 (listed above)

    """
  with_tool(() => {
    expect run_command("plan - --max 12 --min-slots 2 --first-ad", input: input)
      == CommandResult { exit_code: 1, stdout: expected }
  })
}

test "the last line says so if a category has no plan, though its promises are kept today"
    with scenarios {
  input = site_with(three_tiers, reserved_slots, [
    `{"name": "Arte", "ads": {"básico": 2, "oro": 1}, "slots": 1}`,
  ])
  expected = """
    Categories to change: 0 of 1
    Categories with no plan: 1 of 1
      Arte

    Arte: 1 of 1 slot filled
      tier    weight  ads    appears   exposure
      básico       1    2    0.0000%    0.0000%
      oro          5    1  100.0000%  100.0000%
      kept:   oro is seen and básico never is (5x promised)

    Every promise is kept.

    Categories with no plan: 1 of 1 (listed above)

    """
  with_tool(() => {
    expect run_command("plan - --max 12 --first-ad", input: input)
      == CommandResult { exit_code: 1, stdout: expected }
  })
}
