// The rule that a plan never hides a paid tier, through the real main.
import server/scenarios { CommandResult, run_command }
import ./inputs { offering, reserved_slots, site_with, usual_tiers }
import ./main { with_tool }

const oro_over_plata = offering(usual_tiers, [("plata", 3, "básico"), ("oro", 2, "plata")])

test "a strip isn't cut so far that a paid tier is never seen" with scenarios {
  input =
    site_with(oro_over_plata, reserved_slots, [`{"name": "Arte", "ads": {"plata": 1, "oro": 1}}`])
  expected = """
    Categories to change: 0 of 1
    Categories with no plan: 1 of 1
      Arte

    Arte: 2 of 4 slots filled
      tier   weight  ads    appears   exposure
      plata       3    1  100.0000%   80.0000%
      oro         5    1  100.0000%  100.0000%
      BROKEN: oro gets 1.2500x the exposure of plata (2x promised)

    Broken promises (1 of 1):
      Arte: oro gets 1.2500x the exposure of plata (2x promised)

    Categories with no plan: 1 of 1 (listed above)

    """
  with_tool(() => {
    expect run_command("plan - --max 12", input: input)
      == CommandResult { exit_code: 1, stdout: expected }
  })
}

test "a strip isn't cut so far that a paid tier's first ad would never be seen" with scenarios {
  input = site_with(oro_over_plata, reserved_slots, [`{"name": "Arte", "ads": {"oro": 1}}`])
  expected = """
    Categories to change: 0 of 1
    Categories with no plan: 1 of 1
      Arte

    Arte: 1 of 4 slots filled
      tier  weight  ads    appears   exposure
      oro        5    1  100.0000%  100.0000%

    No promise applies to any category.

    Categories with no plan: 1 of 1 (listed above)

    """
  with_tool(() => {
    expect run_command("plan - --max 12 --first-ad", input: input)
      == CommandResult { exit_code: 1, stdout: expected }
  })
}

test "a tier counts as paid even if its only promise is a cap that doesn't apply" with scenarios {
  tiers = offering(usual_tiers, [("oro", 5, "básico"), ("básico", 0.2, "plata")])
  input = site_with(tiers, `[{"reserved_for": ["oro"]}, {"visibility": 0.8}]`, [
    `{"name": "Motos", "ads": {"básico": 2, "oro": 1}}`,
  ])
  expected = """
    Categories to change: 0 of 1
    Categories with no plan: 1 of 1
      Motos

    Motos: 2 of 2 slots filled
      tier    weight  ads    appears   exposure
      básico       1    2   50.0000%   40.0000%
      oro          5    1  100.0000%  100.0000%
      BROKEN: oro gets 2.5000x the exposure of básico (5x promised)

    Broken promises (1 of 1):
      Motos: oro gets 2.5000x the exposure of básico (5x promised)

    Categories with no plan: 1 of 1 (listed above)

    """
  with_tool(() => {
    expect run_command("plan - --max 10", input: input)
      == CommandResult { exit_code: 1, stdout: expected }
  })
}
