// The rule that `search` and `plan` answer promptly where a promise is just out of reach, or the
// promises leave no slack. Each of these once ran for minutes. search.tests draws more like them.
import server/scenarios { CommandResult, run_command }
import ./inputs { offering, plain_slots, site_with, three_tiers, usual_promises, usual_tiers }
import ./main { with_tool }

// On 12 slots, plata would get just 3x if it were always shown.
const just_out_of_reach = `{"name": "Motos", "ads": {"básico": 33, "plata": 1}}`

test "plan doesn't stall on a promise that's just out of reach" with scenarios {
  input = site_with(three_tiers, plain_slots(12), [just_out_of_reach])
  expected = """
    Categories to change: 1 of 1
      Motos: 11 slots (was 12), básico 1, plata 8 (was 3), oro 5

    Motos: 11 of 11 slots filled
      tier    weight  ads   appears  exposure
      básico       1   33  30.4886%  30.4886%
      plata        8    1  93.8743%  93.8743%
      kept:   plata gets 3.0789x the exposure of básico (3x promised)

    Every promise is kept.

    """
  with_tool(() => {
    expect run_command("plan - --max 2000", input: input) == CommandResult { stdout: expected }
  })
}

test "search doesn't stall on a promise that's just out of reach, beside tiers with no ads"
    with scenarios {
  four_tiers =
    offering(usual_tiers + [("platino", 10)], usual_promises + [("platino", 10, "básico")])
  input = site_with(four_tiers, plain_slots(12), [just_out_of_reach])
  expected = """
    No weights from 1 to 1000 keep every promise.
    These categories can't be satisfied even alone:
      Motos

    """
  with_tool(() => {
    expect run_command("search - --max 1000", input: input)
      == CommandResult { exit_code: 1, stdout: expected }
  })
}

test "plan doesn't stall on several categories whose promises are just out of reach"
    with scenarios {
  input = site_with(three_tiers, plain_slots(8), [
    `{"name": "Motos", "ads": {"básico": 21, "plata": 1}}`,
    `{"name": "Botes", "ads": {"básico": 30, "plata": 1, "oro": 1}}`,
  ])
  expected = """
    Categories to change: 2 of 2
      Motos: 7 slots (was 8), básico 1, plata 7 (was 3), oro 5
      Botes: 7 slots (was 8), básico 1, plata 4 (was 3), oro 13 (was 5)

    Motos: 7 of 7 slots filled
      tier    weight  ads   appears  exposure
      básico       1   21  29.0390%  29.0390%
      plata        7    1  90.1793%  90.1793%
      kept:   plata gets 3.1054x the exposure of básico (3x promised)

    Botes: 7 of 7 slots filled
      tier    weight  ads   appears  exposure
      básico       1   30  18.3865%  18.3865%
      plata        4    1  56.3895%  56.3895%
      oro         13    1  92.0136%  92.0136%
      kept:   plata gets 3.0668x the exposure of básico (3x promised)
      kept:   oro gets 5.0043x the exposure of básico (5x promised)

    Every promise is kept.

    """
  with_tool(() => {
    expect run_command("plan - --max 10000", input: input) == CommandResult { stdout: expected }
  })
}

const ladder = offering(
  [("básico", 100), ("plata", 300), ("oro", 500)],
  [("plata", 2, "básico"), ("oro", 2, "plata")],
)

const seven_slots = `[{"reserved_for": ["oro"]}, {}, {}, {}, {}, {}, {}]`

// On those slots, both promises are only kept if plata gets exactly 50%.
const pinned = `{"name": "Motos", "ads": {"básico": 14, "plata": 5, "oro": 1}}`

test "plan doesn't stall on promises that leave no slack" with scenarios {
  input = site_with(ladder, seven_slots, [pinned])
  expected = """
    Categories to change: 1 of 1
      Motos: 6 slots (was 7), básico 100, plata 300, oro 500

    Motos: 6 of 6 slots filled
      tier    weight  ads    appears   exposure
      básico     100   14   18.7885%   18.7885%
      plata      300    5   47.3920%   47.3920%
      oro        500    1  100.0000%  100.0000%
      kept:   plata gets 2.5223x the exposure of básico (2x promised)
      kept:   oro gets 2.1100x the exposure of plata (2x promised)

    Every promise is kept.

    """
  with_tool(() => {
    expect run_command("plan - --max 5000", input: input) == CommandResult { stdout: expected }
  })
}

test "search doesn't stall on promises that leave no slack" with scenarios {
  input = site_with(ladder, seven_slots, [pinned])
  expected = """
    No weights from 1 to 5000 keep every promise.
    These categories can't be satisfied even alone:
      Motos

    """
  with_tool(() => {
    expect run_command("search - --max 5000", input: input)
      == CommandResult { exit_code: 1, stdout: expected }
  })
}

test "--first-ad doesn't stall where the first ad would leave the promises no slack"
    with scenarios {
  input = site_with(ladder, seven_slots, [pinned.replace(`, "oro": 1`, "")])
  with_tool(() => {
    result = run_command("plan - --max 5000 --first-ad", input: input)
    expect result.exit_code == 0
    expect result.stdout.lines()[1] == "  Motos: 6 slots (was 7), básico 100, plata 300, oro 500"
  })
}
