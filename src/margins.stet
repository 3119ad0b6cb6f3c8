// Lemmas that say why a ceiling on a promise's margin can rule weights out. Nothing here runs, and
// a mistake here can only fail a proof.
import ./by_tiers { Focus, Outlook, all_tickets, are_counts, count_at, tier_tickets, unit }
import ./drawing { Ratio, one_fewer, true_chance, weight_of }
import ./promises { true_verdict }
import ./region { Bounds }
import ./site { AdCount, Promise, Slot, Weight }

// A margin counts `credit` for each view of an ad of `tier`, less `debit` for each of `versus`.
// Ceilings on it are given in multiples of `step`.
pub spec data Margin { tier: Int, credit: Int, versus: Int, debit: Int, step: Int }

spec fn views(tier: Int, later: [Slot], weights: [Weight]) -> Outlook {
  Outlook { focus: Focus { measure: :exposure, tier }, later, weights }
}

// Says that the `later` slots add at most `ceiling` on average, on a page with these ads left.
pub spec fn Margin.is_at_most(
  self,
  ceiling: Int,
  later: [Slot],
  weights: [Weight],
  left: [Int],
) -> Bool {
  opaque

  @credit * views(@tier, later, weights).share(left)
      - @debit * views(@versus, later, weights).share(left)
    <= ceiling * @step * unit(weights).power(later.size)
}

// What the margin gains if an ad of `winner` takes the slot.
pub spec fn Margin.worth(self, slot: Slot, winner: Int) -> Int {
  (if winner == @tier { @credit * slot.visibility.units } else { 0 })
    - (if winner == @versus { @debit * slot.visibility.units } else { 0 })
}

// Ceilings on this slot and on the later ones add up.
proof fn win_is_capped(
  margin: Margin,
  slot: Slot,
  later: [Slot],
  weights: [Weight],
  left: [Int],
  winner: Int,
  now: Int,
  rest: Int,
) {
  require margin.worth(slot, winner) <= now * margin.step
  require margin.is_at_most(rest, later, weights, one_fewer(left, winner))
  claim margin.credit * views(margin.tier, later, weights).if_won(slot, left, winner)
      - margin.debit * views(margin.versus, later, weights).if_won(slot, left, winner)
    <= (now + rest) * (margin.step * unit(weights).power(later.size))

  scale = unit(weights).power(later.size)
  mul_monotonic(margin.worth(slot, winner), now * margin.step, scale)
  unfold margin.is_at_most(rest, later, weights, one_fewer(left, winner))
}

// If each ticket's outcome is capped, so is their total.
proof fn total_is_capped(
  tiers: Int,
  credit: Int,
  debit: Int,
  scale: Int,
  ceiling: Int,
  tickets: fn(Int) -> Int,
  given: fn(Int) -> Int,
  owed: fn(Int) -> Int,
  value: fn(Int) -> Int,
) {
  require tiers >= 0
  require every at in 0..tiers {
    tickets(at) == 0
      or (tickets(at) > 0 and credit * given(at) - debit * owed(at) <= value(at) * scale)
  }

  claim credit * range_list(0, tiers).sum(at => tickets(at) * given(at))
      - debit * range_list(0, tiers).sum(at => tickets(at) * owed(at))
    <= scale * range_list(0, tiers).sum(at => tickets(at) * (value(at) - ceiling))
      + scale * ceiling * range_list(0, tiers).sum(at => tickets(at))
  decreases tiers

  if tiers == 0 { return }

  last = tiers - 1
  total_is_capped(last, credit, debit, scale, ceiling, tickets, given, owed, value)
  prove range_list(0, tiers).sum(at => tickets(at) * given(at))
    == range_list(0, last).sum(at => tickets(at) * given(at)) + tickets(last) * given(last)
  prove range_list(0, tiers).sum(at => tickets(at) * owed(at))
    == range_list(0, last).sum(at => tickets(at) * owed(at)) + tickets(last) * owed(last)
  prove range_list(0, tiers).sum(at => tickets(at) * (value(at) - ceiling))
    == range_list(0, last).sum(at => tickets(at) * (value(at) - ceiling))
      + tickets(last) * (value(last) - ceiling)
  prove range_list(0, tiers).sum(at => tickets(at))
    == range_list(0, last).sum(at => tickets(at)) + tickets(last)
  if tickets(last) > 0 {
    mul_monotonic(credit * given(last) - debit * owed(last), value(last) * scale, tickets(last))
  }
}

// Divides that total by the number of tickets.
proof fn average_is_capped(
  margin: Margin,
  tickets: Int,
  unit: Int,
  scale: Int,
  ceiling: Int,
  excess: Int,
  given: Int,
  all_given: Int,
  owed: Int,
  all_owed: Int,
) {
  require tickets > 0, unit > 0, scale > 0, margin.step > 0, excess <= 0
  require tickets * given == unit * all_given, tickets * owed == unit * all_owed
  require margin.credit * all_given - margin.debit * all_owed
    <= margin.step * scale * excess + margin.step * scale * ceiling * tickets
  claim margin.credit * given - margin.debit * owed <= ceiling * margin.step * (unit * scale)

  mul_monotonic(
    margin.credit * all_given - margin.debit * all_owed,
    margin.step * scale * ceiling * tickets,
    unit,
  )
}

// If a tier's win is worth at most `now` in this slot and `rest` in the later ones, and those are
// at most `ceiling` on average, then that's a ceiling on all of these slots.
pub proof fn one_slot_earlier(
  margin: Margin,
  ceiling: Int,
  slot: Slot,
  later: [Slot],
  weights: [Weight],
  left: [Int],
  now: fn(Int) -> Int,
  rest: fn(Int) -> Int,
) {
  require margin.step > 0, are_counts(left, weights), all_tickets(slot, weights, left) > 0
  require every winner in 0..left.size {
    if tier_tickets(slot, weights, left, winner) > 0 {
      margin.worth(slot, winner) <= now(winner) * margin.step
        and margin.is_at_most(rest(winner), later, weights, one_fewer(left, winner))
    }
  }

  require range_list(0, left.size).sum(
    winner => tier_tickets(slot, weights, left, winner) * (now(winner) + rest(winner) - ceiling)
  ) <= 0
  claim margin.is_at_most(ceiling, [slot] + later, weights, left)

  (buyer, other) = (views(margin.tier, later, weights), views(margin.versus, later, weights))
  scale = unit(weights).power(later.size)
  prove every winner in 0..left.size {
    if tier_tickets(slot, weights, left, winner) > 0 {
      margin.credit * buyer.if_won(slot, left, winner)
          - margin.debit * other.if_won(slot, left, winner)
        <= (now(winner) + rest(winner)) * (margin.step * scale)
    }
  } by {
    win_is_capped(margin, slot, later, weights, left, winner, now(winner), rest(winner))
  }

  total_is_capped(
    left.size,
    margin.credit,
    margin.debit,
    margin.step * scale,
    ceiling,
    winner => tier_tickets(slot, weights, left, winner),
    winner => buyer.if_won(slot, left, winner),
    winner => other.if_won(slot, left, winner),
    winner => now(winner) + rest(winner),
  )
  by_tiers.share_step(buyer, slot, left)
  by_tiers.share_step(other, slot, left)
  average_is_capped(
    margin,
    all_tickets(slot, weights, left),
    unit(weights),
    scale,
    ceiling,
    range_list(0, left.size).sum(
      winner => tier_tickets(slot, weights, left, winner) * (now(winner) + rest(winner) - ceiling)
    ),
    buyer.preceded_by([slot]).share(left),
    buyer.over_tickets(slot, left, left.size),
    other.preceded_by([slot]).share(left),
    other.over_tickets(slot, left, left.size),
  )
  prove unit(weights).power(([slot] + later).size) == unit(weights) * scale
}

// The most that weights within the bounds can put the first `tiers` tiers' values above the level,
// added up over their tickets. Each tier has its count of ads in the draw.
pub spec fn most_excess(
  level: Int,
  counts: [Int],
  values: [Int],
  bounds: Bounds,
  tiers: Int,
) -> Int {
  range_list(0, tiers).sum(tier => {
    rise = count_at(values, tier) - level
    count_at(counts, tier) * count_at(if rise > 0 { bounds.highs } else { bounds.lows }, tier)
      * rise
  })
}

pub proof fn one_more_tier(level: Int, counts: [Int], values: [Int], bounds: Bounds, tier: Int) {
  rise = count_at(values, tier) - level
  weight = if rise > 0 { count_at(bounds.highs, tier) } else { count_at(bounds.lows, tier) }

  require tier >= 0

  claim most_excess(level, counts, values, bounds, tier + 1)
    == most_excess(level, counts, values, bounds, tier) + count_at(counts, tier) * weight * rise
}

// The same for one set of weights.
spec fn excess_of(level: Int, counts: [Int], values: [Int], weights: [Weight], tiers: Int) -> Int {
  range_list(0, tiers).sum(
    tier => count_at(counts, tier) * weight_of(weights, tier) * (count_at(values, tier) - level)
  )
}

proof fn bound_favors(count: Int, weight: Int, low: Int, high: Int, rise: Int, scale: Ratio) {
  require count >= 0, low * scale.bottom <= weight * scale.top <= high * scale.bottom
  claim scale.top * (count * weight * rise)
    <= scale.bottom * (count * (if rise > 0 { high } else { low }) * rise)
}

proof fn scaled_excess_is_capped(
  level: Int,
  counts: [Int],
  values: [Int],
  bounds: Bounds,
  weights: [Weight],
  scale: Ratio,
  tiers: Int,
) {
  require bounds.hold_at(weights, scale), 0 <= tiers <= weights.size
  require every count in counts { count >= 0 }
  claim scale.top * excess_of(level, counts, values, weights, tiers)
    <= scale.bottom * most_excess(level, counts, values, bounds, tiers)
  decreases tiers

  if tiers == 0 { return }

  last = tiers - 1
  (count, rise) = (count_at(counts, last), count_at(values, last) - level)
  scaled_excess_is_capped(level, counts, values, bounds, weights, scale, last)
  bound_favors(count, weights[last], bounds.lows[last], bounds.highs[last], rise, scale)
  one_more_tier(level, counts, values, bounds, last)
  prove excess_of(level, counts, values, weights, tiers)
    == excess_of(level, counts, values, weights, last) + count * weights[last] * rise
}

// Scaling the weights scales the excess, so a level that caps the bounds caps all that they hold.
pub proof fn excess_is_capped(
  level: Int,
  counts: [Int],
  values: [Int],
  bounds: Bounds,
  weights: [Weight],
) {
  require bounds.hold(weights), every count in counts { count >= 0 }
  require most_excess(level, counts, values, bounds, bounds.lows.size) <= 0
  claim weights.size == bounds.lows.size
  claim excess_of(level, counts, values, weights, weights.size) <= 0

  prove every scale: Ratio {
    if bounds.hold_at(weights, scale) {
      excess_of(level, counts, values, weights, weights.size) <= 0
    }
  } by {
    scaled_excess_is_capped(level, counts, values, bounds, weights, scale, weights.size)
  }
}

// Comparing two tiers' totals, each times the other's count of ads, compares single ads.
proof fn falls_short(
  given: Ratio,
  base: Ratio,
  mine: Int,
  theirs: Int,
  my_ads: Int,
  their_ads: Int,
  whole: Int,
  times: Int,
  factor: Int,
) {
  require factor > 0, whole > 0, my_ads > 0, their_ads > 0
  require given.equals(mine, whole * my_ads), base.equals(theirs, whole * their_ads)
  claim if their_ads * 1_000_000_000 * factor * mine <= 0 { given.top <= 0 }
  claim if their_ads * 1_000_000_000 * factor * mine < my_ads * times * factor * theirs {
    given.top * base.bottom * 1_000_000_000 < times * base.top * given.bottom
  }

  prove (given.top * base.bottom * 1_000_000_000 - times * base.top * given.bottom)
      * (whole * my_ads * their_ads)
    == (their_ads * 1_000_000_000 * mine - my_ads * times * theirs) * (given.bottom * base.bottom)
}

// Says that the margin is `factor` times the promise's and the ceiling is below zero, or else that
// it counts only what buyers get and the ceiling is zero.
pub spec fn Margin.shows_broken(
  self,
  ceiling: Int,
  promise: Promise,
  ads: [AdCount],
  factor: Int,
) -> Bool {
  @tier == promise.tier
    and @versus == promise.versus
    and @step > 0
    and factor > 0
    and @credit == count_at(ads, promise.versus) * 1_000_000_000 * factor
    and ((ceiling < 0 and @debit == count_at(ads, promise.tier) * promise.times.units * factor)
      or (ceiling == 0 and @debit == 0))
}

// A promise is broken if its margin is below zero, or if buyers get nothing.
pub proof fn low_ceiling_breaks(
  margin: Margin,
  ceiling: Int,
  slots: [Slot],
  ads: [AdCount],
  weights: [Weight],
  promise: Promise,
  factor: Int,
) {
  drawn = slots[..min(slots.size, ads.sum())]

  require ads.size == weights.size,
    count_at(ads, promise.tier) > 0,
    count_at(ads, promise.versus) > 0
  require margin.shows_broken(ceiling, promise, ads, factor)
  require margin.is_at_most(ceiling, drawn, weights, ads)

  claim true_verdict(slots, ads, weights, promise) is :broken

  (buyer, other) = (views(promise.tier, drawn, weights), views(promise.versus, drawn, weights))
  scale = unit(weights).power(drawn.size)
  by_tiers.share_gives_chance(buyer, slots, ads, buyer.share(ads), scale)
  by_tiers.share_gives_chance(other, slots, ads, other.share(ads), scale)
  unfold margin.is_at_most(ceiling, drawn, weights, ads)
  prove if ceiling < 0 { ceiling * margin.step * scale < 0 }
  falls_short(
    true_chance(:exposure, slots, ads, weights, promise.tier),
    true_chance(:exposure, slots, ads, weights, promise.versus),
    buyer.share(ads),
    other.share(ads),
    ads[promise.tier],
    ads[promise.versus],
    scale * 1_000_000_000_000_000_000,
    promise.times.units,
    factor,
  )
}
