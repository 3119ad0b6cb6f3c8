// Ceilings in 64-bit numbers, which count a margin in steps. They settle nearly every question.
part of estimate

data Quick { terms: read Terms, step: read Nat, region: read Region } where not step.is_zero()

Quick is Arithmetic {
  Number = Int

  spec fn value(number: Int) -> Int { number }
  spec fn margin(self) -> Margin { @terms.in_steps_of(@step.value()) }
  spec fn bounds(self) -> Bounds { @region.bounds() }

  fn zero() -> Int { 0 }
  fn sum(a: Int, b: Int) -> Int { a + b }

  fn worth(self, slot: Slot) -> List<Int> {
    (_, gain) = in_steps(@terms.credit, slot, @step)
    (loss, _) = in_steps(@terms.debit, slot, @step)
    List.filled_by(@region.ranges.size, tier => {
      (if tier == @terms.tier { gain } else { 0 }) - (if tier == @terms.versus { loss } else { 0 })
    })
  }

  fn highest_average(self, picks: [Pick], values: [Int]) -> Int {
    quick_average(picks, values, @region)
  }
}

// Margins are counted in steps, so large that a whole page comes to about 2^60 of them at most.
fn Estimator.step(self, terms: Terms) -> Nat {
  claim result.value() > 0

  var visibility = Nat.zero()
  for layer in @layers {
    visibility = visibility.add(nat(layer.slot.visibility.units))
  }

  terms.credit.add(terms.debit).mul(visibility).shr(60).add(nat(1))
}

// Says whether a ceiling is so near zero that rounding alone may have kept it from being below.
// In each slot, rounding its worth adds at most one step, and rounding its average adds another.
// Bundling adds fewer than `tiers` steps for each tier, since it miscounts that tier by one bundle
// in about 2^63 / `tiers`, and values are about 2^60 steps apart at most. One more step is to
// spare. estimate.tests measures that bound. It affects how soon the search ends, never its answer.
fn Estimator.is_in_doubt(self, ceiling: Int) -> Bool {
  tiers = @ads.size
  0 <= ceiling <= @layers.size * (2 + tiers * tiers) + 1
}

// Returns what a slot is worth at this rate, rounded down and up to whole steps.
fn in_steps(rate: Nat, slot: Slot, step: Nat) -> (Int, Int) {
  claim result.0 * step.value() <= rate.value() * slot.visibility.units <= result.1 * step.value()

  division = rate.mul(nat(slot.visibility.units)).div_rem(step) else panic("a step isn't zero")
  steps = Int(division.quotient.to_u64() else panic("a page is about 2^60 steps at most"))
  (steps, if division.remainder.is_zero() { steps } else { steps + 1 })
}

// What a page comes to if one of a tier's `count` ads wins the slot.
data Branch { count: AdCount, value: Int }

// Returns the branch's tickets at the weight that does most to lift the average above `level`.
fn Branch.tickets(self, range: Range, level: Int) -> i128 {
  i128(@count) * if @value > level { range.high } else { range.low }
}

// Counts those tickets in bundles, and rounds in the same direction.
fn Branch.bundles(self, range: Range, level: Int, bundle: i128) -> i128 {
  require bundle >= 1
  claim if @value > level {
    result * bundle >= @count * range.high
  } else {
    result * bundle <= @count * range.low
  }

  tickets = @tickets(range, level)
  if bundle == 1 { return tickets }
  (tickets + if @value > level { bundle - 1 } else { 0 }) / bundle
}

// Returns how many tickets to count as one, so that their total is about an Int at most.
fn bundle_size(picks: [Pick], values: [Int], region: Region, level: Int) -> i128 {
  var most: i128 = 0
  for tier, pick in picks {
    branch = Branch { count: pick.count, value: values[tier] }
    most = max(most, branch.tickets(region.ranges[tier], level))
  }

  limit = Int.max_value() / picks.size
  if most <= limit { 1 } else { most / limit + 1 }
}

// No weight in the range adds more to the excess than the bundles that were counted.
proof fn bundles_favor(count: Int, low: Int, high: Int, rise: Int, bundle: Int, held: Int) {
  require if rise > 0 { held * bundle >= count * high } else { held * bundle <= count * low }
  claim count * (if rise > 0 { high } else { low }) * rise <= bundle * (held * rise)
}

// This stays apart from `precise_average`, since it has to bundle tickets to keep its sums in 128
// bits. Counting every ticket, as that does, takes big numbers, which are much slower.
fn quick_average(picks: [Pick], values: [Int], region: Region) -> Int {
  require values.size == picks.size, region.ranges.size == picks.size
  spec counts = counts_of(picks)
  claim any pick in picks { pick.count > 0 }
  claim most_excess(result, counts, values, region.bounds(), picks.size) <= 0

  var level = values[first_contender(picks)]
  for tier, pick in picks {
    if pick.count > 0 { level = min(level, values[tier]) }
  }

  // Raise the level to the average of the weights that aim above it, until those don't get there.
  loop {
    bundle = bundle_size(picks, values, region, level)
    var total: i128 = 0, excess: i128 = 0
    for tier, pick in picks {
      invariant most_excess(level, counts, values, region.bounds(), tier) <= bundle * excess

      branch = Branch { count: pick.count, value: values[tier] }
      range = region.ranges[tier]
      held = branch.bundles(range, level, bundle)
      total += held
      excess += held * (i128(branch.value) - level)
      proof bundles_favor(branch.count, range.low, range.high, branch.value - level, bundle, held)
      proof margins.one_more_tier(level, counts, values, region.bounds(), tier)
    }

    if excess <= 0 { return level }
    level += Int((excess + total - 1) / total)
  }
}
