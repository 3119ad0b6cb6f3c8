// A quick test that lets the search skip a whole region of weights, if they all break a promise.
// It never accepts a set of weights. Only the exact chances do that.
//
// It works backward from the full page to a ceiling on the promise's margin, which is what buyers
// get less what they're owed. Each draw may use whichever of the region's weights suit the buyers
// best, and every rounding is in their favor. So if the ceiling is below zero, no set will do.
// Where it's too near zero to tell, precise.stet works it out again.
part precise

import big { Integer, Nat }
import ./by_tiers { count_at, tier_tickets }
import ./cone { Cone }
import ./drawing
import ./fraction { nat }
import ./layers { Layer, Pick, are_layers_of, are_picks, full_page_count, layers_of, lefts_after }
import ./margins { Margin, most_excess }
import ./promises { true_verdict }
import ./region { Bounds, Range, Region }
import ./site { AdCount, Promise, Slot, Weight, once }

// Estimates the margins in one category, by any weights.
pub type Estimator {
  pub readonly slots: ProofOnly<List<Slot>>,
  pub readonly ads: List<AdCount>,
  layers: List<Layer>,
}
  claim are_layers_of(@layers, @slots, @ads)

pub fn Estimator.new(slots: [Slot], ads: [AdCount]) -> Estimator {
  claim result.slots == slots and result.ads == ads

  Estimator { slots: proof_only(slots), ads, layers: layers_of(slots, ads) }
}

// What a page comes to if one of a tier's `count` ads wins the slot.
data Branch { count: AdCount, value: Int }

// Returns the branch's tickets at the weight that does most to lift the average above `level`.
fn Branch.tickets(self, range: Range, level: Int) -> i128 {
  i128(@count) * if @value > level { range.high } else { range.low }
}

// Counts those tickets in bundles, and rounds in the same direction.
fn Branch.bundles(self, range: Range, level: Int, bundle: i128) -> i128 {
  require bundle >= 1
  claim if @value > level {
    result * bundle >= @count * range.high
  } else {
    result * bundle <= @count * range.low
  }

  tickets = @tickets(range, level)
  if bundle == 1 { return tickets }
  (tickets + if @value > level { bundle - 1 } else { 0 }) / bundle
}

// Returns how many tickets to count as one, so that their total is about an Int at most.
fn bundle_size(branches: [Branch], region: Region, level: Int) -> i128 {
  var most: i128 = 0
  for tier, branch in branches { most = max(most, branch.tickets(region.ranges[tier], level)) }

  limit = Int.max_value() / branches.size
  if most <= limit { 1 } else { most / limit + 1 }
}

// No weight in the range adds more to the excess than the bundles that were counted.
proof fn bundles_favor(count: Int, low: Int, high: Int, rise: Int, bundle: Int, held: Int) {
  require if rise > 0 { held * bundle >= count * high } else { held * bundle <= count * low }
  claim count * (if rise > 0 { high } else { low }) * rise <= bundle * (held * rise)
}

// Returns a ceiling on the branches' average by their tickets, for any weights in the region.
fn highest_average(branches: [Branch], region: Region) -> Int {
  require branches.size == region.ranges.size
  spec counts = branches.map(branch => Int(branch.count))
  spec values = branches.map(branch => branch.value)
  claim any branch in branches { branch.count > 0 }
  claim most_excess(result, counts, values, region.bounds(), branches.size) <= 0

  first = branches.first_where(branch => branch.count > 0)
    else panic("a slot is only drawn while ads are left")
  var level = first.value
  for branch in branches {
    if branch.count > 0 { level = min(level, branch.value) }
  }

  // Raise the level to the average of the weights that aim above it, until those don't get there.
  loop {
    bundle = bundle_size(branches, region, level)
    var total: i128 = 0, excess: i128 = 0
    for tier, branch in branches {
      invariant most_excess(level, counts, values, region.bounds(), tier) <= bundle * excess

      range = region.ranges[tier]
      held = branch.bundles(range, level, bundle)
      total += held
      excess += held * (i128(branch.value) - level)
      proof bundles_favor(branch.count, range.low, range.high, branch.value - level, bundle, held)
      proof margins.one_more_tier(level, counts, values, region.bounds(), tier)
    }

    if excess <= 0 { return level }
    level += Int((excess + total - 1) / total)
  }
}

// A margin counts `credit` for each view of an ad of `tier`, less `debit` for each of `versus`.
data Terms { tier: Size, credit: Nat, versus: Size, debit: Nat }

spec fn Terms.in_steps_of(self, step: Int) -> Margin {
  Margin { tier: @tier, credit: @credit.value(), versus: @versus, debit: @debit.value(), step }
}

// Returns the terms of a promise's margin, multiplied by `factor`. A promise compares single ads,
// so each tier's views are also multiplied by the other's count.
fn Estimator.terms(self, promise: Promise, factor: Nat) -> Terms {
  claim result.tier == promise.tier and result.versus == promise.versus
  claim result.credit.value() == count_at(@ads, promise.versus) * 1_000_000_000 * factor.value()
  claim result.debit.value() == count_at(@ads, promise.tier) * promise.times.units * factor.value()

  Terms {
    tier: promise.tier,
    credit: nat(@ads[promise.versus]).mul(nat(once.units)).mul(factor),
    versus: promise.versus,
    debit: nat(@ads[promise.tier]).mul(nat(promise.times.units)).mul(factor),
  }
}

// Margins are counted in steps, so large that a whole page comes to about 2^60 of them at most.
fn Estimator.step(self, terms: Terms) -> Nat {
  claim result.value() > 0

  var visibility = Nat.zero()
  for layer in @layers {
    visibility = visibility.add(nat(layer.slot.visibility.units))
  }

  terms.credit.add(terms.debit).mul(visibility).shr(60).add(nat(1))
}

// Returns what a slot is worth at this rate, rounded down and up to whole steps.
fn in_steps(rate: Nat, slot: Slot, step: Nat) -> (Int, Int) {
  claim result.0 * step.value() <= rate.value() * slot.visibility.units <= result.1 * step.value()

  division = rate.mul(nat(slot.visibility.units)).div_rem(step) else panic("a step isn't zero")
  steps = Int(division.quotient.to_u64() else panic("a page is about 2^60 steps at most"))
  (steps, if division.remainder.is_zero() { steps } else { steps + 1 })
}

// Says that each page's number is a ceiling on what `slots` add to its margin, within the bounds.
spec fn are_ceilings(
  numbers: [Int],
  lefts: [List<AdCount>],
  margin: Margin,
  slots: [Slot],
  bounds: Bounds,
) -> Bool {
  numbers.size == lefts.size
    and every at in 0..numbers.size { is_ceiling(numbers[at], lefts[at], margin, slots, bounds) }
}

spec fn is_ceiling(
  number: Int,
  left: [AdCount],
  margin: Margin,
  slots: [Slot],
  bounds: Bounds,
) -> Bool {
  opaque

  every weights: List<Weight> {
    if bounds.hold(weights) { margin.is_at_most(number, slots, weights, left) }
  }
}

// A ceiling on the average of a page's branches is one on its margin.
proof fn page_is_capped(
  ceiling: Int,
  counts: [Int],
  values: [Int],
  picks: [Pick],
  slot: Slot,
  left: [AdCount],
  after: [List<AdCount>],
  worth: [Int],
  later: [Int],
  margin: Margin,
  slots: [Slot],
  bounds: Bounds,
) {
  require margin.step > 0, are_picks(picks, slot, left, after)
  require are_ceilings(later, after, margin, slots, bounds)
  require counts.size == picks.size, values.size == picks.size, worth.size == picks.size
  require every tier in 0..picks.size {
    margin.worth(slot, tier) <= worth[tier] * margin.step
      and counts[tier] == picks[tier].count
      and values[tier] == worth[tier] + (later.get(picks[tier].next) else 0)
  }

  require bounds.lows.size == picks.size, any pick in picks { pick.count > 0 }
  require most_excess(ceiling, counts, values, bounds, picks.size) <= 0
  claim is_ceiling(ceiling, left, margin, [slot] + slots, bounds)

  prove every weights: List<Weight> {
    if bounds.hold(weights) { margin.is_at_most(ceiling, [slot] + slots, weights, left) }
  } by {
    margins.excess_is_capped(ceiling, counts, values, bounds, weights)
    sum_same(
      range_list(0, left.size),
      tier => count_at(counts, tier) * drawing.weight_of(weights, tier)
        * (count_at(values, tier) - ceiling),
      tier => tier_tickets(slot, weights, left, tier)
        * ((worth.get(tier) else 0) + (later.get(picks.get(tier)?.next else 0) else 0) - ceiling),
    )
    margins.one_slot_earlier(
      margin,
      ceiling,
      slot,
      slots,
      weights,
      left,
      tier => worth.get(tier) else 0,
      tier => later.get(picks.get(tier)?.next else 0) else 0,
    )
  }
}

// Returns a ceiling for each page, given those for the next layer's pages and what each tier's win
// is worth in this slot.
fn layer_ceilings(layer: Layer, worth: [Int], later: [Int], region: Region) -> List<Int> {
  require worth.size == region.ranges.size
  claim every margin: Margin {
    every slots: List<Slot> {
      if margin.step > 0
          and are_ceilings(later, layer.after, margin, slots, region.bounds())
          and every tier in 0..worth.size {
            margin.worth(layer.slot, tier) <= worth[tier] * margin.step
          } {
        are_ceilings(result, layer.before, margin, [layer.slot] + slots, region.bounds())
      }
    }
  }

  var ceilings = List<Int>()
  for at, picks in layer.pages {
    branches = List.filled_by(picks.size, tier => {
      Branch { count: picks[tier].count, value: worth[tier] + later[picks[tier].next] }
    })

    ceiling = highest_average(branches, region)
    prove every margin: Margin {
      every slots: List<Slot> {
        if margin.step > 0
            and are_ceilings(later, layer.after, margin, slots, region.bounds())
            and every tier in 0..worth.size {
              margin.worth(layer.slot, tier) <= worth[tier] * margin.step
            } {
          is_ceiling(ceiling, layer.before[at], margin, [layer.slot] + slots, region.bounds())
        }
      }
    } by {
      page_is_capped(
        ceiling,
        branches.map(branch => Int(branch.count)),
        branches.map(branch => branch.value),
        picks,
        layer.slot,
        layer.before[at],
        layer.after,
        worth,
        later,
        margin,
        slots,
        region.bounds(),
      )
    }

    ceilings.push(ceiling)
  }

  ceilings
}

// Returns a ceiling on the margin of a whole page, in steps.
fn Estimator.ceiling(self, terms: Terms, step: Nat, region: Region) -> Int {
  require not step.is_zero()
  claim is_ceiling(
    result,
    @ads,
    terms.in_steps_of(step.value()),
    @slots[..@layers.size],
    region.bounds(),
  )

  spec margin = terms.in_steps_of(step.value())
  spec drawn = @slots[..@layers.size]
  spec full = lefts_after(@layers.size, @ads, @layers)
  var later = List.filled(full_page_count(@layers), 0)
  prove every left in full {
    is_ceiling(0, left, margin, drawn[@layers.size..], region.bounds())
  } by {
    prove every weights: List<Weight> { margin.is_at_most(0, drawn[@layers.size..], weights, left) }
  }

  for at, layer in reverse @layers {
    invariant are_ceilings(
      later,
      lefts_after(at, @ads, @layers),
      margin,
      drawn[at..],
      region.bounds(),
    )

    (_, gain) = in_steps(terms.credit, layer.slot, step)
    (loss, _) = in_steps(terms.debit, layer.slot, step)
    worth = List.filled_by(@ads.size, tier => {
      (if tier == terms.tier { gain } else { 0 }) - (if tier == terms.versus { loss } else { 0 })
    })

    later = layer_ceilings(layer, worth, later, region)
  }

  later[0]
}

// Says whether a ceiling is so near zero that rounding alone may have kept it from being below.
fn Estimator.is_in_doubt(self, ceiling: Int) -> Bool {
  0 <= ceiling <= 1 + @layers.size * (2 + @ads.size * @ads.size)
}

// A promise is broken all over the bounds if its margin is below zero, or if buyers get nothing.
proof fn low_ceiling_breaks(
  estimator: Estimator,
  promise: Promise,
  factor: Int,
  margin: Margin,
  ceiling: Int,
  bounds: Bounds,
) {
  (slots, ads) = (estimator.slots, estimator.ads)

  require count_at(ads, promise.tier) > 0, count_at(ads, promise.versus) > 0
  require margin.shows_broken(ceiling, promise, ads, factor), bounds.lows.size == ads.size
  require is_ceiling(ceiling, ads, margin, slots[..estimator.layers.size], bounds)

  claim every weights: List<Weight> {
    if bounds.hold(weights) { true_verdict(slots, ads, weights, promise) is :broken }
  } by {
    margins.low_ceiling_breaks(margin, ceiling, slots, ads, weights, promise, factor)
  }
}

fn Estimator.is_always_broken(self, promise: Promise, region: Region) -> Bool {
  require region.ranges.size == @ads.size
  claim every weights: List<Weight> {
    if result and region.has(weights) { true_verdict(@slots, @ads, weights, promise) is :broken }
  }

  if @ads[promise.tier] == 0 or @ads[promise.versus] == 0 { return false }

  proof region.is_within_bounds()
  var terms = @terms(promise, nat(1))
  step = @step(terms)
  var ceiling = @ceiling(terms, step, region)
  if @is_in_doubt(ceiling)
      and @precise_ceiling(Cone.over(region), promise, @fineness(region)).negative {
    return true
  }

  if ceiling > 0 { return false }

  // A margin of zero keeps the promise, unless buyers are never seen.
  if ceiling == 0 {
    terms.debit = Nat.zero()
    ceiling = @ceiling(terms, step, region)
    if ceiling != 0 { return false }
  }

  spec margin = terms.in_steps_of(step.value())
  proof low_ceiling_breaks(self, promise, 1, margin, ceiling, region.bounds())
  true
}

// Returns true only if every set in the region breaks a promise by the true chances too.
pub fn Estimator.rules_out(self, offered: [Promise], region: Region) -> Bool {
  claim every weights: List<Weight> {
    if result and region.has(weights) {
      any promise in offered { true_verdict(@slots, @ads, weights, promise) is :broken }
    }
  }

  for promise in offered {
    if @is_always_broken(promise, region) { return true }
  }

  false
}

// Returns a ceiling on the margin of a promise that applies, for all of the cone's sets. It's in
// the units of `precise_ceiling`, but that's only called where the quick one won't do.
pub fn Estimator.ceiling_in(self, cone: Cone, promise: Promise, fineness: Nat) -> Integer {
  require cone.spans.size == @ads.size, @ads[promise.tier] > 0, @ads[promise.versus] > 0
  claim every weights: List<Weight> {
    if result.negative and cone.has(weights) {
      true_verdict(@slots, @ads, weights, promise) is :broken
    }
  }

  region = cone.as_region() else return @precise_ceiling(cone, promise, fineness)
  terms = @terms(promise, nat(1))
  step = @step(terms)
  ceiling = @ceiling(terms, step, region)
  if @is_in_doubt(ceiling) { return @precise_ceiling(cone, promise, fineness) }

  if ceiling < 0 {
    proof low_ceiling_breaks(
      self,
      promise,
      1,
      terms.in_steps_of(step.value()),
      ceiling,
      cone.bounds(),
    )
  }

  step.mul(fineness).to_integer().mul_int(ceiling)
}
