// The same ceilings in big numbers, for where a margin is too near zero for the quick ones to tell.
// That can be so over most of a range, as when a promise would just be kept if an ad were always
// shown. These take about ten times as long.
part of estimate

spec fn values_of(numbers: [Integer]) -> [Int] { numbers.map(number => number.value()) }

// Returns a ceiling on the average of the picks' values by their tickets, for any set in the cone.
fn precise_average(picks: [Pick], values: [Integer], cone: Cone) -> Integer {
  require values.size == picks.size, cone.spans.size == picks.size
  spec counts = picks.map(pick => Int(pick.count))
  claim any pick in picks { pick.count > 0 }
  claim most_excess(result.value(), counts, values_of(values), cone.bounds(), picks.size) <= 0

  first =
    picks.find_where(pick => pick.count > 0) else panic("a slot is only drawn while ads are left")
  var level = copy values[first]
  for tier, pick in picks {
    if pick.count > 0 and values[tier].compare(level) < 0 { level = copy values[tier] }
  }

  loop {
    var total = Nat.zero(), excess = Integer.from_int(0)
    for tier, pick in picks {
      invariant excess.value()
        == most_excess(level.value(), counts, values_of(values), cone.bounds(), tier)

      proof margins.one_more_tier(level.value(), counts, values_of(values), cone.bounds(), tier)
      if pick.count == 0 { continue }

      span = cone.spans[tier]
      rise = values[tier].sub(level)
      held = nat(pick.count).mul(if rise.sign() > 0 { span.high } else { span.low })
      total = total.add(held)
      prove rise.value() == count_at(values_of(values), tier) - level.value()
      prove held.value()
        == count_at(counts, tier)
          * count_at(if rise.value() > 0 { cone.bounds().highs } else { cone.bounds().lows }, tier)
      excess = excess.add(rise.mul(held.to_integer()))
    }

    if excess.sign() <= 0 { return level }
    level = level.add(excess.div_rounded(total.to_integer(), :up) else panic("an ad has tickets"))
  }
}

// Returns a ceiling for each page, given those for the next layer's pages.
fn precise_ceilings(layer: Layer, terms: Terms, later: [Integer], cone: Cone) -> List<Integer> {
  spec margin = terms.in_steps_of(1)
  claim every slots: List<Slot> {
    if are_ceilings(values_of(later), layer.after, margin, slots, cone.bounds()) {
      are_ceilings(values_of(result), layer.before, margin, [layer.slot] + slots, cone.bounds())
    }
  }

  worth = List.filled_by(cone.spans.size, tier => terms.worth(layer.slot, tier))
  var ceilings = List<Integer>()
  for at, picks in layer.pages {
    values = List.filled_by(picks.size, tier => worth[tier].add(later[picks[tier].next]))
    ceiling = precise_average(picks, values, cone)
    prove every slots: List<Slot> {
      if are_ceilings(values_of(later), layer.after, margin, slots, cone.bounds()) {
        is_ceiling(ceiling.value(), layer.before[at], margin, [layer.slot] + slots, cone.bounds())
      }
    } by {
      page_is_capped(
        ceiling.value(),
        picks.map(pick => Int(pick.count)),
        values_of(values),
        picks,
        layer.slot,
        layer.before[at],
        layer.after,
        values_of(worth),
        values_of(later),
        margin,
        slots,
        cone.bounds(),
      )
    }

    ceilings.push(ceiling)
  }

  ceilings
}

// Returns what the margin gains if an ad of `winner` takes the slot.
fn Terms.worth(self, slot: Slot, winner: Size) -> Integer {
  claim result.value() == @in_steps_of(1).worth(slot, winner)

  var rate = Integer.from_int(0)
  if winner == @tier { rate = rate.add(@credit.to_integer()) }
  if winner == @versus { rate = rate.sub(@debit.to_integer()) }

  rate.mul_int(slot.visibility.units)
}

// Returns a number so large that no page is less likely than one in that many, in this region. Once
// a margin is multiplied by it, rounding to whole numbers can't hide even the rarest page's loss.
pub fn Estimator.fineness(self, region: Region) -> Nat {
  var tickets = Nat.zero()
  for tier, range in region.ranges { tickets = tickets.add(nat(range.high).mul(nat(@ads[tier]))) }

  tickets.pow(@layers.size)
}

// Returns a ceiling on `fineness` times the margin of a promise that applies, for all of the cone's
// sets.
fn Estimator.precise_ceiling(self, cone: Cone, promise: Promise, fineness: Nat) -> Integer {
  require cone.spans.size == @ads.size, @ads[promise.tier] > 0, @ads[promise.versus] > 0
  require not fineness.is_zero()
  claim every weights: List<Weight> {
    if result.negative and cone.has(weights) {
      true_verdict(@slots, @ads, weights, promise) is :broken
    }
  }

  terms = @terms(promise, fineness)
  spec margin = terms.in_steps_of(1)
  spec drawn = @slots[..@layers.size]
  spec full = lefts_after(@layers.size, @ads, @layers)
  var later = List.filled(full_page_count(@layers), Integer.from_int(0))
  prove every left in full {
    is_ceiling(0, left, margin, drawn[@layers.size..], cone.bounds())
  } by {
    prove every weights: List<Weight> { margin.is_at_most(0, drawn[@layers.size..], weights, left) }
  }

  for at, layer in reverse @layers {
    invariant are_ceilings(
      values_of(later),
      lefts_after(at, @ads, @layers),
      margin,
      drawn[at..],
      cone.bounds(),
    )

    later = precise_ceilings(layer, terms, later, cone)
  }

  if later[0].negative {
    prove not later[0].magnitude.is_zero()
    proof low_ceiling_breaks(
      self,
      promise,
      fineness.value(),
      margin,
      later[0].value(),
      cone.bounds(),
    )
  }

  later[0]
}
