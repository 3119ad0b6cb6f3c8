// Ceilings in big numbers, for where a margin is too near zero for the quick ones to tell. That can
// be so over most of a range, as when a promise would just be kept if an ad were always shown.
// These take about ten times as long.
part of estimate

data Precise { terms: read Terms, cone: read Cone }

Precise is Arithmetic {
  Number = Integer

  spec fn value(number: Integer) -> Int { number.value() }
  spec fn margin(self) -> Margin { @terms.in_steps_of(1) }
  spec fn bounds(self) -> Bounds { @cone.bounds() }

  fn zero() -> Integer { Integer.from_int(0) }
  fn sum(a: Integer, b: Integer) -> Integer { a.add(b) }

  fn worth(self, slot: Slot) -> List<Integer> {
    List.filled_by(@cone.spans.size, tier => @terms.worth(slot, tier))
  }

  fn highest_average(self, picks: [Pick], values: [Integer]) -> Integer {
    precise_average(picks, values, @cone)
  }
}

// Returns what the margin gains if an ad of `winner` takes the slot.
fn Terms.worth(self, slot: Slot, winner: Size) -> Integer {
  claim result.value() == @in_steps_of(1).worth(slot, winner)

  var rate = Integer.from_int(0)
  if winner == @tier { rate = rate.add(@credit.to_integer()) }
  if winner == @versus { rate = rate.sub(@debit.to_integer()) }

  rate.mul_int(slot.visibility.units)
}

// Returns a number so large that no page is less likely than one in that many, in this region. Once
// a margin is multiplied by it, rounding to whole numbers can't hide even the rarest page's loss.
pub fn Estimator.fineness(self, region: Region) -> Nat {
  var tickets = Nat.zero()
  for tier, range in region.ranges { tickets = tickets.add(nat(range.high).mul(nat(@ads[tier]))) }

  tickets.pow(@layers.size)
}

// Raises a level as `quick_average` does, but counts every ticket.
fn precise_average(picks: [Pick], values: [Integer], cone: Cone) -> Integer {
  require values.size == picks.size, cone.spans.size == picks.size
  spec counts = counts_of(picks)
  spec exact = values_of<Precise>(values)
  claim any pick in picks { pick.count > 0 }
  claim most_excess(result.value(), counts, exact, cone.bounds(), picks.size) <= 0

  var level = copy values[first_contender(picks)]
  for tier, pick in picks {
    if pick.count > 0 and values[tier].compare(level) < 0 { level = copy values[tier] }
  }

  loop {
    var total = Nat.zero(), excess = Integer.from_int(0)
    for tier, pick in picks {
      invariant excess.value() == most_excess(level.value(), counts, exact, cone.bounds(), tier)

      proof margins.one_more_tier(level.value(), counts, exact, cone.bounds(), tier)
      if pick.count == 0 { continue }

      span = cone.spans[tier]
      rise = values[tier].sub(level)
      held = nat(pick.count).mul(if rise.sign() > 0 { span.high } else { span.low })
      total = total.add(held)
      prove rise.value() == count_at(exact, tier) - level.value()
      prove held.value()
        == count_at(counts, tier)
          * count_at(if rise.value() > 0 { cone.bounds().highs } else { cone.bounds().lows }, tier)
      excess = excess.add(rise.mul(held.to_integer()))
    }

    if excess.sign() <= 0 { return level }
    level = level.add(excess.div_rounded(total.to_integer(), :up) else panic("an ad has tickets"))
  }
}
