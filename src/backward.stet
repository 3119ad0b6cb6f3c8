// Works backward from the full page to a ceiling on a margin. A page's ceiling is the highest
// average, over the next draw, of what each win is worth now plus the ceiling of the page it makes.
part of estimate

// The numbers that a pass counts in. Each knows its margin, and the weights that it has to cover.
trait Arithmetic {
  type Number: Copy + Owned

  spec value(number: Self.Number) -> Int
  spec margin(self) -> Margin
  spec bounds(self) -> Bounds

  zero() -> Self.Number
    claim Self.value(result) == 0

  sum(a: Self.Number, b: Self.Number) -> Self.Number
    claim Self.value(result) == Self.value(a) + Self.value(b)

  // Returns at least what the margin gains if an ad of each tier takes the slot.
  worth(self, slot: Slot) -> List<Self.Number>
    claim @margin().step > 0 and result.size == @bounds().lows.size
    claim every tier in 0..result.size {
      @margin().worth(slot, tier) <= Self.value(result[tier]) * @margin().step
    }

  // Returns a ceiling on the values' average by their picks' tickets, for all of the weights.
  highest_average(self, picks: [Pick], values: [Self.Number]) -> Self.Number
    claim picks.size == @bounds().lows.size and any pick in picks { pick.count > 0 }
    claim most_excess(
      Self.value(result),
      counts_of(picks),
      values_of<Self>(values),
      @bounds(),
      picks.size,
    ) <= 0
}

spec fn counts_of(picks: [Pick]) -> [Int] { picks.map(pick => Int(pick.count)) }

spec fn values_of<A: Arithmetic>(numbers: [A.Number]) -> [Int] {
  numbers.map(number => A.value(number))
}

// Says that each page's number is a ceiling on what `slots` add to its margin, within the bounds.
spec fn are_ceilings(
  numbers: [Int],
  lefts: [List<AdCount>],
  margin: Margin,
  slots: [Slot],
  bounds: Bounds,
) -> Bool {
  numbers.size == lefts.size
    and every at in 0..numbers.size { is_ceiling(numbers[at], lefts[at], margin, slots, bounds) }
}

spec fn is_ceiling(
  number: Int,
  left: [AdCount],
  margin: Margin,
  slots: [Slot],
  bounds: Bounds,
) -> Bool {
  opaque

  every weights: List<Weight> {
    if bounds.hold(weights) { margin.is_at_most(number, slots, weights, left) }
  }
}

// A ceiling on the average of a page's branches is one on its margin.
proof fn page_is_capped(
  ceiling: Int,
  counts: [Int],
  values: [Int],
  picks: [Pick],
  slot: Slot,
  left: [AdCount],
  after: [List<AdCount>],
  worth: [Int],
  later: [Int],
  margin: Margin,
  slots: [Slot],
  bounds: Bounds,
) {
  require margin.step > 0, are_picks(picks, slot, left, after)
  require are_ceilings(later, after, margin, slots, bounds)
  require counts.size == picks.size, values.size == picks.size, worth.size == picks.size
  require every tier in 0..picks.size {
    margin.worth(slot, tier) <= worth[tier] * margin.step
      and counts[tier] == picks[tier].count
      and values[tier] == worth[tier] + (later.get(picks[tier].next) else 0)
  }

  require bounds.lows.size == picks.size, any pick in picks { pick.count > 0 }
  require most_excess(ceiling, counts, values, bounds, picks.size) <= 0
  claim is_ceiling(ceiling, left, margin, [slot] + slots, bounds)

  prove every weights: List<Weight> {
    if bounds.hold(weights) { margin.is_at_most(ceiling, [slot] + slots, weights, left) }
  } by {
    margins.excess_is_capped(ceiling, counts, values, bounds, weights)
    sum_same(
      range_list(0, left.size),
      tier => count_at(counts, tier) * drawing.weight_of(weights, tier)
        * (count_at(values, tier) - ceiling),
      tier => tier_tickets(slot, weights, left, tier)
        * ((worth.get(tier) else 0) + (later.get(picks.get(tier)?.next else 0) else 0) - ceiling),
    )
    margins.one_slot_earlier(
      margin,
      ceiling,
      slot,
      slots,
      weights,
      left,
      tier => worth.get(tier) else 0,
      tier => later.get(picks.get(tier)?.next else 0) else 0,
    )
  }
}

// Returns a ceiling for each of the layer's pages, given those for the next layer's.
fn layer_ceilings<A: Arithmetic>(arithmetic: A, layer: Layer, later: [A.Number]) -> List<A.Number> {
  spec margin = arithmetic.margin()
  spec bounds = arithmetic.bounds()
  claim every slots: List<Slot> {
    if are_ceilings(values_of<A>(later), layer.after, margin, slots, bounds) {
      are_ceilings(values_of<A>(result), layer.before, margin, [layer.slot] + slots, bounds)
    }
  }

  worth = arithmetic.worth(layer.slot)
  var ceilings = List<A.Number>()
  ceilings.reserve(layer.pages.size)

  // One list does for every page, since this is the search's inner loop.
  var values = List<A.Number>()
  values.reserve(worth.size)
  for at, picks in layer.pages {
    values.clear()
    for tier, pick in picks {
      invariant values.size == tier and every done in 0..tier {
        picks[done].next < later.size
          and A.value(values[done]) == A.value(worth[done]) + A.value(later[picks[done].next])
      }

      values.push(A.sum(worth[tier], later[pick.next]))
    }

    ceiling = arithmetic.highest_average(picks, values)
    prove every slots: List<Slot> {
      if are_ceilings(values_of<A>(later), layer.after, margin, slots, bounds) {
        is_ceiling(A.value(ceiling), layer.before[at], margin, [layer.slot] + slots, bounds)
      }
    } by {
      page_is_capped(
        A.value(ceiling),
        counts_of(picks),
        values_of<A>(values),
        picks,
        layer.slot,
        layer.before[at],
        layer.after,
        values_of<A>(worth),
        values_of<A>(later),
        margin,
        slots,
        bounds,
      )
    }

    ceilings.push(ceiling)
  }

  ceilings
}

// Returns a ceiling on the margin of a whole page.
fn Estimator.work_backward<A: Arithmetic>(self, arithmetic: A) -> A.Number {
  spec margin = arithmetic.margin()
  spec bounds = arithmetic.bounds()
  spec drawn = @slots[..@layers.size]
  claim is_ceiling(A.value(result), @ads, margin, drawn, bounds)

  spec full = lefts_after(@layers.size, @ads, @layers)
  var later = List.filled(full_page_count(@layers), A.zero())
  prove every left in full { is_ceiling(0, left, margin, drawn[@layers.size..], bounds) } by {
    prove every weights: List<Weight> { margin.is_at_most(0, drawn[@layers.size..], weights, left) }
  }

  for at, layer in reverse @layers {
    invariant are_ceilings(
      values_of<A>(later),
      lefts_after(at, @ads, @layers),
      margin,
      drawn[at..],
      bounds,
    )

    later = layer_ceilings(arithmetic, layer, later)
  }

  later[0]
}

// Returns a tier that has ads in the draw, so that an average has a value to start from.
fn first_contender(picks: [Pick]) -> Size {
  claim result < picks.size and picks[result].count > 0

  picks.find_where(pick => pick.count > 0) else panic("a slot is only drawn while ads are left")
}
