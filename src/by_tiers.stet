// Lemmas that turn the ad-by-ad rule in drawing.stet into one about how many ads each tier has
// left, which is all that the program tracks. Nothing here runs, and a mistake here can only fail a
// proof.
import ./drawing {
  Measure, Ratio, ad_tickets, gain, is_reserved_for, listed, one_fewer, pool_tickets, true_chance,
  weight_of,
}
import ./site { Slot, Weight }

pub spec fn count_at(left: [Int], tier: Int) -> Int { left.get(tier) else 0 }

pub spec fn are_counts(left: [Int], weights: [Weight]) -> Bool {
  left.size == weights.size and every count in left { 0 <= count <= Int.max_value() }
}

// Says whether a tier that the slot is reserved for has an ad left.
pub spec fn is_claimed(slot: Slot, left: [Int]) -> Bool {
  any tier in 0..left.size { left[tier] > 0 and is_reserved_for(slot, tier) }
}

pub spec fn tickets_each(slot: Slot, weights: [Weight], left: [Int], tier: Int) -> Int {
  claim 0 <= result <= weight_of(weights, tier)

  if is_claimed(slot, left) and not is_reserved_for(slot, tier) {
    0
  } else {
    weight_of(weights, tier)
  }
}

pub spec fn tier_tickets(slot: Slot, weights: [Weight], left: [Int], tier: Int) -> Int {
  count_at(left, tier) * tickets_each(slot, weights, left, tier)
}

pub spec fn all_tickets(slot: Slot, weights: [Weight], left: [Int]) -> Int {
  range_list(0, left.size).sum(tier => tier_tickets(slot, weights, left, tier))
}

spec fn factorial(n: Int) -> Int {
  claim result >= 1

  if n <= 0 { 1 } else { n * factorial(n - 1) }
}

proof fn factorial_splits(n: Int, divisor: Int) {
  require 1 <= divisor <= n
  claim factorial(n) / divisor * divisor == factorial(n)
  decreases n

  if divisor < n { factorial_splits(n - 1, divisor) }
}

// A number that can be split evenly among the tickets of any draw. Scaling by it once for each slot
// lets the proofs work in whole numbers.
pub spec fn unit(weights: [Weight]) -> Int {
  opaque

  claim result >= 1

  factorial(range_list(0, weights.size).sum(tier => Int.max_value() * weight_of(weights, tier)))
}

pub spec fn per_ticket(slot: Slot, weights: [Weight], left: [Int]) -> Int {
  opaque

  count = all_tickets(slot, weights, left)
  if count > 0 { unit(weights) / count } else { 0 }
}

proof fn unit_splits(slot: Slot, weights: [Weight], left: [Int]) {
  require are_counts(left, weights), all_tickets(slot, weights, left) > 0
  claim per_ticket(slot, weights, left) * all_tickets(slot, weights, left) == unit(weights)

  tiers = range_list(0, weights.size)
  prove every tier in tiers {
    tier_tickets(slot, weights, left, tier) <= Int.max_value() * weight_of(weights, tier)
  }

  factorial_splits(
    tiers.sum(tier => Int.max_value() * weight_of(weights, tier)),
    all_tickets(slot, weights, left),
  )
}

// Whose gain is being worked out.
pub spec data Focus { measure: Measure, tier: Int }

// What one ad of the tier gets from the slots, times `unit` to the power of their number. `left`
// counts that ad too.
spec fn ad_share(focus: Focus, slots: [Slot], weights: [Weight], left: [Int]) -> Int {
  opaque

  decreases slots.size

  slot = slots.first() else return 0
  now = tickets_each(slot, weights, left, focus.tier) * focus.measure.worth(slot)
    * unit(weights).power(slots.size - 1)
  later = range_list(0, left.size).sum(winner => {
    count_at(one_fewer(left, focus.tier), winner) * (
      tickets_each(slot, weights, left, winner)
        * ad_share(focus, slots[1..], weights, one_fewer(left, winner))
    )
  })

  per_ticket(slot, weights, left) * (now + later)
}

// Says that `pool` has the tier of each ad, in any order, where the tiers have these counts.
pub spec fn lists(pool: [Int], counts: [Int]) -> Bool {
  (every ad in pool { 0 <= ad < counts.size })
    and every tier in 0..counts.size { pool.count_of(tier) == counts[tier] }
}

proof fn listed_lists(counts: [Int]) {
  require every count in counts { count >= 0 }
  claim lists(listed(counts), counts), listed(counts).size == counts.sum()

  if counts.size > 0 { listed_lists(counts[..counts.size - 1]) }
}

proof fn sum_by_tier(pool: [Int], tiers: Int, f: fn(Int) -> Int) {
  require every ad in pool { 0 <= ad < tiers }
  claim pool.sum(f) == range_list(0, tiers).sum(tier => pool.count_of(tier) * f(tier))

  if pool.last() is some(last) {
    rest = pool[..pool.size - 1]
    sum_by_tier(rest, tiers, f)
    sum_differs_at(
      range_list(0, tiers),
      last,
      tier => pool.count_of(tier) * f(tier),
      tier => rest.count_of(tier) * f(tier),
    )
  }
}

proof fn sum_of_ratios(ratios: [Ratio], tops: [Int], bottom: Int) {
  require ratios.size == tops.size, every at in 0..tops.size { ratios[at].equals(tops[at], bottom) }
  claim drawing.sum_of(ratios).equals(tops.sum(), bottom)

  if tops.size > 0 {
    sum_of_ratios(ratios[..tops.size - 1], tops[..tops.size - 1], bottom)
  }
}

// Counting tickets ad by ad gives the same as counting them tier by tier.
proof fn same_tickets(slot: Slot, weights: [Weight], pool: [Int], left: [Int]) {
  require lists(pool, left)
  claim every tier in 0..left.size {
    ad_tickets(slot, weights, pool, tier) == tickets_each(slot, weights, left, tier)
  }

  claim pool_tickets(slot, weights, pool) == all_tickets(slot, weights, left)

  prove (any ad in pool { is_reserved_for(slot, ad) }) == is_claimed(slot, left)

  sum_by_tier(pool, left.size, ad => ad_tickets(slot, weights, pool, ad))
  sum_same(
    range_list(0, left.size),
    tier => pool.count_of(tier) * ad_tickets(slot, weights, pool, tier),
    tier => tier_tickets(slot, weights, left, tier),
  )
}

// The ad-by-ad `gain` equals `ad_share`, which only counts each tier's ads. The first `drawn` slots
// are all of them, or else enough to use up the ads.
proof fn gain_is_share(
  focus: Focus,
  slots: [Slot],
  drawn: Int,
  weights: [Weight],
  others: [Int],
  left: [Int],
) {
  require are_counts(left, weights), lists(others + [focus.tier], left)
  require min(slots.size, others.size + 1) <= drawn <= slots.size
  claim gain(focus.measure, slots, weights, focus.tier, others)
    .equals(ad_share(focus, slots[..drawn], weights, left), unit(weights).power(drawn))
  decreases slots.size

  if slots.size == 0 { return }

  slot = slots[0]
  pool = others + [focus.tier]
  rest = slots[1..][..drawn - 1]
  scale = unit(weights).power(drawn - 1)
  winners = range_list(0, others.size)
  prove every at in winners {
    gain(focus.measure, slots[1..], weights, focus.tier, others.without(at))
      .equals(ad_share(focus, rest, weights, one_fewer(left, others[at])), scale)
  } by {
    one_is_drawn(others, focus.tier, left, at)
    gain_is_share(
      focus,
      slots[1..],
      drawn - 1,
      weights,
      others.without(at),
      one_fewer(left, others[at]),
    )
  }

  same_tickets(slot, weights, pool, left)
  later = winners.map(at => {
    gain(focus.measure, slots[1..], weights, focus.tier, others.without(at))
      .times(ad_tickets(slot, weights, pool, others[at]))
  })

  tops = others.map(winner => if_drawn(focus, slot, rest, weights, left, winner))
  sum_of_ratios(later, tops, scale)
  sum_by_tier(others, left.size, winner => if_drawn(focus, slot, rest, weights, left, winner))
  sum_same(
    range_list(0, left.size),
    winner => others.count_of(winner) * if_drawn(focus, slot, rest, weights, left, winner),
    winner => count_at(one_fewer(left, focus.tier), winner)
      * if_drawn(focus, slot, rest, weights, left, winner),
  )

  now = Ratio { top: focus.measure.worth(slot), bottom: 1 }.times(
    ad_tickets(slot, weights, pool, focus.tier)
  )

  ad_share_step(focus, slot, rest, weights, left)
  unit_splits(slot, weights, left)
  ratio_step(
    now,
    drawing.sum_of(later),
    tops.sum(),
    scale,
    all_tickets(slot, weights, left),
    per_ticket(slot, weights, left),
  )
}

// The last line of `gain` matches that of `ad_share`, where `each * tickets` is the unit.
proof fn ratio_step(now: Ratio, later: Ratio, top: Int, scale: Int, tickets: Int, each: Int) {
  require now.bottom == 1, later.equals(top, scale), tickets > 0
  claim now.plus(later).over(tickets).equals(each * (now.top * scale + top), each * tickets * scale)
}

proof fn one_is_drawn(others: [Int], mine: Int, left: [Int], at: Int) {
  require lists(others + [mine], left), 0 <= at < others.size
  claim lists(others.without(at) + [mine], one_fewer(left, others[at]))
  claim count_at(left, others[at]) > 0
}

// One ad of `winner`'s tickets, times what the followed ad goes on to get if that ad is drawn.
spec fn if_drawn(
  focus: Focus,
  slot: Slot,
  rest: [Slot],
  weights: [Weight],
  left: [Int],
  winner: Int,
) -> Int {
  tickets_each(slot, weights, left, winner)
    * ad_share(focus, rest, weights, one_fewer(left, winner))
}

spec fn if_others_drawn(
  focus: Focus,
  slot: Slot,
  rest: [Slot],
  weights: [Weight],
  left: [Int],
) -> Int {
  range_list(0, left.size).sum(
    winner => count_at(one_fewer(left, focus.tier), winner)
      * if_drawn(focus, slot, rest, weights, left, winner)
  )
}

// Restates `ad_share` with names for its parts.
proof fn ad_share_step(focus: Focus, slot: Slot, rest: [Slot], weights: [Weight], left: [Int]) {
  claim ad_share(focus, [slot] + rest, weights, left)
    == per_ticket(slot, weights, left) * (
      tickets_each(slot, weights, left, focus.tier) * focus.measure.worth(slot)
          * unit(weights).power(rest.size)
        + if_others_drawn(focus, slot, rest, weights, left)
    )

  prove ([slot] + rest)[1..] == rest
}

proof fn one_and_others(ads: [Int], tier: Int) {
  require every count in ads { count >= 0 }, count_at(ads, tier) > 0
  claim lists(listed(one_fewer(ads, tier)) + [tier], ads)
  claim listed(one_fewer(ads, tier)).size + 1 == ads.sum()

  listed_lists(one_fewer(ads, tier))
}

proof fn true_chance_is_share(
  focus: Focus,
  slots: [Slot],
  drawn: Int,
  ads: [Int],
  weights: [Weight],
) {
  require are_counts(ads, weights), count_at(ads, focus.tier) > 0
  require min(slots.size, ads.sum()) <= drawn <= slots.size
  claim true_chance(focus.measure, slots, ads, weights, focus.tier).equals(
    ad_share(focus, slots[..drawn], weights, ads),
    unit(weights).power(drawn) * focus.measure.full(),
  )

  one_and_others(ads, focus.tier)
  gain_is_share(focus, slots, drawn, weights, listed(one_fewer(ads, focus.tier)), ads)
}

proof fn equal_to_the_same(a: Ratio, b: Ratio, top: Int, bottom: Int) {
  require bottom > 0, a.equals(top, bottom), b.equals(top, bottom)
  claim a.equals(b.top, b.bottom)
}

// Ads in the same tier and category get equal chances. However a category's ads are listed in
// `pool`, the one at `at` has its tier's `true_chance`.
pub proof fn ads_of_a_tier_are_equal(
  measure: Measure,
  slots: [Slot],
  ads: [Int],
  weights: [Weight],
  pool: [Int],
  at: Int,
) {
  require are_counts(ads, weights), lists(pool, ads), 0 <= at < pool.size

  spec own = gain(measure, slots, weights, pool[at], pool.without(at)).over(measure.full())
  claim true_chance(measure, slots, ads, weights, pool[at]).equals(own.top, own.bottom)

  focus = Focus { measure, tier: pool[at] }
  true_chance_is_share(focus, slots, slots.size, ads, weights)
  gain_is_share(focus, slots, slots.size, weights, pool.without(at), ads)
  equal_to_the_same(
    true_chance(measure, slots, ads, weights, pool[at]),
    own,
    ad_share(focus, slots[..slots.size], weights, ads),
    unit(weights).power(slots.size) * measure.full(),
  )
}

// A question about the rest of a page: what will one tier get from the `later` slots?
pub spec data Outlook { focus: Focus, later: List<Slot>, weights: List<Weight> }

pub spec fn Outlook.preceded_by(self, slots: [Slot]) -> Outlook {
  Outlook { ..self, later: slots + @later }
}

pub spec fn Outlook.scale(self) -> Int { unit(@weights).power(@later.size) }

// The answer for a page that has these ads left, times `scale`.
pub spec fn Outlook.share(self, left: [Int]) -> Int {
  opaque

  count_at(left, @focus.tier) * ad_share(@focus, @later, @weights, left)
}

// What the tier gets from `slot` and the later ones, if an ad of `winner` takes `slot`.
pub spec fn Outlook.if_won(self, slot: Slot, left: [Int], winner: Int) -> Int {
  now = if winner == @focus.tier { @focus.measure.worth(slot) * @scale() } else { 0 }
  now + @share(one_fewer(left, winner))
}

// The same, added up over the tickets of the first `tiers` tiers.
pub spec fn Outlook.over_tickets(self, slot: Slot, left: [Int], tiers: Int) -> Int {
  range_list(0, tiers)
    .sum(winner => tier_tickets(slot, @weights, left, winner) * @if_won(slot, left, winner))
}

// A tier's share before a draw is the average, over all the tickets, of its share afterward.
pub proof fn share_step(outlook: Outlook, slot: Slot, left: [Int]) {
  require are_counts(left, outlook.weights), all_tickets(slot, outlook.weights, left) > 0
  claim all_tickets(slot, outlook.weights, left) * outlook.preceded_by([slot]).share(left)
    == unit(outlook.weights) * outlook.over_tickets(slot, left, left.size)

  Outlook { focus, later, weights } = outlook
  tiers = range_list(0, left.size)
  count = count_at(left, focus.tier)
  now = tickets_each(slot, weights, left, focus.tier) * focus.measure.worth(slot) * outlook.scale()
  prove every winner in tiers {
    tier_tickets(slot, weights, left, winner) * outlook.share(one_fewer(left, winner))
      == count * (
        count_at(one_fewer(left, focus.tier), winner)
          * if_drawn(focus, slot, later, weights, left, winner)
      )
  }

  sum_scaled(
    tiers,
    count,
    winner => count_at(one_fewer(left, focus.tier), winner)
      * if_drawn(focus, slot, later, weights, left, winner),
    winner => tier_tickets(slot, weights, left, winner) * outlook.share(one_fewer(left, winner)),
  )
  if 0 <= focus.tier < left.size {
    sum_differs_at(
      tiers,
      focus.tier,
      winner => tier_tickets(slot, weights, left, winner) * outlook.if_won(slot, left, winner),
      winner => tier_tickets(slot, weights, left, winner) * outlook.share(one_fewer(left, winner)),
    )
  } else {
    sum_same(
      tiers,
      winner => tier_tickets(slot, weights, left, winner) * outlook.if_won(slot, left, winner),
      winner => tier_tickets(slot, weights, left, winner) * outlook.share(one_fewer(left, winner)),
    )
  }

  prove outlook.over_tickets(slot, left, left.size)
    == count * (now + if_others_drawn(focus, slot, later, weights, left))
  ad_share_step(focus, slot, later, weights, left)
  unit_splits(slot, weights, left)
  unfold outlook.preceded_by([slot]).share(left)
}

pub proof fn no_slots_give_nothing(outlook: Outlook, left: [Int]) {
  require outlook.later.size == 0
  claim outlook.share(left) == 0
}

// If a tier's share of the drawn slots is `total / whole`, that settles the chance of each of its
// ads.
pub proof fn share_gives_chance(
  outlook: Outlook,
  slots: [Slot],
  ads: [Int],
  total: Int,
  whole: Int,
) {
  (focus, later, weights) = (outlook.focus, outlook.later, outlook.weights)

  require are_counts(ads, weights), count_at(ads, focus.tier) > 0
  require later == slots[..min(slots.size, ads.sum())]
  require total * outlook.scale() == whole * outlook.share(ads)

  claim true_chance(focus.measure, slots, ads, weights, focus.tier)
    .equals(total, whole * ads[focus.tier] * focus.measure.full())

  true_chance_is_share(focus, slots, later.size, ads, weights)
}
