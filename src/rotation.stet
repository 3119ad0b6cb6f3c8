// The exact chances of a strip that draws its ads by weight, one after another, without repeats.
//
// Ads of one tier are interchangeable, so all that matters about a half-filled page is how many ads
// each tier has left. The work grows with the number of those states, and not with the number of
// ads. Chances are kept as whole numbers over one denominator, which grows as each slot needs.
//
// The proof that they're the true ones follows what each tier can expect from the rest of the page,
// which is an `Outlook`. No draw changes that on average, and once the page is full it's all been
// got.
import big { Nat }
import ./by_tiers { Focus, Outlook, all_tickets, is_claimed, tier_tickets, unit }
import ./drawing { Measure, is_reserved_for, one_fewer, true_chance }
import ./fraction { Fraction, nat, quotient }
import ./site { AdCount, Slot, Weight, full_visibility }

// What one ad gets from a page view. `appearance` is its chance of being on the strip, and
// `exposure` is its chance of being seen there.
pub data Chances { appearance: Fraction, exposure: Fraction }

// The chance of each way that a page may stand, by the ads that each tier has left.
type States = Map<List<AdCount>, Nat>

spec fn sum_of(numbers: [Nat]) -> Int { numbers.sum(number => number.value()) }

spec fn total_chance(states: [MapEntry<List<AdCount>, Nat>]) -> Int {
  states.sum(state => state.value.value())
}

// How many ads of a tier aren't on the page yet, on average.
spec fn average_left(states: [MapEntry<List<AdCount>, Nat>], tier: Int) -> Int {
  claim result >= 0

  states.sum(state => state.value.value() * (state.key.get(tier) else 0))
}

// What a tier will get from the slots that are still to be drawn, on average.
spec fn prospects(states: [MapEntry<List<AdCount>, Nat>], outlook: Outlook) -> Int {
  states.sum(state => state.value.value() * outlook.share(state.key))
}

// What a tier has got so far.
spec fn tally(wins: [Nat], views: [Nat], focus: Focus) -> Int {
  totals = if focus.measure is :appearance { wins } else { views }
  totals.get(focus.tier)?.value() else 0
}

spec fn expected_in_all(
  wins: [Nat],
  views: [Nat],
  states: [MapEntry<List<AdCount>, Nat>],
  outlook: Outlook,
) -> Int {
  tally(wins, views, outlook.focus) * outlook.scale() + prospects(states, outlook)
}

// The slots that have been drawn so far. Every number here is over `whole`.
type Strip {
  ads: List<AdCount>,
  weights: List<Weight>,
  drawn: ProofOnly<List<Slot>>,
  whole: Nat,
  states: States,
  wins: List<Nat>,   // how many slots each tier fills, on average
  views: List<Nat>,  // the same, with each slot counted by the units of its visibility
}
  claim @wins.size == @ads.size and @views.size == @ads.size
  claim total_chance(@states.entry_list()) == @whole.value()
  claim sum_of(@wins) == @whole.value() * @drawn.size

  claim every tier in 0..@ads.size {
    @views[tier].value() <= @wins[tier].value() * full_visibility.units
  }

  // Each ad is either in one slot or still left.
  claim every tier in 0..@ads.size {
    @wins[tier].value() + average_left(@states.entry_list(), tier) == @whole.value() * @ads[tier]
  }

  // Whatever slots come later, what a tier has got and what it will get add up to its true share.
  claim every outlook: Outlook {
    if outlook.weights == @weights {
      unit(@weights).power(@drawn.size)
          * expected_in_all(@wins, @views, @states.entry_list(), outlook)
        == @whole.value() * outlook.preceded_by(@drawn).share(@ads)
    }
  }

// Returns how many slots each page fills. The rest stay empty, since the ads have run out.
pub fn filled_slots(slots: [Slot], ads: [AdCount]) -> Size {
  claim result == min(slots.size, ads.sum())

  var filled = 0
  for count in ads { filled += min(count, slots.size - filled) }

  filled
}

// Returns how many ads of each tier compete for a slot. A reserved slot is opened to all once its
// tiers have no ad left.
pub fn contenders(slot: Slot, left: [AdCount]) -> List<AdCount> {
  claim result.size == left.size and every tier in 0..left.size { result[tier] <= left[tier] }
  claim every tier in 0..left.size {
    is_shut_out = is_claimed(slot, left) and not is_reserved_for(slot, tier)
    result[tier] == if is_shut_out { 0 } else { left[tier] }
  }

  reserved = List<AdCount>.filled_by(left.size, tier => {
    if slot.reserved_for.has(tier) { left[tier] } else { 0 }
  })

  if reserved.any(count => count > 0) { reserved } else { left }
}

spec fn is_only_for_ads_left(held: [Nat], left: [AdCount]) -> Bool {
  held.size == left.size and every tier in 0..left.size {
    if left[tier] == 0 { held[tier].value() == 0 }
  }
}

// Returns each tier's tickets in the draw for a slot. An ad holds as many as its weight.
fn tickets(slot: Slot, left: [AdCount], weights: [Weight]) -> List<Nat> {
  require left.size == weights.size
  claim is_only_for_ads_left(result, left)
  claim every tier in 0..left.size {
    result[tier].value() == tier_tickets(slot, weights, left, tier)
  }

  counts = contenders(slot, left)
  List.filled_by(counts.size, tier => nat(counts[tier]).mul(nat(weights[tier])))
}

fn total(numbers: [Nat]) -> Nat {
  claim result.value() == sum_of(numbers)

  var sum = Nat.zero()
  for number in numbers { sum = sum.add(number) }

  sum
}

// Returns the least factor that lets every state's chance be split evenly among its tickets.
fn splitting_factor(states: States, slot: Slot, weights: [Weight]) -> Nat {
  var factor = nat(1)
  for left, chance in states {
    ticket_count = total(tickets(slot, left, weights))
    split = chance.div_rem(ticket_count) else panic("a slot is only drawn while ads are left")
    shared = ticket_count.gcd(split.remainder.mul(factor))
    factor = factor.mul(quotient(ticket_count, shared))
  }

  factor
}

fn exact_quotient(dividend: Nat, divisor: Nat) -> Nat {
  claim divisor.value() > 0 and result.value() * divisor.value() == dividend.value()

  division = dividend.div_rem(divisor) else panic("a slot is only drawn while ads are left")
  if not division.remainder.is_zero() { panic("the splitting factor leaves no remainder") }
  division.quotient
}

// One slot's result: the states that follow it, and each tier's chance of winning it.
type Draw { states: States, wins: List<Nat> }

// How many ads of a tier are in this slot or left after it, on average.
spec fn Draw.accounted(self, tier: Int) -> Int {
  (@wins.get(tier)?.value() else 0) + average_left(@states.entry_list(), tier)
}

// What a tier gets from this slot and will get from the later ones, on average.
spec fn Draw.expected(self, slot: Slot, outlook: Outlook) -> Int {
  (@wins.get(outlook.focus.tier)?.value() else 0) * outlook.focus.measure.worth(slot)
      * outlook.scale()
    + prospects(@states.entry_list(), outlook)
}

// Says that `after` is `before` with `chance` more of the pages that had these ads left.
spec fn adds_pages(before: Draw, after: Draw, left: [AdCount], chance: Int) -> Bool {
  after.wins.size == before.wins.size
    and total_chance(after.states.entry_list()) == total_chance(before.states.entry_list()) + chance
    and sum_of(after.wins) == sum_of(before.wins) + chance
    and every tier in 0..after.wins.size {
      after.accounted(tier) == before.accounted(tier) + chance * (left.get(tier) else 0)
    }
}

// Gives the slot to one of a tier's ads, which can't be drawn again.
fn Draw.add_win(edit self, left: [AdCount], winner: Size, chance: Nat) {
  proved require winner < left.size and left[winner] > 0
  claim adds_pages(old self, self, left, chance.value())
  claim every tier in 0..@wins.size { tier == winner or @wins[tier] == (old @wins)[tier] }
  claim every outlook: Outlook {
    every slot: Slot {
      @expected(slot, outlook)
        == (old self).expected(slot, outlook) + chance.value() * outlook.if_won(slot, left, winner)
    }
  }

  @wins[winner] = @wins[winner].add(chance)

  var after = copy left
  after[winner] -= 1
  reached = if @states.get(after) is some(earlier) { earlier.add(chance) } else { chance }
  spec before = @states.entry_list()
  @states[after] = reached
  prove every tier in 0..@wins.size {
    average_left(@states.entry_list(), tier)
      == average_left(before, tier) + chance.value() * (after.get(tier) else 0)
  } by {
    map_sum_with(
      before,
      after,
      reached,
      state => state.value.value() * (state.key.get(tier) else 0),
    )
  }

  prove after == one_fewer(left, winner)
  prove every outlook: Outlook {
    prospects(@states.entry_list(), outlook)
      == prospects(before, outlook) + chance.value() * outlook.share(after)
  } by {
    map_sum_with(before, after, reached, state => state.value.value() * outlook.share(state.key))
  }
}

// Shares out a state's chance among the tiers that may win the slot from there.
fn Draw.add_state(edit self, left: [AdCount], chance: Nat, slot: Slot, weights: [Weight]) {
  claim adds_pages(old self, self, left, chance.value())

  claim every outlook: Outlook {
    if outlook.weights == weights {
      unit(weights) * @expected(slot, outlook)
        == unit(weights) * (old self).expected(slot, outlook)
          + chance.value() * outlook.preceded_by([slot]).share(left)
    }
  }

  // No other tier ever takes a reserved slot while one of its own tiers has an ad left.
  claim every tier in 0..@wins.size {
    if slot.reserved_for.any(own => (left.get(own) else 0) > 0)
        and not slot.reserved_for.has(tier) {
      @wins[tier] == (old @wins)[tier]
    }
  }

  held = tickets(slot, left, weights)
  per_ticket = exact_quotient(chance, total(held))
  for tier, count in held {
    invariant adds_pages(old self, self, left, per_ticket.value() * sum_of(held[..tier]))
    invariant every outlook: Outlook {
      if outlook.weights == weights {
        @expected(slot, outlook)
          == (old self).expected(slot, outlook)
            + per_ticket.value() * outlook.over_tickets(slot, left, tier)
      }
    }

    if not count.is_zero() { @add_win(left, tier, per_ticket.mul(count)) }
    prove every outlook: Outlook {
      if outlook.weights == weights {
        @expected(slot, outlook)
          == (old self).expected(slot, outlook)
            + per_ticket.value() * outlook.over_tickets(slot, left, tier + 1)
      }
    } by {
      prove outlook.over_tickets(slot, left, tier + 1)
        == outlook.over_tickets(slot, left, tier) + count.value() * outlook.if_won(slot, left, tier)
    }
  }

  prove sum_of(held) == all_tickets(slot, weights, left)
  prove every outlook: Outlook {
    if outlook.weights == weights {
      unit(weights) * (per_ticket.value() * outlook.over_tickets(slot, left, left.size))
        == chance.value() * outlook.preceded_by([slot]).share(left)
    }
  } by {
    by_tiers.share_step(outlook, slot, left)
  }
}

// Draws one slot from every state, whose chances are first multiplied by `factor`.
fn Draw.new(states: States, factor: Nat, slot: Slot, weights: [Weight]) -> Draw {
  claim result.wins.size == weights.size
  claim total_chance(result.states.entry_list())
    == factor.value() * total_chance(states.entry_list())
  claim sum_of(result.wins) == factor.value() * total_chance(states.entry_list())
  claim every tier in 0..weights.size {
    result.accounted(tier) == factor.value() * average_left(states.entry_list(), tier)
  }

  claim every outlook: Outlook {
    if outlook.weights == weights {
      unit(weights) * result.expected(slot, outlook)
        == factor.value() * prospects(states.entry_list(), outlook.preceded_by([slot]))
    }
  }

  var draw = Draw { states: Map(), wins: List.filled(weights.size, Nat.zero()) }
  for at in 0..states.size {
    invariant total_chance(draw.states.entry_list())
      == factor.value() * total_chance(states.entry_list()[..at])
    invariant sum_of(draw.wins) == factor.value() * total_chance(states.entry_list()[..at])
    invariant every tier in 0..weights.size {
      draw.accounted(tier) == factor.value() * average_left(states.entry_list()[..at], tier)
    }

    invariant every outlook: Outlook {
      if outlook.weights == weights {
        unit(weights) * draw.expected(slot, outlook)
          == factor.value() * prospects(states.entry_list()[..at], outlook.preceded_by([slot]))
      }
    }

    draw.add_state(states.key_at(at), states.value_at(at).mul(factor), slot, weights)
  }

  draw
}

fn Strip.new(ads: [AdCount], weights: [Weight]) -> Strip {
  claim result.ads == ads and result.weights == weights and result.drawn.size == 0

  var states = States()
  states[copy ads] = nat(1)
  zeros = List.filled(ads.size, Nat.zero())
  Strip { ads, weights, drawn: proof_only([]), whole: nat(1), states, wins: zeros, views: zeros }
}

// Returns `earlier * factor + latest * scale`, item by item.
fn combined(earlier: [Nat], factor: Nat, latest: [Nat], scale: Int) -> List<Nat> {
  require earlier.size == latest.size, scale >= 0
  claim result.size == earlier.size
  claim every at in 0..result.size {
    result[at].value() == earlier[at].value() * factor.value() + latest[at].value() * scale
  }

  claim sum_of(result) == sum_of(earlier) * factor.value() + sum_of(latest) * scale

  var sums = List<Nat>()
  for at in 0..earlier.size {
    invariant sum_of(sums) == sum_of(earlier[..at]) * factor.value() + sum_of(latest[..at]) * scale

    sums.push(earlier[at].mul(factor).add(latest[at].mul(nat(scale))))
  }

  sums
}

fn Strip.fill(edit self, slot: Slot) {
  claim @drawn == old @drawn + [slot] and @ads == old @ads and @weights == old @weights

  factor = splitting_factor(@states, slot, @weights)
  draw = Draw(@states, factor, slot, @weights)
  spec latest = draw
  @wins = combined(@wins, factor, draw.wins, 1)
  @views = combined(@views, factor, draw.wins, slot.visibility.units)
  @whole = @whole.mul(factor)
  @states = draw.states
  @drawn = proof_only(@drawn + [slot])

  prove every tier in 0..@ads.size {
    @views[tier].value() <= @wins[tier].value() * full_visibility.units
  } by {
    mul_monotonic(slot.visibility.units, full_visibility.units, latest.wins[tier].value())
  }

  prove every outlook: Outlook {
    if outlook.weights == @weights {
      unit(@weights).power(@drawn.size)
          * expected_in_all(@wins, @views, @states.entry_list(), outlook)
        == @whole.value() * outlook.preceded_by(@drawn).share(@ads)
    }
  } by {
    earlier = outlook.preceded_by([slot])
    was = expected_in_all(old @wins, old @views, (old @states).entry_list(), earlier)
    prove earlier.preceded_by(old @drawn) == outlook.preceded_by(@drawn)
    prove unit(@weights).power((old @drawn).size) * was
      == (old @whole).value() * outlook.preceded_by(@drawn).share(@ads)
    prove earlier.scale() == unit(@weights) * outlook.scale()
    prove tally(@wins, @views, outlook.focus)
      == tally(old @wins, old @views, outlook.focus) * factor.value()
        + (latest.wins.get(outlook.focus.tier)?.value() else 0) * outlook.focus.measure.worth(slot)

    // Drawing a slot changes nothing that a tier can expect, apart from the scale.
    prove unit(@weights) * expected_in_all(@wins, @views, @states.entry_list(), outlook)
      == factor.value() * was
  }
}

spec fn is_seen_only_if_shown(found: Chances?) -> Bool {
  ad = found else return true
  ad.exposure.numerator.value() * ad.appearance.denominator.value()
    <= ad.appearance.numerator.value() * ad.exposure.denominator.value()
}

// Splits a tier's totals equally among its ads.
fn Strip.chances_per_ad(self, tier: Size) -> Chances? {
  claim is_seen_only_if_shown(result)

  count = @ads[tier]
  if count == 0 { return none }

  denominator = @whole.mul(nat(count))
  Chances {
    appearance: Fraction { numerator: @wins[tier], denominator },
    exposure: Fraction {
      numerator: @views[tier],
      denominator: denominator.mul(nat(full_visibility.units)),
    },
  }
}

spec fn numerator_of(found: Chances?) -> Int {
  if found is some(ad) { ad.appearance.numerator.value() } else { 0 }
}

// A tier's ads together have a chance of their numerator over `whole`, and those add up to `sum`.
spec fn add_up_to(tiers: [Chances?], ads: [AdCount], sum: Int, whole: Nat) -> Bool {
  tiers.size == ads.size
    and tiers.sum(found => numerator_of(found)) == whole.value() * sum
    and every tier in 0..ads.size {
      if tiers[tier] is some(ad) {
        ad.appearance.denominator.value() == whole.value() * ads[tier]
      }
    }
}

spec fn is_true(
  found: Fraction,
  measure: Measure,
  slots: [Slot],
  ads: [AdCount],
  weights: [Weight],
  tier: Int,
) -> Bool {
  true_chance(measure, slots, ads, weights, tier)
    .equals(found.numerator.value(), found.denominator.value())
}

// Says that each tier with any ads has just the chances of drawing them one by one.
pub spec fn are_true(tiers: [Chances?], slots: [Slot], ads: [AdCount], weights: [Weight]) -> Bool {
  tiers.size == ads.size and every tier in 0..ads.size {
    if tiers[tier] is some(ad) {
      ads[tier] > 0
        and is_true(ad.appearance, :appearance, slots, ads, weights, tier)
        and is_true(ad.exposure, :exposure, slots, ads, weights, tier)
    } else {
      ads[tier] == 0
    }
  }
}

proof fn tally_is_true(strip: Strip, slots: [Slot], focus: Focus) {
  require strip.weights.size == strip.ads.size,
    0 <= focus.tier < strip.ads.size,
    strip.ads[focus.tier] > 0
  require strip.drawn == slots[..min(slots.size, strip.ads.sum())]
  claim true_chance(focus.measure, slots, strip.ads, strip.weights, focus.tier).equals(
    tally(strip.wins, strip.views, focus),
    strip.whole.value() * strip.ads[focus.tier] * focus.measure.full(),
  )

  end = Outlook { focus, later: [], weights: strip.weights }
  states = strip.states.entry_list()
  prove every state in states { end.share(state.key) == 0 } by {
    by_tiers.no_slots_give_nothing(end, state.key)
  }

  prove prospects(states, end) == 0
  by_tiers.share_gives_chance(
    end.preceded_by(strip.drawn),
    slots,
    strip.ads,
    tally(strip.wins, strip.views, focus),
    strip.whole.value(),
  )
}

// Returns the chances of each ad of each tier, or none for a tier that has no ads.
pub fn chances(slots: [Slot], ads: [AdCount], weights: [Weight]) -> List<Chances?> {
  require weights.size == ads.size
  claim result.size == ads.size
  claim every tier in 0..ads.size { (result[tier] is none) == (ads[tier] == 0) }

  // The chances are exactly those of drawing ads by weight, one after another.
  claim are_true(result, slots, ads, weights)

  // No ad fills more than one slot on average.
  claim every found in result {
    if found is some(ad) {
      ad.appearance.numerator.value() <= ad.appearance.denominator.value()
    }
  }

  // Nobody is told that their ad is seen more often than it's on the strip.
  claim every found in result { is_seen_only_if_shown(found) }

  // The chances of all the ads add up to the number of filled slots.
  claim any whole: Nat { add_up_to(result, ads, min(slots.size, ads.sum()), whole) }

  var strip = Strip(ads, weights)
  for at, slot in slots[..filled_slots(slots, ads)] {
    invariant strip.drawn == slots[..at]

    strip.fill(slot)
  }

  per_ad = List.filled_by(ads.size, tier => strip.chances_per_ad(tier))
  prove every tier in 0..ads.size { numerator_of(per_ad[tier]) == strip.wins[tier].value() }
  prove add_up_to(per_ad, ads, min(slots.size, ads.sum()), strip.whole)
  prove every tier in 0..ads.size {
    if per_ad[tier] is some(ad) {
      is_true(ad.appearance, :appearance, slots, ads, weights, tier)
        and is_true(ad.exposure, :exposure, slots, ads, weights, tier)
    }
  } by {
    tally_is_true(strip, slots, Focus { measure: :appearance, tier })
    tally_is_true(strip, slots, Focus { measure: :exposure, tier })
  }

  per_ad
}
