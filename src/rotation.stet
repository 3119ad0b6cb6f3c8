// The exact chances of a strip that draws its ads by weight, one after another, without repeats.
//
// Ads of one tier are interchangeable, so all that matters about a half-filled page is how many ads
// each tier has left. The work grows with the number of those states, and not with the number of
// ads. Chances are kept as whole numbers over one denominator, which grows as each slot needs.
import big { Nat }
import ./fraction { Fraction, nat, quotient }
import ./site { AdCount, Slot, Weight, full_visibility }

// What one ad gets from a page view. `appearance` is its chance of being on the strip, and
// `exposure` is its chance of being seen there.
pub data Chances { appearance: Fraction, exposure: Fraction }

// The chance of each way that a page may stand, by the ads that each tier has left.
type States = Map<List<AdCount>, Nat>

// The slots that have been drawn so far. Every number here is over `whole`.
type Strip {
  whole: Nat,
  states: States,
  wins: List<Nat>,   // how many slots each tier fills, on average
  views: List<Nat>,  // the same, with each slot counted by the units of its visibility
}

// Returns how many slots each page fills. The rest stay empty, since the ads have run out.
pub fn filled_slots(slots: [Slot], ads: [AdCount]) -> Size {
  var filled = 0
  for count in ads { filled += min(count, slots.size - filled) }
  filled
}

// Returns how many ads of each tier compete for a slot. A reserved slot is opened to all once its
// tiers have no ad left.
pub fn contenders(slot: Slot, left: [AdCount]) -> List<AdCount> {
  reserved = List<AdCount>.filled_by(left.size, tier => {
    if slot.reserved_for.has(tier) { left[tier] } else { 0 }
  })

  if reserved.any(count => count > 0) { reserved } else { left }
}

// Returns each tier's tickets in the draw for a slot. An ad holds as many as its weight.
fn tickets(slot: Slot, left: [AdCount], weights: [Weight]) -> List<Nat> {
  counts = contenders(slot, left)
  List.filled_by(counts.size, tier => nat(counts[tier]).mul(nat(weights[tier])))
}

fn total(numbers: [Nat]) -> Nat {
  var sum = Nat.zero()
  for number in numbers { sum = sum.add(number) }
  sum
}

// Returns the least factor that lets every state's chance be split evenly among its tickets.
fn splitting_factor(states: States, slot: Slot, weights: [Weight]) -> Nat {
  var factor = nat(1)
  for left, chance in states {
    ticket_count = total(tickets(slot, left, weights))
    split = chance.div_rem(ticket_count) else panic("a slot is only drawn while ads are left")
    shared = ticket_count.gcd(split.remainder.mul(factor))
    factor = factor.mul(quotient(ticket_count, shared))
  }

  factor
}

fn exact_quotient(dividend: Nat, divisor: Nat) -> Nat {
  division = dividend.div_rem(divisor) else panic("a slot is only drawn while ads are left")
  if not division.remainder.is_zero() { panic("the splitting factor leaves no remainder") }
  division.quotient
}

// One slot's result: the states that follow it, and each tier's chance of winning it.
type Draw { states: States, wins: List<Nat> }

// Shares out a state's chance among the tiers that may win the slot from there.
fn Draw.add_state(edit self, left: [AdCount], chance: Nat, held: [Nat]) {
  per_ticket = exact_quotient(chance, total(held))
  for tier, count in held {
    if count.is_zero() { continue }

    share = per_ticket.mul(count)
    @wins[tier] = @wins[tier].add(share)

    var after = copy left
    after[tier] -= 1
    edit reached = @states.get_or_insert(after, Nat.zero())
    reached = reached.add(share)
  }
}

fn Strip.new(ads: [AdCount]) -> Strip {
  var states = States()
  states[copy ads] = nat(1)
  zeros = List.filled(ads.size, Nat.zero())
  Strip { whole: nat(1), states, wins: zeros, views: zeros }
}

fn Strip.fill(edit self, slot: Slot, weights: [Weight]) {
  factor = splitting_factor(@states, slot, weights)
  var draw = Draw { states: Map(), wins: List.filled(weights.size, Nat.zero()) }
  for left, chance in @states {
    draw.add_state(left, chance.mul(factor), tickets(slot, left, weights))
  }

  visibility = nat(slot.visibility.units)
  for tier, won in draw.wins {
    @wins[tier] = @wins[tier].mul(factor).add(won)
    @views[tier] = @views[tier].mul(factor).add(won.mul(visibility))
  }

  @whole = @whole.mul(factor)
  @states = draw.states
}

// Splits a tier's totals equally among its ads.
fn Strip.chances_per_ad(self, tier: Size, count: AdCount) -> Chances? {
  if count == 0 { return none }

  denominator = @whole.mul(nat(count))
  Chances {
    appearance: Fraction { numerator: @wins[tier], denominator },
    exposure: Fraction {
      numerator: @views[tier],
      denominator: denominator.mul(nat(full_visibility.units)),
    },
  }
}

// Returns the chances of each ad of each tier, or none for a tier that has no ads.
pub fn chances(slots: [Slot], ads: [AdCount], weights: [Weight]) -> List<Chances?> {
  require weights.size == ads.size

  var strip = Strip(ads)
  for slot in slots[..filled_slots(slots, ads)] { strip.fill(slot, weights) }
  List.filled_by(ads.size, tier => strip.chances_per_ad(tier, ads[tier]))
}
