// A quick test that lets the search skip a whole region of weights, if they all break a promise.
// It never accepts a set of weights. Only the exact chances do that.
//
// It works backward from the full page to a ceiling on the promise's margin, which is what buyers
// get less what they're owed. Each draw may use whichever of the region's weights suit the buyers
// best, and every rounding is in their favor. So if the ceiling is below zero, no set will do.
import big { Nat }
import ./fraction { nat }
import ./region { Range, Region }
import ./rotation
import ./site { AdCount, Promise, Slot, Weight, once }

// `count` of a tier's ads compete for a slot. If one wins, the page is the next layer's `next`.
data Pick { count: AdCount, next: Size }

// Every way that a page may stand before a slot is drawn, each with a pick for every tier.
type Layer { slot: Slot, pages: List<List<Pick>> }

// Every way to fill one category's strip. The weights only change how likely each is, so this is
// built once for the whole search.
pub type Estimator { pub readonly ads: List<AdCount>, layers: List<Layer>, full_page_count: Size }

// Returns a page's picks, and adds the pages that they lead to, by their ads left, to `numbers`.
fn picks_from(left: [AdCount], slot: Slot, edit numbers: Map<List<AdCount>, Size>) -> List<Pick> {
  var picks = List<Pick>()
  for tier, count in rotation.contenders(slot, left) {
    var next = 0
    if count > 0 {
      var after = copy left
      after[tier] -= 1
      next = numbers.get_or_insert(after, numbers.size)
    }

    picks.push(Pick { count, next })
  }

  picks
}

pub fn Estimator.new(slots: [Slot], ads: [AdCount]) -> Estimator {
  var layers = List<Layer>(), lefts: List<List<AdCount>> = [copy ads]
  for slot in slots[..rotation.filled_slots(slots, ads)] {
    var numbers = Map<List<AdCount>, Size>(), pages = List<List<Pick>>()
    for left in lefts { pages.push(picks_from(left, slot, edit numbers)) }

    layers.push(Layer { slot, pages })
    lefts = numbers.keys()
  }

  Estimator { ads, layers, full_page_count: lefts.size }
}

// What a page comes to if one of a tier's `count` ads wins the slot.
data Branch { count: AdCount, value: Int }

// Returns the branch's tickets at the weight that does most to lift the average above `level`.
fn Branch.tickets(self, range: Range, level: Int) -> i128 {
  i128(@count) * if @value > level { range.high } else { range.low }
}

// Counts those tickets in bundles, and rounds in the same direction.
fn Branch.bundles(self, range: Range, level: Int, bundle: i128) -> i128 {
  tickets = @tickets(range, level)
  if bundle == 1 { return tickets }
  (tickets + if @value > level { bundle - 1 } else { 0 }) / bundle
}

// Returns how many tickets to count as one, so that their total is about an Int at most.
fn bundle_size(branches: [Branch], region: Region, level: Int) -> i128 {
  var most: i128 = 0
  for tier, branch in branches { most = max(most, branch.tickets(region.ranges[tier], level)) }

  limit = Int.max_value() / branches.size
  if most <= limit { 1 } else { most / limit + 1 }
}

// Returns a ceiling on the branches' average by their tickets, for any weights in the region.
fn highest_average(branches: [Branch], region: Region) -> Int {
  var level = Int.max_value()
  for branch in branches {
    if branch.count > 0 { level = min(level, branch.value) }
  }

  // Raise the level to the average of the weights that aim above it, until those don't get there.
  loop {
    bundle = bundle_size(branches, region, level)
    var total: i128 = 0, excess: i128 = 0
    for tier, branch in branches {
      held = branch.bundles(region.ranges[tier], level, bundle)
      total += held
      excess += held * (i128(branch.value) - level)
    }

    if excess <= 0 { return level }
    level += Int((excess + total - 1) / total)
  }
}

// A margin counts `credit` for each view of an ad of `tier`, less `debit` for each of `versus`.
data Terms { tier: Size, credit: Nat, versus: Size, debit: Nat }

// Margins are counted in steps, so large that a whole page comes to about 2^60 of them at most.
fn Estimator.step(self, terms: Terms) -> Nat {
  var visibility = Nat.zero()
  for layer in @layers {
    visibility = visibility.add(nat(layer.slot.visibility.units))
  }

  terms.credit.add(terms.debit).mul(visibility).shr(60).add(nat(1))
}

// Returns what a slot is worth at this rate, rounded down and up to whole steps.
fn in_steps(rate: Nat, slot: Slot, step: Nat) -> (Int, Int) {
  division = rate.mul(nat(slot.visibility.units)).div_rem(step) else panic("a step isn't zero")
  steps = Int(division.quotient.to_u64() else panic("a page is about 2^60 steps at most"))
  (steps, if division.remainder.is_zero() { steps } else { steps + 1 })
}

// Returns a ceiling on the margin of a whole page, in steps.
fn Estimator.ceiling(self, terms: Terms, region: Region) -> Int {
  step = @step(terms)
  var later = List.filled(@full_page_count, 0)
  for layer in reverse @layers {
    (_, gain) = in_steps(terms.credit, layer.slot, step)
    (loss, _) = in_steps(terms.debit, layer.slot, step)
    later = layer.pages.map(picks => {
      branches = List.filled_by(picks.size, tier => {
        won = if tier == terms.tier { gain } else { 0 }
        lost = if tier == terms.versus { loss } else { 0 }
        Branch { count: picks[tier].count, value: later[picks[tier].next] + won - lost }
      })

      highest_average(branches, region)
    })
  }

  later[0]
}

fn Estimator.is_always_broken(self, promise: Promise, region: Region) -> Bool {
  if @ads[promise.tier] == 0 or @ads[promise.versus] == 0 { return false }

  // A promise compares single ads, so each tier's views are multiplied by the other's count.
  terms = Terms {
    tier: promise.tier,
    credit: nat(@ads[promise.versus]).mul(nat(once.units)),
    versus: promise.versus,
    debit: nat(@ads[promise.tier]).mul(nat(promise.times.units)),
  }

  // A margin of zero keeps the promise, unless buyers are never seen.
  margin = @ceiling(terms, region)
  margin < 0 or (margin == 0 and @ceiling(Terms { ..terms, debit: Nat.zero() }, region) == 0)
}

// Returns true only if every set in the region breaks a promise by the exact chances too.
pub fn Estimator.rules_out(self, promises: [Promise], region: Region) -> Bool {
  promises.any(promise => @is_always_broken(promise, region))
}
