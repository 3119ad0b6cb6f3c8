// Looks for whole-number weights that keep every promise, working outward from today's.
import parallel
import ./estimate { Estimator }
import ./promises
import ./site { Category, Site, Weight }

// Every tier's weight is chosen from this range, which includes both ends.
pub data Range { low: Weight, high: Weight } where low <= high

pub spec fn Range.has_all(self, weights: [Weight]) -> Bool {
  every weight in weights { @low <= weight <= @high }
}

pub spec fn keeps_every_promise(site: Site, weights: [Weight]) -> Bool {
  every category in site.categories { promises.keeps_all_in(site, category, weights) }
}

spec fn estimates_a_category(estimator: Estimator, site: Site) -> Bool {
  any category in site.categories { identical(estimator, Estimator(site.slots, category.ads)) }
}

spec fn is_ruled_out(site: Site, weights: [Weight]) -> Bool {
  any category in site.categories {
    Estimator(site.slots, category.ads).rules_out(site.promises, weights)
  }
}

// A set that the search mustn't miss. The proofs stop at the estimate: that it never rules out a
// set which keeps every promise is only tested.
pub spec fn will_do(site: Site, range: Range, set: [Weight]) -> Bool {
  set.size == site.weights.size
    and range.has_all(set)
    and keeps_every_promise(site, set)
    and not is_ruled_out(site, set)
}

// The total change between two sets, in the weights from `tier` on.
spec fn change_from(tier: Int, a: [Weight], b: [Weight]) -> Int {
  claim result >= 0
  decreases a.size - tier

  if not (0 <= tier < min(a.size, b.size)) { return 0 }
  max(a[tier] - b[tier], b[tier] - a[tier]) + change_from(tier + 1, a, b)
}

// Says that where the sets first differ from `tier` on, if they do, `a` has the lower weight.
spec fn wins_tie(tier: Int, a: [Weight], b: [Weight]) -> Bool {
  decreases a.size - tier

  if not (0 <= tier < min(a.size, b.size)) { return true }
  a[tier] < b[tier] or (a[tier] == b[tier] and wins_tie(tier + 1, a, b))
}

spec fn agree_before(tier: Int, a: [Weight], b: [Weight]) -> Bool {
  a.size == b.size and every at in 0..min(tier, a.size) { a[at] == b[at] }
}

// Says that `set` will do, and that moving the weights from `tier` on by `distance` leads to it.
spec fn Search.leads_to(self, set: [Weight], tier: Int, distance: Int) -> Bool {
  will_do(@site, @range, set)
    and agree_before(tier, set, @weights)
    and change_from(tier, set, @start) == distance
}

type Search {
  site: read Site,
  range: Range,
  start: List<Weight>,          // the set in the range that's nearest to today's
  weights: List<Weight>,        // the set that's being tried
  estimators: List<Estimator>,  // one for each category, in any order
}
  claim @weights.size == @start.size and @range.has_all(@start) and @range.has_all(@weights)
  claim @start.size == @site.weights.size
  claim every estimator in @estimators { estimates_a_category(estimator, @site) }
  claim every method {
    @site == old @site and @range == old @range and @start == old @start
  }

fn Search.is_solved(edit self) -> Bool {
  claim @weights == old @weights
  claim if result { keeps_every_promise(@site, @weights) }
  claim if will_do(@site, @range, @weights) { result }

  if @estimators.find_where(each => each.rules_out(@site.promises, @weights)) is some(at) {
    // The category that ruled out these weights will most likely rule out the next ones too.
    @estimators[..=at].rotate_right(1)
    return false
  }

  @site.categories.all(category => promises.are_kept_in(@site, category, @weights))
}

// Tries each way to move the weights from `tier` on by `distance` in all, lowest weights first.
// Stops at a set that keeps every promise, and returns whether there was one.
fn Search.try_moves(edit self, tier: Size, distance: Int) -> Bool {
  require distance >= 0
  proved require tier <= @start.size
  claim agree_before(tier, @weights, old @weights)
  claim if result { keeps_every_promise(@site, @weights) }
  claim if result { change_from(tier, @weights, @start) == distance }
  claim every set: List<Weight> {
    if (old self).leads_to(set, tier, distance) { result and wins_tie(tier, @weights, set) }
  }

  if tier == @start.size { return distance == 0 and @is_solved() }

  down = min(distance, @start[tier] - @range.low)
  up = min(distance, @range.high - @start[tier])
  if tier == @start.size - 1 and distance > 0 {
    // The last tier has to take up all the distance that's left.
    return (down == distance and @try_move(tier, -down, distance))
      or (up == distance and @try_move(tier, up, distance))
  }

  for change in -down..=up {
    invariant agree_before(tier, @weights, old @weights)
    invariant every set: List<Weight> {
      if (old self).leads_to(set, tier, distance) { set[tier] >= @start[tier] + change }
    }

    if @try_move(tier, change, distance) { return true }
  }

  false
}

fn Search.try_move(edit self, tier: Size, change: Int, distance: Int) -> Bool {
  require @range.low <= @start[tier] + change <= @range.high
  claim agree_before(tier, @weights, old @weights) and @weights[tier] == @start[tier] + change
  claim if result { keeps_every_promise(@site, @weights) }
  claim if result { change_from(tier, @weights, @start) == distance }
  claim every set: List<Weight> {
    if (old self).leads_to(set, tier, distance) and set[tier] == @start[tier] + change {
      result and wins_tie(tier, @weights, set)
    }
  }

  @weights[tier] = @start[tier] + change
  @try_moves(tier + 1, distance - change.abs())
}

spec fn is_preferred(a: [Weight], b: [Weight], today: [Weight]) -> Bool {
  change_from(0, a, today) < change_from(0, b, today)
    or (change_from(0, a, today) == change_from(0, b, today) and wins_tie(0, a, b))
}

pub spec fn is_nearest(site: Site, range: Range, weights: [Weight]) -> Bool {
  weights.size == site.weights.size
    and range.has_all(weights)
    and keeps_every_promise(site, weights)
    and every set: List<Weight> {
      if will_do(site, range, set) { is_preferred(weights, set, site.weights) }
    }
}

// The way from today's weights to any set in the range leads through `start`, and is no longer than
// the way to the range's farthest corner.
proof fn passes_start(tier: Int, set: [Weight], start: [Weight], today: [Weight], range: Range) {
  require 0 <= tier <= set.size, set.size == start.size, set.size == today.size, range.has_all(set)
  require every at in 0..start.size { start[at] == min(max(today[at], range.low), range.high) }
  claim change_from(tier, set, today)
    == change_from(tier, set, start) + change_from(tier, start, today)
  claim change_from(tier, set, start)
    <= start[tier..].sum(weight => max(weight - range.low, range.high - weight))
  decreases set.size - tier

  if tier < set.size { passes_start(tier + 1, set, start, today, range) }
}

// Returns the weights that keep every promise with the least total change from today's. A tie goes
// to the lower weight for the earlier tier. Returns none if no set in the range keeps them all.
pub fn find_weights(site: Site, range: Range) -> List<Weight>? {
  claim if result is some(weights) { weights.size == site.weights.size and range.has_all(weights) }
  claim if result is some(weights) { keeps_every_promise(site, weights) }

  // No set that will do is missed, is nearer than the answer, or is as near and wins the tie.
  claim every set: List<Weight> {
    if will_do(site, range, set) {
      result is some(weights) and is_preferred(weights, set, site.weights)
    }
  }

  start: List<Weight> = site.weights.map(weight => weight.clamp(range.low, range.high))
  farthest = start.sum(weight => i128(max(weight - range.low, range.high - weight)))
  estimators = site.categories.map(category => Estimator(site.slots, category.ads))

  spec origin = start
  var search = Search { site, range, start, weights: start, estimators }, distance = 0
  while distance <= farthest {
    invariant every set: List<Weight> {
      if will_do(site, range, set) { change_from(0, set, origin) >= distance }
    }

    if search.try_moves(0, distance) {
      prove every set: List<Weight> {
        if will_do(site, range, set) { is_preferred(search.weights, set, site.weights) }
      } by {
        passes_start(0, set, origin, site.weights, range)
        passes_start(0, search.weights, origin, site.weights, range)
      }

      return search.weights
    }

    distance += 1
  }

  // Every distance has been tried, since no set in the range is any farther.
  prove every set: List<Weight> {
    if will_do(site, range, set) { change_from(0, set, origin) <= farthest }
  } by {
    passes_start(0, set, origin, site.weights, range)
  }

  none
}

spec fn alone(site: Site, category: Category) -> Site { Site { ..site, categories: [category] } }

pub spec fn none_will_do(site: Site, range: Range) -> Bool {
  every set: List<Weight> { not will_do(site, range, set) }
}

pub spec fn can_be_satisfied(site: Site, range: Range) -> Bool {
  any set: List<Weight> {
    set.size == site.weights.size and range.has_all(set) and keeps_every_promise(site, set)
  }
}

fn is_hopeless(site: Site, category: Category, range: Range) -> Bool {
  claim if result {
    none_will_do(alone(site, category), range)
  } else {
    can_be_satisfied(alone(site, category), range)
  }

  find_weights(Site { ..site, categories: [category] }, range) is none
}

// Returns the names of the categories whose promises no weights in the range keep, even if all the
// other categories are ignored.
pub fn hopeless_categories(site: Site, range: Range) -> List<Text> {
  // No category is blamed wrongly.
  claim every name in result {
    any category in site.categories {
      category.name == name and none_will_do(alone(site, category), range)
    }
  }

  // None that stands in the way is left out.
  claim every category in site.categories {
    result.has(category.name) or can_be_satisfied(alone(site, category), range)
  }

  names = parallel.map(site.categories, category => {
    if is_hopeless(site, category, range) { some(copy category.name) } else { none }
  })

  names.filter_map(name => name)
}
