// Looks for whole-number weights that keep every promise, working outward from today's.
import parallel
import ./estimate { Estimator }
import ./promises
import ./site { Site, Weight }

// Every tier's weight is chosen from this range, which includes both ends.
pub data Range { low: Weight, high: Weight } where low <= high

spec fn Range.has_all(self, weights: [Weight]) -> Bool {
  every weight in weights { @low <= weight <= @high }
}

spec fn keeps_every_promise(site: Site, weights: [Weight]) -> Bool {
  every category in site.categories { promises.keeps_all_in(site, category, weights) }
}

type Search {
  site: read Site,
  range: Range,
  start: List<Weight>,          // the set in the range that's nearest to today's
  weights: List<Weight>,        // the set that's being tried
  estimators: List<Estimator>,  // one for each category, in any order
}
  claim @weights.size == @start.size and @range.has_all(@start) and @range.has_all(@weights)
  claim every method {
    @site == old @site and @range == old @range and @start == old @start
  }

fn Search.is_solved(edit self) -> Bool {
  claim if result { keeps_every_promise(@site, @weights) }

  if @estimators.find_where(each => each.rules_out(@site.promises, @weights)) is some(at) {
    // The category that ruled out these weights will most likely rule out the next ones too.
    @estimators[..=at].rotate_right(1)
    return false
  }

  @site.categories.all(category => promises.are_kept_in(@site, category, @weights))
}

// Tries each way to move the weights from `tier` on by `distance` in all, lowest weights first.
// Stops at a set that keeps every promise, and returns whether there was one.
fn Search.try_moves(edit self, tier: Size, distance: Int) -> Bool {
  require distance >= 0
  claim if result { keeps_every_promise(@site, @weights) }

  if tier == @start.size { return distance == 0 and @is_solved() }

  down = min(distance, @start[tier] - @range.low)
  up = min(distance, @range.high - @start[tier])
  if tier == @start.size - 1 and distance > 0 {
    // The last tier has to take up all the distance that's left.
    return (down == distance and @try_move(tier, -down, distance))
      or (up == distance and @try_move(tier, up, distance))
  }

  for change in -down..=up {
    if @try_move(tier, change, distance) { return true }
  }

  false
}

fn Search.try_move(edit self, tier: Size, change: Int, distance: Int) -> Bool {
  require @range.low <= @start[tier] + change <= @range.high
  claim if result { keeps_every_promise(@site, @weights) }

  @weights[tier] = @start[tier] + change
  @try_moves(tier + 1, distance - change.abs())
}

// Returns the weights that keep every promise with the least total change from today's. A tie goes
// to the lower weight for the earlier tier. Returns none if no set in the range keeps them all.
pub fn find_weights(site: Site, range: Range) -> List<Weight>? {
  claim if result is some(weights) { weights.size == site.weights.size and range.has_all(weights) }
  claim if result is some(weights) { keeps_every_promise(site, weights) }

  start: List<Weight> = site.weights.map(weight => weight.clamp(range.low, range.high))
  farthest = start.sum(weight => i128(max(weight - range.low, range.high - weight)))
  estimators = site.categories.map(category => Estimator(site.slots, category.ads))

  var search = Search { site, range, start, weights: start, estimators }, distance = 0
  while distance <= farthest {
    if search.try_moves(0, distance) { return search.weights }
    distance += 1
  }

  none
}

// Returns the names of the categories whose promises no weights in the range keep, even if all the
// other categories are ignored.
pub fn hopeless_categories(site: Site, range: Range) -> List<Text> {
  names = parallel.map(site.categories, category => {
    alone = Site { ..site, categories: [category] }
    if find_weights(alone, range) is none { some(copy category.name) } else { none }
  })

  names.filter_map(name => name)
}
