// Looks for whole-number weights that keep every promise. It keeps the sets that are still in
// question as regions, and always turns to the one that comes nearest to today's weights. If that
// region's nearest set won't do, the region is either ruled out as a whole or cut in two.
import parallel
import ./estimate { Estimator }
import ./promises
import ./region { Range, Region }
import ./site { Category, Site, Weight }

pub spec fn keeps_every_promise(site: Site, weights: [Weight]) -> Bool {
  every category in site.categories { promises.keeps_all_in(site, category, weights) }
}

// A set that the search mustn't miss.
pub spec fn will_do(site: Site, range: Range, set: [Weight]) -> Bool {
  set.size == site.weights.size and range.has_all(set) and keeps_every_promise(site, set)
}

// The total change between two sets, in the weights from `tier` on.
spec fn change_from(tier: Int, a: [Weight], b: [Weight]) -> Int {
  claim result >= 0
  decreases a.size - tier

  if not (0 <= tier < min(a.size, b.size)) { return 0 }
  max(a[tier] - b[tier], b[tier] - a[tier]) + change_from(tier + 1, a, b)
}

// Says that where the sets first differ from `tier` on, if they do, `a` has the lower weight.
spec fn wins_tie(tier: Int, a: [Weight], b: [Weight]) -> Bool {
  decreases a.size - tier

  if not (0 <= tier < min(a.size, b.size)) { return true }
  a[tier] < b[tier] or (a[tier] == b[tier] and wins_tie(tier + 1, a, b))
}

spec fn is_preferred(a: [Weight], b: [Weight], today: [Weight]) -> Bool {
  change_from(0, a, today) < change_from(0, b, today)
    or (change_from(0, a, today) == change_from(0, b, today) and wins_tie(0, a, b))
}

pub spec fn is_nearest(site: Site, range: Range, weights: [Weight]) -> Bool {
  weights.size == site.weights.size
    and range.has_all(weights)
    and keeps_every_promise(site, weights)
    and every set: List<Weight> {
      if will_do(site, range, set) { is_preferred(weights, set, site.weights) }
    }
}

// A region that's still in question, with its nearest set and that set's total change.
data Lead { region: Region, nearest: List<Weight>, distance: i128 }

fn Lead.new(take region: Region, today: [Weight]) -> Lead {
  nearest = region.nearest_to(today)
  var distance: i128 = 0
  for tier, weight in nearest { distance += (weight - today[tier]).abs() }

  Lead { region, nearest, distance }
}

fn comes_before(a: Lead, b: Lead) -> Bool {
  a.distance < b.distance or (a.distance == b.distance and a.nearest < b.nearest)
}

type Search {
  site: read Site,
  categories: List<Category>,  // the smallest first, since those are the hardest to satisfy
  obstacles: List<Estimator>,  // for the categories that have broken a promise, the latest first
}

// Says whether the weights keep every promise. If not, the first obstacle is one that they fail.
fn Search.accepts(edit self, weights: [Weight]) -> Bool {
  only = Region.only(weights)
  if @obstacles.find_where(each => each.rules_out(@site.promises, only)) is some(at) {
    @obstacles[..=at].rotate_right(1)
    return false
  }

  category =
    @categories.first_where(each => not promises.are_kept_in(@site, each, weights)) else return true
  @obstacles.retain(each => each.ads != category.ads)
  @obstacles.insert(0, Estimator(@site.slots, category.ads))
  false
}

// Returns the tier whose range it helps most to halve, or none if the region is a single set.
// A tier's weight makes no difference to an obstacle that has no ads of it.
fn tier_to_halve(region: Region, obstacle: Estimator) -> Size? {
  List<Size>
    .filled_by(region.ranges.size, tier => tier)
    .filter(tier => region.ranges[tier].low < region.ranges[tier].high)
    .max_by(tier => (obstacle.ads[tier] > 0, region.ranges[tier].spread()))
}

// Returns the weights that keep every promise with the least total change from today's. A tie goes
// to the lower weight for the earlier tier. Returns none if no set in the range keeps them all.
pub fn find_weights(site: Site, range: Range) -> List<Weight>? {
  claim if result is some(weights) { weights.size == site.weights.size and range.has_all(weights) }
  claim if result is some(weights) { keeps_every_promise(site, weights) }

  // No set that will do is missed, is nearer than the answer, or is as near and wins the tie.
  claim every set: List<Weight> {
    if will_do(site, range, set) {
      result is some(weights) and is_preferred(weights, set, site.weights)
    }
  }

  categories = site.categories.sorted_by(category => category.ads.sum(count => i128(count)))
  var search = Search { site, categories, obstacles: [] }, leads = Heap<Lead>()
  leads.push(
    Lead(Region { ranges: List.filled(site.weights.size, range) }, site.weights),
    comes_before,
  )
  while leads.pop(comes_before) is some(lead) {
    if search.accepts(lead.nearest) { return lead.nearest }

    obstacle = search.obstacles[0]
    tier = tier_to_halve(lead.region, obstacle) else continue
    if obstacle.rules_out(site.promises, lead.region) { continue }

    (lower, upper) = lead.region.halves(tier)
    leads.push(Lead(lower, site.weights), comes_before)
    leads.push(Lead(upper, site.weights), comes_before)
  }

  none
}

spec fn alone(site: Site, category: Category) -> Site { Site { ..site, categories: [category] } }

pub spec fn none_will_do(site: Site, range: Range) -> Bool {
  every set: List<Weight> { not will_do(site, range, set) }
}

pub spec fn can_be_satisfied(site: Site, range: Range) -> Bool {
  any set: List<Weight> {
    set.size == site.weights.size and range.has_all(set) and keeps_every_promise(site, set)
  }
}

fn is_hopeless(site: Site, category: Category, range: Range) -> Bool {
  claim if result {
    none_will_do(alone(site, category), range)
  } else {
    can_be_satisfied(alone(site, category), range)
  }

  find_weights(Site { ..site, categories: [category] }, range) is none
}

// Returns the names of the categories whose promises no weights in the range keep, even if all the
// other categories are ignored.
pub fn hopeless_categories(site: Site, range: Range) -> List<Text> {
  // No category is blamed wrongly.
  claim every name in result {
    any category in site.categories {
      category.name == name and none_will_do(alone(site, category), range)
    }
  }

  // None that stands in the way is left out.
  claim every category in site.categories {
    result.has(category.name) or can_be_satisfied(alone(site, category), range)
  }

  names = parallel.map(site.categories, category => {
    if is_hopeless(site, category, range) { some(copy category.name) } else { none }
  })

  names.filter_map(name => name)
}
