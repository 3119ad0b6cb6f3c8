// Looks for whole-number weights that keep every promise. It keeps the sets that are still in
// question as regions, and always turns to the one that comes nearest to today's weights. If that
// region's nearest set won't do, the region is either ruled out as a whole or cut in two.
// If that goes on for long, it also tries to rule out the whole range by the weights' ratios.
//
// These are the shared weights. A category's own weights and length stay as they are.
//
// Many sets of weights at once come in three forms:
// - A `Region` has a range of whole numbers for each tier. This module searches regions.
// - A `Cone` has the sets of any size whose ratios are within its spans. ratios.stet searches
//   cones.
// - `Bounds` is how a proof sees either of those, so that one proof does for both. It never runs.
//
// Both searches ask estimate.stet for a ceiling on a promise's margin, and drop a region or a cone
// where that's below zero. It counts in quick.stet's numbers where it can. It uses precise.stet's
// where those are in doubt, or a cone's spans are too large for a region. margins.stet proves, over
// `Bounds`, that such a ceiling breaks the promise. Only promises.stet's exact check accepts a set.
import parallel
import ./estimate { Estimator }
import ./promises
import ./ratios
import ./region { Range, Region }
import ./site { Category, Promise, Site, Weight }

pub spec fn keeps_every_promise(site: Site, weights: [Weight]) -> Bool {
  every category in site.categories { promises.keeps_all_in(site, category, weights) }
}

// Says that the set is in the range and keeps every promise, so that the search may propose it.
pub spec fn will_do(site: Site, range: Range, set: [Weight]) -> Bool {
  set.size == site.weights.size and range.has_all(set) and keeps_every_promise(site, set)
}

// The total change between two sets, in the weights from `tier` on.
spec fn change_from(tier: Int, a: [Weight], b: [Weight]) -> Int {
  claim result >= 0
  decreases a.size - tier

  if not (0 <= tier < min(a.size, b.size)) { return 0 }
  max(a[tier] - b[tier], b[tier] - a[tier]) + change_from(tier + 1, a, b)
}

// Says that where the sets first differ from `tier` on, if they do, `a` has the lower weight.
spec fn wins_tie(tier: Int, a: [Weight], b: [Weight]) -> Bool {
  decreases a.size - tier

  if not (0 <= tier < min(a.size, b.size)) { return true }
  a[tier] < b[tier] or (a[tier] == b[tier] and wins_tie(tier + 1, a, b))
}

pub spec fn is_preferred(a: [Weight], b: [Weight], today: [Weight]) -> Bool {
  change_from(0, a, today) < change_from(0, b, today)
    or (change_from(0, a, today) == change_from(0, b, today) and wins_tie(0, a, b))
}

pub spec fn is_nearest(site: Site, range: Range, weights: [Weight]) -> Bool {
  will_do(site, range, weights) and every set: List<Weight> {
    if will_do(site, range, set) { is_preferred(weights, set, site.weights) }
  }
}

// A region that's still in question, with its nearest set and that set's total change.
data Lead { region: Region, nearest: List<Weight>, distance: i128 }

// Says that the lead's region is in the range, and that none of its sets is preferred to `nearest`.
spec fn Lead.is_sound(self, range: Range, today: [Weight]) -> Bool {
  @region.has(@nearest)
    and @nearest.size == today.size
    and @distance == change_from(0, @nearest, today)
    and every set: List<Weight> {
      if @region.has(set) {
        range.has_all(set) and (set == @nearest or change_from(0, set, today) > @distance)
      }
    }
}

// Each weight of `nearest` is nearer to today's than any other in its range, so its total is too.
proof fn is_nearer(tier: Int, nearest: [Weight], set: [Weight], region: Region, today: [Weight]) {
  require 0 <= tier <= set.size, region.has(set), nearest.size == set.size, today.size == set.size
  require every at in 0..set.size {
    nearest[at] == min(max(today[at], region.ranges[at].low), region.ranges[at].high)
  }

  claim change_from(tier, set, today) >= change_from(tier, nearest, today)
  claim if change_from(tier, set, today) == change_from(tier, nearest, today) {
    every at in tier..set.size { set[at] == nearest[at] }
  }

  decreases set.size - tier

  if tier < set.size { is_nearer(tier + 1, nearest, set, region, today) }
}

fn Lead.new(region: Region, today: [Weight]) -> Lead {
  claim result.region == region
  claim every range: Range {
    if every set: List<Weight> { not region.has(set) or range.has_all(set) } {
      result.is_sound(range, today)
    }
  }

  nearest = region.nearest_to(today)
  var distance: i128 = 0
  for tier, weight in nearest {
    invariant distance + change_from(tier, nearest, today) == change_from(0, nearest, today)

    distance += (weight - today[tier]).abs()
  }

  prove every set: List<Weight> {
    if region.has(set) { set == nearest or change_from(0, set, today) > distance }
  } by {
    is_nearer(0, nearest, set, region, today)
  }

  Lead { region, nearest, distance }
}

fn comes_before(a: Lead, b: Lead) -> Bool {
  a.distance < b.distance or (a.distance == b.distance and a.nearest < b.nearest)
}

proof fn leads_are_ordered(leads: [Lead]) { claim is_strict_weak_order(leads, comes_before) }

// The leads that haven't been followed yet.
type Leads { heap: Heap<Lead> = Heap() }
  claim is_heap(@heap.items(), comes_before)

spec fn Leads.hold(self, set: [Weight]) -> Bool {
  opaque

  any lead in @heap.items() { lead.region.has(set) }
}

fn Leads.add(edit self, take lead: Lead) {
  claim every each in @heap.items() { each == old lead or (old @heap).items().has(each) }
  claim every set: List<Weight> {
    if (old self).hold(set) or (old lead).region.has(set) { @hold(set) }
  }

  proof leads_are_ordered(@heap.items() + [lead])
  @heap.push(lead, comes_before)
}

fn Leads.take_nearest(edit self) -> Lead? {
  spec before = (old @heap).items()
  claim every each in @heap.items() { before.has(each) }
  claim if result is some(lead) {
    before.has(lead) and every each in before { not comes_before(each, lead) }
  }

  claim every set: List<Weight> {
    if (old self).hold(set) {
      result is some(lead) and (lead.region.has(set) or @hold(set))
    }
  }

  proof leads_are_ordered(@heap.items())
  @heap.pop(comes_before)
}

proof fn lower_wins_tie(tier: Int, a: [Weight], b: [Weight]) {
  require a.size == b.size, 0 <= tier <= a.size, not (b < a), every at in 0..tier { a[at] == b[at] }
  claim wins_tie(tier, a, b)
  decreases a.size - tier

  if tier < a.size and a[tier] == b[tier] { lower_wins_tie(tier + 1, a, b) }
}

// A category that has broken a promise, and so may well rule out other sets too.
data Obstacle { category: Category, estimator: Estimator }

spec fn Obstacle.belongs_to(self, site: Site) -> Bool {
  site.categories.has(@category)
    and @estimator.slots == @category.true_strip(site.slots)
    and @estimator.ads == @category.ads
}

// Returns true only if no set in the region keeps every promise in the obstacle's category.
fn is_ruled_out(site: Site, obstacle: Obstacle, region: Region) -> Bool {
  proved require obstacle.belongs_to(site)
  claim every set: List<Weight> {
    if result and region.has(set) { not promises.keeps_all_in(site, obstacle.category, set) }
  }

  obstacle.estimator.rules_out(site.promises, region.as_used_by(obstacle.category))
}

type Search {
  site: read Site,
  categories: List<Category>,  // in the order in which they'll be checked exactly
  obstacles: List<Obstacle>,   // the latest first
}
  claim is_permutation(@categories, @site.categories)
  claim every obstacle in @obstacles { obstacle.belongs_to(@site) }
  claim every method { @site == old @site }

// Says whether the weights keep every promise. If not, the first obstacle is one that they fail.
fn Search.accepts(edit self, weights: [Weight]) -> Bool {
  claim result == keeps_every_promise(@site, weights)
  claim if not result {
    @obstacles.first() is some(first) and not promises.keeps_all_in(@site, first.category, weights)
  }

  only = Region.only(weights)
  if @obstacles.find_where(each => is_ruled_out(@site, each, only)) is some(at) {
    @obstacles[..=at].rotate_right(1)
    return false
  }

  at = @categories.find_where(each => not promises.are_kept_in(@site, each, weights))
    else return true
  category = @categories[at]
  @obstacles.retain(each => each.category != category)
  estimator = Estimator(category.strip(@site.slots), category.ads)
  @obstacles.insert(0, Obstacle { category, estimator })

  // Carry on from here next time, since the earlier categories will most likely pass again.
  @categories.rotate_left(at + 1)
  false
}

// Returns true only if no set in the region keeps every promise. It asks the latest few
// obstacles, since one for each tier is usually enough for a conflict. Only those with the same own
// weights as the latest draw by the same ratios.
fn Search.rules_out_by_ratios(self, region: Region, effort: Int) -> Bool {
  claim every set: List<Weight> {
    if result and region.has(set) { not keeps_every_promise(@site, set) }
  }

  latest = @obstacles[0].category
  alike = @obstacles.first_items(region.ranges.size)
    .filter(obstacle => obstacle.category.own_weights == latest.own_weights)
  estimators = alike.map(obstacle => copy obstacle.estimator)
  if not ratios.rules_out(estimators, @site.promises, region.as_used_by(latest), effort) {
    return false
  }

  prove every set: List<Weight> {
    if region.has(set) { not keeps_every_promise(@site, set) }
  } by {
    prove every obstacle in alike {
      obstacle.belongs_to(@site) and obstacle.category.true_weights(set) == latest.true_weights(set)
    }

    prove any obstacle in alike { not promises.keeps_all_in(@site, obstacle.category, set) }
  }

  true
}

// Neither way of searching is always the quicker, so ratios get a turn whenever the number of
// regions that were cut doubles. That adds little where they don't help. The pace affects how soon
// the search ends, and never its answer.
type Pace { cuts: Int = 0, next_turn: Int = first_turn }

const first_turn = 64
const cuts_per_cone = 4

// Counts a cut. If that gives the ratios a turn, returns how many cones they may look at.
fn Pace.count_cut(edit self) -> Int? {
  @cuts += 1
  if @cuts < @next_turn { return none }

  @next_turn *= 2
  @cuts / cuts_per_cone
}

// Roughly how much a tier's weight moves the promised multiples. One that no promise names only
// crowds both sides. This affects how soon the search ends, and never its answer.
fn influence(tier: Size, offered: [Promise]) -> F64 {
  if offered.any(promise => promise.tier == tier or promise.versus == tier) { 1.0 } else { 0.125 }
}

// Returns the tier whose range it helps most to halve, or none if the category draws by the same
// weights all over the region. A tier's weight makes no difference where there are no ads of it.
fn tier_to_halve(region: Region, category: Category, offered: [Promise]) -> Size? {
  claim if result is none {
    every tier, range in region.ranges {
      range.low == range.high or category.own_weights.get(tier) is some(some(_))
    }
  }

  List<Size>
    .filled_by(region.ranges.size, tier => tier)
    .filter(
      tier => region.ranges[tier].low < region.ranges[tier].high
        and category.own_weights[tier] is none
    )
    .max_by(
      tier => (category.ads[tier] > 0, region.ranges[tier].spread() * influence(tier, offered))
    )
}

// Returns the weights that keep every promise with the least total change from today's. A tie goes
// to the lower weight for the earlier tier. Returns none if no set in the range keeps them all.
pub fn find_weights(site: Site, range: Range) -> List<Weight>? {
  claim if result is some(weights) { weights.size == site.weights.size and range.has_all(weights) }
  claim if result is some(weights) { keeps_every_promise(site, weights) }

  // No set that will do is missed, is nearer than the answer, or is as near and wins the tie.
  claim every set: List<Weight> {
    if will_do(site, range, set) {
      result is some(weights) and is_preferred(weights, set, site.weights)
    }
  }

  today = site.weights

  // Small categories are the quickest to check, and usually the hardest to satisfy.
  categories = site.categories.sorted_by(category => category.ads.sum(count => i128(count)))
  var search = Search { site, categories, obstacles: [] }, leads = Leads {}
  whole = Region { ranges: List.filled(today.size, range) }
  leads.add(Lead(whole, today))

  var pace = Pace {}
  loop {
    invariant every lead in leads.heap.items() { lead.is_sound(range, today) }

    // No set that will do is ever dropped.
    invariant every set: List<Weight> {
      if will_do(site, range, set) { leads.hold(set) }
    }

    spec open = leads.heap.items()
    lead = try leads.take_nearest()
    prove lead.is_sound(range, today)

    if search.accepts(lead.nearest) {
      prove every other in open { is_preferred(lead.nearest, other.nearest, today) } by {
        if other.distance == lead.distance { lower_wins_tie(0, lead.nearest, other.nearest) }
      }

      return lead.nearest
    }

    obstacle = search.obstacles[0]
    tier = tier_to_halve(lead.region, obstacle.category, site.promises) else {
      // To the obstacle, every set here is the same as the one that just failed.
      prove every set: List<Weight> {
        if lead.region.has(set) { not promises.keeps_all_in(site, obstacle.category, set) }
      } by {
        prove obstacle.category.true_weights(set) == obstacle.category.true_weights(lead.nearest)
      }

      continue
    }

    if is_ruled_out(site, obstacle, lead.region) { continue }
    if pace.count_cut() is some(effort) and search.rules_out_by_ratios(whole, effort) {
      return none
    }

    (lower, upper) = lead.region.halves(tier)
    leads.add(Lead(lower, today))
    leads.add(Lead(upper, today))
  }
}

spec fn alone(site: Site, category: Category) -> Site { Site { ..site, categories: [category] } }

pub spec fn none_will_do(site: Site, range: Range) -> Bool {
  every set: List<Weight> { not will_do(site, range, set) }
}

pub spec fn can_be_satisfied(site: Site, range: Range) -> Bool {
  any set: List<Weight> { will_do(site, range, set) }
}

fn is_hopeless(site: Site, category: Category, range: Range) -> Bool {
  claim if result {
    none_will_do(alone(site, category), range)
  } else {
    can_be_satisfied(alone(site, category), range)
  }

  find_weights(Site { ..site, categories: [category] }, range) is none
}

// Returns the names of the categories whose promises no weights in the range keep, even if all the
// other categories are ignored.
pub fn hopeless_categories(site: Site, range: Range) -> List<Text> {
  // No category is blamed wrongly.
  claim every name in result {
    any category in site.categories {
      category.name == name and none_will_do(alone(site, category), range)
    }
  }

  // None that stands in the way is left out.
  claim every category in site.categories {
    result.has(category.name) or can_be_satisfied(alone(site, category), range)
  }

  names = parallel.map(site.categories, category => {
    if is_hopeless(site, category, range) { some(copy category.name) } else { none }
  })

  names.filter_map(name => name)
}
