import ./model { SmallSite }
import ./site { AdCount, Category, Multiple, Promise, Slot }

// A site with two slots and one category, where gold is promised a multiple of basic.
fn two_tiers(times: Multiple, ads: List<AdCount>, weights: List<Weight>) -> Site {
  Site {
    tiers: ["basic", "gold"],
    weights,
    promises: [Promise { tier: 1, times, versus: 0 }],
    slots: [Slot { visibility: 1 }, Slot { visibility: 1 }],
    categories: [Category { name: "Pets", ads }],
  }
}

test "finds the nearest weights, and both ends of the range count" {
  site = two_tiers(3, [100, 5], [1, 3])
  expect find_weights(site, Range { low: 1, high: 4 }) == [1, 4]
  expect find_weights(site, Range { low: 1, high: 3 }) is none
  expect find_weights(site, Range { low: 2, high: 7 }) == [2, 7]
}

test "today's weights stay if they'll do and are in the range" {
  site = two_tiers(3, [100, 5], [2, 20])
  expect find_weights(site, Range { low: 1, high: Int.max_value() }) == [2, 20]
  expect find_weights(site, Range { low: 1, high: 10 }) == [2, 10]
}

test "no weights help where every ad always appears" {
  expect find_weights(two_tiers(3, [1, 1], [1, 3]), Range { low: 1, high: 30 }) is none
}

test "a shortfall that's too small for a float isn't accepted" {
  site = two_tiers(3, [Int.max_value(), 2], [1, 3])
  expect find_weights(site, Range { low: 1, high: 4 }) == [1, 4]
}

fn nearest_by_model(site: Site, range: Range) -> List<Weight>? {
  var sets = List<List<Weight>>()
  for a in range.low..=range.high {
    for b in range.low..=range.high {
      for c in range.low..=range.high { sets.push([a, b, c]) }
    }
  }

  sets.sort_by(set => [0, 1, 2].sum(tier => (set[tier] - site.weights[tier]).abs()))
  for set in sets {
    if site.categories.all(category => model.keeps_promises(site, category, set)) { return set }
  }

  none
}

type Low = Int where 1 <= it <= 2
type Width = Int where 0 <= it <= 3

test "finds just what the model does by trying every set" (
  small: SmallSite,
  low: Low,
  width: Width,
) {
  set_time_limit(120s)
  range = Range { low, high: low + width }
  expect find_weights(small.site(), range) == nearest_by_model(small.site(), range)
}
