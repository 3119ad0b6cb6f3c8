import random
import ./model
import ./region { Range }
import ./samples { Shape, open }
import ./site { Site }

fn is_ruled_out(site: Site, high: Weight, effort: Int) -> Bool {
  estimators = site.categories.map(category => Estimator(site.slots, category.ads))
  region = Region { ranges: List.filled(site.tiers.size, Range { low: 1, high }) }
  rules_out(estimators, site.promises, region, effort)
}

test "a pinned ratio is ruled out just where the range has no weights that make it" {
  var rng = random.new(1)
  var site = samples.site(edit rng, Shape { tiers: 2, slots: 0, most_ads: 1, most_weight: 1 })

  // With one slot, the real multiple is the ratio of the weights, so that has to be 3125 to 512.
  site.slots = [open]
  site.categories[0].ads = [40, 3]
  site.promises = [
    Promise { tier: 1, times: 6.103515625, versus: 0 },
    Promise { tier: 0, times: 0.16384, versus: 1 },
  ]

  expect is_ruled_out(site, 3124, 1000)
  expect not is_ruled_out(site, each(3125, 1_000_000, Int.max_value()), 1000)
  expect not is_ruled_out(site, 3124, each(0, 1))
}

test "weights that were planted in the range are never ruled out" {
  set_time_limit(120s)
  var rng = random.new(u64(each(0..6)))
  shape = Shape { tiers: each(2, 3, 4), slots: 4, most_ads: 9, most_weight: 9, categories: 2 }
  var site = samples.site(edit rng, shape)
  high = each(9, 5000, 1_000_000_000_000)
  site.promises = samples.tightest_promises(site, samples.weights(edit rng, shape.tiers, 1, high))
  expect not is_ruled_out(site, high, 200)
}

test "where a range is ruled out, the model finds no set in it" (small: model.SmallSite) {
  set_time_limit(120s)
  site = small.site()
  if is_ruled_out(site, 4, 100) {
    for set in model.sets_in_order(site, Range { low: 1, high: 4 }) {
      expect not site.categories.all(category => model.keeps_promises(site, category, set))
    }
  }
}
