import random
import ./model { FewAds, SmallStrip, SmallWeight }
import ./samples { Shape, open }

fn appearances(slots: [Slot], ads: [AdCount], weights: [Weight]) -> List<Text> {
  chances(slots, ads, weights).map(tier => tier?.appearance.exact_text() else "no ads")
}

test "one slot follows the weights, and two drift from them" {
  expect appearances([open], [2, 1], [1, 3]) == ["1/5", "3/5"]

  // The heavy ad misses both slots with a chance of 2/5 * 1/4.
  expect appearances([open, open], [2, 1], [1, 3]) == ["11/20", "9/10"]
}

test "with more slots than ads, every ad appears" {
  expect appearances([open, open, open, open], [2, 0, 1], [1, 3, 5]) == ["1", "no ads", "1"]
  expect appearances([open], [0, 0], [1, 3]) == ["no ads", "no ads"]
  expect appearances([], [1], [1]) == ["0"]
}

test "a reserved slot goes to its tier, and is opened once that tier has run out" {
  reserved = Slot { visibility: 1, reserved_for: [1] }
  expect appearances([reserved], [3, 2], [9, 1]) == ["0", "1/2"]
  expect appearances([reserved, reserved], [3, 1], [9, 1]) == ["1/3", "1"]
  expect appearances([reserved], [3, 0], [9, 1]) == ["1/3", "no ads"]
}

test "a slot can be reserved for any tier, however many there are" {
  tier = each(0..9)
  found = appearances([Slot { visibility: 1, reserved_for: [tier] }], [1; 9], [1; 9])
  expect found == List<Text>.filled_by(9, each => if each == tier { "1" } else { "0" })
}

test "every slot of a long strip counts" {
  found = chances(List.filled(300, Slot { visibility: 0.5 }), [1000], [1])
  expect found[0]?.exposure.exact_text() == "3/20"
}

test "exposure counts each slot by its visibility" {
  found = chances([open, Slot { visibility: 0.5 }], [1, 1], [1, 3])
  expect found.map(tier => tier?.exposure.exact_text() else "no ads") == ["5/8", "7/8"]
}

test "the largest counts and weights don't overflow" {
  most = Int.max_value()
  expect appearances([open, open], [most, most], [most, most]) == ["1/{most}", "1/{most}"]
}

fn expect_same(found: [Chances?], modeled: [model.Ad]) {
  for ad in modeled {
    expect found[ad.tier]?.appearance.exact_text() == ad.appearance.text()
    expect found[ad.tier]?.exposure.exact_text() == ad.exposure.text()
  }
}

test "every single ad has the chances that the model gives it" (
  strip: SmallStrip,
  counts: [FewAds; 3],
  small_weights: [SmallWeight; 3],
) {
  slots = model.slots_of(strip)
  ads: List<AdCount> = counts.map(count => count)
  weights: List<Weight> = small_weights.map(weight => weight)
  expect_same(chances(slots, ads, weights), model.every_ad(slots, ads, weights))
}

test "with seven tiers, and any of them reserved, every ad has the model's chances" (seed: u64) {
  var rng = random.new(seed)
  site = samples.site(edit rng, Shape { tiers: 7, slots: 3, most_ads: 1, most_weight: 20 })
  ads = site.categories[0].ads
  expect_same(chances(site.slots, ads, site.weights), model.every_ad(site.slots, ads, site.weights))
}

test "on larger sites, each tier has the chances of one ad that the model follows" {
  shape = each(
    Shape { tiers: 2, slots: 40, most_ads: 60, most_weight: 9 },
    Shape { tiers: 3, slots: 14, most_ads: 12, most_weight: 30 },
    Shape { tiers: 4, slots: 7, most_ads: 1_000_000, most_weight: 5000 },
    Shape { tiers: 10, slots: 3, most_ads: 500, most_weight: 100 },
  )

  var rng = random.new(u64(each(0..5)))
  site = samples.site(edit rng, shape)
  ads = site.categories[0].ads
  expect_same(
    chances(site.slots, ads, site.weights),
    model.one_ad_per_tier(site.slots, ads, site.weights),
  )
}

test "at any counts and weights, chances add up to the filled slots and none is above 1" (
  strip: SmallStrip,
  ads: [AdCount; 3],
  weights: [Weight; 3],
) {
  var sum = model.ratio(0, 1)
  for tier, found in chances(model.slots_of(strip), ads, weights) {
    appearance = found?.appearance else continue
    expect Fraction(1, 1).is_at_least(appearance)

    top = appearance.numerator.mul(nat(ads[tier])).to_integer()
    sum = sum.plus(model.Ratio { top, bottom: appearance.denominator.to_integer() })
  }

  expect sum.text() == "{min(i128(strip.size), ads.sum(count => i128(count)))}"
}
