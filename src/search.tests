import random
import ./model { Low, SmallSite, Width, sets_in_order, total_change }
import ./samples { Shape, open, pets }
import ./site { Category, Promise, Slot, Visibility }

test "the nearest weights are found, and both ends of the range count" {
  site = pets([open, open], [100, 5])
  expect find_weights(site, Range { low: 1, high: 4 }) == [1, 4]
  expect find_weights(site, Range { low: 1, high: 3 }) is none
  expect find_weights(site, Range { low: 2, high: 7 }) == [2, 7]
}

test "today's weights stay if they'll do and are in the range" {
  site = pets([open, open], [100, 5], shared: [2, 20])
  expect find_weights(site, Range { low: 1, high: Int.max_value() }) == [2, 20]
  expect find_weights(site, Range { low: 1, high: 10 }) == [2, 10]
}

test "no weights help where every ad always appears" {
  expect find_weights(pets([open, open], [1, 1]), Range { low: 1, high: 30 }) is none
}

test "a shortfall that's too small for a float isn't accepted" {
  site = pets([open, open], [Int.max_value(), 2])
  expect find_weights(site, Range { low: 1, high: 4 }) == [1, 4]
}

test "a category's own weights stay fixed, even outside the range" {
  site = pets([open, open], [100, 5], own_weights: [none, 20], shared: [9, 3])
  expect find_weights(site, Range { low: 1, high: 10 }) == [6, 3]
}

test "own weights that break a promise are refused promptly, however slight the shortfall" {
  site = pets([open, open], [each(100, Int.max_value()), 2], own_weights: [1, 3], shared: [1, 9])
  expect find_weights(site, Range { low: 1, high: 1_000_000 }) is none
}

test "ratios get a turn whenever the cuts double, and twice the effort each time" {
  var pace = Pace {}, turns = List<(Int, Int)>()
  for cut in 1..=300 {
    if pace.count_cut() is some(effort) { turns.push((cut, effort)) }
  }

  expect turns == [(64, 16), (128, 32), (256, 64)]
}

fn nearest_by_model(site: Site, range: Range) -> List<Weight>? {
  for set in sets_in_order(site, range) {
    if site.categories.all(category => model.keeps_promises(site, category, set)) { return set }
  }

  none
}

fn hopeless_by_model(site: Site, range: Range) -> List<Text> {
  site.categories
    .filter(category => nearest_by_model(Site { ..site, categories: [category] }, range) is none)
    .map(category => copy category.name)
}

test "the search finds just what the model does by trying every set" (
  small: SmallSite,
  low: Low,
  width: Width,
) {
  set_time_limit(120s)
  range = Range { low, high: low + width }
  expect find_weights(small.site(), range) == nearest_by_model(small.site(), range)
}

test "the hopeless categories are just those that the model can't satisfy alone" (
  small: SmallSite,
  low: Low,
  width: Width,
) {
  set_time_limit(120s)
  site = small.site()
  range = Range { low, high: low + width }
  expect hopeless_categories(site, range) == hopeless_by_model(site, range)
}

test "weights and hopeless categories match the model's where categories have their own settings" (
  small: SmallSite,
  seed: u64,
  low: Low,
  width: Width,
) {
  set_time_limit(120s)
  var rng = random.new(seed), site = small.site()
  samples.add_own_settings(edit rng, edit site)
  range = Range { low, high: low + width }
  expect find_weights(site, range) == nearest_by_model(site, range)
  expect hopeless_categories(site, range) == hopeless_by_model(site, range)
}

test "weights and hopeless categories match the model's on larger sites and wider ranges" {
  set_time_limit(120s)
  (shape, range) = each(
    (
      Shape { tiers: 2, slots: 5, most_ads: 40, most_weight: 30, categories: 3 },
      Range { low: 3, high: 22 },
    ),
    (
      Shape { tiers: 3, slots: 3, most_ads: 200, most_weight: 9, categories: 3 },
      Range { low: 1, high: 7 },
    ),
    (
      Shape { tiers: 5, slots: 2, most_ads: 9, most_weight: 6, categories: 2 },
      Range { low: 2, high: 4 },
    ),
  )

  // The promises are made to fit the first few categories, and the others may not be able to
  // follow.
  var rng = random.new(u64(each(0..3)))
  var site = samples.site(edit rng, shape)
  if each(false, true) { samples.add_own_settings(edit rng, edit site) }
  fitted = Site { ..site, categories: site.categories[..each(1, shape.categories)] }
  chosen = samples.weights(edit rng, shape.tiers, range.low, range.high)
  site.promises = samples.tightest_promises(fitted, chosen)

  sets = sets_in_order(site, range)
  satisfying = site.categories.map(category => {
    sets.filter(set => model.are_kept(site.promises, model.ads_in(site, category, set)))
  })

  nearest = sets.filter(set => satisfying.all(found => found.has(set))).first()
  expect find_weights(site, range) == nearest

  var hopeless = List<Text>()
  for at, category in site.categories {
    if satisfying[at].is_empty() { hopeless.push(category.name) }
  }

  expect hopeless_categories(site, range) == hopeless
}

test "where the range is too wide for the model, weights that were planted in it aren't missed" {
  set_time_limit(120s)
  (shape, range) = each(
    (Shape { tiers: 2, slots: 30, most_ads: 900, most_weight: 9 }, Range { low: 1, high: 60 }),
    (Shape { tiers: 2, slots: 3, most_ads: 50, most_weight: 9 }, Range { low: 900, high: 1300 }),
    (
      Shape { tiers: 4, slots: 5, most_ads: 5000, most_weight: 30, categories: 4 },
      Range { low: 1, high: 14 },
    ),
    (
      Shape { tiers: 7, slots: 2, most_ads: 30, most_weight: 5, categories: 2 },
      Range { low: 1, high: 5 },
    ),
  )

  var rng = random.new(u64(each(0..3)))
  var site = samples.site(edit rng, shape)
  if each(false, true) { samples.add_own_settings(edit rng, edit site) }
  planted = samples.weights(edit rng, shape.tiers, range.low, range.high)
  site.promises = samples.tightest_promises(site, planted)

  found = find_weights(site, range) else panic("{planted} would do")
  expect total_change(site, found) <= total_change(site, planted)
  expect site.categories.all(
    category => model.are_kept(site.promises, model.ads_in(site, category, found))
  )
  expect hopeless_categories(site, range).is_empty()
}

// The ranges in the remaining tests hold far too many sets to try each, so a search that does
// runs out of time.

test "promises that contradict each other are refused promptly, however wide the range" {
  set_time_limit(60s)
  var rng = random.new(u64(each(0..3)))
  shape = Shape { tiers: each(2, 3, 4), slots: 4, most_ads: 300, most_weight: 500, categories: 3 }
  var site = samples.site(edit rng, shape)
  site.promises = [
    Promise { tier: 1, times: 3, versus: 0 },
    Promise { tier: 0, times: 1, versus: 1 },
  ]

  range = Range { low: 1, high: 1_000_000 }
  hopeless = site.categories.filter(category => category.ads[0] > 0 and category.ads[1] > 0)
  expect (find_weights(site, range) is none) == not hopeless.is_empty()
  expect hopeless_categories(site, range) == hopeless.map(category => category.name)
}

test "a category that's too small is refused promptly, whatever tiers it has no ads of" {
  set_time_limit(60s)
  var rng = random.new(u64(each(0..3)))
  shape = Shape { tiers: each(2, 4, 7), slots: 0, most_ads: 1, most_weight: 500 }
  var site = samples.site(edit rng, shape)
  site.categories[0].ads[0] = rng.between(1, 4)
  site.categories[0].ads[1] = rng.between(1, 4)

  // Every ad is always on the strip, and no slot is seen three times as often as another.
  site.slots = List.filled_by(20, at => Slot { visibility: if at < 3 { 1 } else { 0.34 } })
  site.promises = [Promise { tier: 1, times: 3, versus: 0 }]
  expect find_weights(site, Range { low: 1, high: 1_000_000 }) is none
}

test "weights that are far from today's are found promptly" {
  set_time_limit(60s)
  var rng = random.new(u64(each(0..3)))
  shape = Shape { tiers: each(3, 4), slots: 4, most_ads: 300, most_weight: 9, categories: 3 }
  var site = samples.site(edit rng, shape)
  planted = List<Weight>.filled_by(shape.tiers, tier => 25.pow(tier))

  // As on a real site, each tier is promised more than the one below it, and nothing caps that.
  site.promises =
    samples.tightest_promises(site, planted).filter(promise => promise.tier > promise.versus)

  found = find_weights(site, Range { low: 1, high: 1_000_000 }) else panic("{planted} would do")
  expect total_change(site, found) <= total_change(site, planted)
  expect site.categories.all(
    category => model.are_kept(site.promises, model.ads_in(site, category, found))
  )
}

test "a promise that's only just out of reach is refused promptly, however wide the range" {
  set_time_limit(60s)
  var rng = random.new(u64(each(0..8)))
  site = samples.just_out_of_reach(edit rng, each(2, 3, 4))
  expect find_weights(site, Range { low: 1, high: each(2000, 1_000_000, Int.max_value()) }) is none
}

test "a promise that's only just within reach gets the least weight that keeps it" {
  set_time_limit(60s)
  var rng = random.new(u64(each(0..8)))
  var site = samples.just_out_of_reach(edit rng, 2)
  site.weights = [1, 1]

  // The basic ads now lose the least exposure that a file can describe.
  edit last = site.slots[site.slots.size - 1]
  last.visibility = Visibility.units(last.visibility.units - 1)

  found = find_weights(site, Range { low: 1, high: Int.max_value() }) else panic("some would do")
  expect model.are_kept(site.promises, model.ads_in(site, site.categories[0], found))
  expect not model.are_kept(site.promises, model.ads_in(site, site.categories[0], [
    1,
    found[1] - 1,
  ]))
}

test "a ladder of promises with no slack is settled promptly, however wide the range" {
  set_time_limit(60s)
  var rng = random.new(u64(each(0..4)))
  (tier_count, high) = each((3, 5000), (3, 1_000_000), (3, Int.max_value()), (4, 5000))
  site = samples.ladder_with_no_slack(edit rng, tier_count, each(false, true))

  // With these seeds, whole numbers never make the one ratio that might do.
  expect find_weights(site, Range { low: 1, high }) is none
}

test "where whole numbers make the one ratio that a ladder allows, the nearest of them are found" {
  site = Site {
    tiers: ["basic", "silver", "gold"],
    weights: [1000, 3001, 5000],
    promises: [Promise { tier: 1, times: 2, versus: 0 }, Promise { tier: 2, times: 2, versus: 1 }],
    slots: [Slot { visibility: 1, reserved_for: [2] }, open],
    categories: [Category { name: "Pets", ads: [2, 1, 1], own_weights: [none, none, none] }],
  }

  expect find_weights(site, Range { low: 1, high: each(5000, Int.max_value()) })
    == [1500, 3000, 5000]
}

test "a ladder whose slack another category takes away is refused promptly" {
  set_time_limit(60s)
  var site = Site {
    tiers: ["basic", "silver", "gold"],
    weights: [1000, 3000, 5000],
    promises: [Promise { tier: 1, times: 3, versus: 0 }, Promise { tier: 2, times: 3, versus: 1 }],
    slots: [Slot { visibility: 1, reserved_for: [2] }] + List.filled(8, open),
    categories: List.filled_by(2, gold => {
      Category { name: "{gold} gold", ads: [67, 2, gold], own_weights: [none, none, none] }
    }),
  }

  range = Range { low: 1, high: each(5000, 1_000_000) }
  expect find_weights(site, range) is none
  expect hopeless_categories(site, range).is_empty()
}
