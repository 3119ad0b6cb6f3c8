import random
import ./model { Low, SmallSite, Width }
import ./samples { Shape, open, pets }
import ./site { AdCount, Promise, Slot }

const up_to_ten = Limits { range: Range { low: 1, high: 10 }, min_slots: 1 }
const looking_ahead = Limits { ..up_to_ten, first_ad: true }

fn planned_settings(site: Site, limits: Limits) -> (SlotCount?, List<Weight?>) {
  planned = for_site(site, limits).site.categories[0]
  (planned.own_length, planned.own_weights)
}

test "a longer strip comes before nearer weights" {
  expect planned_settings(pets([open, open], [100, 5]), up_to_ten) == (none, [1, 4])
}

test "a length is found where both longer and shorter strips fail" {
  hidden = Slot { visibility: 0, reserved_for: [0] }
  site = pets([hidden, open, open], [2, 1])

  // Gold is never seen on one slot, and gets just 2x on three, whatever the weights.
  expect planned_settings(site, Limits { ..up_to_ten, min_slots: each(1, 2) }) == (2, [1, 3])
  expect for_site(site, Limits { ..up_to_ten, min_slots: each(3, Int.max_value()) })
    == Plan { site, unplanned: ["Pets"] }
}

test "a category that needs no change keeps just the settings that it had" {
  site = pets([open, open], [100, 5], [none, 9])
  expect for_site(site, up_to_ten) == Plan { site, unplanned: [] }
}

test "planning again never gives slots back, though the original site would get them" {
  shortened = for_site(pets([open, open], [2, 1]), up_to_ten).site
  expect shortened.categories[0].own_length == 1

  var grown = copy shortened
  grown.categories[0].ads = [100, 5]
  expect planned_settings(grown, up_to_ten).0 == 1
  expect planned_settings(pets([open, open], [100, 5]), up_to_ten).0 is none
}

test "a weight ends up in the range even if its tier has no ads" {
  expect planned_settings(pets([open], [7, 0], [none, 20]), up_to_ten) == (none, [1, 10])
}

test "weights that keep the promises from outside the range are no plan" {
  site = pets([open], [7, 2])
  expect for_site(site, Limits { ..up_to_ten, range: Range { low: 1, high: 2 } })
    == Plan { site, unplanned: ["Pets"] }
}

test "a site with no slots is tried as it is" {
  expect for_site(pets([], [7, 2]), up_to_ten).unplanned == ["Pets"]
  expect planned_settings(pets([], [7, 0], [none, 20]), up_to_ten) == (none, [1, 10])
}

test "a first ad is planned for on either side of a promise, and the counts stay real" {
  ads: List<AdCount> = each([100, 0], [0, 100], [Int.max_value(), 0])
  site = pets([open, open], ads)
  expect for_site(site, up_to_ten) == Plan { site, unplanned: [] }
  expect for_site(site, looking_ahead)
    == Plan { site: pets([open, open], ads, [1, 4]), unplanned: [] }
}

test "settings that only keep a promise once the first ad has come won't do" {
  site = Site {
    ..pets([Slot { ..open, reserved_for: [2] }, open], [100, 5, 0], [none, none, none]),
    tiers: ["basic", "gold", "sponsor"],
    weights: [1, 3, 1],
  }

  // A sponsor would leave one slot to draw, where today's weights give just 3x. On two they don't.
  expect model.survives_any_first_sale(site, site.categories[0])
  expect planned_settings(site, looking_ahead) == (none, [1, 4, 1])
}

test "only one ad is supposed at a time" {
  // With an ad in both tiers, no weights would do on two slots.
  site = pets([open, open], [0, 0])
  expect for_site(site, looking_ahead) == Plan { site, unplanned: [] }
}

test "there's no plan if the empty tiers need different settings" {
  site = Site {
    ..pets([Slot { ..open, reserved_for: [0, 1] }, open], [1, 0, 0], [none, none, none]),
    tiers: ["basic", "gold", "silver"],
    weights: [1, 3, 1],
    promises: [Promise { tier: 1, times: 3, versus: 0 }, Promise { tier: 2, times: 1, versus: 0 }],
  }

  // Gold only gets its multiple without the second slot, and silver is only seen with it.
  expect planned_settings(Site { ..site, promises: site.promises[..1] }, looking_ahead).0 == 1
  expect for_site(Site { ..site, promises: site.promises[1..] }, looking_ahead).unplanned.is_empty()
  expect for_site(site, looking_ahead) == Plan { site, unplanned: ["Pets"] }
}

test "a category with ads in every tier is planned alike with and without --first-ad" (
  small: SmallSite,
) {
  set_time_limit(120s)
  var site = small.site()
  for edit category in site.categories { category.ads = category.ads.map(count => count + 1) }

  expect for_site(site, looking_ahead) == for_site(site, up_to_ten)
}

type FewSlots = Int where 1 <= it <= 5

test "a plan is just what the model finds by trying every length and set" (
  small: SmallSite,
  seed: u64,
  low: Low,
  width: Width,
  min_slots: FewSlots,
) {
  set_time_limit(120s)
  var rng = random.new(seed), site = small.site()
  samples.add_own_settings(edit rng, edit site)
  range = Range { low, high: low + width }
  for first_ad in [false, true] {
    found = for_site(site, Limits { range, min_slots, first_ad })
    expect (found.site, found.unplanned) == model.planned_site(site, range, min_slots, first_ad)
  }
}

test "where the range is too wide for the model, settings that were planted aren't missed" {
  set_time_limit(120s)
  var rng = random.new(u64(each(0..12)))
  var site = samples.site(edit rng, Shape { tiers: 3, slots: 8, most_ads: 9, most_weight: 60 })
  length = rng.between(1, 8)
  planted = samples.weights(edit rng, 3, 1, 50)
  site.promises = samples.tightest_promises(Site { ..site, slots: site.slots[..length] }, planted)

  found = for_site(site, Limits { range: Range { low: 1, high: 50 }, min_slots: 1 })
  planned = found.site.categories[0]
  expect found.unplanned.is_empty() and model.strip_in(site, planned).size >= length
  expect model.weights_in(planned, site.weights).all(weight => weight <= 50)
  expect model.are_kept(site.promises, model.ads_in(site, planned, site.weights))
}

test "where slots are reserved and every ad can be shown, a plan hides just whom the model does" {
  set_time_limit(120s)
  var rng = random.new(u64(each(0..20)))
  var site =
    samples.site(edit rng, Shape { tiers: 3, slots: 4, most_ads: 2, most_weight: 4, categories: 3 })
  site.slots[0] = Slot { visibility: 1, reserved_for: [2] }

  // The middle tier is paid in the second case, even where the first has no ads.
  site.promises = [Promise { tier: 2, times: 4, versus: 1 }]
  if each(false, true) { site.promises.push(Promise { tier: 1, times: 1, versus: 0 }) }

  (range, first_ad) = (Range { low: 1, high: 3 }, each(false, true))
  found = for_site(site, Limits { range, min_slots: 1, first_ad })
  expect (found.site, found.unplanned) == model.planned_site(site, range, 1, first_ad)
}
