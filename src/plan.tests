import random
import ./model { SmallSite }
import ./samples { Shape }
import ./site { AdCount, Promise, Slot }

const open = Slot { visibility: 1 }
const up_to_ten = Limits { range: Range { low: 1, high: 10 }, min_slots: 1 }

// A site with one category, where gold is promised three times the exposure of basic.
fn pets(slots: List<Slot>, ads: List<AdCount>, own_weights: List<Weight?> = [none, none]) -> Site {
  Site {
    tiers: ["basic", "gold"],
    weights: [1, 3],
    promises: [Promise { tier: 1, times: 3, versus: 0 }],
    slots,
    categories: [Category { name: "Pets", ads, own_weights }],
  }
}

fn planned_settings(site: Site, limits: Limits) -> (SlotCount?, List<Weight?>) {
  planned = for_site(site, limits).site.categories[0]
  (planned.own_length, planned.own_weights)
}

test "a longer strip comes before nearer weights" {
  expect planned_settings(pets([open, open], [100, 5]), up_to_ten) == (none, [1, 4])
}

test "a length is found where both longer and shorter strips fail" {
  hidden = Slot { visibility: 0, reserved_for: [0] }
  site = pets([hidden, open, open], [2, 1])

  // Gold is never seen on one slot, and gets just 2x on three, whatever the weights.
  expect planned_settings(site, Limits { ..up_to_ten, min_slots: each(1, 2) }) == (2, [1, 3])
  expect for_site(site, Limits { ..up_to_ten, min_slots: each(3, Int.max_value()) })
    == Plan { site, unplanned: ["Pets"] }
}

test "a category that needs no change keeps just the settings that it had" {
  site = pets([open, open], [100, 5], [none, 9])
  expect for_site(site, up_to_ten) == Plan { site, unplanned: [] }
}

test "a weight ends up in the range even if its tier has no ads" {
  expect planned_settings(pets([open], [7, 0], [none, 20]), up_to_ten) == (none, [1, 10])
}

test "weights that keep the promises from outside the range are no plan" {
  site = pets([open], [7, 2])
  expect for_site(site, Limits { ..up_to_ten, range: Range { low: 1, high: 2 } })
    == Plan { site, unplanned: ["Pets"] }
}

test "a site with no slots is tried as it is" {
  expect for_site(pets([], [7, 2]), up_to_ten).unplanned == ["Pets"]
  expect planned_settings(pets([], [7, 0], [none, 20]), up_to_ten) == (none, [1, 10])
}

type Low = Int where 1 <= it <= 2
type Width = Int where 0 <= it <= 3
type FewSlots = Int where 1 <= it <= 5

test "plans just what the model does by trying every length and set" (
  small: SmallSite,
  seed: u64,
  low: Low,
  width: Width,
  min_slots: FewSlots,
) {
  set_time_limit(120s)
  var rng = random.new(seed), site = small.site()
  samples.add_own_settings(edit rng, edit site)
  range = Range { low, high: low + width }
  found = for_site(site, Limits { range, min_slots })
  expect (found.site, found.unplanned) == model.planned_site(site, range, min_slots)
}

test "where the range is too wide for the model, settings that were planted aren't missed" {
  set_time_limit(120s)
  var rng = random.new(u64(each(0..12)))
  var site = samples.site(edit rng, Shape { tiers: 3, slots: 8, most_ads: 9, most_weight: 60 })
  length = rng.between(1, 8)
  planted = samples.weights(edit rng, 3, 1, 50)
  site.promises = samples.tightest_promises(Site { ..site, slots: site.slots[..length] }, planted)

  found = for_site(site, Limits { range: Range { low: 1, high: 50 }, min_slots: 1 })
  planned = found.site.categories[0]
  expect found.unplanned.is_empty() and model.strip_in(site, planned).size >= length
  expect model.weights_in(planned, site.weights).all(weight => weight <= 50)
  expect model.are_kept(site.promises, model.ads_in(site, planned, site.weights))
}
