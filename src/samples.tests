// Sites for the tests. Generated parameters tend to be small, so the random ones are built from a
// seed and always have the number of tiers and slots that's asked for.
import json
import random { Rng }
import ./model
import ./site {
  AdCount, Category, Multiple, Promise, Site, Slot, Visibility, Weight, full_visibility,
}

pub const open = Slot { visibility: 1 }

// A site with one category, where gold is promised three times the exposure of basic.
pub fn pets(
  slots: List<Slot>,
  ads: List<AdCount>,
  own_weights: List<Weight?> = [none, none],
  shared: List<Weight> = [1, 3],
) -> Site {
  Site {
    tiers: ["basic", "gold"],
    weights: shared,
    promises: [Promise { tier: 1, times: 3, versus: 0 }],
    slots,
    categories: [Category { name: "Pets", ads, own_weights }],
  }
}

pub data Shape { tiers: Size, slots: Size, most_ads: Int, most_weight: Int, categories: Size = 1 }

// A third of the slots are reserved, for any tiers in any order.
fn slot(edit rng: Rng, tier_count: Size) -> Slot {
  units = match rng.below(6) {
    0 => 0
    1 => full_visibility.units
    else => rng.between(1, full_visibility.units)
  }

  var reserved_for = List<Size>()
  if rng.below(3) == 0 {
    for _ in 0..rng.between(1, 3) { reserved_for.push(rng.below(tier_count)) }
  }

  Slot { visibility: Visibility.units(units), reserved_for }
}

pub fn weights(edit rng: Rng, tier_count: Size, low: Weight, high: Weight) -> List<Weight> {
  var drawn = List<Weight>()
  for _ in 0..tier_count { drawn.push(rng.between(low, high)) }

  drawn
}

// A quarter of the tiers have so few ads that they may run out, or have none.
fn ads(edit rng: Rng, shape: Shape) -> List<AdCount> {
  var counts = List<AdCount>()
  for _ in 0..shape.tiers {
    is_scarce = rng.below(4) == 0
    counts.push(if is_scarce { rng.below(3) } else { rng.between(1, shape.most_ads) })
  }

  counts
}

// Returns a site that makes no promises.
pub fn site(edit rng: Rng, shape: Shape) -> Site {
  var slots = List<Slot>(), categories = List<Category>()
  for _ in 0..shape.slots { slots.push(slot(edit rng, shape.tiers)) }
  for at in 0..shape.categories {
    categories.push(Category {
      name: "category {at}",
      ads: ads(edit rng, shape),
      own_weights: List.filled(shape.tiers, none),
    })
  }

  Site {
    tiers: List.filled_by(shape.tiers, tier => "tier {tier}"),
    weights: weights(edit rng, shape.tiers, 1, shape.most_weight),
    promises: [],
    slots,
    categories,
  }
}

// Returns a site of one category, where the last tier would get just what it's promised over the
// first if all the other tiers' ads were always shown. They never are, so no weights will do.
pub fn just_out_of_reach(edit rng: Rng, tier_count: Size) -> Site {
  var made = site(edit rng, Shape { tiers: tier_count, slots: 0, most_ads: 1, most_weight: 9 })
  (times, spare_slots) = (rng.between(2, 10), rng.between(4, 10))
  var counts: List<AdCount> = [times * spare_slots]
  for _ in 1..tier_count { counts.push(rng.between(1, 2)) }

  visibility = Visibility.units(rng.between(1000, full_visibility.units))
  made.slots = List.filled(spare_slots + counts[1..].sum(), Slot { visibility })
  made.promises = [Promise { tier: tier_count - 1, times: Multiple(times), versus: 0 }]
  made.categories[0].ads = counts
  made
}

// Returns a site of one category, where each tier is promised a multiple of the one before it. Its
// ads would just fill the strip if the last tier's were always shown and every promise were met
// exactly. So a single ratio of the weights keeps them at best, and only if `is_top_reserved`.
pub fn ladder_with_no_slack(edit rng: Rng, tier_count: Size, is_top_reserved: Bool) -> Site {
  var made = site(edit rng, Shape { tiers: tier_count, slots: 0, most_ads: 1, most_weight: 500 })
  top = tier_count - 1
  var counts = List<AdCount>.filled(tier_count, 0)
  counts[top] = rng.between(1, 2)

  // Exposure is counted in units of what one ad of the tier at hand gets.
  var per_slot = 1, used = counts[top]
  for tier in reverse 0..top {
    times = rng.between(2, 3)
    made.promises.push(Promise { tier: tier + 1, times: Multiple(times), versus: tier })
    if tier > 0 { counts[tier] = rng.between(1, 5) }
    per_slot *= times
    used = used * times + counts[tier]
  }

  length = used / per_slot + rng.between(1, 3)
  counts[0] = length * per_slot - used
  made.slots = List.filled_by(length, at => {
    Slot {
      visibility: 1,
      reserved_for: if is_top_reserved and at < counts[top] { [top] } else { [] },
    }
  })

  made.categories[0].ads = counts
  made
}

// Gives about half of the categories their own length, and a third of their tiers their own weight.
pub fn add_own_settings(edit rng: Rng, edit changed: Site) {
  slot_count = changed.slots.size
  for edit category in changed.categories {
    if slot_count > 0 and rng.below(2) == 0 { category.own_length = rng.between(1, slot_count) }
    for edit own in category.own_weights {
      if rng.below(3) == 0 { own = rng.between(1, 12) }
    }
  }
}

// Returns the most that these weights give `tier` over `versus`, to the last place that a promise
// can have. Returns none if that isn't a multiple which could be promised.
fn most_given(ads: [model.Ad], tier: Size, versus: Size) -> Int? {
  buyer = try ads.first_where(ad => ad.tier == tier)
  other = try ads.first_where(ad => ad.tier == versus)
  multiple = try buyer.exposure.over(other.exposure)
  try multiple.units(1_000_000_000).to_int()
}

// Returns promises that these weights only just keep in every category: the most that they give
// each tier over the one before it, and the other way around. Few other weights keep them all.
pub fn tightest_promises(site: Site, chosen: [Weight]) -> List<Promise> {
  modeled = site.categories.map(category => model.ads_in(site, category, chosen))
  var promises = List<Promise>()
  for upper in 1..site.tiers.size {
    for (tier, versus) in [(upper, upper - 1), (upper - 1, upper)] {
      units = modeled.filter_map(ads => most_given(ads, tier, versus)).min() else continue
      if units == 0 { continue }

      promise = Promise { tier, times: Multiple.units(units), versus }
      if modeled.all(ads => model.are_kept([promise], ads)) { promises.push(promise) }
    }
  }

  promises
}

// Writes the site as a user would. Ad counts are in the opposite order to the tiers.
pub fn to_json(written: Site) -> Text {
  names = written.tiers.map(name => json.quote(name))
  tiers = List.filled_by(
    names.size,
    tier => "\{\"name\": {names[tier]}, \"weight\": {written.weights[tier]}}",
  )
  promises = written.promises.map(promise => {
    "\{\"tier\": {names[promise.tier]}, \"times\": {promise.times}, \"versus\": {names[promise.versus]}}"
  })

  slots = written.slots.map(each => {
    reserved = each.reserved_for.map(tier => copy names[tier]).join(", ")
    reservation = if reserved.is_empty() { "" } else { ", \"reserved_for\": [{reserved}]" }
    "\{\"visibility\": {each.visibility}{reservation}}"
  })

  categories = written.categories.map(category => {
    counts = List.filled_by(names.size, tier => "{names[tier]}: {category.ads[tier]}").reversed()
    listed = List
      .filled_by(names.size, tier => category.own_weights[tier].map(own => "{names[tier]}: {own}"))
      .filter_map(member => member)
      .join(", ")
    own_weights = if listed.is_empty() { "" } else { ", \"weights\": \{{listed}}" }
    length = category.own_length.map(own => ", \"slots\": {own}") else ""
    "\{\"name\": {json.quote(category.name)}, \"ads\": \{{counts.join(", ")}}{own_weights}{length}}"
  })

  lists = [("tiers", tiers), ("promises", promises), ("slots", slots), ("categories", categories)]
  "\{{lists.map(((field, items)) => "\"{field}\": [{items.join(", ")}]").join(",\n")}}"
}
