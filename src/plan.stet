// Finds each category the longest strip on which its promises can be kept, and weights for it.
import parallel
import ./promises { true_verdict }
import ./region { Range }
import ./search
import ./sight { is_seen }
import ./site { AdCount, Category, Site, SlotCount, Weight }

pub data Limits {
  range: Range,
  min_slots: SlotCount,
  // Settings also have to keep the promises, and hide no paid tier, once any one empty tier gets an
  // ad.
  first_ad: Bool = false,
}

// Says that `ads` is what the real counts become when any one empty tier gets an ad.
spec fn is_after_first_ad(ads: [AdCount], real: [AdCount]) -> Bool {
  any tier in 0..real.size { real[tier] == 0 and ads == real.with_item_at(tier, 1) }
}

// Says that a category's settings have to serve these ad counts. The real ones are always among
// them, since a first ad can mend a promise that would be broken until it came.
spec fn is_planned_for(ads: [AdCount], real: [AdCount], limits: Limits) -> Bool {
  ads == real or (limits.first_ad and is_after_first_ad(ads, real))
}

spec fn length_of(category: Category, site: Site) -> Int { category.true_strip(site.slots).size }

spec fn keeps_promises(site: Site, ads: [AdCount], length: Int, set: [Weight]) -> Bool {
  0 <= length <= site.slots.size and every promise in site.promises {
    true_verdict(site.slots[..length], ads, set, promise) is not :broken
  }
}

// Says that each paid tier that's seen today with these ads is also seen with these settings. A
// tier is paid if any promise is made to it.
spec fn hides_no_buyer(
  site: Site,
  category: Category,
  ads: [AdCount],
  length: Int,
  set: [Weight],
) -> Bool {
  0 <= length <= site.slots.size and every promise in site.promises {
    if is_seen(
      category.true_strip(site.slots),
      ads,
      category.true_weights(site.weights),
      promise.tier,
    ) {
      is_seen(site.slots[..length], ads, set, promise.tier)
    }
  }
}

// The paid-tier rule again, as the harm that must never happen. `hides_no_buyer` defines which
// settings count, so if it had a slip, the code would follow it and `is_best` would still hold.
// This goes by the category that a plan really gives, and doesn't call that, so it would catch one.
spec fn keeps_buyers_seen(site: Site, today: Category, planned: Category, ads: [AdCount]) -> Bool {
  every promise in site.promises {
    if is_seen(today.true_strip(site.slots), ads, today.true_weights(site.weights), promise.tier) {
      is_seen(planned.true_strip(site.slots), ads, planned.true_weights(site.weights), promise.tier)
    }
  }
}

spec fn serves(site: Site, category: Category, ads: [AdCount], length: Int, set: [Weight]) -> Bool {
  keeps_promises(site, ads, length, set) and hides_no_buyer(site, category, ads, length, set)
}

// Says that a plan may give the category this length and this set of weights, and that they keep
// all its promises and hide no buyer. It may always keep its present length.
spec fn is_candidate(
  site: Site,
  category: Category,
  limits: Limits,
  length: Int,
  set: [Weight],
) -> Bool {
  (length == length_of(category, site) or limits.min_slots <= length < length_of(category, site))
    and set.size == site.weights.size
    and limits.range.has_all(set)
    and every ads: List<AdCount> {
      if is_planned_for(ads, category.ads, limits) { serves(site, category, ads, length, set) }
    }
}

pub spec fn has_no_plan(site: Site, category: Category, limits: Limits) -> Bool {
  every length: Int {
    every set: List<Weight> { not is_candidate(site, category, limits, length, set) }
  }
}

// Says that `planned` is the category with settings that will do, that no longer strip will, and
// that no weights for its strip are nearer to those that the category uses today.
pub spec fn is_best(site: Site, category: Category, limits: Limits, planned: Category) -> Bool {
  weights = planned.true_weights(site.weights)
  today = category.true_weights(site.weights)
  planned.name == category.name
    and planned.ads == category.ads
    and is_candidate(site, category, limits, length_of(planned, site), weights)
    and every length: Int {
      every set: List<Weight> {
        if is_candidate(site, category, limits, length, set) {
          length < length_of(planned, site)
            or (length == length_of(planned, site) and search.is_preferred(weights, set, today))
        }
      }
    }
}

// Returns all the ad counts that the same settings have to serve, and no others.
fn counts_to_serve(ads: [AdCount], limits: Limits) -> List<List<AdCount>> {
  claim every served: List<AdCount> { result.has(served) == is_planned_for(served, ads, limits) }

  var counts: List<List<AdCount>> = [copy ads]
  if not limits.first_ad { return counts }

  for tier, count in ads {
    invariant counts.has(ads) and every served in counts { is_planned_for(served, ads, limits) }
    invariant every done in 0..tier {
      if ads[done] == 0 { counts.has(ads.with_item_at(done, 1)) }
    }

    if count > 0 { continue }

    var supposed = copy ads
    supposed[tier] = 1
    counts.push(supposed)
  }

  counts
}

// Returns a site of just this category, once with each of these ad counts, on a strip of this
// length. Its weights are the shared ones there, so that a search may change them all.
fn trial_site(site: Site, category: Category, counts: [List<AdCount>], length: Size) -> Site {
  claim result.weights == category.true_weights(site.weights)
  claim every set: List<Weight> {
    search.keeps_every_promise(result, set)
      == every ads in counts { keeps_promises(site, ads, length, set) }
  }

  own_weights = List<Weight?>.filled(site.weights.size, none)
  Site {
    tiers: site.tiers,
    weights: category.weights(site.weights),
    promises: site.promises,
    slots: site.slots[..length],
    categories: counts.map(ads => Category { name: category.name, ads, own_weights }),
  }
}

// Weights can't hide a tier, so only a shorter strip can.
proof fn present_strip_hides_no_buyer(site: Site, category: Category, ads: [AdCount]) {
  (present, today) = (category.true_strip(site.slots), category.true_weights(site.weights))

  claim every set: List<Weight> { hides_no_buyer(site, category, ads, present.size, set) } by {
    prove every promise in site.promises {
      is_seen(present, ads, set, promise.tier) == is_seen(present, ads, today, promise.tier)
    } by {
      sight.weights_do_not_matter(present, ads, set, today, promise.tier)
    }
  }
}

// Says whether cutting the strip to this length takes all the exposure from a paid tier's ads.
fn hides_buyer(site: Site, category: Category, ads: [AdCount], length: Size) -> Bool {
  claim every set: List<Weight> {
    result == not hides_no_buyer(site, category, ads, length, set)
  }

  // This case is only for speed. Every category tries its present strip first, and the test below
  // would work out that strip's exact chances just to find that it hides nobody.
  present = category.strip(site.slots)
  if length == present.size {
    proof present_strip_hides_no_buyer(site, category, ads)
    return false
  }

  // The longer strip takes longer to work out, so it's only asked about where that matters.
  is_still_seen = sight.seen_tiers(site.slots[..length], ads)
  site.promises.any(promise => {
    ads[promise.tier] > 0
      and not is_still_seen[promise.tier]
      and sight.seen_tiers(present, ads)[promise.tier]
  })
}

// Returns the category as it should be, or none if it has no plan.
fn for_category(site: Site, category: Category, limits: Limits) -> Category? {
  claim if result is some(planned) {
    is_best(site, category, limits, planned)
  } else {
    has_no_plan(site, category, limits)
  }

  present = category.strip(site.slots).size
  counts = counts_to_serve(category.ads, limits)

  // Each length has to be tried, since a strip can be too short for a promise as well as too long.
  for length in reverse min(limits.min_slots, present)..present + 1 {
    invariant every longer in length..present + 1 {
      every set: List<Weight> { not is_candidate(site, category, limits, longer, set) }
    }

    if counts.any(ads => hides_buyer(site, category, ads, length)) { continue }

    trial = trial_site(site, category, counts, length)
    weights = search.find_weights(trial, limits.range) else continue
    if length == present and weights == category.weights(site.weights) { return category }

    return Category {
      ..category,
      own_weights: weights.map(weight => some(weight)),
      own_length: if length < present { length } else { category.own_length },
    }
  }

  none
}

// The site with its categories' new settings, and the names of those that have no plan.
pub data Plan { site: Site, unplanned: List<Text> }

// Says that only the categories change, that each gets its best settings or else is named and left
// as it is, and that none is named wrongly.
pub spec fn Plan.is_right_for(self, site: Site, limits: Limits) -> Bool {
  @site == Site { ..site, categories: @site.categories }
    and @site.categories.size == site.categories.size
    and (every at, category in site.categories {
      is_best(site, category, limits, @site.categories[at])
        or (has_no_plan(site, category, limits)
          and @site.categories[at] == category
          and @unplanned.has(category.name))
    })
    and every name in @unplanned {
      any category in site.categories {
        category.name == name and has_no_plan(site, category, limits)
      }
    }
}

pub fn for_site(site: Site, limits: Limits) -> Plan {
  claim result.is_right_for(site, limits)

  // Nobody puts a plan live and then finds a broken promise that they weren't warned of.
  claim every category in result.site.categories {
    result.unplanned.has(category.name)
      or promises.keeps_all_in(result.site, category, result.site.weights)
  }

  // Nor, if they planned for it, does the first sale in an empty tier break one.
  claim if limits.first_ad {
    every category in result.site.categories {
      result.unplanned.has(category.name) or every ads: List<AdCount> {
        if is_after_first_ad(ads, category.ads) {
          promises.keeps_all_in(result.site, Category { ..category, ads }, result.site.weights)
        }
      }
    }
  }

  // No buyer who is seen today vanishes, and nor does a first ad that was planned for.
  claim every at, today in site.categories {
    every ads: List<AdCount> {
      if ads == today.ads or (limits.first_ad and is_after_first_ad(ads, today.ads)) {
        keeps_buyers_seen(site, today, result.site.categories[at], ads)
      }
    }
  }

  // No supposed ad gets into the planned site.
  claim every at, category in site.categories { result.site.categories[at].ads == category.ads }

  found = parallel.map(site.categories, category => for_category(site, category, limits))
  var categories = List<Category>(), unplanned = List<Text>()
  for at, category in site.categories {
    if found[at] is none { unplanned.push(category.name) }
    categories.push(found[at] else category)
  }

  Plan { site: Site { ..site, categories }, unplanned }
}
