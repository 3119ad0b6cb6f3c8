// A slow and obvious version of the spec, for the tests to compare with. It follows every single ad
// through every possible page, and shares no arithmetic or rule with the program.
import big { Integer }
import ./region { Range }
import ./site { AdCount, Category, Multiple, Promise, Site, Slot, Visibility, Weight }

// A fraction in lowest terms.
pub data Ratio { top: Integer, bottom: Integer }

pub fn ratio(top: Int, bottom: Int) -> Ratio {
  reduced(Integer.from_int(top), Integer.from_int(bottom))
}

fn reduced(top: Integer, bottom: Integer) -> Ratio {
  common = top.magnitude.gcd(bottom.magnitude).to_integer()
  Ratio {
    top: top.div_rounded(common, :down) else panic("the bottom isn't zero"),
    bottom: bottom.div_rounded(common, :down) else panic("the bottom isn't zero"),
  }
}

pub fn Ratio.plus(self, other: Ratio) -> Ratio {
  reduced(@top.mul(other.bottom).add(other.top.mul(@bottom)), @bottom.mul(other.bottom))
}

pub fn Ratio.times(self, other: Ratio) -> Ratio {
  reduced(@top.mul(other.top), @bottom.mul(other.bottom))
}

// Returns none if `other` is zero.
pub fn Ratio.over(self, other: Ratio) -> Ratio? {
  if other.top.is_zero() { none } else { reduced(@top.mul(other.bottom), @bottom.mul(other.top)) }
}

// Returns how many whole times `1 / scale` fits in it.
pub fn Ratio.units(self, scale: Int) -> Integer {
  @top.mul_int(scale).div_rounded(@bottom, :down) else panic("the bottom isn't zero")
}

pub fn Ratio.text(self) -> Text {
  if @bottom.to_int() == 1 { "{@top}" } else { "{@top}/{@bottom}" }
}

pub data Ad { tier: Size, weight: Int, appearance: Ratio, exposure: Ratio }

fn draw(edit ads: List<Ad>, slots: [Slot], page: List<Int>, chance: Ratio) {
  slot = slots.get(page.size) else return
  unused = List.filled_by(ads.size, id => id).filter(id => not page.has(id))
  entitled = unused.filter(id => slot.reserved_for.has(ads[id].tier))
  pool = if entitled.is_empty() { unused } else { entitled }
  pool_weight = pool.sum(id => ads[id].weight)
  for id in pool {
    drawn = chance.times(ratio(ads[id].weight, pool_weight))
    seen = drawn.times(ratio(slot.visibility.units, 1_000_000_000_000_000_000))
    ads[id].appearance = ads[id].appearance.plus(drawn)
    ads[id].exposure = ads[id].exposure.plus(seen)
    draw(edit ads, slots, page + [id], drawn)
  }
}

pub fn every_ad(slots: [Slot], counts: [AdCount], weights: [Weight]) -> List<Ad> {
  var ads = List<Ad>()
  for tier, count in counts {
    for _ in 0..count {
      ads.push(Ad { tier, weight: weights[tier], appearance: ratio(0, 1), exposure: ratio(0, 1) })
    }
  }

  draw(edit ads, slots, [], ratio(1, 1))
  ads
}

// Follows one ad, and only counts the others. That reaches sites that are too large for `every_ad`.
type Follower { slots: List<Slot>, weights: List<Weight>, tier: Size, known: Map<List<Int>, Ad> }

// Returns what the ad gets from the slots from `at` on, if it's still left along with `others`.
fn Follower.follow(edit self, at: Size, others: List<Int>) -> Ad {
  var ad = Ad {
    tier: @tier,
    weight: @weights[@tier],
    appearance: ratio(0, 1),
    exposure: ratio(0, 1),
  }

  slot = @slots.get(at) else return ad
  if @known.get(others) is some(known) { return known }

  is_open = not slot.reserved_for.any(tier => tier == @tier or others[tier] > 0)
  is_mine = is_open or slot.reserved_for.has(@tier)
  rivals = List.filled_by(others.size, tier => {
    if is_open or slot.reserved_for.has(tier) { others[tier] * @weights[tier] } else { 0 }
  })

  pool_weight = rivals.sum() + if is_mine { ad.weight } else { 0 }
  if is_mine {
    ad.appearance = ratio(ad.weight, pool_weight)
    ad.exposure = ad.appearance.times(ratio(slot.visibility.units, 1_000_000_000_000_000_000))
  }

  for tier, weight in rivals {
    if weight == 0 { continue }

    var fewer = copy others
    fewer[tier] -= 1
    later = @follow(at + 1, fewer)
    ad.appearance = ad.appearance.plus(ratio(weight, pool_weight).times(later.appearance))
    ad.exposure = ad.exposure.plus(ratio(weight, pool_weight).times(later.exposure))
  }

  @known[others] = ad
  ad
}

// Returns one ad of each tier that has any.
pub fn one_ad_per_tier(slots: [Slot], counts: [AdCount], weights: [Weight]) -> List<Ad> {
  var ads = List<Ad>()
  for tier, count in counts {
    if count == 0 { continue }

    var follower = Follower { slots, weights, tier, known: Map() }
    var others: List<Int> = counts.map(each => each)
    others[tier] -= 1
    ads.push(follower.follow(0, others))
  }

  ads
}

pub fn strip_in(site: Site, category: Category) -> List<Slot> {
  List.filled_by(category.own_length else site.slots.size, at => site.slots[at])
}

pub fn weights_in(category: Category, shared: [Weight]) -> List<Weight> {
  var weights = copy shared
  for tier, own in category.own_weights {
    if own is some(weight) { weights[tier] = weight }
  }

  weights
}

// Returns one ad of each tier that has any in the category.
pub fn ads_in(site: Site, category: Category, shared: [Weight]) -> List<Ad> {
  one_ad_per_tier(strip_in(site, category), category.ads, weights_in(category, shared))
}

pub fn keeps_promises(site: Site, category: Category, shared: [Weight]) -> Bool {
  are_kept(
    site.promises,
    every_ad(strip_in(site, category), category.ads, weights_in(category, shared)),
  )
}

// Compares every buyer's ad with every ad of the other tier.
pub fn are_kept(promises: [Promise], ads: [Ad]) -> Bool {
  for promise in promises {
    for buyer in ads.filter(ad => ad.tier == promise.tier) {
      for other in ads.filter(ad => ad.tier == promise.versus) {
        owed = other.exposure.times(ratio(promise.times.units, 1_000_000_000))
        surplus = buyer.exposure.plus(owed.times(ratio(-1, 1)))
        if buyer.exposure.top.is_zero() or surplus.top.negative { return false }
      }
    }
  }

  true
}

pub fn total_change(site: Site, set: [Weight]) -> Int {
  List.filled_by(set.size, tier => (set[tier] - site.weights[tier]).abs()).sum()
}

// Returns every set in the range, the nearest to today's first.
pub fn sets_in_order(site: Site, range: Range) -> List<List<Weight>> {
  var sets: List<List<Weight>> = [[]]
  for _ in site.tiers {
    var longer = List<List<Weight>>()
    for set in sets {
      for weight in range.low..=range.high { longer.push(set + [weight]) }
    }

    sets = longer
  }

  sets.sorted_by(set => total_change(site, set))
}

// Sells one ad in each empty tier in turn, and takes it away again.
pub fn survives_any_first_sale(site: Site, category: Category) -> Bool {
  var later = copy category
  for tier in 0..site.tiers.size {
    later.ads[tier] += 1
    if later.ads[tier] == 1 and not are_kept(site.promises, ads_in(site, later, site.weights)) {
      return false
    }

    later.ads[tier] -= 1
  }

  true
}

// Says whether an ad of a paid tier is seen in `today` and never in `trial`, with the ads that they
// have or, if asked, after the first sale in any one empty tier.
fn hides_a_buyer(site: Site, today: Category, trial: Category, first_ad: Bool) -> Bool {
  var supposed: List<List<AdCount>> = [copy today.ads]
  for tier, count in today.ads {
    if first_ad and count == 0 {
      supposed.push(List.filled_by(today.ads.size, at => if at == tier {
        1
      } else {
        today.ads[at]
      }))
    }
  }

  for ads in supposed {
    before = ads_in(site, Category { ..today, ads }, site.weights)
    for at, ad in ads_in(site, Category { ..trial, ads }, site.weights) {
      is_paid = site.promises.any(promise => promise.tier == ad.tier)
      if is_paid and ad.exposure.top.is_zero() and not before[at].exposure.top.is_zero() {
        return true
      }
    }
  }

  false
}

fn planned_category(
  site: Site,
  category: Category,
  range: Range,
  min_slots: Int,
  first_ad: Bool,
) -> Category? {
  today = weights_in(category, site.weights)
  var trial = copy category
  loop {
    for set in sets_in_order(Site { ..site, weights: today }, range) {
      trial.own_weights = set.map(weight => some(weight))
      if are_kept(site.promises, ads_in(site, trial, site.weights))
          and (not first_ad or survives_any_first_sale(site, trial))
          and not hides_a_buyer(site, category, trial, first_ad) {
        return if set == today and trial.own_length == category.own_length {
          category
        } else {
          trial
        }
      }
    }

    length = strip_in(site, trial).size
    if length <= min_slots { return none }
    trial.own_length = length - 1
  }
}

// Returns the planned site, and the names of the categories that have no plan.
pub fn planned_site(
  site: Site,
  range: Range,
  min_slots: Int,
  first_ad: Bool = false,
) -> (Site, List<Text>) {
  var planned = copy site, unplanned = List<Text>()
  for at, category in site.categories {
    if planned_category(site, category, range, min_slots, first_ad) is some(found) {
      planned.categories[at] = found
    } else {
      unplanned.push(category.name)
    }
  }

  (planned, unplanned)
}

// The rest are generated inputs that are small enough for the model. There are three tiers.

pub type FewAds = Int where 0 <= it <= 2
pub type SmallWeight = Int where 1 <= it <= 6

// A range of weights starts at a Low, and ends a Width above it.
pub type Low = Int where 1 <= it <= 2
pub type Width = Int where 0 <= it <= 3

pub table Sight | visibility: Visibility {
  full          | 1
  most          | 0.85
  third         | 0.333333333333333333
  hidden        | 0
}

pub table Reservation | tiers: List<Size> {
  open                | []
  first               | [0]
  last                | [2]
  last_two            | [1, 2]
}

pub type SmallStrip = List<(Sight, Reservation)> where it.size <= 4

pub fn slots_of(strip: SmallStrip) -> List<Slot> {
  strip.map(((sight, reservation)) => {
    Slot { visibility: sight.visibility, reserved_for: reservation.tiers }
  })
}

pub table Offer | tier: Size | times: Multiple | versus: Size {
  no_worse      | 1          | 1               | 0
  a_little_more | 1          | 1.25            | 0
  double        | 2          | 2               | 0
  half_again    | 2          | 1.5             | 1
  not_starved   | 0          | 0.4             | 2
}

pub type FewOffers = List<Offer> where it.size <= 3
pub type FewCategories = List<[FewAds; 3]> where it.size <= 2

pub data SmallSite {
  strip: SmallStrip,
  weights: [SmallWeight; 3],
  offers: FewOffers,
  categories: FewCategories,
}

pub fn SmallSite.site(self) -> Site {
  Site {
    tiers: ["basic", "silver", "gold"],
    weights: @weights.map(weight => weight),
    promises: @offers.map(offer => {
      Promise { tier: offer.tier, times: offer.times, versus: offer.versus }
    }),
    slots: slots_of(@strip),
    categories: List.filled_by(@categories.size, at => {
      Category {
        name: "category {at}",
        ads: @categories[at].map(count => count),
        own_weights: [none, none, none],
      }
    }),
  }
}
