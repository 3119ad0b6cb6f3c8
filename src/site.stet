// What a site sells and how its featured strip is laid out. A tier is known by its position in the
// site's list of tiers, and every list of weights or ad counts is in that order.

pub type Weight = Int where it >= 1
pub type AdCount = Int where it >= 0

// The share of page views in which a slot is seen.
pub type Visibility = Decimal(18) where 0 <= it <= 1
pub const full_visibility: Visibility = 1

// A slot that's reserved for no tier is open to all.
pub data Slot { visibility: Visibility, reserved_for: List<Size> = [] }

pub type Multiple = Decimal(9) where it > 0
pub const once: Multiple = 1

// In every category, an ad of `tier` gets at least `times` the exposure of an ad of `versus`.
pub data Promise { tier: Size, times: Multiple, versus: Size }

pub type SlotCount = Int where it >= 1

pub data Category {
  name: Text,
  ads: List<AdCount>,
  own_weights: List<Weight?>,     // none for a tier that uses the shared weight
  own_length: SlotCount? = none,  // its strip is only this many of the site's slots
}

pub spec fn Category.true_weights(self, shared: [Weight]) -> [Weight] {
  range_list(0, shared.size).map(tier => {
    if @own_weights.get(tier) is some(some(own)) { own } else { shared[tier] }
  })
}

// Returns the weights that this category draws by, if the shared ones are these.
pub fn Category.weights(self, shared: [Weight]) -> List<Weight> {
  claim result == @true_weights(shared)

  List.filled_by(shared.size, tier => @own_weights[tier] else shared[tier])
}

pub spec fn Category.true_strip(self, slots: [Slot]) -> [Slot] {
  if @own_length is some(length) and length < slots.size { slots[..length] } else { slots }
}

// Returns those of the site's slots that this category has.
pub fn Category.strip(self, slots: [Slot]) -> [Slot] {
  claim result == @true_strip(slots)

  slots[..(@own_length else slots.size)]
}

pub data Site {
  tiers: List<Text>,
  weights: List<Weight>,  // the shared ones that are in use today
  promises: List<Promise>,
  slots: List<Slot>,
  categories: List<Category>,
}
