// What a site sells and how its featured strip is laid out. A tier is known by its position in the
// site's list of tiers, and every list of weights or ad counts is in that order.

pub type Weight = Int where it >= 1
pub type AdCount = Int where it >= 0

// The share of page views in which a slot is seen.
pub type Visibility = Decimal(18) where 0 <= it <= 1
pub const full_visibility: Visibility = 1

// A slot that's reserved for no tier is open to all.
pub data Slot { visibility: Visibility, reserved_for: List<Size> = [] }
