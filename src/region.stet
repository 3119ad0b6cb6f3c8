// Many sets of weights at once, so that a search can deal with them together.
// The top of search.stet says how regions, cones and bounds fit together.
import ./drawing { Ratio }
import ./site { Category, Weight }

// The weights from `low` to `high`, including both.
pub data Range { low: Weight, high: Weight } where low <= high

pub spec fn Range.has_all(self, weights: [Weight]) -> Bool {
  every weight in weights { @low <= weight <= @high }
}

// Has a range for each tier, and holds every set whose weights are each in their tier's range.
pub data Region { ranges: List<Range> }

pub spec fn Region.has(self, set: [Weight]) -> Bool {
  set.size == @ranges.size
    and every tier in 0..set.size { @ranges[tier].low <= set[tier] <= @ranges[tier].high }
}

pub fn Region.only(set: [Weight]) -> Region {
  claim result.has(set)

  Region { ranges: set.map(weight => Range { low: weight, high: weight }) }
}

// Returns the sets that a category draws by while the shared weights are in this region.
pub fn Region.as_used_by(self, category: Category) -> Region {
  claim every set: List<Weight> {
    if @has(set) { result.has(category.true_weights(set)) }
  }

  ranges = List.filled_by(@ranges.size, tier => {
    if category.own_weights[tier] is some(own) {
      Range { low: own, high: own }
    } else {
      @ranges[tier]
    }
  })

  Region { ranges }
}

// Returns the region's set that takes the least change from `today`.
pub fn Region.nearest_to(self, today: [Weight]) -> List<Weight> {
  require today.size == @ranges.size
  claim result.size == today.size and every tier in 0..today.size {
    result[tier] == min(max(today[tier], @ranges[tier].low), @ranges[tier].high)
  }

  List.filled_by(today.size, tier => today[tier].clamp(@ranges[tier].low, @ranges[tier].high))
}

// Chances depend on the ratios of weights, so that's how ranges are measured and halved.
pub fn Range.spread(self) -> F64 { F64(@high - @low) / F64(@low) }

// Cuts a tier's range in two.
pub fn Region.halves(self, tier: Size) -> (Region, Region) {
  require tier < @ranges.size, @ranges[tier].low < @ranges[tier].high
  claim every set: List<Weight> { @has(set) == (result.0.has(set) or result.1.has(set)) }
  claim result.0.ranges.size == @ranges.size and result.1.ranges.size == @ranges.size

  Range { low, high } = @ranges[tier]
  middle = (F64(low) * F64(high)).sqrt().to_int_clamped(low, high - 1)
  var lower = copy self, upper = copy self
  lower.ranges[tier] = Range { low, high: middle }
  upper.ranges[tier] = Range { low: middle + 1, high }
  (lower, upper)
}

// A lowest and a highest number for each tier, of any size.
pub spec data Bounds { lows: List<Int>, highs: List<Int> }

pub spec fn Bounds.hold_at(self, set: [Weight], scale: Ratio) -> Bool {
  scale.top > 0
    and set.size == @lows.size
    and set.size == @highs.size
    and every tier in 0..set.size {
      @lows[tier] * scale.bottom <= set[tier] * scale.top <= @highs[tier] * scale.bottom
    }
}

// Says that some multiple of the set, which needn't be whole, is within the bounds.
pub spec fn Bounds.hold(self, set: [Weight]) -> Bool {
  opaque

  any scale: Ratio { @hold_at(set, scale) }
}

pub proof fn Bounds.hold_by(self, set: [Weight], scale: Ratio) {
  require @hold_at(set, scale)
  claim @hold(set)
}

pub spec fn Region.bounds(self) -> Bounds {
  Bounds { lows: @ranges.map(range => range.low), highs: @ranges.map(range => range.high) }
}

pub proof fn Region.is_within_bounds(self) {
  claim every set: List<Weight> {
    if @has(set) { @bounds().hold(set) }
  } by {
    @bounds().hold_by(set, Ratio { top: 1, bottom: 1 })
  }
}
