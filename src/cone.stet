// Chances depend only on the ratios of the weights. A cone holds all the sets whose ratios are
// within some bounds, however large the weights themselves are.
// The top of search.stet says how regions, cones and bounds fit together.
import big { Nat }
import ./drawing { Ratio }
import ./fraction { Fraction, is_between, nat }
import ./region { Bounds, Range, Region }
import ./site { Weight }

// Like a Range, but of any size.
pub data Span { low: Nat, high: Nat }

// Has a span for each tier, and holds every set that can be scaled to fit in them.
pub data Cone { spans: List<Span> }

pub spec fn Cone.bounds(self) -> Bounds {
  Bounds {
    lows: @spans.map(span => span.low.value()),
    highs: @spans.map(span => span.high.value()),
  }
}

pub spec fn Cone.has(self, set: [Weight]) -> Bool { @bounds().hold(set) }

pub fn Cone.over(region: Region) -> Cone {
  claim result.bounds() == region.bounds()

  Cone { spans: region.ranges.map(range => Span { low: nat(range.low), high: nat(range.high) }) }
}

// Returns the region with the same bounds, or none if they're too large for weights.
pub fn Cone.as_region(self) -> Region? {
  claim if result is some(region) { region.bounds() == @bounds() }

  var ranges = List<Range>()
  for span in @spans {
    ranges.push(Range {
      low: try span.low.to_integer().to_int(),
      high: try span.high.to_integer().to_int(),
    })
  }

  Region { ranges }
}

// Returns a cone that holds the region's sets, and in which the tier `anchor` has just one weight.
// The other tiers' spans are then ratios to that weight.
pub fn Cone.anchored(region: Region, anchor: Size) -> Cone {
  claim every set: List<Weight> {
    if region.has(set) { result.has(set) }
  }

  (low, high) = (nat(region.ranges[anchor].low), nat(region.ranges[anchor].high))
  var spans = region.ranges.map(range => Span {
    low: nat(range.low).mul(low),
    high: nat(range.high).mul(high),
  })

  spans[anchor] = Span { low: low.mul(high), high: low.mul(high) }
  cone = Cone { spans }
  prove every set: List<Weight> {
    if region.has(set) { cone.has(set) }
  } by {
    scale = Ratio { top: low.value() * high.value(), bottom: set[anchor] }
    prove every tier in 0..set.size {
      cone.spans[tier].low.value() * scale.bottom
        <= set[tier] * scale.top
        <= cone.spans[tier].high.value() * scale.bottom
    } by {
      Range { low: least, high: most } = region.ranges[tier]
      fits_when_anchored(least, set[tier], most, low.value(), set[anchor], high.value())
    }

    cone.bounds().hold_by(set, scale)
  }

  cone
}

proof fn fits_when_anchored(least: Int, weight: Int, most: Int, low: Int, anchor: Int, high: Int) {
  require 0 < least <= weight <= most, 0 < low <= anchor <= high
  claim least * low * anchor <= weight * (low * high) <= most * high * anchor
}

fn Span.middle(self) -> Nat { @low.mul(@high).sqrt() }

// Returns the same cone, scaled up if that's needed for each span to have a middle between its
// ends.
pub fn Cone.with_room(self) -> Cone {
  claim every set: List<Weight> {
    if @has(set) { result.has(set) }
  }

  if @spans.all(span => span.low == span.high or span.middle() != span.low) { return self }

  larger = Cone {
    spans: @spans.map(span => Span { low: span.low.mul(nat(4)), high: span.high.mul(nat(4)) }),
  }

  prove every set: List<Weight> {
    every scale: Ratio {
      if @bounds().hold_at(set, scale) { larger.has(set) }
    }
  } by {
    larger.bounds().hold_by(set, scale.times(4))
  }

  larger
}

// Returns the cone of just the ratios in the middle of this one.
pub fn Cone.center(self) -> Cone {
  Cone {
    spans: @spans.map(span => {
      middle = span.middle()
      Span { low: middle, high: middle }
    }),
  }
}

// Cuts a tier's span in two. Both halves keep the middle, since no ratio may fall between them.
pub fn Cone.halves(self, tier: Size) -> (Cone, Cone) {
  claim every set: List<Weight> {
    if @has(set) { result.0.has(set) or result.1.has(set) }
  }

  middle = @spans[tier].middle()
  var lower = copy self, upper = copy self
  lower.spans[tier].high = middle
  upper.spans[tier].low = middle
  (lower, upper)
}

// A set's ratios are between the least and the most that the spans allow.
proof fn ratio_is_between(
  cone: Cone,
  set: [Weight],
  tier: Int,
  other: Int,
  least: Fraction,
  most: Fraction,
) {
  require cone.has(set), 0 <= tier < cone.spans.size, 0 <= other < cone.spans.size

  (span, base) = (cone.spans[tier], cone.spans[other])

  require least.numerator == span.low, least.denominator == base.high
  require most.numerator == span.high, most.denominator == base.low

  claim set.size == cone.spans.size and is_between(set[tier], set[other], least, most)

  prove every scale: Ratio {
    if cone.bounds().hold_at(set, scale) { is_between(set[tier], set[other], least, most) }
  }
}

// Returns true only if the cone has none of the region's sets, because every ratio that it allows
// between two tiers takes larger weights than the region has.
pub fn Cone.misses(self, region: Region) -> Bool {
  claim every set: List<Weight> {
    if result and region.has(set) { not @has(set) }
  }

  for tier, span in @spans {
    for other, base in @spans[..tier] {
      least = Fraction { numerator: copy span.low, denominator: copy base.high }
      most = Fraction { numerator: copy span.high, denominator: copy base.low }
      simplest = fraction.simplest_between(least, most)
      if simplest.numerator.compare(nat(region.ranges[tier].high)) > 0
          or simplest.denominator.compare(nat(region.ranges[other].high)) > 0 {
        prove every set: List<Weight> {
          if @has(set) { not region.has(set) }
        } by {
          ratio_is_between(self, set, tier, other, least, most)
        }

        return true
      }
    }
  }

  false
}
