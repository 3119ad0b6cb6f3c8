// Chances depend only on the ratios of the weights. A cone holds all the sets whose ratios are
// within some bounds, however large the weights themselves are.
import big { Nat }
import ./fraction { nat }
import ./region { Bounds, Region }
import ./site { Weight }

// Like a Range, but of any size.
pub data Span { low: Nat, high: Nat }

// Has a span for each tier, and holds every set that can be scaled to fit in them.
pub data Cone { spans: List<Span> }

pub spec fn Cone.bounds(self) -> Bounds {
  Bounds {
    lows: @spans.map(span => span.low.value()),
    highs: @spans.map(span => span.high.value()),
  }
}

pub spec fn Cone.has(self, set: [Weight]) -> Bool { @bounds().hold(set) }

pub fn Cone.over(region: Region) -> Cone {
  claim result.bounds() == region.bounds()

  Cone { spans: region.ranges.map(range => Span { low: nat(range.low), high: nat(range.high) }) }
}
