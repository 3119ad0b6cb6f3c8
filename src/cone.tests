fn span(low: Int, high: Int) -> Span { Span { low: nat(low), high: nat(high) } }

fn up_to(high: Weight) -> Region { Region { ranges: List.filled(2, Range { low: 1, high }) } }

test "a cone misses a region until the range is wide enough for one of its ratios" {
  // The first ratio from 3.1415 to 3.1416 is 333 to 106.
  spans: List<Span> = [span(10_000, 10_000), span(31_415, 31_416)]
  cone = Cone { spans: each(spans, spans.reversed()) }
  expect cone.misses(up_to(332))
  expect not cone.misses(up_to(333))
}

test "both ends of a span count" {
  cone = Cone { spans: [span(1000, 1000), each(span(1999, 2000), span(2000, 2001))] }
  expect not cone.misses(up_to(2))
}

test "an anchored cone runs from the region's least ratio to its greatest" {
  region = Region { ranges: [Range { low: 2, high: 10 }, Range { low: 3, high: 7 }] }
  expect Cone.anchored(region, 0) == Cone { spans: [span(20, 20), span(6, 70)] }
}

test "a span that's given room can always be made narrower" (low: Weight, width: u8) {
  wide = Span { low: nat(low), high: nat(low).add(nat(Int(width) + 1)) }
  cone = Cone { spans: [span(7, 7), wide] }.with_room()
  (lower, upper) = cone.halves(1)
  expect lower != cone and upper != cone
}

test "only a cone whose spans fit in weights is a region" {
  widest = up_to(Int.max_value())
  expect Cone.over(widest).as_region() == widest
  expect Cone.anchored(widest, 0).as_region() is none
}
