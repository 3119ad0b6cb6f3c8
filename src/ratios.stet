// Rules out a whole range at once, by searching the ratios of the weights.
//
// Promises can pin a ratio down to a single value, which no whole numbers in the range make. Sets
// of every size come close to it, and regions can only rule those out a few at a time. A cone
// covers all the sizes at once, and is dropped when it's too narrow to hold any whole numbers.
import big { Integer, Nat }
import ./cone { Cone }
import ./estimate { Estimator }
import ./promises { true_verdict }
import ./region { Region }
import ./site { Promise, Weight }

// A promise that applies in a category, and the fineness that its margin is worked out to.
data Demand { estimator: read Estimator, promise: Promise, fineness: Nat }

spec fn Demand.is_broken_by(self, set: [Weight]) -> Bool {
  true_verdict(@estimator.slots, @estimator.ads, set, @promise) is :broken
}

fn Demand.ceiling(self, cone: Cone) -> Integer {
  claim every set: List<Weight> {
    if result.negative and cone.has(set) { @is_broken_by(set) }
  }

  @estimator.ceiling_in(cone, @promise, @fineness)
}

// Returns the tier whose span alone does most to lift the margin above the center's. A wide span
// may make next to no difference, as where its tier's ads are always shown.
fn Demand.tier_to_halve(self, cone: Cone) -> Size? {
  center = cone.center()
  var best: (Size, Integer)? = none
  for tier, span in cone.spans {
    if span.low == span.high or @estimator.ads[tier] == 0 { continue }

    var line = copy center
    line.spans[tier] = span
    ceiling = @ceiling(line)
    if not (best is some((_, highest)) and highest.compare(ceiling) >= 0) { best = (tier, ceiling) }
  }

  best?.0
}

spec fn breaks_any(demands: [Demand], set: [Weight]) -> Bool {
  any demand in demands { demand.is_broken_by(set) }
}

// What to do with a cone.
type Move = drop | halve(Size) | give_up

fn next_move(demands: [Demand], cone: Cone) -> Move {
  claim every set: List<Weight> {
    if result is :drop and cone.has(set) { breaks_any(demands, set) }
  }

  center = cone.center()
  var broken = List<(Size, F64)>()
  for at, demand in demands {
    margin = demand.ceiling(center)
    if not margin.negative { continue }

    ceiling = demand.ceiling(cone)
    if ceiling.negative { return :drop }
    broken.push((at, ceiling.divide_to_float(margin.abs()) else F64.infinity()))
  }

  // Aim at the promise that's nearest to ruling the cone out. If the center breaks none, no amount
  // of halving would.
  (at, _) = broken.min_by(((_, distance)) => distance) else return :give_up
  :halve(demands[at].tier_to_halve(cone) else return :give_up)
}

fn cannot_be_met(demands: [Demand], region: Region, effort: Int) -> Bool {
  claim every set: List<Weight> {
    if result and region.has(set) { breaks_any(demands, set) }
  }

  // Measure the ratios against a tier whose weight is likely to matter.
  busiest = demands.max_by(demand => demand.estimator.ads[demand.promise.versus]) else return false
  var cones = Deque<Cone>()
  cones.push_back(Cone.anchored(region, busiest.promise.versus))
  for _ in 0..effort {
    // No set that meets the demands is ever dropped.
    invariant every set: List<Weight> {
      if region.has(set) and not breaks_any(demands, set) {
        any cone in cones { cone.has(set) }
      }
    }

    next = cones.pop_front() else return true
    cone = next.with_room()
    match next_move(demands, cone) {
      :drop => {}
      :give_up => return false
      :halve(tier) => {
        (lower, upper) = cone.halves(tier)
        if not lower.misses(region) { cones.push_back(lower) }
        if not upper.misses(region) { cones.push_back(upper) }
      }
    }
  }

  false
}

// Returns true only if every set in the region breaks a promise in one of the estimators'
// categories. It looks at no more than `effort` cones, and false only means that it couldn't tell.
pub fn rules_out(estimators: [Estimator], offered: [Promise], region: Region, effort: Int) -> Bool {
  claim every set: List<Weight> {
    if result and region.has(set) {
      any estimator in estimators {
        any promise in offered {
          true_verdict(estimator.slots, estimator.ads, set, promise) is :broken
        }
      }
    }
  }

  var demands = List<Demand>()
  for estimator in estimators {
    invariant every demand in demands {
      estimators.has(demand.estimator) and offered.has(demand.promise)
    }

    for promise in offered {
      if estimator.ads[promise.tier] == 0 or estimator.ads[promise.versus] == 0 { continue }

      demands.push(Demand { estimator, promise, fineness: estimator.fineness(region) })
    }
  }

  cannot_be_met(demands, region, effort)
}
