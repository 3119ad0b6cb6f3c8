// A quick test in floating point, which lets the search skip weights that clearly break a promise.
// It never accepts a set of weights. Only the exact chances do that.
import ./rotation
import ./site { AdCount, Promise, Slot, Weight }

// One way to fill a slot: with one of `count` ads of `tier`, which leads to the state `next`.
data Pick { tier: Size, count: F64, next: Size }

// A way that a page may stand before a slot is drawn. Its picks are `first_pick..end_pick`.
data State { visibility: F64, first_pick: Size, end_pick: Size }

// Every way to fill one category's strip. The weights only change how likely each is, so this is
// built once for the whole search. A state comes after all those that lead to it.
pub type Estimator {
  ads: List<AdCount>,
  states: List<State>,
  picks: List<Pick>,
  reached_count: Size,       // the states, and then the full pages
  is_ever_seen: List<Bool>,  // for each tier
}

// This is far more than can be lost to chances that are too small for a float.
const underflow_allowance = 1e-200

pub fn Estimator.new(slots: [Slot], ads: [AdCount]) -> Estimator {
  var states = List<State>(), picks = List<Pick>(), is_ever_seen = List.filled(ads.size, false)
  var layer = Set<List<AdCount>>()
  layer.add(ads)
  for slot in slots[..rotation.filled_slots(slots, ads)] {
    next_layer_start = states.size + layer.size
    var numbers = Map<List<AdCount>, Size>()
    for left in layer {
      first_pick = picks.size
      for tier, count in rotation.contenders(slot, left) {
        if count == 0 { continue }

        var after = copy left
        after[tier] -= 1
        next = numbers.get_or_insert(after, next_layer_start + numbers.size)
        picks.push(Pick { tier, count: F64(count), next })
        if slot.visibility > 0 { is_ever_seen[tier] = true }
      }

      states.push(State { visibility: F64(slot.visibility), first_pick, end_pick: picks.size })
    }

    layer = Set.of(numbers.keys())
  }

  Estimator { ads, reached_count: states.size + layer.size, states, picks, is_ever_seen }
}

// Returns about how many times a page view shows each tier, counting all of its ads.
fn Estimator.views(self, weights: [Weight]) -> List<F64> {
  var views = List.filled(weights.size, 0.0), chances = List.filled(@reached_count, 0.0)
  chances[0] = 1.0
  for at, state in @states {
    picks = @picks[state.first_pick..state.end_pick]
    var tickets = 0.0
    for pick in picks { tickets += pick.count * F64(weights[pick.tier]) }

    per_ticket = chances[at] / tickets
    for pick in picks {
      share = per_ticket * pick.count * F64(weights[pick.tier])
      chances[pick.next] += share
      views[pick.tier] += share * state.visibility
    }
  }

  views
}

// Bounds the relative error in comparing two exposures. Nothing is ever subtracted, so each
// rounding adds at most half an epsilon to it, and there are fewer than 20 of those for each pick.
fn Estimator.relative_error(self) -> F64 { 100.0 * F64(@picks.size + 1) * F64.epsilon() }

// Returns true only if the exact chances would show a broken promise too.
pub fn Estimator.rules_out(self, promises: [Promise], weights: [Weight]) -> Bool {
  views = @views(weights)
  promises.any(promise => {
    if @ads[promise.tier] == 0 or @ads[promise.versus] == 0 { return false }
    if not @is_ever_seen[promise.tier] { return true }

    given = views[promise.tier] / F64(@ads[promise.tier])
    owed = views[promise.versus] / F64(@ads[promise.versus]) * F64(promise.times)
    given * (1.0 + @relative_error()) + underflow_allowance < owed
  })
}
