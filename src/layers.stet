// Lists every way to fill one category's strip, in a layer of pages for each slot. A page is known
// by how many ads of each tier are left. The weights only change how likely each page is, so the
// layers are built once for a whole search.
import ./by_tiers
import ./drawing { is_reserved_for, one_fewer }
import ./rotation
import ./site { AdCount, Slot }

// `count` of a tier's ads compete for a slot. If one wins, the page is the next layer's `next`.
pub data Pick { count: AdCount, next: Size }

// Says that `picks` are the ways to fill the slot on a page with these ads left. `after` has the
// ads left on each page of the next layer.
pub spec fn are_picks(picks: [Pick], slot: Slot, left: [AdCount], after: [List<AdCount>]) -> Bool {
  picks.size == left.size and every tier in 0..left.size {
    is_shut_out = by_tiers.is_claimed(slot, left) and not is_reserved_for(slot, tier)
    pick = picks[tier]
    pick.count == (if is_shut_out { 0 } else { left[tier] })
      and (pick.count == 0
        or (pick.next < after.size and after[pick.next] == one_fewer(left, tier)))
  }
}

// Every way that a page may stand before a slot is drawn, each with a pick for every tier.
pub type Layer {
  pub readonly slot: Slot,
  pub readonly pages: List<List<Pick>>,
  pub readonly before: ProofOnly<List<List<AdCount>>>,  // the ads left on each of these pages
  pub readonly after: ProofOnly<List<List<AdCount>>>,   // and on each of the next layer's
  next_page_count: Size,
}
  claim @pages.size == @before.size
    and every at in 0..@pages.size { are_picks(@pages[at], @slot, @before[at], @after) }
  claim @next_page_count == @after.size

// The ads left on each page, once `drawn` slots are filled.
pub spec fn lefts_after(drawn: Int, ads: [AdCount], layers: [Layer]) -> [List<AdCount>] {
  if layers.get(drawn - 1) is some(layer) { layer.after } else { [ads] }
}

// Says that there's a layer for each slot that's filled, and that each leads to the next.
pub spec fn are_layers_of(layers: [Layer], slots: [Slot], ads: [AdCount]) -> Bool {
  layers.size == min(slots.size, ads.sum()) and every at, layer in layers {
    layer.slot == slots[at] and layer.before == lefts_after(at, ads, layers)
  }
}

// Returns a page's picks, and adds the pages that they lead to, by their ads left, to `later`.
fn picks_from(left: [AdCount], slot: Slot, edit later: Pages) -> List<Pick> {
  claim are_picks(result, slot, left, later.lefts)
  claim later.lefts.size >= (old later.lefts).size
    and every at in 0..(old later.lefts).size { later.lefts[at] == (old later.lefts)[at] }

  var picks = List<Pick>()
  counts = rotation.contenders(slot, left)
  for tier, count in counts {
    invariant picks.size == tier and every done in 0..tier {
      picks[done].count == counts[done]
        and (counts[done] == 0
          or (picks[done].next < later.lefts.size
            and later.lefts[picks[done].next] == one_fewer(left, done)))
    }

    var next = 0
    if count > 0 {
      var after = copy left
      after[tier] -= 1
      next = later.number(after)
    }

    picks.push(Pick { count, next })
  }

  picks
}

// Numbers a layer's pages as they're found.
type Pages { lefts: List<List<AdCount>> = [], numbers: Map<List<AdCount>, Size> = Map() }
  claim every left, number in @numbers { number < @lefts.size and @lefts[number] == left }

fn Pages.number(edit self, left: List<AdCount>) -> Size {
  claim result < @lefts.size and @lefts[result] == left
  claim @lefts.size >= (old @lefts).size
    and every at in 0..(old @lefts).size { @lefts[at] == (old @lefts)[at] }

  if @numbers.get(left) is some(known) { return known }

  @numbers[left] = @lefts.size
  @lefts.push(left)
  @lefts.size - 1
}

// Returns the layer for these pages, and the ads left on each page of the next.
fn Layer.following(lefts: [List<AdCount>], slot: Slot) -> (Layer, List<List<AdCount>>) {
  claim result.0.slot == slot and result.0.before == lefts and result.0.after == result.1

  var later = Pages {}, pages = List<List<Pick>>()
  for left in lefts { pages.push(picks_from(left, slot, edit later)) }

  layer = Layer {
    slot,
    pages,
    before: proof_only(lefts),
    after: proof_only(later.lefts),
    next_page_count: later.lefts.size,
  }

  (layer, later.lefts)
}

pub fn layers_of(slots: [Slot], ads: [AdCount]) -> List<Layer> {
  claim are_layers_of(result, slots, ads)

  var layers = List<Layer>(), lefts: List<List<AdCount>> = [copy ads]
  for drawn, slot in slots[..rotation.filled_slots(slots, ads)] {
    invariant layers.size == drawn and lefts == lefts_after(drawn, ads, layers)

    (layer, after) = Layer.following(lefts, slot)
    layers.push(layer)
    lefts = after
  }

  layers
}

// Returns the number of ways that the page may stand once its last slot is drawn.
pub fn full_page_count(layers: [Layer]) -> Size {
  claim every ads: List<AdCount> { result == lefts_after(layers.size, ads, layers).size }

  layers.last()?.next_page_count else 1
}
