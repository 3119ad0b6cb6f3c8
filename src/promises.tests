import ./model { SmallSite }
import ./samples { open }
import ./site { AdCount, Multiple, Slot }

// Judges a promise that the second of two tiers gets this multiple.
fn judge(times: Multiple, slots: [Slot], ads: [AdCount], weights: [Weight]) -> Verdict {
  verdict(Promise { tier: 1, times, versus: 0 }, rotation.chances(slots, ads, weights))
}

test "a promise that's met exactly is kept, and the least shortfall breaks it" {
  expect judge(3, [open], [10, 2], [1, 3]) == :kept
  expect judge(3.000000001, [open], [10, 2], [1, 3]) == :broken

  // The shortfall here is too small for a float to show.
  expect judge(3, [open, open], [Int.max_value(), 2], [1, 3]) == :broken
}

test "a promise doesn't apply where either tier has no ads" {
  expect judge(3, [open], [0, 2], [1, 1]) == :does_not_apply
  expect judge(3, [open], [2, 0], [1, 1]) == :does_not_apply
}

test "a promise is broken if buyers are never seen, and kept if only they are" {
  expect judge(3, [Slot { visibility: 0 }], [2, 2], [1, 9]) == :broken
  expect judge(3, [Slot { visibility: 1, reserved_for: [1] }], [2, 2], [9, 1]) == :kept
}

test "the real multiple is one exposure over the other" {
  chances = rotation.chances([open, open], [2, 1], [1, 3])
  expect real_multiple(Promise { tier: 1, times: 3, versus: 0 }, chances)?.exact_text() == "18/11"
}

test "promises are kept just when the model says so" (small: SmallSite) {
  site = small.site()
  for category in site.categories {
    expect are_kept_in(site, category, site.weights)
      == model.keeps_promises(site, category, site.weights)
  }
}
