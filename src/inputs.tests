// Sites' files for the tests that run the whole program. Those in Spanish are the owner's cases.
import ./site { Multiple, Weight }

// Two light ads and a heavy one, on two slots. It's small enough to work out by hand.
pub const pets_file = concat([
  `{"tiers": [{"name": "basic", "weight": 1}, {"name": "gold", "weight": 3}],`,
  ` "promises": [{"tier": "gold", "times": 3, "versus": "basic"}],`,
  ` "slots": [{"visibility": 1}, {"visibility": 0.5}],`,
  ` "categories": [{"name": "Pets", "ads": {"basic": 2, "gold": 1}}]}`,
]).utf8_lossy()

// Writes the tiers, each a name and a weight, and the promises, each a tier, times and versus.
pub fn offering(tiers: [(Str, Weight)], promises: [(Str, Multiple, Str)]) -> Text {
  listed = tiers.map(((name, weight)) => "\{\"name\": \"{name}\", \"weight\": {weight}}")
  promised = promises.map(((tier, times, versus)) => {
    multiple = times.text().without_trailing_zeros()
    "\{\"tier\": \"{tier}\", \"times\": {multiple}, \"versus\": \"{versus}\"}"
  })

  "\"tiers\": [{listed.join(", ")}], \"promises\": [{promised.join(", ")}]"
}

pub const usual_tiers: List<(Str, Weight)> = [("básico", 1), ("plata", 3), ("oro", 5)]

pub const usual_promises: List<(Str, Multiple, Str)> = [
  ("plata", 3, "básico"),
  ("oro", 5, "básico"),
]

pub const two_tiers = offering([("básico", 1), ("oro", 5)], [("oro", 5, "básico")])
pub const three_tiers = offering(usual_tiers, usual_promises)

pub const open_slots = `[{"visibility": 1}, {"visibility": 0.8}, {"visibility": 0.5}]`

pub const reserved_slots =
  `[{"reserved_for": ["oro"]}, {"visibility": 0.8}, {"visibility": 0.6}, {"visibility": 0.35}]`

pub fn plain_slots(count: Size) -> Text { "[{List.filled(count, `{}`).join(", ")}]" }

// Writes a whole file, from what `offering` wrote and from JSON for the rest.
pub fn site_with(offered: Str, slots: Str, categories: [Str]) -> Text {
  "\{{offered}, \"slots\": {slots}, \"categories\": [{categories.join(", ")}]}"
}
