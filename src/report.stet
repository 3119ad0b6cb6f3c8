// Words the results for people.
import printf
import unicode
import ./fraction { Fraction }
import ./promises
import ./rotation { Chances }
import ./search { Range }
import ./site { Category, Promise, Site, Weight }

pub type Notation = decimals | fractions

fn Notation.chance(self, chance: Fraction) -> Text {
  match self {
    :decimals => "{chance.times(Fraction(100, 1)).decimal_text()}%"
    :fractions => chance.exact_text()
  }
}

fn Notation.multiple(self, multiple: Fraction) -> Text {
  match self {
    :decimals => "{multiple.decimal_text()}x"
    :fractions => "{multiple.exact_text()}x"
  }
}

// `is_kept` is false if a promise is broken, or if no weights could be found that keep them all.
pub data Report { text: Text, is_kept: Bool }

// Names come from a file, so they could hold a line break or a terminal's escape code.
fn shown(name: Str) -> Text { printf.replace_control_chars(name) }

fn indented(lines: Str) -> Text { lines.lines().map(line => "  {line}\n").join("") }

fn chances_table(site: Site, category: Category, chances: [Chances?], notation: Notation) -> Text {
  var rows: List<List<Text>> = [["tier", "weight", "ads", "appears", "exposure"]]
  for tier, name in site.tiers {
    ad = chances[tier] else continue
    rows.push([
      name,
      "{site.weights[tier]}",
      "{category.ads[tier]}",
      notation.chance(ad.appearance),
      notation.chance(ad.exposure),
    ])
  }

  if rows.size == 1 { return "no ads" }
  unicode.format_table(rows, [:left, :right, :right, :right, :right])
}

// Says what buyers get, as in "gold gets 4.5000x the exposure of basic (5x promised)".
fn outcome(site: Site, promise: Promise, chances: [Chances?], notation: Notation) -> Text {
  buyer = shown(site.tiers[promise.tier])
  other = shown(site.tiers[promise.versus])
  promised = "({promise.times.text().without_trailing_zeros()}x promised)"
  if promises.real_multiple(promise, chances) is some(multiple) {
    "{buyer} gets {notation.multiple(multiple)} the exposure of {other} {promised}"
  } else if promises.verdict(promise, chances) is :kept {
    "{buyer} is seen and {other} never is {promised}"
  } else {
    "neither {buyer} nor {other} is ever seen {promised}"
  }
}

fn summary(broken: [Text], judged_count: Int) -> Text {
  if judged_count == 0 { return "No promise applies to any category.\n" }
  if broken.is_empty() { return "Every promise is kept.\n" }
  "Broken promises ({broken.size} of {judged_count}):\n{indented(broken.join("\n"))}"
}

// Shows each category's chances and promises, and then lists the promises that are broken.
pub fn check(site: Site, notation: Notation) -> Report {
  var text = "", broken = List<Text>(), judged_count = 0
  for category in site.categories {
    chances = rotation.chances(site.slots, category.ads, site.weights)
    filled = rotation.filled_slots(site.slots, category.ads)
    text.add(
      "{shown(category.name)}: {filled} of {site.slots.size.with_noun("slot", "slots")} filled\n"
    )
    text.add(indented(chances_table(site, category, chances, notation)))

    for promise in site.promises {
      match promises.verdict(promise, chances) {
        :does_not_apply => continue
        :kept => text.add("  kept:   {outcome(site, promise, chances, notation)}\n")
        :broken => {
          shortfall = outcome(site, promise, chances, notation)
          text.add("  BROKEN: {shortfall}\n")
          broken.push("{shown(category.name)}: {shortfall}")
        }
      }

      judged_count += 1
    }

    text.add("\n")
  }

  Report { text: text + summary(broken, judged_count), is_kept: broken.is_empty() }
}

fn weights_table(site: Site, proposed: [Weight]) -> Text {
  var rows: List<List<Text>> = [["tier", "today", "proposed"]]
  for tier, name in site.tiers {
    rows.push([name, "{site.weights[tier]}", "{proposed[tier]}"])
  }

  unicode.format_table(rows, [:left, :right, :right])
}

fn span(range: Range) -> Text { "from {range.low} to {range.high}" }

fn no_weights(site: Site, range: Range) -> Text {
  hopeless = search.hopeless_categories(site, range)
  reason = if hopeless.is_empty() {
    "Each category could be satisfied alone, but they need different weights.\n"
  } else {
    "These categories can't be satisfied even alone:\n{indented(hopeless.map(shown).join("\n"))}"
  }

  "No weights {span(range)} keep every promise.\n{reason}"
}

// Shows the weights that the search finds, and then the check of the site with those weights.
pub fn proposal(site: Site, range: Range, notation: Notation) -> Report {
  weights = search.find_weights(site, range)
    else return Report { text: no_weights(site, range), is_kept: false }

  heading = if weights == site.weights {
    "Today's weights need no change.\n"
  } else {
    "The nearest weights {span(range)} that keep every promise:\n{indented(weights_table(site, weights))}"
  }

  checked = check(Site { ..site, weights }, notation)
  Report { text: "{heading}\n{checked.text}", is_kept: checked.is_kept }
}
