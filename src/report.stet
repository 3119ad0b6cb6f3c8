// Words the results for people.
import printf
import unicode
import ./fraction { Fraction }
import ./plan { Limits, Plan }
import ./promises { Assessment, verdict_in }
import ./region { Range }
import ./rotation { Chances }
import ./search { keeps_every_promise }
import ./site { Category, Promise, Site, Weight }
import ./site_file

pub type Notation = decimals | fractions

fn Notation.chance(self, chance: Fraction) -> Text {
  match self {
    :decimals => "{chance.times(Fraction(100, 1)).decimal_text()}%"
    :fractions => chance.exact_text()
  }
}

fn Notation.multiple(self, multiple: Fraction) -> Text {
  match self {
    :decimals => "{multiple.decimal_text()}x"
    :fractions => "{multiple.exact_text()}x"
  }
}

// `is_kept` is false if a check finds a broken promise, a search finds no weights, or a plan leaves
// out a category. `aside` is for standard error, where `text` has to be nothing but data.
pub data Report { text: Text, is_kept: Bool, aside: Text = "" }

// Names come from a file, so they could hold a line break or a terminal's escape code.
fn shown(name: Str) -> Text { printf.replace_control_chars(name) }

fn indented(lines: Str) -> Text { lines.lines().map(line => "  {line}\n").join("") }

fn chances_table(site: Site, category: Category, chances: [Chances?], notation: Notation) -> Text {
  weights = category.weights(site.weights)
  var rows: List<List<Text>> = [["tier", "weight", "ads", "appears", "exposure"]]
  for tier, name in site.tiers {
    ad = chances[tier] else continue
    rows.push([
      name,
      "{weights[tier]}",
      "{category.ads[tier]}",
      notation.chance(ad.appearance),
      notation.chance(ad.exposure),
    ])
  }

  if rows.size == 1 { return "no ads" }
  unicode.format_table(rows, [:left, :right, :right, :right, :right])
}

// A promise that applies in a category, and whether it's kept there.
data Ruling { category: Text, promise: Promise, is_kept: Bool }

// `multiple` is what buyers really get, or none if the other tier is never seen.
data Outcome { ruling: Ruling, multiple: Text? }

spec fn true_rulings_in(site: Site, category: Category, offered: [Promise]) -> [Ruling] {
  offered.flat_map(promise => match verdict_in(site, category, site.weights, promise) {
    :kept => [Ruling { category: category.name, promise, is_kept: true }]
    :broken => [Ruling { category: category.name, promise, is_kept: false }]
    :does_not_apply => []
  })
}

// Every promise that applies in each category, in the order of the file.
spec fn true_rulings(site: Site, categories: [Category]) -> [Ruling] {
  categories.flat_map(category => true_rulings_in(site, category, site.promises))
}

spec fn rulings_of(outcomes: [Outcome]) -> [Ruling] { outcomes.map(outcome => outcome.ruling) }

fn outcomes_in(
  site: Site,
  category: Category,
  assessment: Assessment,
  notation: Notation,
) -> List<Outcome> {
  proved require assessment.verdicts.size == site.promises.size
    and every at, promise in site.promises {
      assessment.verdicts[at] == verdict_in(site, category, site.weights, promise)
    }

  claim rulings_of(result) == true_rulings_in(site, category, site.promises)
  claim result.all(outcome => outcome.ruling.is_kept)
    == promises.keeps_all_in(site, category, site.weights)

  var outcomes = List<Outcome>()
  for at, promise in site.promises {
    invariant rulings_of(outcomes) == true_rulings_in(site, category, site.promises[..at])

    verdict = assessment.verdicts[at]
    if verdict is :does_not_apply { continue }

    outcomes.push(Outcome {
      ruling: Ruling { category: category.name, promise, is_kept: verdict is :kept },
      multiple: promises.real_multiple(promise, assessment.chances)
        .map(real => notation.multiple(real)),
    })
  }

  outcomes
}

// Says what buyers get, as in "gold gets 4.5000x the exposure of basic (5x promised)".
fn Outcome.described(self, site: Site) -> Text {
  claim result.ends_with(")")

  promise = @ruling.promise
  buyer = shown(site.tiers[promise.tier])
  other = shown(site.tiers[promise.versus])
  promised = "({promise.times.text().without_trailing_zeros()}x promised)"
  if @multiple is some(multiple) {
    "{buyer} gets {multiple} the exposure of {other} {promised}"
  } else if @ruling.is_kept {
    "{buyer} is seen and {other} never is {promised}"
  } else {
    "neither {buyer} nor {other} is ever seen {promised}"
  }
}

// Its line under its category's table.
fn Outcome.labeled(self, site: Site) -> Text {
  claim result.starts_with(if @ruling.is_kept { "  kept:" } else { "  BROKEN:" })

  if @ruling.is_kept { "  kept:   {@described(site)}\n" } else { "  BROKEN: {@described(site)}\n" }
}

// Its line in the list of broken promises.
fn Outcome.listed(self, site: Site) -> Text {
  claim result.ends_with(")\n")

  "  {shown(@ruling.category)}: {@described(site)}\n"
}

fn section(
  site: Site,
  category: Category,
  chances: [Chances?],
  outcomes: [Outcome],
  notation: Notation,
) -> Text {
  slots = category.strip(site.slots)
  filled = rotation.filled_slots(slots, category.ads)
  var text = "{shown(category.name)}: {filled} of {slots.size.with_noun("slot", "slots")} filled\n"
  text.add(indented(chances_table(site, category, chances, notation)))
  for outcome in outcomes { text.add(outcome.labeled(site)) }

  text + "\n"
}

fn summary(site: Site, outcomes: [Outcome]) -> Text {
  spec failed = outcomes.filter(outcome => not outcome.ruling.is_kept)

  // If any promises are broken, it has a line for each of those and for no others.
  claim if failed.size > 0 {
    result
      == "Broken promises ({failed.size} of {outcomes.size}):\n"
        + failed.flat_map(outcome => outcome.listed(site).bytes)
  }

  // That list can't end as the other two summaries do, whatever the names in it are.
  claim if failed.size > 0 { result.ends_with(")\n") }
  claim if outcomes.size == 0 { result == "No promise applies to any category.\n" }
  claim if outcomes.size > 0 and failed.size == 0 { result == "Every promise is kept.\n" }

  if outcomes.is_empty() { return "No promise applies to any category.\n" }

  broken = outcomes.filter(outcome => not outcome.ruling.is_kept)
  if broken.is_empty() { return "Every promise is kept.\n" }

  var text = "Broken promises ({broken.size} of {outcomes.size}):\n"
  for outcome in broken { text.add(outcome.listed(site)) }

  text
}

// Shows each category's chances and promises, and then lists the promises that are broken.
pub fn check(site: Site, notation: Notation) -> Report {
  claim result.is_kept == keeps_every_promise(site, site.weights)

  // The report ends with the summary of the true verdicts.
  claim any summary(about, outcomes) returned ending {
    about == site
      and rulings_of(outcomes) == true_rulings(site, site.categories)
      and result.text.ends_with(ending)
  }

  // Nobody reads that all is well while a promise is broken.
  claim if result.text.ends_with("Every promise is kept.\n") {
    keeps_every_promise(site, site.weights)
  }

  var text = "", outcomes = List<Outcome>()
  for at, category in site.categories {
    invariant rulings_of(outcomes) == true_rulings(site, site.categories[..at])

    assessment = promises.assess(site, category, site.weights)
    found = outcomes_in(site, category, assessment, notation)
    text.add(section(site, category, assessment.chances, found, notation))
    outcomes.append(found)
  }

  Report {
    text: text + summary(site, outcomes),
    is_kept: outcomes.all(outcome => outcome.ruling.is_kept),
  }
}

fn weights_table(site: Site, proposed: [Weight]) -> Text {
  var rows: List<List<Text>> = [["tier", "today", "proposed"]]
  for tier, name in site.tiers {
    rows.push([name, "{site.weights[tier]}", "{proposed[tier]}"])
  }

  unicode.format_table(rows, [:left, :right, :right])
}

fn span(range: Range) -> Text { "from {range.low} to {range.high}" }

fn name_line(name: Str) -> Text { "  {shown(name)}\n" }

fn obstacles(hopeless: [Text]) -> Text {
  claim result
    == if hopeless.is_empty() {
      "Each category could be satisfied alone, but they need different weights.\n".bytes
    } else {
      "These categories can't be satisfied even alone:\n"
        + hopeless.flat_map(name => name_line(name).bytes)
    }

  if hopeless.is_empty() {
    return "Each category could be satisfied alone, but they need different weights.\n"
  }

  var text = "These categories can't be satisfied even alone:\n"
  for name in hopeless { text.add(name_line(name)) }

  text
}

fn no_weights(site: Site, range: Range) -> Text {
  proved require search.none_will_do(site, range)
  claim result.starts_with("No weights")
  claim any search.hopeless_categories(about, within) returned hopeless {
    about == site and within == range and result.ends_with(obstacles(hopeless))
  }

  reason = obstacles(search.hopeless_categories(site, range))
  "No weights {span(range)} keep every promise.\n{reason}"
}

// Shows the weights that the search finds, and then the check of the site with those weights.
pub fn proposal(site: Site, range: Range, notation: Notation) -> Report {
  claim if result.is_kept {
    search.can_be_satisfied(site, range)
  } else {
    search.none_will_do(site, range)
  }

  claim result.text.starts_with("No weights") == not result.is_kept
  claim if result.text.starts_with("Today's weights") {
    range.has_all(site.weights) and keeps_every_promise(site, site.weights)
  }

  // The weights that are proposed, and then checked, are the nearest that keep every promise.
  claim before weights_table(_, proposed) { search.is_nearest(site, range, proposed) }
  claim if result.is_kept {
    any check(changed, _) returned checked {
      changed == Site { ..site, weights: changed.weights }
        and search.is_nearest(site, range, changed.weights)
        and result.text.ends_with(checked.text)
    }
  }

  weights = search.find_weights(site, range)
    else return Report { text: no_weights(site, range), is_kept: false }

  heading = if weights == site.weights {
    "Today's weights need no change.\n"
  } else {
    "The nearest weights {span(range)} that keep every promise:\n{indented(weights_table(site, weights))}"
  }

  checked = check(Site { ..site, weights }, notation)
  Report { text: "{heading}\n{checked.text}", is_kept: checked.is_kept }
}

fn was(before: Int, after: Int) -> Text {
  if before == after { "" } else { " (was {before})" }
}

// Gives a category's new settings, as in "Autos: 2 slots (was 3), basic 1, gold 6 (was 5)".
fn change_line(site: Site, today: Category, planned: Category) -> Text {
  length = planned.strip(site.slots).size
  var line = "  {shown(planned.name)}: {length.with_noun("slot", "slots")}"
  line.add(was(today.strip(site.slots).size, length))

  before = today.weights(site.weights)
  for tier, weight in planned.weights(site.weights) {
    line.add(", {shown(site.tiers[tier])} {weight}{was(before[tier], weight)}")
  }

  line + "\n"
}

fn changes(site: Site, planned: Site) -> Text {
  var lines = List<Text>()
  for at, today in site.categories {
    category = planned.categories[at]
    if category != today { lines.push(change_line(site, today, category)) }
  }

  "Categories to change: {lines.size} of {site.categories.size}\n{lines.join("")}"
}

fn no_plan(found: Plan) -> Text {
  claim if found.unplanned.is_empty() {
    result == ""
  } else {
    result
      == "Categories with no plan: {found.unplanned.size} of {found.site.categories.size}\n"
        + found.unplanned.flat_map(name => name_line(name).bytes)
  }

  if found.unplanned.is_empty() { return "" }

  var text = "Categories with no plan: {found.unplanned.size} of {found.site.categories.size}\n"
  for name in found.unplanned { text.add(name_line(name)) }

  text
}

// Follows the check, whose last line could otherwise read as if the plan had worked.
fn reminder(found: Plan) -> Text {
  claim if found.unplanned.is_empty() {
    result == ""
  } else {
    result.ends_with(" (listed above)\n")
  }

  if found.unplanned.is_empty() { return "" }

  share = "{found.unplanned.size} of {found.site.categories.size}"
  "\nCategories with no plan: {share} (listed above)\n"
}

// Lists the categories to change and those with no plan, and then shows the planned site's check.
pub fn plan_in_words(site: Site, limits: Limits, notation: Notation) -> Report {
  claim any plan.for_site(_, _) returned found {
    found.is_right_for(site, limits)
      and result.is_kept == found.unplanned.is_empty()
      and any check(about, written_in) returned checked {
        about == found.site
          and written_in == notation
          and result.text
            == "{changes(site, found.site)}{no_plan(found)}\n{checked.text}{reminder(found)}"
      }
  }

  // Nobody who reads only the last line misses that the plan failed.
  claim if not result.is_kept { result.text.ends_with(" (listed above)\n") }
  claim if result.text.ends_with("Every promise is kept.\n") { result.is_kept }

  found = plan.for_site(site, limits)
  checked = check(found.site, notation)
  Report {
    text: "{changes(site, found.site)}{no_plan(found)}\n{checked.text}{reminder(found)}",
    is_kept: found.unplanned.is_empty(),
  }
}

// Gives the planned site's file, and lists the categories with no plan aside.
pub fn plan_as_json(site: Site, limits: Limits) -> Report {
  claim any plan.for_site(_, _) returned found {
    found.is_right_for(site, limits)
      and result.is_kept == found.unplanned.is_empty()
      and result.aside == no_plan(found)
      and any site_file.write(about) returned text { about == found.site and result.text == text }
  }

  found = plan.for_site(site, limits)
  Report {
    text: site_file.write(found.site),
    is_kept: found.unplanned.is_empty(),
    aside: no_plan(found),
  }
}
