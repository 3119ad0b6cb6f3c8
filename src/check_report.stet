// Words the report of `check`, which those of `search` and `plan` include too.
import unicode
import ./promises { Assessment, verdict_in }
import ./report { Notation, Report, indented, shown }
import ./rotation { Chances }
import ./search { keeps_every_promise }
import ./site { Category, Promise, Site }

fn chances_table(site: Site, category: Category, chances: [Chances?], notation: Notation) -> Text {
  weights = category.weights(site.weights)
  var rows: List<List<Text>> = [["tier", "weight", "ads", "appears", "exposure"]]
  for tier, name in site.tiers {
    ad = chances[tier] else continue
    rows.push([
      name,
      "{weights[tier]}",
      "{category.ads[tier]}",
      notation.chance(ad.appearance),
      notation.chance(ad.exposure),
    ])
  }

  if rows.size == 1 { return "no ads" }
  unicode.format_table(rows, [:left, :right, :right, :right, :right])
}

// A promise that applies in a category, and whether it's kept there.
data Ruling { category: Text, promise: Promise, is_kept: Bool }

// `multiple` is what buyers really get, or none if the other tier is never seen.
data Outcome { ruling: Ruling, multiple: Text? }

spec fn true_rulings_in(site: Site, category: Category, offered: [Promise]) -> [Ruling] {
  offered.flat_map(promise => match verdict_in(site, category, site.weights, promise) {
    :kept => [Ruling { category: category.name, promise, is_kept: true }]
    :broken => [Ruling { category: category.name, promise, is_kept: false }]
    :does_not_apply => []
  })
}

// Every promise that applies in each category, in the order of the file.
spec fn true_rulings(site: Site, categories: [Category]) -> [Ruling] {
  categories.flat_map(category => true_rulings_in(site, category, site.promises))
}

spec fn rulings_of(outcomes: [Outcome]) -> [Ruling] { outcomes.map(outcome => outcome.ruling) }

fn outcomes_in(
  site: Site,
  category: Category,
  assessment: Assessment,
  notation: Notation,
) -> List<Outcome> {
  proved require assessment.verdicts.size == site.promises.size
    and every at, promise in site.promises {
      assessment.verdicts[at] == verdict_in(site, category, site.weights, promise)
    }

  claim rulings_of(result) == true_rulings_in(site, category, site.promises)
  claim result.all(outcome => outcome.ruling.is_kept)
    == promises.keeps_all_in(site, category, site.weights)

  var outcomes = List<Outcome>()
  for at, promise in site.promises {
    invariant rulings_of(outcomes) == true_rulings_in(site, category, site.promises[..at])

    verdict = assessment.verdicts[at]
    if verdict is :does_not_apply { continue }

    outcomes.push(Outcome {
      ruling: Ruling { category: category.name, promise, is_kept: verdict is :kept },
      multiple: promises.real_multiple(promise, assessment.chances)
        .map(real => notation.multiple(real)),
    })
  }

  outcomes
}

// Says what buyers get, as in "gold gets 4.5000x the exposure of basic (5x promised)".
fn Outcome.described(self, site: Site) -> Text {
  claim result.ends_with(")")

  promise = @ruling.promise
  buyer = shown(site.tiers[promise.tier])
  other = shown(site.tiers[promise.versus])
  promised = "({promise.times.text().without_trailing_zeros()}x promised)"
  if @multiple is some(multiple) {
    "{buyer} gets {multiple} the exposure of {other} {promised}"
  } else if @ruling.is_kept {
    "{buyer} is seen and {other} never is {promised}"
  } else {
    "neither {buyer} nor {other} is ever seen {promised}"
  }
}

// Its line under its category's table.
fn Outcome.labeled(self, site: Site) -> Text {
  claim result.starts_with(if @ruling.is_kept { "  kept:" } else { "  BROKEN:" })

  if @ruling.is_kept { "  kept:   {@described(site)}\n" } else { "  BROKEN: {@described(site)}\n" }
}

// Its line in the list of broken promises.
fn Outcome.listed(self, site: Site) -> Text {
  claim result.ends_with(")\n")

  "  {shown(@ruling.category)}: {@described(site)}\n"
}

fn section(
  site: Site,
  category: Category,
  chances: [Chances?],
  outcomes: [Outcome],
  notation: Notation,
) -> Text {
  slots = category.strip(site.slots)
  filled = rotation.filled_slots(slots, category.ads)
  var text = "{shown(category.name)}: {filled} of {slots.size.with_noun("slot", "slots")} filled\n"
  text.add(indented(chances_table(site, category, chances, notation)))
  for outcome in outcomes { text.add(outcome.labeled(site)) }

  text + "\n"
}

fn summary(site: Site, outcomes: [Outcome]) -> Text {
  spec failed = outcomes.filter(outcome => not outcome.ruling.is_kept)

  // If any promises are broken, it has a line for each of those and for no others.
  claim if failed.size > 0 {
    result
      == "Broken promises ({failed.size} of {outcomes.size}):\n"
        + failed.flat_map(outcome => outcome.listed(site).bytes)
  }

  // That list can't end as the other two summaries do, whatever the names in it are.
  claim if failed.size > 0 { result.ends_with(")\n") }
  claim if outcomes.size == 0 { result == "No promise applies to any category.\n" }
  claim if outcomes.size > 0 and failed.size == 0 { result == "Every promise is kept.\n" }

  if outcomes.is_empty() { return "No promise applies to any category.\n" }

  broken = outcomes.filter(outcome => not outcome.ruling.is_kept)
  if broken.is_empty() { return "Every promise is kept.\n" }

  var text = "Broken promises ({broken.size} of {outcomes.size}):\n"
  for outcome in broken { text.add(outcome.listed(site)) }

  text
}

// Shows each category's chances and promises, and then lists the promises that are broken.
pub fn check(site: Site, notation: Notation) -> Report {
  claim result.is_goal_met == keeps_every_promise(site, site.weights)

  // The report ends with the summary of the true verdicts.
  claim any summary(about, outcomes) returned ending {
    about == site
      and rulings_of(outcomes) == true_rulings(site, site.categories)
      and result.text.ends_with(ending)
  }

  // Nobody reads that all is well while a promise is broken.
  claim if result.text.ends_with("Every promise is kept.\n") {
    keeps_every_promise(site, site.weights)
  }

  var text = "", outcomes = List<Outcome>()
  for at, category in site.categories {
    invariant rulings_of(outcomes) == true_rulings(site, site.categories[..at])

    assessment = promises.assess(site, category, site.weights)
    found = outcomes_in(site, category, assessment, notation)
    text.add(section(site, category, assessment.chances, found, notation))
    outcomes.append(found)
  }

  Report {
    text: text + summary(site, outcomes),
    is_goal_met: outcomes.all(outcome => outcome.ruling.is_kept),
  }
}
