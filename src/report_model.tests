// What `check` should print, from the slow model's chances. It shares no wording with the program.
import server/scenarios { CommandResult }
import ./model { Ad, Ratio }
import ./site { Promise, Site }

fn modeled_number(number: Ratio, is_exact: Bool) -> Text {
  if is_exact { return number.text() }

  units = number.units(10_000).to_int() else panic("these sites have no multiple that large")
  if units == 0 and not number.top.is_zero() { return "<0.0001" }
  "{units / 10_000}.{(units % 10_000).zero_pad(4)}"
}

fn modeled_chance(chance: Ratio, is_exact: Bool) -> Text {
  if is_exact {
    chance.text()
  } else {
    modeled_number(chance.times(model.ratio(100, 1)), false) + "%"
  }
}

fn modeled_outcome(site: Site, promise: Promise, buyer: Ad, other: Ad, is_exact: Bool) -> Text {
  (mine, theirs) = (site.tiers[buyer.tier], site.tiers[other.tier])
  given = if buyer.exposure.over(other.exposure) is some(multiple) {
    "{mine} gets {modeled_number(multiple, is_exact)}x the exposure of {theirs}"
  } else if buyer.exposure.top.is_zero() {
    "neither {mine} nor {theirs} is ever seen"
  } else {
    "{mine} is seen and {theirs} never is"
  }

  "{given} ({promise.times.text().without_trailing_zeros()}x promised)"
}

fn modeled_length(length: Int) -> Text {
  if length == 1 { "1 slot" } else { "{length} slots" }
}

// What `check` should do by the model, leaving out the spaces that line up its output.
pub fn modeled_check(site: Site, is_exact: Bool) -> CommandResult {
  var lines = List<Text>(), broken = List<Text>(), applying = 0
  for category in site.categories {
    ads = model.ads_in(site, category, site.weights)
    length = model.strip_in(site, category).size
    filled = min(length, category.ads.sum())
    lines.push("{category.name}: {filled} of {modeled_length(length)} filled")
    lines.push(if ads.is_empty() { "no ads" } else { "tier weight ads appears exposure" })
    for ad in ads {
      figures = "{modeled_chance(ad.appearance, is_exact)} {modeled_chance(ad.exposure, is_exact)}"
      lines.push("{site.tiers[ad.tier]} {ad.weight} {category.ads[ad.tier]} {figures}")
    }

    for promise in site.promises {
      buyer = ads.first_where(ad => ad.tier == promise.tier) else continue
      other = ads.first_where(ad => ad.tier == promise.versus) else continue
      outcome = modeled_outcome(site, promise, buyer, other, is_exact)
      applying += 1
      if model.are_kept([promise], ads) {
        lines.push("kept: {outcome}")
      } else {
        lines.push("BROKEN: {outcome}")
        broken.push("{category.name}: {outcome}")
      }
    }

    lines.push("")
  }

  if not broken.is_empty() {
    lines.append(["Broken promises ({broken.size} of {applying}):"] + broken)
    return CommandResult { exit_code: 1, stdout: lines.join("\n") }
  }

  lines.push(
    if applying > 0 { "Every promise is kept." } else { "No promise applies to any category." }
  )
  CommandResult { stdout: lines.join("\n") }
}
