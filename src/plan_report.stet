// Words the report of `plan`, or gives the planned site as JSON.
import ./check_report { check }
import ./plan { Limits, Plan }
import ./report { Notation, Report, name_line, shown }
import ./site { Category, Site }
import ./site_file

fn was(before: Int, after: Int) -> Text {
  if before == after { "" } else { " (was {before})" }
}

// Gives a category's new settings, as in "Autos: 2 slots (was 3), basic 1, gold 6 (was 5)".
fn change_line(site: Site, today: Category, planned: Category) -> Text {
  length = planned.strip(site.slots).size
  var line = "  {shown(planned.name)}: {length.with_noun("slot", "slots")}"
  line.add(was(today.strip(site.slots).size, length))

  before = today.weights(site.weights)
  for tier, weight in planned.weights(site.weights) {
    line.add(", {shown(site.tiers[tier])} {weight}{was(before[tier], weight)}")
  }

  line + "\n"
}

fn changes(site: Site, planned: Site) -> Text {
  var lines = List<Text>()
  for at, today in site.categories {
    category = planned.categories[at]
    if category != today { lines.push(change_line(site, today, category)) }
  }

  "Categories to change: {lines.size} of {site.categories.size}\n{lines.join("")}"
}

fn no_plan_count(found: Plan) -> Text {
  "Categories with no plan: {found.unplanned.size} of {found.site.categories.size}"
}

fn no_plan(found: Plan) -> Text {
  claim if found.unplanned.is_empty() {
    result == ""
  } else {
    result
      == "Categories with no plan: {found.unplanned.size} of {found.site.categories.size}\n"
        + found.unplanned.flat_map(name => name_line(name).bytes)
  }

  if found.unplanned.is_empty() { return "" }

  var text = "{no_plan_count(found)}\n"
  for name in found.unplanned { text.add(name_line(name)) }

  text
}

// Follows the check, whose last line could otherwise read as if the plan had worked.
fn reminder(found: Plan) -> Text {
  claim if found.unplanned.is_empty() {
    result == ""
  } else {
    result.ends_with(" (listed above)\n")
  }

  if found.unplanned.is_empty() { return "" }

  "\n{no_plan_count(found)} (listed above)\n"
}

// Lists the categories to change and those with no plan, and then shows the planned site's check.
pub fn plan_in_words(site: Site, limits: Limits, notation: Notation) -> Report {
  claim any plan.for_site(_, _) returned found {
    found.is_right_for(site, limits)
      and result.is_goal_met == found.unplanned.is_empty()
      and any check(about, written_in) returned checked {
        about == found.site
          and written_in == notation
          and result.text
            == "{changes(site, found.site)}{no_plan(found)}\n{checked.text}{reminder(found)}"
      }
  }

  // Nobody who reads only the last line misses that the plan failed.
  claim if not result.is_goal_met { result.text.ends_with(" (listed above)\n") }
  claim if result.text.ends_with("Every promise is kept.\n") { result.is_goal_met }

  found = plan.for_site(site, limits)
  checked = check(found.site, notation)
  Report {
    text: "{changes(site, found.site)}{no_plan(found)}\n{checked.text}{reminder(found)}",
    is_goal_met: found.unplanned.is_empty(),
  }
}

// Gives the planned site's file, and lists the categories with no plan aside.
pub fn plan_as_json(site: Site, limits: Limits) -> Report {
  claim any plan.for_site(_, _) returned found {
    found.is_right_for(site, limits)
      and result.is_goal_met == found.unplanned.is_empty()
      and result.aside == no_plan(found)
      and any site_file.write(about) returned text { about == found.site and result.text == text }
  }

  found = plan.for_site(site, limits)
  Report {
    text: site_file.write(found.site),
    is_goal_met: found.unplanned.is_empty(),
    aside: no_plan(found),
  }
}
