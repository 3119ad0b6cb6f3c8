// Words the report of `search`.
import unicode
import ./check_report { check }
import ./region { Range }
import ./report { Notation, Report, indented, name_line }
import ./search { keeps_every_promise }
import ./site { Site, Weight }

fn weights_table(site: Site, proposed: [Weight]) -> Text {
  var rows: List<List<Text>> = [["tier", "today", "proposed"]]
  for tier, name in site.tiers {
    rows.push([name, "{site.weights[tier]}", "{proposed[tier]}"])
  }

  unicode.format_table(rows, [:left, :right, :right])
}

fn range_in_words(range: Range) -> Text { "from {range.low} to {range.high}" }

fn why_none_will_do(hopeless: [Text]) -> Text {
  claim result
    == if hopeless.is_empty() {
      "Each category could be satisfied alone, but they need different weights.\n".bytes
    } else {
      "These categories can't be satisfied even alone:\n"
        + hopeless.flat_map(name => name_line(name).bytes)
    }

  if hopeless.is_empty() {
    return "Each category could be satisfied alone, but they need different weights.\n"
  }

  var text = "These categories can't be satisfied even alone:\n"
  for name in hopeless { text.add(name_line(name)) }

  text
}

fn no_weights(site: Site, range: Range) -> Text {
  proved require search.none_will_do(site, range)
  claim result.starts_with("No weights")
  claim any search.hopeless_categories(about, within) returned hopeless {
    about == site and within == range and result.ends_with(why_none_will_do(hopeless))
  }

  reason = why_none_will_do(search.hopeless_categories(site, range))
  "No weights {range_in_words(range)} keep every promise.\n{reason}"
}

// Shows the weights that the search finds, and then the check of the site with those weights.
pub fn proposal(site: Site, range: Range, notation: Notation) -> Report {
  claim if result.is_goal_met {
    search.can_be_satisfied(site, range)
  } else {
    search.none_will_do(site, range)
  }

  claim result.text.starts_with("No weights") == not result.is_goal_met
  claim if result.text.starts_with("Today's weights") {
    range.has_all(site.weights) and keeps_every_promise(site, site.weights)
  }

  // The weights that are proposed, and then checked, are the nearest that keep every promise.
  claim before weights_table(_, proposed) { search.is_nearest(site, range, proposed) }
  claim if result.is_goal_met {
    any check(changed, _) returned checked {
      changed == Site { ..site, weights: changed.weights }
        and search.is_nearest(site, range, changed.weights)
        and result.text.ends_with(checked.text)
    }
  }

  weights = search.find_weights(site, range)
    else return Report { text: no_weights(site, range), is_goal_met: false }

  heading = if weights == site.weights {
    "Today's weights need no change.\n"
  } else {
    "The nearest weights {range_in_words(range)} that keep every promise:\n{indented(weights_table(site, weights))}"
  }

  checked = check(Site { ..site, weights }, notation)
  Report { text: "{heading}\n{checked.text}", is_goal_met: checked.is_goal_met }
}
