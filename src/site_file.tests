import random
import ./samples { Shape }

const sample = concat([
  `{"tiers": [{"name": "basic", "weight": 1}, {"name": "gold", "weight": 5}],`,
  ` "promises": [{"tier": "gold", "times": 2.5, "versus": "basic"}],`,
  ` "slots": [{"reserved_for": ["gold"]}, {"visibility": 0.1}],`,
  ` "categories": [{"name": "Autos", "ads": {"gold": 2, "basic": 40}},`,
  `                {"name": "Teléfonos", "ads": {"gold": 7}}]}`,
])

test "reads every part of a site" {
  expect parse(sample) == Site {
    tiers: ["basic", "gold"],
    weights: [1, 5],
    promises: [Promise { tier: 1, times: 2.5, versus: 0 }],
    slots: [Slot { visibility: 1, reserved_for: [1] }, Slot { visibility: 0.1 }],
    categories: [
      Category { name: "Autos", ads: [40, 2], own_weights: [none, none] },
      Category { name: "Teléfonos", ads: [0, 7], own_weights: [none, none] },
    ],
  }
}

test "a large site reads back as it was written" (seed: u64) {
  var rng = random.new(seed)
  most = Int.max_value()
  var site = samples.site(edit rng, Shape {
    tiers: 9,
    slots: 40,
    most_ads: most,
    most_weight: most,
    categories: 12,
  })

  for tier in 1..9 {
    times = Multiple.units(rng.between(1, most))
    site.promises.push(Promise { tier, times, versus: rng.below(tier) })
  }

  expect parse(samples.to_json(site)) == site

  samples.add_own_settings(edit rng, edit site)
  expect parse(samples.to_json(site)) == site
  expect parse(write(site)) == site
}

test "a site is written with just the settings that its categories have" {
  site = parse(sample.replace(`"Autos"`, `"Autos", "slots": 2, "weights": {"gold": 9}`))
  expect write(site).words().list().join("")
    == concat([
      `{"tiers":[{"name":"basic","weight":1},{"name":"gold","weight":5}],`,
      `"promises":[{"tier":"gold","times":2.500000000,"versus":"basic"}],`,
      `"slots":[{"visibility":1.000000000000000000,"reserved_for":["gold"]},`,
      `{"visibility":0.100000000000000000}],`,
      `"categories":[{"name":"Autos","ads":{"basic":40,"gold":2},"weights":{"gold":9},"slots":2},`,
      `{"name":"Teléfonos","ads":{"gold":7}}]}`,
    ]).utf8_lossy()
}

test "any name is written exactly" (drawn: Text) {
  var site = parse(sample)
  site.tiers[1] = " \"a\\\n\u{1b}\u{202e}😀{drawn}"
  site.categories[0].name = "{drawn}\u{0}: [\{,"
  expect parse(write(site)) == site and not write(site).bytes.has(27)
}

// Returns the complaint about the sample after this change to it.
fn complaint(before: Str, after: Str) -> Text {
  _ = parse(sample.replace(before, after)) catch e { return e.message }
  "none"
}

test "names have to be known, and listed once" {
  expect complaint(`"gold": 7`, `"oro": 7`) == `"categories[1].ads": there's no tier named "oro"`
  expect complaint(`["gold"]`, `["oro"]`) == `"slots[0].reserved_for": there's no tier named "oro"`
  expect complaint(`"tier": "gold"`, `"tier": "oro"`)
    == `"promises[0].tier": there's no tier named "oro"`
  expect complaint(`"versus": "basic"`, `"versus": "oro"`)
    == `"promises[0].versus": there's no tier named "oro"`
  expect complaint(`"versus": "basic"`, `"versus": "gold"`)
    == `"promises[0]": compares a tier with itself`
  expect complaint(`["gold"]`, "[]")
    == `"slots[0]": reserved_for has to name a tier, or be left out`
  expect complaint(`"name": "gold"`, `"name": "basic"`)
    == `"tiers[1].name": "basic" is listed twice`
  expect complaint("Teléfonos", "Autos") == `"categories[1].name": "Autos" is listed twice`
  expect complaint("Autos", " ") == `"categories[0].name": can't be blank`
}

test "numbers have to be in range, and are never rounded" {
  expect complaint(": 5", ": 0") == `"tiers[1].weight": must be at least 1`
  expect complaint(": 5", ": 1.5") == `"tiers[1].weight": must be a whole number`
  expect complaint("40", "-1") == `"categories[0].ads.*": must be at least 0`
  expect complaint("2.5", "0") == `"promises[0].times": must be more than 0`
  expect complaint("0.1", "1.1") == `"slots[1].visibility": must be 0 to 1`
  expect complaint("0.1", "0.1234567890123456789")
    == `"slots[1].visibility": must have at most 18 digits after the point`
}

// Returns the complaint about the sample once its first category has this field too.
fn field_complaint(field: Str) -> Text { complaint(`"Autos"`, `"Autos", ` + field) }

test "a category's length is a whole number from 1 to the site's number of slots" {
  expect field_complaint(each(`"slots": 1`, `"slots": 2`)) == "none"
  expect field_complaint(`"slots": 3`)
    == `"categories[0].slots": must be at most 2, the site's number of slots`
  expect field_complaint(`"slots": ` + each("0", "-1", "1.5", "null", `"1"`, "[]"))
    .starts_with(`"categories[0].slots": `)
}

test "a category's weights are whole numbers from 1, for known tiers" {
  expect field_complaint(each(`"weights": {}`, `"weights": {"gold": 1}`)) == "none"
  expect field_complaint(`"weights": {"oro": 9}`)
    == `"categories[0].weights": there's no tier named "oro"`

  bad = each(
    "null",
    "[1, 9]",
    `{"gold": 0}`,
    `{"gold": 1.5}`,
    `{"gold": null}`,
    `{"gold": 2, "gold": 2}`,
  )
  expect field_complaint(`"weights": ` + bad).starts_with(`"categories[0].weights`)
}

test "a misspelled or repeated field is refused" {
  expect complaint("visibility", "visible").contains("isn't allowed here")
  expect complaint(`"gold": 7`, `"gold": 7, "gold": 8`) == `"categories[1].ads.*": appears twice`
}

test "damaged input is read or refused, and never panics" (position: u16, new_byte: u8?) {
  var input = copy sample
  at = Int(position) % input.size
  if new_byte is some(byte) { input[at] = byte } else { input.truncate(at) }
  _ = parse(input) catch _ { return }
}
