// Reads and writes a site's JSON file, where tiers go by name.
import json { Json }
import ./site { AdCount, Category, Multiple, Promise, Site, Slot, SlotCount, Visibility, Weight }

// What's wrong with the file, and where.
pub data Invalid { message: Text }

type Name = Text where not it.is_blank(), "can't be blank"

data TierEntry { name: Name, weight: Weight }
data PromiseEntry { tier: Text, times: Multiple, versus: Text }
data SlotEntry { visibility: Visibility = 1, reserved_for: List<Text>? }

data CategoryEntry {
  name: Name,
  ads: Map<Text, AdCount>,
  weights: Map<Text, Weight>?,
  slots: SlotCount?,
}

CategoryEntry is Json { null_is_none = false }

data SiteFile is Json {
  tiers: List<TierEntry>,
  promises: List<PromiseEntry> = [],
  slots: List<SlotEntry>,
  categories: List<CategoryEntry>,
}

fn invalid(place: Str, reason: Str) -> Invalid {
  Invalid { message: "{json.quote(place)}: {reason}" }
}

fn check_names_differ(list: Str, names: [Text]) {
  var seen = Set<Text>()
  for at, name in names {
    if seen.has(name) {
      fail invalid("{list}[{at}].name", "{json.quote(name)} is listed twice")
    }

    seen.add(name)
  }
}

fn find_tier(tiers: [Text], name: Text, place: Str) -> Size {
  tiers.find(name) else fail invalid(place, "there's no tier named {json.quote(name)}")
}

fn read_promise(entry: PromiseEntry, tiers: [Text], place: Str) -> Promise {
  tier = find_tier(tiers, entry.tier, "{place}.tier")
  versus = find_tier(tiers, entry.versus, "{place}.versus")
  if tier == versus { fail invalid(place, "compares a tier with itself") }
  Promise { tier, times: entry.times, versus }
}

fn read_slot(entry: SlotEntry, tiers: [Text], place: Str) -> Slot {
  names = entry.reserved_for else return Slot { visibility: entry.visibility }

  // An empty list could mean a slot for nobody as well as one for everybody.
  if names.is_empty() {
    fail invalid(place, "reserved_for has to name a tier, or be left out")
  }

  Slot {
    visibility: entry.visibility,
    reserved_for: names.map(name => find_tier(tiers, name, "{place}.reserved_for")),
  }
}

fn read_category(entry: CategoryEntry, tiers: [Text], slot_count: Size, place: Str) -> Category {
  var ads = List<AdCount>.filled(tiers.size, 0)
  for name, count in entry.ads { ads[find_tier(tiers, name, "{place}.ads")] = count }

  var own_weights = List<Weight?>.filled(tiers.size, none)
  for name, weight in entry.weights else Map() {
    own_weights[find_tier(tiers, name, "{place}.weights")] = weight
  }

  if entry.slots is some(length) and length > slot_count {
    fail invalid("{place}.slots", "must be at most {slot_count}, the site's number of slots")
  }

  Category { name: entry.name, ads, own_weights, own_length: entry.slots }
}

pub fn parse(source: [u8]) -> Site {
  file = json.decode_strict<SiteFile>(source) catch e { fail Invalid { message: "{e}" } }
  tiers: List<Text> = file.tiers.map(tier => tier.name)
  check_names_differ("tiers", tiers)
  check_names_differ("categories", file.categories.map(category => category.name))

  Site {
    tiers,
    weights: file.tiers.map(tier => tier.weight),
    promises: List.filled_by(file.promises.size, at => {
      read_promise(file.promises[at], tiers, "promises[{at}]")
    }),
    slots: List.filled_by(file.slots.size, at => read_slot(file.slots[at], tiers, "slots[{at}]")),
    categories: List.filled_by(file.categories.size, at => {
      read_category(file.categories[at], tiers, file.slots.size, "categories[{at}]")
    }),
  }
}

fn slot_entry(slot: Slot, tiers: [Text]) -> SlotEntry {
  names: List<Text> = slot.reserved_for.map(tier => tiers[tier])
  SlotEntry {
    visibility: slot.visibility,
    reserved_for: if names.is_empty() { none } else { names },
  }
}

fn category_entry(category: Category, tiers: [Text]) -> CategoryEntry {
  var ads = Map<Text, AdCount>(), weights = Map<Text, Weight>()
  for tier, name in tiers {
    if category.ads[tier] > 0 { ads[name] = category.ads[tier] }
    if category.own_weights[tier] is some(weight) { weights[name] = weight }
  }

  CategoryEntry {
    name: category.name,
    ads,
    weights: if weights.is_empty() { none } else { weights },
    slots: category.own_length,
  }
}

// Returns the file for a site. It may be put live, so it's read back first.
pub fn write(site: Site) -> Text {
  claim any parse(source) returned found { source == result.bytes and found == site }

  tiers = site.tiers
  file = SiteFile {
    tiers: List.filled_by(tiers.size, tier => TierEntry {
      name: tiers[tier],
      weight: site.weights[tier],
    }),
    promises: site.promises.map(promise => {
      PromiseEntry {
        tier: tiers[promise.tier],
        times: promise.times,
        versus: tiers[promise.versus],
      }
    }),
    slots: site.slots.map(slot => slot_entry(slot, tiers)),
    categories: site.categories.map(category => category_entry(category, tiers)),
  }

  text = json.pretty(json.encode(file)) + "\n"
  read_back = parse(text) catch _ { panic("a written site can be read") }
  if read_back != site { panic("a written site reads back the same") }
  text
}
