# Prints the large sites that the scripts try.

# Prints the arguments after $1 as a JSON list's items, by repeating the printf format $1.
items() {
  format=$1
  shift
  listed=$(printf "$format, " "$@")
  echo "${listed%, }"
}

tiers() { items '{"name": "%s", "weight": %s}' "$@"; }                   # NAME WEIGHT ...
promises() { items '{"tier": "%s", "times": %s, "versus": "%s"}' "$@"; } # TIER TIMES VERSUS ...
visible() { items '{"visibility": %s}' "$@"; }                           # VISIBILITY ...

# Prints the category named $1. The other arguments are TIER COUNT ...
category() {
  name=$1
  shift
  echo "{\"name\": \"$name\", \"ads\": {$(items '"%s": %s' "$@")}}"
}

# Prints a site with the tiers $1, the promises $2 and the slots $3. It reads a category from each
# line of standard input.
site() {
  echo "{\"tiers\": [$1], \"promises\": [$2], \"slots\": [$3], \"categories\": ["
  paste -s -d , -
  echo "]}"
}

usual_promises=$(promises silver 3 basic gold 5 basic)
eleven_plain_slots='{}, {}, {}, {}, {}, {}, {}, {}, {}, {}, {}'

# Prints a site of four tiers and twelve slots, whose first is reserved for the tiers $1.
four_tier_site() {
  site "$(tiers basic 1 silver 3 gold 5 top 10)" "$usual_promises, $(promises top 10 basic)" \
    "{\"reserved_for\": [$1]}, $(visible 1 0.9 0.8 0.75 0.7 0.6 0.55 0.5 0.4 0.35 0.3)"
}

# Prints a site of three tiers and eight slots, with the promises $1.
three_tier_site() {
  site "$(tiers basic 1 silver 3 gold 5)" "$1" "$(visible 1 0.9 0.8 0.7 0.6 0.5 0.4 0.3)"
}

# Prints 300 categories for that site, which run from busy to smaller than its strip.
dwindling_categories() {
  for n in $(seq 300); do
    category "c$n" basic $((301 - n)) silver $((1 + 200 / n)) gold $((1 + n % 4))
  done
}
