// These go through a whole file, so that they cover how its cells are trimmed too.
import ./cells { Typing, invisibles }
import ./reports { header, parse, problem_with }
import ./sighting

fn definite_in(markings: Str) -> Map<Text, Text> {
  parse("{header}a,2026-10-17 08:00,0,0,{markings}")[0].definite
}

test "case and spacing don't matter in markings, and doubtful ones aren't definite" {
  expect definite_in(" Left  Leg = RED ring; age=adult;")
    == Map.of_pairs([("left leg", "red ring"), ("age", "adult")])
  expect definite_in("sex=male?; age=?adult; ring=Unknown; tail=").is_empty()
}

test "a no-break space doesn't hide a conflict, or make one" {
  expect definite_in("left\u{a0}leg=red\u{a0}ring") == Map.of_pairs([("left leg", "red ring")])
}

test "an invisible character or another kind of dash doesn't hide a conflict, or make one" {
  expect definite_in("age\u{200b}=adult\u{200e}") == Map.of_pairs([("age", "adult")])
  expect definite_in("wing\u{2011}bar=off–white") == Map.of_pairs([("wing-bar", "off-white")])
}

test "an invisible character with no marking beside it doesn't stop the file from loading" {
  mark = each("\u{200e}", "\u{200f}", "\u{202c}", "\u{ad}")
  expect definite_in(mark).is_empty()
  expect definite_in("age=adult;{mark}") == Map.of_pairs([("age", "adult")])
  expect definite_in("age=adult;{mark};sex=male")
    == Map.of_pairs([("age", "adult"), ("sex", "male")])
  expect problem_with("a,2026-10-17 08:00,0,0,{mark}adult")
    == "line 2: write the markings like age=adult; sex=male?"
}

test "markings that aren't a feature and a value are refused" {
  markings = each("adult", "=adult", `"age=adult, sex=male"`)
  expect problem_with("a,2026-10-17 08:00,0,0,{markings}").contains("write the markings like")
}

table Feature | text: Str {
  age         | "age"
  leg         | "left leg-flag"
  shoulder    | "épaule"
}

table Value | text: Str       | is_known: Bool {
  red       | "red ring"      | true
  blue      | "blue-grey"     | true
  absent    | "none"          | true
  unread    | "unknown code"  | true
  code      | "na"            | true
  dashes    | "--"            | true
  negated   | "not red"       | true
  qualified | "not seen well" | true
  unknown   | "unknown"       | false
  n_a       | "n/a"           | false
  not_seen  | "not seen"      | false
  not_known | "not known"     | false
  dash      | "-"             | false
  blank     | ""              | false
}

type Doubt = sure | on_feature | before_value | after_value

data Marking { feature: Feature, value: Value, doubt: Doubt, typing: Typing }
type Markings = List<Marking> where it.size <= 5

fn Marking.text(self) -> Text {
  (feature, value) = (@typing.apply(@feature.text), @typing.apply(@value.text))
  match @doubt {
    :sure => "{feature}={value}"
    :on_feature => "{feature}?={value}"
    :before_value => "{feature}=?{value}"
    :after_value => "{feature}={value}?"
  }
}

fn written(markings: [Marking]) -> Text { markings.map(marking => marking.text()).join(";") }

fn Marking.is_sure(self) -> Bool { @doubt is :sure and @value.is_known }

fn contradict(first: [Marking], second: [Marking]) -> Bool {
  first.any(a => second.any(b => {
    a.is_sure() and b.is_sure() and a.feature == b.feature and a.value != b.value
  }))
}

test "the definite markings are those the observer was sure of, however they're typed" (
  markings: Markings,
) {
  if contradict(markings, markings) {
    expect problem_with("a,2026-10-17 08:00,0,0,{written(markings)}").ends_with("two values")
    return
  }

  sure = markings.filter(marking => marking.is_sure())
  expect definite_in(written(markings))
    == Map.of(sure, marking => ("{marking.feature.text}", "{marking.value.text}"))
}

test "two rows conflict only if both are sure of one feature, and differ" (a: Typing, b: Typing) {
  first = Marking { feature: :leg, value: :red, doubt: :sure, typing: a }
  second = Marking {
    feature: each(Feature.all),
    value: each(Value.all),
    doubt: each(Doubt.all),
    typing: b,
  }

  rows =
    parse("{header}a,2026-10-17 08:00,0,0,{first.text()}\nb,2026-10-17 09:00,0,0,{second.text()}")
  expect (sighting.conflicting_feature(rows[0], rows[1]) is not none)
    == contradict([first], [second])
}

// Markings are put together from these, so that many of them are malformed.
const scraps: [Str] = [
  ";",
  ";",
  " ",
  "\u{a0}",
  "=",
  "?",
  "-",
  "age",
  "age=adult",
  "age=n/a",
  "e\u{301}=é",
]

// The definite markings of each report, and why the file was refused if it was.
fn outcome_of(rows: Str) -> (List<Map<Text, Text>>, Text) {
  sightings = parse(header + rows) catch e { return ([], e.message) }
  (sightings.map(report => copy report.definite), "")
}

test "invisible characters anywhere in a markings cell change nothing, even in an empty row" (
  picks: List<u8>,
  insertions: List<(u8, u8)>,
) {
  plain = picks.first_items(6).map(pick => "{scraps[pick % scraps.size]}").join("")
  var chars = plain.char_list()
  marks = invisibles.char_list()
  for (at, mark) in insertions {
    chars.insert(at % (chars.size + 1), marks[mark % marks.size])
  }

  pasted = chars.map(char => "{char}").join("")
  row = each("a,2026-10-17 08:00,0,0,", ",,,,")
  expect outcome_of(row + pasted) == outcome_of(row + plain)
}
