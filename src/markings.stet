// Reads the definite markings from a cell.
import ./cells { BadCell, looks_empty, spelling }

// "none" isn't one, since it means seen to be absent, and nor is "na", which can be a ring's code.
const unseen_values: [Str] = ["", "unknown", "n/a", "not seen", "not known", "-"]

// Markings look like "age=adult; sex=male?". Those that are in doubt are left out.
pub fn read_definite(written: Str) -> Map<Text, Text> fails BadCell {
  claim if succeeds { are_definite_in(result, written) }

  var definite = Map<Text, Text>()
  spec var done = List<Str>()
  for marking in written.split(';') {
    invariant written.parts(';') == done + _rest.remaining()
    invariant every earlier in done {
      if sure_of(earlier) is some((feature, value)) { definite.get(feature) == value }
    }

    invariant every feature, value in definite {
      any earlier in done { sure_of(earlier) == (feature, value) }
    }

    spec done = done + [marking]
    (feature, value) = parse_marking(marking) else {
      if looks_empty(marking) { continue }
      fail BadCell { problem: "write the markings like age=adult; sex=male?" }
    }

    if marking.contains("?") or unseen_values.has(value) { continue }
    if definite.get_or_insert(feature, value) != value {
      fail BadCell { problem: "the markings give {feature} two values" }
    }
  }

  definite
}

// Whether `definite` has every marking that the observer was sure of, and no other.
pub spec fn are_definite_in(definite: Map<Text, Text>, written: Str) -> Bool {
  has_all = every marking in written.split(';') {
    if sure_of(marking) is some((feature, value)) { definite.get(feature) == value }
  }

  has_all and every feature, value in definite {
    any marking in written.split(';') { sure_of(marking) == (feature, value) }
  }
}

spec fn sure_of(marking: Str) -> (Text, Text)? {
  opaque
  if marking.contains("?") { return none }
  (feature, value) = try parse_marking(marking)
  is_unseen = value is "" | "unknown" | "n/a" | "not seen" | "not known" | "-"
  if is_unseen { none } else { (feature, value) }
}

fn parse_marking(text: Str) -> (Text, Text)? {
  [feature, value] = text.split('=').map(part => spelling(part)) else return none
  if feature.is_empty() { none } else { (feature, value) }
}
