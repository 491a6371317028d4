// Keeps a setting's name from repeating another heading of the CSV or the ranked list.
import unicode

// Returns the place of the first name that matches one of the other headings, or an earlier name.
pub fn find_repeat(names: [Text], others: [Text]) -> Size? {
  find_repeated_key(names.map(key), Set.of(others.map(key)))
}

fn find_repeated_key(keys: [Text], reserved: Set<Text>) -> Size? {
  claim if result is some(at) { reserved.has(keys[at]) or keys[..at].has(keys[at]) }
  claim every at in 0..(result else keys.size) {
    not (reserved.has(keys[at]) or keys[..at].has(keys[at]))
  }

  var seen = Set<Text>()
  for at, next in keys {
    if reserved.has(next) or not seen.add(next) { return at }
  }

  none
}

// A table leaves out direction marks, and shows all control characters alike. So this starts from
// what a table shows, or two names that differ could still give the ranked list the same heading.
fn key(heading: Str) -> Text { unicode.format_table([[heading]], []).trim().lower_ascii() }

test key {
  " 5 MIN  "     => "5 min"
  "5  min"       => "5  min"
  "É"            => "É"
  "gap\u{a0}"    => "gap\u{a0}"
  "\u{200e} gap" => "gap"
  "\tgap"        => "\u{fffd}gap"
}
