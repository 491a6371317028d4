import json
import random { Rng }
import ./fixtures
import ./studies

const words: List<Text> = [
  "gap", "Rank", "5 min", "120 MIN", "20 min", "5.0 min", "a", "A", "é", "É",
]

// The table replaces some of these and leaves out others, and the CSV puts a ' before a formula.
const marks: List<Text> = [
  " ",
  "  ",
  "\t",
  "\n",
  "\u{fffd}",
  "\u{200e}",
  "\u{200f} ",
  "=",
  "'=",
  "'",
  "\"",
  ",",
]

fn any_name(edit rng: Rng, word: Str) -> Text {
  ends = List.filled_by(2, _ => if rng.chance(0.5) { "{marks[rng.below(marks.size)]}" } else { "" })
  "{ends[0]}{word}{ends[1]}"
}

fn are_distinct(texts: [Text]) -> Bool { Set.of(texts).size == texts.size }

// Gives two of the example's settings these names, and reads back the headings.
fn expect_distinct_headings(first: Text, second: Text, has_f2: Bool = false) {
  yardstick = if has_f2 { Yardstick.of(fixtures.example().timetable) } else { none }
  var row = labeled("rank", Columns.of(fixtures.example(), yardstick).headings())
  (row[1], row[3]) = (first, second)
  listed = row.map(heading => aligned([[heading]]).trim().lower_ascii())

  source = fixtures.example_json
    .replace(`"fine"`, json.encode(first))
    .replace(`"coarse"`, json.encode(second))
  study = studies.parse(source) catch _ {
    expect not are_distinct(listed)
    return
  }

  shown = Columns.of(study, yardstick)
  shown.refuse_repeats() catch _ {
    expect has_f2 and not are_distinct(listed)
    return
  }

  expect are_distinct(listed)
  reporter = Reporter { trial: Trial.new(study), grid: fixtures.grid_of(3, 100), columns: shown }
  expect are_distinct(csv.rows(reporter.csv_heading(), ',')[0])
}

test "a study is accepted just if its headings differ as they're printed" (seed: u32) {
  var rng = random.new(seed)
  word = words[rng.below(words.size)]
  other = if rng.chance(0.5) { word } else { words[rng.below(words.size)] }
  expect_distinct_headings(any_name(edit rng, word), any_name(edit rng, other))
}

test "a name that's like f2 is refused just if f2 is a column" (seed: u32, has_f2: Bool) {
  var rng = random.new(seed)
  word = if rng.chance(0.5) { "f2" } else { "F2" }
  expect_distinct_headings(any_name(edit rng, word), "F1", has_f2)
}

test "names that differ only in marks are accepted just if they print differently" {
  (first, second) = (marks[each(0..marks.size)], marks[each(0..marks.size)])
  expect_distinct_headings("{first}a", "{second}a")
  expect_distinct_headings("a{first}b", "a{second}b")
}

// Returns the heading that a script reads from the CSV. README.md says which names change.
fn heading_read(name: Text) -> Text { csv.rows(as_csv([[name, "gap"]]), ',')[0][0] }

test heading_read {
  "under 200 mesh"   => "under 200 mesh"
  "=a"               => "'=a"
  "@a"               => "'@a"
  "\ta"              => "'\ta"
  "\na"              => "'\na"
  "-200 mesh"        => "'-200 mesh"
  "+100 mesh"        => "'+100 mesh"
  "-200"             => "-200"
  "-5%"              => "-5%"
  "+44 20 7946 0958" => "+44 20 7946 0958"
  "a-b"              => "a-b"
  "a,-b"             => "a,'-b"
  "a;=b"             => "a;'=b"
  "'-200 mesh"       => "''-200 mesh"
  "\"=a"             => "\"'=a"
  "＝a"              => "'＝a"
}
