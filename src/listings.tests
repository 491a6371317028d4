import random

fn written(headings: List<Text>, rows: [List<Text>]) -> Text {
  var text = ""
  write_numbered(headings, rows.map(row => Row.of(row)), piece => text.add(piece))
  text
}

fn all_at_once(headings: List<Text>, rows: [List<Text>]) -> Text {
  var numbered = [headings] + List.filled_by(rows.size, i => ["{i + 1}"] + rows[i])
  aligned(numbered)
}

const names: List<Text> = [
  "a",
  "120 min",
  " padded ",
  "細かい",
  "e\u{301}",
  "\u{200e}",
  "tab\t",
  "two\nlines",
  "|",
  "👩‍🔬",
]

test "a listing is what the whole table would be, whatever its headings" (seed: u32, name: Text) {
  var rng = random.new(seed)
  headings: List<Text> =
    ["rank", name] + List.filled_by(3, _ => names[rng.below(names.size)]) + ["gap"]
  rows = List.filled_by(rng.below(12), _ => {
    List.filled_by(5, _ => "{rng.below(Int(10).pow(rng.below(9)))}")
  })

  expect written(headings, rows) == all_at_once(headings, rows)
}

test "a listing of several pieces is the whole table, though its last row widens every column" {
  var rows = List.filled(9_999, List<Text>.filled(1, "0.00"))
  rows.push(["100.00"])
  expect written(["rank", "gap"], rows) == all_at_once(["rank", "gap"], rows)
}
