// Studies to give the command, as JSON, and the outputs that several files of tests expect.

pub const example: Str = embed "../../examples/study.json"

pub const plant: Str = embed "../../examples/plant.json"

// Its reference levels off at 96% while every blend reaches 100, so many have a gap of exactly 4.
pub const leveled: Str = embed "../../test/studies/leveled_reference.json"

pub const sweep_report: Str = embed "../../test/expected/report_of_the_example.txt"

pub const curve_report: Str = embed "../../test/expected/curve_of_a_passing_blend.txt"

// Gives each of a study's fine, medium and coarse settings more fields, unless they're "".
pub fn with_fields(study: Str, fine: Str, medium: Str, coarse: Str) -> Text {
  var changed = "{study}"
  for (name, fields) in [("fine", fine), ("medium", medium), ("coarse", coarse)] {
    if fields != "" {
      changed = changed.replace("\"{name}\"", "\"{name}\", {fields}")
    }
  }

  changed
}

pub fn with_names(study: Str, fine: Str, medium: Str, coarse: Str) -> Text {
  study.replace("fine", fine).replace("medium", medium).replace("coarse", coarse)
}

// Adds a fourth setting, called sieved, before the one that's named.
pub fn with_sieved_before(study: Str, name: Str) -> Text {
  sieved = `"name": "sieved", "diameters_um": [60, 75, 90], "mass_percent": [25, 50, 25]`
  study.replace("\"name\": \"{name}\"", "{sieved}}, \{\"name\": \"{name}\"")
}

pub fn with_max_settings(study: Str, most: Int) -> Text {
  study.replace(`"settings"`, "\"max_settings\": {most}, \"settings\"")
}

pub fn with_costs(study: Str, fine: Str, medium: Str, coarse: Str) -> Text {
  field = `"cost_per_kg": `
  with_fields(study, field + fine, field + medium, field + coarse)
}

// Each sampling is a minute, and then its low, reference and high.
pub fn with_timetable(study: Str, samplings: [(Int, Int, Int, Int)]) -> Text {
  items = samplings.map(((minute, low, reference, high)) => {
    "\{\"minute\": {minute}, \"low\": {low}, \"reference\": {reference}, \"high\": {high}}"
  })

  study.cut_text(`"timetable"`).0 + "\"timetable\": [{items.join(", ")}]}"
}

// Returns a study whose settings go evenly from 8 to 120 micrometers. `fields` gives each of them
// more fields, each after a comma.
pub fn graded(count: Size, fields: fn(Size) -> Text) -> Text {
  settings = List.filled_by(count, i => {
    size = (80.0 * F64(15).pow(F64(i) / F64(count - 1))).round() / 10.0
    sizes = "\"diameters_um\": [{size}, {(1.6 * size).to_fixed(1)}], \"mass_percent\": [60, 40]"
    "\{\"name\": \"m{i + 1}\", {sizes}{fields(i)}}"
  })

  with_timetable(example.cut_text(`"settings"`).0 + "\"settings\": [{settings.join(", ")}], ", [
    (5, 31, 36, 41),
    (15, 50, 55, 60),
    (30, 62, 67, 72),
    (60, 73, 78, 83),
  ])
}
