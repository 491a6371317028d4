import ./columns { RepeatedHeading }

const example: [u8] = embed "../examples/study.json"

// Returns what's said about the example once `from` is changed to `to`.
fn complaint(from: Str, to: Str) -> Text { complaint_about(example.replace(from, to)) }

fn complaint_about(source: [u8]) -> Text {
  _ = parse(source) catch e {
    return match e {
      json.Error(cause) => "{cause}"
      RepeatedHeading(repeat) => "repeats {repeat.name}"
    }
  }

  "accepted"
}

test "the example is read, with defaults for what it leaves out" {
  study = parse(example)
  expect study.settings.map(setting => setting.name) == ["fine", "medium", "coarse"]
  expect study.timetable[0] == Sampling { minute: 5.0, low: 31, reference: 36, high: 41 }
  expect (study.density_g_per_ml, study.diffusion_cm2_per_s) == (1.3, 5e-6)
  expect study.max_layer_um == 30.0
}

test "the liquid only goes down if samples aren't replaced" {
  expect parse(example).volume_ml(3) == 900.0
  expect Study { ..parse(example), replace_samples: false }.volume_ml(3) == 870.0
}

test complaint {
  "0.35", "0"                                     => `"solubility_mg_per_ml": must be from 1e-9 to 1e9`
  "[4,", "[-4,"                                   => `"settings[0].diameters_um[0]": must be from 1e-9 to 1e9`
  "[4,", "["                                      => `"settings[0]": needs one mass_percent for each diameter`
  "[8,", "[9.1,"                                  => `"settings[0]": mass_percent must total from 99 to 101`
  "[8,", "[9,"                                    => "accepted"
  "fine", " "                                     => `"settings[0].name": can't be blank`
  "fine", "coarse"                                => "repeats coarse"
  ": 31", ": 37"                                  => `"timetable[0]": needs low <= reference <= high`
  ": 100", ": 101"                                => `"timetable[5].high": must be 0 to 100`
  ": 15,", ": 10,"                                => "needs each sampling time to be later than the one before"
  `ml": 10`, `ml": 0`                             => "accepted"
  `ml": 10`, `ml": -1`                            => `"sample_ml": can't be negative`
  `ml": 10`, `ml": 150`                           => "accepted"
  `ml": 10`, `ml": 900`                           => "has samples that would empty the vessel"
  `ml": 10`, `ml": 150, "replace_samples": false` => "has samples that would empty the vessel"
  `ml": 10`, `ml": 10, "density": 2`              =>
    "line 5: the name at column 20 isn't allowed here. Did you mean density_g_per_ml?"
}

test "a study needs a setting and a sampling time" {
  start = `{"dose_mg":1,"solubility_mg_per_ml":1,"vessel_ml":1,"sample_ml":0,"timetable":[],`
  setting = `{"name":"a","diameters_um":[1],"mass_percent":[100]}`
  expect parse(start + `"settings":[]}`) fails json.Error { .. }
  expect parse(start + `"settings":[` + setting + "]}") fails json.Error { .. }
}

test "a sampling time is matched by its own heading" {
  source = example.replace(": 5,", ": 2.50,")
  expect parse(source.replace("fine", "2.5 min")) fails RepeatedHeading {
    name: "2.5 min",
    has_f2: false,
  }

  name = each("2.50 min", "5 min")
  expect parse(source.replace("fine", name)).settings[0].name == name
}

// Returns what's said about the example once its first setting has these fields too.
fn setting_complaint(fields: Str) -> Text { complaint(`"fine",`, `"fine", ` + fields + ",") }

test setting_complaint {
  `"min_share": 0, "max_share": 0`   => "accepted"
  `"min_share": 20, "max_share": 0`  => "accepted"
  `"min_share": 2, "max_share": 1`   => `"settings[0]": min_share can't exceed max_share`
  `"min_share": 100`                 => "accepted"
  `"min_share": 21, "max_share": 20` => `"settings[0]": min_share can't exceed max_share`
  `"min_share": -1`                  => `"settings[0].min_share": must be 0 to 100`
  `"max_share": 101`                 => `"settings[0].max_share": must be 0 to 100`
  `"max_share": 2.5`                 => `"settings[0].max_share": must be a whole number`
  `"min_share": null`                => `"settings[0].min_share": is null`
}

// Returns what's said about the example once every setting has this cost, and the first this name.
fn cost_complaint(cost: Str, name: Str) -> Text {
  complaint_about(
    example.replace("fine", name).replace(`"name"`, `"cost_per_kg": ` + cost + `, "name"`)
  )
}

test cost_complaint {
  "0", "fine"          => "accepted"
  "1000000", "costs"   => "accepted"
  "1000000.01", "fine" => `"settings[0].cost_per_kg": must be 0 to 1000000`
  "-0.01", "fine"      => `"settings[0].cost_per_kg": must be 0 to 1000000`
  "1.005", "fine"      => `"settings[0].cost_per_kg": must have at most 2 digits after the point`
  "null", "fine"       => `"settings[0].cost_per_kg": is null`
  "0", " Cost "        => "repeats  Cost "
}

fn max_settings_complaint(value: Str) -> Text {
  complaint(`"settings"`, `"max_settings": ` + value + `, "settings"`)
}

test max_settings_complaint {
  "1"                   => "accepted"
  "9223372036854775807" => "accepted"
  "0"                   => `"max_settings": must be at least 1`
  "1.5"                 => `"max_settings": must be a whole number`
  "null"                => `"max_settings": is null`
}
