import ./fixtures { example, one_size }

test "a small grain's surface shrinks steadily" {
  // A radius of 10 lasts 10 * 10 / 2 / 10 = 5 minutes, and is halved after three quarters of that.
  study = one_size(20.0, 1.0, [60.0])
  expect solids(study, 0.0) == [one_percent]
  expect solids(study, 3.75) == [one_percent / 8]
  expect solids(study, 5.0) == [0]
}

test "a large grain follows the cube-root law until it's as small as its layer" {
  // A radius of 120 loses 10 / 30 a minute, until it's 30. That lasts another 45 minutes.
  study = one_size(240.0, 1.0, [60.0])
  expect solids(study, 180.0) == [one_percent / 8]
  expect solids(study, 270.0) == [one_percent / 64]
  expect solids(study, 314.0)[0] > 0
  expect solids(study, 315.0) == [0]
}

test "a measured table that's a little off 100 is scaled to it" {
  setting = Setting { name: "a", diameters_um: [1.0, 1e9], mass_percent: [49.5, 49.5] }
  expect fraction_left(setting, 30.0, 1.0).is_near(0.5, 1e-9)
}

test "given time, the stages dissolve all of each setting, a little in each" {
  found = stages(Study { ..example(), timetable: fixtures.open_bands([1e9]) })
  setting = each(0..3)
  expect found.sum(stage => stage.losses[setting]) == one_percent
  expect found.all(stage => stage.losses[setting] <= 50_000)
  expect found.size < 600
}

test "the stages stop soon after the last sampling time" {
  found = stages(one_size(240.0, 1.0, [60.0]))
  var minutes = 0.0
  for stage in found[..found.size - 1] { minutes += stage.sink_minutes }
  expect 60.0 <= minutes < 61.0
  expect found.last() == Stage { sink_minutes: F32.infinity(), losses: [0] }
}
