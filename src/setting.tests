test "a declaration that makes no sense is refused, with its name and the reason" {
  expect Setting.real("a", 2.0, 1.0, 1.5) fails BadSetting { name: "a", flaw: :reversed_bounds }
  expect Setting.whole("a", 2, 1, 1) fails BadSetting { flaw: :reversed_bounds, .. }
  expect Setting.real("a", 0.0, 1.0, each(-0.1, 1.1)) fails BadSetting { flaw: :start_outside, .. }
  expect Setting.whole("a", 0, 9, each(-1, 10)) fails BadSetting { flaw: :start_outside, .. }
  expect Setting.real("a", 0.0, 1.0, 0.5, :log) fails BadSetting { flaw: :log_not_positive, .. }
  expect Setting.whole("a", 0, 9, 5, :log) fails BadSetting { flaw: :log_not_positive, .. }
  expect "{BadSetting { name: "a", flaw: :start_outside }}"
    == "the setting a starts outside its bounds"
}

test "bounds and starts have to be finite" {
  bad = each(F64.nan(), F64.infinity(), -F64.infinity())
  expect Setting.real("a", bad, 1.0, 0.5) fails BadSetting { flaw: :not_finite, .. }
  expect Setting.real("a", 0.0, bad, 0.5) fails BadSetting { flaw: :not_finite, .. }
  expect Setting.real("a", 0.0, 1.0, bad) fails BadSetting { flaw: :not_finite, .. }
}

test "a nudge is a fraction of the range" {
  nudge = each(0.0, -0.1, 1.1, F64.nan())
  expect Setting.real("a", 0.0, 1.0, 0.5, :linear, nudge) fails BadSetting {
    flaw: :nudge_out_of_range,
    ..,
  }

  expect Setting.whole("a", 0, 9, 5, :linear, nudge) fails BadSetting {
    flaw: :nudge_out_of_range,
    ..,
  }
}

test "a declaration at the edge of what's allowed is accepted" {
  nudge = each(5e-324, 1.0)
  expect Setting.real("", 5e-324, 1.0, each(5e-324, 1.0), :log, nudge).nudge == nudge
  expect Setting.whole("", 1, 9, each(1, 9), :log, nudge).nudge == nudge
}

test "by default the scale is linear, and the nudge is 0.15" {
  setting = each(Setting.real("a", 1.0, 9.0, 5.0), Setting.whole("a", 1, 9, 5))
  expect setting.scale == :linear and setting.nudge == 0.15
}

test "multiple_of is 1 unless it's given, and comes after the other arguments" {
  expect Setting.whole("a", 1, 9, 5).multiple_of == 1
  expect Setting.whole("a", 1, 9, 6, :log, 0.5, 3).multiple_of == 3
}

test "a bad multiple_of is refused after every other reason, and before the start" {
  bad = each(0, -2, Int.min_value())
  unit = each(bad, 2)
  expect Setting.whole("a", 9, 1, 5, multiple_of: unit) fails BadSetting {
    flaw: :reversed_bounds,
    ..,
  }

  expect Setting.whole("a", 0, 4, 5, multiple_of: unit) fails BadSetting {
    flaw: :start_outside,
    ..,
  }

  expect Setting.whole("a", 0, 9, 5, :log, 0.1, unit) fails BadSetting {
    flaw: :log_not_positive,
    ..,
  }

  expect Setting.whole("a", 1, 9, 5, :log, 0.0, unit) fails BadSetting {
    flaw: :nudge_out_of_range,
    ..,
  }

  expect Setting.whole("a", 1, 9, 5, :log, 0.1, bad) fails BadSetting {
    flaw: :multiple_below_one,
    ..,
  }
}
