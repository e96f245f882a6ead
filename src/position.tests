test "halfway is the mean on a linear scale, and the geometric mean on a log scale" {
  expect Setting.real("a", -2.0, 6.0, 0.0).value_at(0.25) == :real(2.0)
  expect Setting.whole("a", -20, -10, -10).value_at(-0.5) == :whole(-15)
  expect Setting.whole("a", 4, 1024, 4, :log).value_at(0.5) == :whole(64)

  rate = Setting.real("a", 0.01, 100.0, 0.01, :log)
  expect rate.value_at(0.5) is :real(number) and number.is_near(1.0, 1e-12)
  expect rate.position_of(:real(10.0)).is_near(0.75, 1e-12)
}

test "the ends of the range are the exact bounds" {
  setting = Setting.real("a", 0.1, 0.7, 0.3, each(Scale.all))
  beyond = each(0.0, 0.5)
  expect setting.value_at(setting.position_of(:real(0.1)) - beyond) == :real(0.1)
  expect setting.value_at(setting.position_of(:real(0.7)) + beyond) == :real(0.7)
}

test "the widest ranges don't overflow" {
  real = Setting.real("a", -F64.max_value(), F64.max_value(), -F64.max_value())
  expect real.position_of(:real(0.0)) == 0.5 and real.value_at(0.5) == :real(0.0)

  whole = Setting.whole("a", Int.min_value(), Int.max_value(), Int.min_value())
  expect whole.position_of(:whole(0)) == 0.5 and whole.value_at(0.75) == :whole(1 << 62)

  log = Setting.real("a", 1e-300, 1e300, 1e-300, :log)
  expect log.position_of(:real(1.0)).is_near(0.5, 1e-12)
}

test "every whole number in a narrow range can be reached, however large" {
  low = each(1, 1000, Int.max_value() - 20)
  setting = Setting.whole("a", low, low + 20, low, each(Scale.all))
  for offset in 0..=20 {
    expect setting.value_at(setting.position_of(:whole(low + offset))) == :whole(low + offset)
  }
}

test "equal bounds leave one value" {
  expect Setting.whole("a", 3, 3, 3).value_at(0.4) == :whole(3)

  pinned = Setting.real("a", 0.3, 0.3, 0.3, each(Scale.all))
  expect pinned.value_at(0.4) == :real(0.3) and pinned.position_of(pinned.start) == 0.0
}

test "a value goes straight to the nearest multiple, and not by way of a whole number" {
  sign = each(1, -1)
  setting = Setting.whole("a", -500, 500, sign * each(0, 20, 400), multiple_of: 10)
  for (number, nearest) in [(14.6, 10), (15.4, 20)] {
    position = setting.position_of(:whole(0)) + F64(sign) * number / 1000.0
    expect setting.value_at(position) == :whole(sign * nearest)
  }
}

// 145 is past the geometric mean of 100 and 200.
test "on a log scale, the nearest multiple is still the one that differs least" {
  setting = Setting.whole("a", 100, 1000, 100, :log, multiple_of: 100)
  expect setting.value_at(1.45.log10()) == :whole(100)
  expect setting.value_at(1.55.log10()) == :whole(200)
}

test "every multiple in a narrow range can be reached, however large" {
  low = each(7, 7000, Int.max_value() - 140)
  setting = Setting.whole("a", low - 6, low + 140, low, each(Scale.all), multiple_of: 7)
  for offset in 0..=140 by 7 {
    expect setting.value_at(setting.position_of(:whole(low + offset))) == :whole(low + offset)
  }
}

type Unit = Int where 1 <= it <= 30

test "no multiple within the bounds is nearer than a position's value" (
  unit: Unit,
  below: u8,
  above: u8,
) {
  scale = each(Scale.all)
  start = unit * if scale == :log { 256 } else { each(-2, 0, 5) }
  (low, high) = (start - Int(below), start + Int(above))
  setting = Setting.whole("a", low, high, start, scale, multiple_of: unit)
  for step in -20..=20 {
    position = F64(step) / 19.0
    exact = match scale {
      :linear => F64(start) + position * F64(high - low)
      :log => F64(start) * (F64(high) / F64(low)).pow(position)
    }

    :whole(value) = setting.value_at(position) else panic("the setting is whole")
    expect low <= value <= high and value % unit == 0
    for other in low..=high {
      if other % unit == 0 {
        expect (F64(value) - exact).abs() <= (F64(other) - exact).abs() + 1e-9
      }
    }
  }
}
