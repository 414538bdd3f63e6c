const unit = 1 << 62

test angle {
  0, 0       => 0
  0, unit    => 0
  unit, unit => 785_398
  unit, 0    => 1_570_796
  1, 0       => 1_570_796
}

fn expect_accurate(opposite: Side, adjacent: Side) {
  expect (F64(angle(opposite, adjacent)) - F64(opposite).atan2(F64(adjacent)) * 1e6).abs() <= 0.52

  exact = F64(opposite).hypot(F64(adjacent))
  expect (F64(hypotenuse(opposite, adjacent)) - exact).abs() <= 1e-8 * exact + F64(1 << 31)
}

test "every segment of both curves is accurate, for long sides and short ones" {
  longer = each(unit, 1 << 40)
  for step in 0..=1 << 14 {
    shorter = (longer >> 14) * step
    expect_accurate(shorter, longer)
    expect_accurate(longer, shorter)
  }
}

type LongSide = Side where it >= 1 << 40

test "any two sides give an accurate angle and length" (a: Side, b: LongSide) {
  expect_accurate(a, b)
  expect_accurate(b, a)
}
