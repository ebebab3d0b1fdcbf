test "Marshall and Palmer's law gives its published rates" {
  law = RainLaw(200, 1.6)
  expect law.rate(-32) == 0
  expect law.rate(5) == 0.07
  expect law.rate(20) == 0.65
  expect law.rate(30) == 2.73
  expect law.rate(40) == 11.53
  expect law.rate(50) == 48.62
}

test "every rate is the law's, to the nearest hundredth" {
  (a, b) = each((200.0, 1.6), (300.0, 1.4), (250.0, 1.2), (0.5, 3.0))
  law = RainLaw(a, b)
  for hundredths in -5000..=10_000 {
    z = (10.0).pow(F64(hundredths) / 1000)
    expect (F64(law.rate(Dbz.units(hundredths))) - (z / a).pow(1 / b)).abs() <= 0.005001
  }
}

type Tenths = Int where 1 <= it <= 20_000
type Hundredths = Int where 80 <= it <= 400

test "the rate is the law's for any a up to 2,000, and any b from 0.8 to 4" (
  tenths: Tenths,
  hundredths: Hundredths,
  dbz: Dbz,
) {
  (a, b) = (F64(tenths) / 10, F64(hundredths) / 100)
  exact = ((10.0).pow(F64(dbz) / 10) / a).pow(1 / b)

  // A float has about 16 digits, which the largest of these rates use up.
  expect (F64(RainLaw(a, b).rate(dbz)) - exact).abs() <= 0.005001 + exact * 1e-13
}

test "a law whose rates don't fit is refused" {
  expect RainLaw(200, each(0.1, 1e-300)) fails TooSteep {}
  expect RainLaw(1e-300, 1.6) fails TooSteep {}
}
