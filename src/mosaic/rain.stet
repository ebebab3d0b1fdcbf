// Converts reflectivity to rain rate, by the power law Z = a R^b, where Z = 10^(dBZ / 10).
pub module

import ./echo { Dbz }

pub type MillimetersPerHour = Decimal(2)

// A rate is rounded once, here, so the table and the picture can't disagree.
pub type Rate = MillimetersPerHour where it >= 0

pub type Coefficient = F64 where it > 0 and it.is_finite(), "must be a number above 0"

// The law gives the strongest echoes a rate that's too large for a Rate.
pub data TooSteep {}

const weakest: Dbz = -50
const strongest: Dbz = 100
const dbz_count = strongest.units - weakest.units + 1

// The rate for each Dbz there is, from the weakest up.
pub type RainLaw { rates: List<Rate> }
  claim @rates.size == dbz_count
  claim every high in 0..@rates.size {
    every low in 0..high { @rates[low] <= @rates[high] }
  }

pub fn RainLaw.new(a: Coefficient, b: Coefficient) -> RainLaw fails TooSteep {
  var rates = List<Rate>(), highest: Rate = 0
  for step in 0..dbz_count {
    dbz = F64(weakest.units + step) / 100
    exact = (10.0).pow((dbz / 10 - a.log10()) / b)
    hundredths = (exact * 100).round().to_int(low: 0) else fail TooSteep {}

    // The law itself only rises, but `pow` doesn't promise that its rounded results do.
    highest = max(highest, Rate.units(hundredths))
    rates.push(highest)
  }

  RainLaw { rates }
}

pub fn RainLaw.rate(self, dbz: Dbz) -> Rate {
  claim never panics

  @rates[dbz.units - weakest.units]
}

pub fn RainLaw.highest_rate(self) -> Rate {
  claim every dbz: Dbz { @rate(dbz) <= result }

  @rate(strongest)
}

pub proof fn stronger_echo_never_rains_less(law: RainLaw, weaker: Dbz, stronger: Dbz) {
  require weaker <= stronger

  claim law.rate(weaker) <= law.rate(stronger)
}
