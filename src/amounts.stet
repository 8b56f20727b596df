// Hours and dollars. These are the only two places where anything is rounded.
import json { Json }

pub type Hours = Decimal(2)
pub type Usd = Decimal(2)
pub type Percent = Decimal(2)

// An entry is one person's time on one date.
pub type EntryHours = Hours where 0 <= it <= 24
pub type HourlyRate = Usd where 0 <= it <= 100_000
pub type CutPercent = Percent where 0 <= it <= 100

// Returns that percentage of the hours, to the nearest hundredth of an hour. A half rounds up.
pub fn share(hours: EntryHours, percent: CutPercent) -> EntryHours {
  claim -5000 < result.units * 10_000 - hours.units * percent.units <= 5000
  claim result <= hours
  claim if percent == 0 { result == 0 }
  claim if percent == 100 { result == hours }

  Hours.units((hours.units * percent.units + 5000) / 10_000)
}

// The hours are in hundredths, and the rate is in cents.
pub spec fn is_fee(cents: Int, hours: Int, rate: Int) -> Bool {
  -50 < cents * 100 - hours * rate <= 50
}

// Returns the fee for the hours, to the nearest cent. A half rounds up.
pub fn fee(hours: EntryHours, rate: HourlyRate) -> Usd {
  claim is_fee(result.units, hours.units, rate.units)
  claim result >= 0

  Usd.units((hours.units * rate.units + 50) / 100)
}

// Some time, and what it's worth.
pub data Time is Json { hours: Hours = 0, amount: Usd = 0 }

pub fn Time.plus(self, other: Time) -> Time {
  Time { hours: @hours + other.hours, amount: @amount + other.amount }
}

pub fn Time.minus(self, other: Time) -> Time {
  Time { hours: @hours - other.hours, amount: @amount - other.amount }
}

expect share(0.1, 50) == 0.05
expect share(0.25, 50) == 0.13
expect share(0.1, 33.33) == 0.03
expect fee(1.5, 400) == 600
expect fee(0.1, 333.35) == 33.34
expect fee(0.1, 333.34) == 33.33
