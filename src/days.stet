// A person's hours on one date, which no change may raise above 24.
import sql { Row }
import time { Date }
import ./amounts { Hours }

// Days are in order of their dates, and then of their people's codes.
pub data Day is Row { date: Date, person: Text }
pub Day is Ordered

pub data DayHours is Row { day: Day, hours: Hours }

spec fn hours_on(recorded: [DayHours], day: Day) -> Int {
  recorded.sum(part => if part.day == day { part.hours.units } else { 0 })
}

fn totals_by_day(recorded: [DayHours]) -> Map<Day, Hours> {
  claim every day: Day { (result.get(day) else 0).units == hours_on(recorded, day) }

  var totals = Map<Day, Hours>()
  for at, part in recorded {
    invariant every day: Day {
      (totals.get(day) else 0).units == hours_on(recorded[..at], day)
    }

    totals.get_or_insert(part.day, 0) += part.hours
  }

  totals
}

spec fn is_raised_too_far(day: Day, before: [DayHours], after: [DayHours]) -> Bool {
  hours_on(after, day) > 2400 and hours_on(after, day) > hours_on(before, day)
}

// Returns the first day that a change raises above 24 hours, with the hours that it would have.
pub fn first_impossible(before: [DayHours], after: [DayHours]) -> DayHours? {
  // If it's let through, no day becomes impossible, and none that already was gets longer.
  claim if result is none {
    every day: Day { hours_on(after, day) <= max(2400, hours_on(before, day)) }
  }

  claim if result is some(found) {
    is_raised_too_far(found.day, before, after) and found.hours.units == hours_on(after, found.day)
  }

  claim if result is some(found) {
    every day: Day {
      if is_raised_too_far(day, before, after) {
        found.day.date < day.date or (found.day.date == day.date and found.day.person <= day.person)
      }
    }
  }

  earlier = totals_by_day(before)
  totals_by_day(after)
    .map((day, hours) => DayHours { day, hours })
    .filter(total => total.hours > 24 and total.hours > (earlier.get(total.day) else 0))
    .min_by(total => total.day)
}
