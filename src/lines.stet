// Applies the cuts to the entries. Every figure in every table is a sum of these lines' figures.
import ./amounts { EntryHours, HourlyRate, Time, fee, share }
import ./cuts { Cut }
import ./meetings { Seat }
import ./work { Work }

// One entry, with what became of its time.
pub type Line {
  pub readonly work: Work,
  pub readonly seat: Seat?,
  pub readonly worked: Time,
  pub readonly reductions: List<Time>,  // one for each cut, in order, even if it took nothing
  pub readonly cut: Time,
  pub readonly requested: Time,
}
  // Requested and cut time add up to recorded time, and the reductions account for all that's cut.
  claim @worked.hours == @work.hours
  claim @requested.hours + @cut.hours == @worked.hours
  claim @requested.amount + @cut.amount == @worked.amount
  claim @cut.hours == @reductions.sum(reduction => reduction.hours)
  claim @cut.amount == @reductions.sum(reduction => reduction.amount)

  // No entry falls below zero, and no cut adds to one.
  claim @requested.hours >= 0 and @requested.amount >= 0
  claim every reduction in @reductions { reduction.hours >= 0 and reduction.amount >= 0 }

fn priced(hours: EntryHours, rate: HourlyRate) -> Time { Time { hours, amount: fee(hours, rate) } }

fn apply_cuts(take work: Work, seat: Seat?, cuts: [Cut]) -> Line {
  claim result.work == old work and result.seat == seat and result.reductions.size == cuts.size
  claim result.worked.amount == fee(result.work.hours, result.work.rate)
  claim result.requested.amount == fee(result.requested.hours, result.work.rate)

  // Each cut takes its share of what the earlier ones left.
  claim every at, cut in cuts {
    is_share(
      result.reductions[at].hours.units,
      result.work.hours.units - result.reductions[..at].sum(earlier => earlier.hours.units),
      cut.percent_of(result.work, seat).units,
    )
  }

  // Nothing is requested for an attendee who is past a staffing limit, whatever the other cuts are.
  claim every cut in cuts {
    if cut is :overstaffing(rule) and seat is some(held) and held.outranked_by >= rule.limit {
      result.requested.hours == 0
    }
  }

  worked = priced(work.hours, work.rate)
  var left = work.hours, reductions = List<Time>()
  for cut in cuts {
    before = priced(left, work.rate)
    left -= share(left, cut.percent_of(work, seat))

    // A reduction is worth the drop in the entry's fee. Pricing it by itself could lose a cent.
    reductions.push(before.minus(priced(left, work.rate)))
  }

  requested = priced(left, work.rate)
  Line { work, seat, worked, reductions, cut: worked.minus(requested), requested }
}

spec fn is_share(taken: Int, left: Int, percent: Int) -> Bool {
  -5000 < taken * 10_000 - left * percent <= 5000
}

// Pass all of a meeting's entries or none of them, since together they decide who is kept.
pub fn lines_for(entries: [Work], cuts: [Cut]) -> List<Line> {
  // Each entry is billed once.
  claim result.size == entries.size
  claim every at, line in result {
    line.work == entries[at] and line.reductions.size == cuts.size
  }

  // Whoever is more senior than someone who is kept at their meeting is kept too.
  claim every senior in result {
    every junior in result {
      if meetings.is_senior_at_same_meeting(senior.work, junior.work) {
        senior.seat is some(higher)
          and junior.seat is some(lower)
          and higher.outranked_by < lower.outranked_by
      }
    }
  }

  attendance = meetings.attendance(entries)

  // Whoever outranks the senior also outranks the junior, and so does the senior.
  prove every senior in entries {
    every junior in entries {
      if meetings.is_senior_at_same_meeting(senior, junior) {
        meetings.seat_of(attendance, senior) is some(higher)
          and meetings.seat_of(attendance, junior) is some(lower)
          and higher.outranked_by < lower.outranked_by
      }
    }
  }

  entries.map(work => apply_cuts(work, meetings.seat_of(attendance, work), cuts))
}
