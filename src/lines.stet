// Applies the cuts to the entries. Every figure in every table is a sum of these lines' figures.
import ./amounts { EntryHours, HourlyRate, Time, fee, is_fee, share }
import ./cuts { Cut }
import ./meetings { Seat }
import ./staffing
import ./work { Work }

// One entry, with what became of its time.
pub type Line {
  pub readonly work: Work,
  pub readonly seat: Seat?,
  pub readonly is_kept: Bool,  // at its meeting, so that no staffing limit takes anything
  pub readonly worked: Time,
  pub readonly reductions: List<Time>,  // one for each cut, in order, even if it took nothing
  pub readonly cut: Time,
  pub readonly requested: Time,
}
  // Requested and cut time add up to recorded time, and the reductions account for all that's cut.
  claim @worked.hours == @work.hours
  claim @requested.hours + @cut.hours == @worked.hours
  claim @requested.amount + @cut.amount == @worked.amount
  claim @cut.hours == @reductions.sum(reduction => reduction.hours)
  claim @cut.amount == @reductions.sum(reduction => reduction.amount)

  // No entry falls below zero, and no cut adds to one.
  claim @requested.hours >= 0 and @requested.amount >= 0
  claim every reduction in @reductions { reduction.hours >= 0 and reduction.amount >= 0 }

  // Before and after each cut, what's left is priced at the entry's rate.
  claim is_fee(@worked.amount.units, @worked.hours.units, @work.rate.units)
  claim is_fee(@requested.amount.units, @requested.hours.units, @work.rate.units)
  claim every at in 0..@reductions.size {
    is_fee(
      @worked.amount.units - @reductions[..at].sum(earlier => earlier.amount.units),
      @work.hours.units - @reductions[..at].sum(earlier => earlier.hours.units),
      @work.rate.units,
    )
  }

pub spec fn Line.follows(self, cuts: [Cut]) -> Bool {
  @gives_each_its_share(cuts) and @is_whole_unless_cut(cuts) and @is_nothing_past_a_limit(cuts)
}

// A cut that applies takes its share of what the earlier ones left, and any other takes nothing.
spec fn Line.gives_each_its_share(self, cuts: [Cut]) -> Bool {
  @reductions.size == cuts.size and every at, cut in cuts {
    if cut.applies_to(@work, @seat, @is_kept) {
      is_share(
        @reductions[at].hours.units,
        @work.hours.units - @reductions[..at].sum(earlier => earlier.hours.units),
        cut.chosen_percent().units,
      )
    } else {
      @reductions[at] == Time {}
    }
  }
}

spec fn is_share(taken: Int, left: Int, percent: Int) -> Bool {
  -5000 < taken * 10_000 - left * percent <= 5000
}

// An entry to which no cut applies is requested in full.
spec fn Line.is_whole_unless_cut(self, cuts: [Cut]) -> Bool {
  @requested == @worked or any cut in cuts { cut.applies_to(@work, @seat, @is_kept) }
}

// In the phases that a staffing limit reaches, nothing is requested for an attendee who is past it
// and isn't kept, whatever the other cuts are.
spec fn Line.is_nothing_past_a_limit(self, cuts: [Cut]) -> Bool {
  every cut in cuts {
    if cut is :overstaffing(rule)
        and cut.reaches(@work)
        and not @is_kept
        and @seat is some(held)
        and held.outranked_by >= rule.limit {
      @requested == Time {}
    }
  }
}

fn priced(hours: EntryHours, rate: HourlyRate) -> Time { Time { hours, amount: fee(hours, rate) } }

fn apply_cuts(take work: Work, seat: Seat?, is_kept: Bool, cuts: [Cut]) -> Line {
  claim result.work == old work and result.seat == seat and result.is_kept == is_kept
  claim result.follows(cuts)

  worked = priced(work.hours, work.rate)
  var left = work.hours, reductions = List<Time>()
  for step, cut in cuts {
    invariant reductions.size == step
    invariant left.units == work.hours.units - reductions.sum(earlier => earlier.hours.units)
    invariant every at in 0..step {
      if cuts[at].applies_to(work, seat, is_kept) {
        is_share(
          reductions[at].hours.units,
          work.hours.units - reductions[..at].sum(earlier => earlier.hours.units),
          cuts[at].chosen_percent().units,
        )
      } else {
        reductions[at] == Time {}
      }
    }

    before = priced(left, work.rate)
    left -= share(left, cut.percent_of(work, seat, is_kept))

    // A reduction is worth the drop in the entry's fee. Pricing it by itself could lose a cent.
    reductions.push(before.minus(priced(left, work.rate)))
  }

  requested = priced(left, work.rate)
  Line { work, seat, is_kept, worked, reductions, cut: worked.minus(requested), requested }
}

// Pass all of a meeting's entries or none of them, since together they decide who is kept.
pub fn lines_for(entries: [Work], cuts: [Cut]) -> List<Line> {
  // Each entry is billed once, with the cuts applied in order.
  claim result.size == entries.size
  claim every at, line in result { line.work == entries[at] }
  claim are_cut_by(result, cuts)

  attendance = meetings.attendance(entries)
  seats = entries.map(work => meetings.seat_of(attendance, work))
  kept = staffing.who_is_kept(entries, seats, cuts)
  lines = List.filled_by(entries.size, at => apply_cuts(entries[at], seats[at], kept[at], cuts))
  prove entries_of(lines) == entries

  lines
}

// Each line follows the cuts, and its seat is its person's place among these lines' attendees.
// staffing_promises.stet says what that means for a meeting.
pub spec fn are_cut_by(lines: [Line], cuts: [Cut]) -> Bool {
  are_kept_by(lines, cuts) and every line in lines {
    line.follows(cuts) and meetings.is_seat_for(line.seat, line.work, entries_of(lines))
  }
}

// Someone is kept exactly when they, or someone whom they outrank, has an entry that's spared.
spec fn are_kept_by(lines: [Line], cuts: [Cut]) -> Bool {
  every line in lines {
    line.is_kept == any other in lines {
      staffing.is_spared(other.work, other.seat, cuts)
        and staffing.is_level_or_above(line.work, other.work)
    }
  }
}

pub spec fn entries_of(lines: [Line]) -> [Work] { lines.map(line => line.work) }

// No entry loses an hour or a cent to a cut that was chosen for other phases.
pub proof fn cuts_stay_in_their_phases(lines: [Line], cuts: [Cut]) {
  require are_cut_by(lines, cuts)
  claim every line in lines {
    every at, cut in cuts {
      if cut.phases() is some(codes) and codes.all(code => code != line.work.phase) {
        line.reductions[at] == Time {}
      }
    }
  }
}
