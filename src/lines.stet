// Applies the cuts to the entries. Every figure in every table is a sum of these lines' figures.
import ./amounts { EntryHours, HourlyRate, Time, fee, is_fee, share }
import ./cuts { Cut }
import ./meetings { Meeting, Seat }
import ./staffing
import ./work { Work }

// One entry, with what became of its time.
pub type Line {
  pub readonly work: Work,
  pub readonly seat: Seat?,
  pub readonly is_kept: Bool,  // at its meeting, so that no staffing limit takes anything
  pub readonly worked: Time,
  pub readonly reductions: List<Time>,  // one for each cut, in order, even if it took nothing
  pub readonly cut: Time,
  pub readonly requested: Time,
}
  // Requested and cut time add up to recorded time, and the reductions account for all that's cut.
  claim @worked.hours == @work.hours
  claim @requested.hours + @cut.hours == @worked.hours
  claim @requested.amount + @cut.amount == @worked.amount
  claim @cut.hours == @reductions.sum(reduction => reduction.hours)
  claim @cut.amount == @reductions.sum(reduction => reduction.amount)

  // No entry falls below zero, and no cut adds to one.
  claim @requested.hours >= 0 and @requested.amount >= 0
  claim every reduction in @reductions { reduction.hours >= 0 and reduction.amount >= 0 }

  // Before and after each cut, what's left is priced at the entry's rate.
  claim is_fee(@worked.amount.units, @worked.hours.units, @work.rate.units)
  claim is_fee(@requested.amount.units, @requested.hours.units, @work.rate.units)
  claim every at in 0..@reductions.size {
    is_fee(
      @worked.amount.units - @reductions[..at].sum(earlier => earlier.amount.units),
      @work.hours.units - @reductions[..at].sum(earlier => earlier.hours.units),
      @work.rate.units,
    )
  }

pub spec fn Line.follows(self, cuts: [Cut]) -> Bool {
  @gives_each_its_share(cuts) and @is_whole_unless_cut(cuts) and @is_nothing_past_a_limit(cuts)
}

// A cut that applies takes its share of what the earlier ones left, and any other takes nothing.
spec fn Line.gives_each_its_share(self, cuts: [Cut]) -> Bool {
  @reductions.size == cuts.size and every at, cut in cuts {
    if cut.applies_to(@work, @seat, @is_kept) {
      is_share(
        @reductions[at].hours.units,
        @work.hours.units - @reductions[..at].sum(earlier => earlier.hours.units),
        cut.chosen_percent().units,
      )
    } else {
      @reductions[at] == Time {}
    }
  }
}

spec fn is_share(taken: Int, left: Int, percent: Int) -> Bool {
  -5000 < taken * 10_000 - left * percent <= 5000
}

// An entry to which no cut applies is requested in full.
spec fn Line.is_whole_unless_cut(self, cuts: [Cut]) -> Bool {
  @requested == @worked or any cut in cuts { cut.applies_to(@work, @seat, @is_kept) }
}

// In the phases that a staffing limit reaches, nothing is requested for an attendee who is past it
// and isn't kept, whatever the other cuts are.
spec fn Line.is_nothing_past_a_limit(self, cuts: [Cut]) -> Bool {
  every cut in cuts {
    if cut is :overstaffing(rule)
        and cut.reaches(@work)
        and not @is_kept
        and @seat is some(held)
        and held.outranked_by >= rule.limit {
      @requested == Time {}
    }
  }
}

fn priced(hours: EntryHours, rate: HourlyRate) -> Time { Time { hours, amount: fee(hours, rate) } }

fn apply_cuts(take work: Work, seat: Seat?, is_kept: Bool, cuts: [Cut]) -> Line {
  claim result.work == old work and result.seat == seat and result.is_kept == is_kept
  claim result.follows(cuts)

  worked = priced(work.hours, work.rate)
  var left = work.hours, reductions = List<Time>()
  for step, cut in cuts {
    invariant reductions.size == step
    invariant left.units == work.hours.units - reductions.sum(earlier => earlier.hours.units)
    invariant every at in 0..step {
      if cuts[at].applies_to(work, seat, is_kept) {
        is_share(
          reductions[at].hours.units,
          work.hours.units - reductions[..at].sum(earlier => earlier.hours.units),
          cuts[at].chosen_percent().units,
        )
      } else {
        reductions[at] == Time {}
      }
    }

    before = priced(left, work.rate)
    left -= share(left, cut.percent_of(work, seat, is_kept))

    // A reduction is worth the drop in the entry's fee. Pricing it by itself could lose a cent.
    reductions.push(before.minus(priced(left, work.rate)))
  }

  requested = priced(left, work.rate)
  Line { work, seat, is_kept, worked, reductions, cut: worked.minus(requested), requested }
}

// Pass all of a meeting's entries or none of them, since together they decide who is kept.
pub fn lines_for(entries: [Work], cuts: [Cut]) -> List<Line> {
  // Each entry is billed once, with the cuts applied in order.
  claim result.size == entries.size
  claim every at, line in result { line.work == entries[at] }
  claim are_cut_by(result, cuts)
  claim has_seniors_ahead(result)

  attendance = meetings.attendance(entries)
  seats = entries.map(work => meetings.seat_of(attendance, work))
  kept = staffing.who_is_kept(entries, seats, cuts)
  lines = List.filled_by(entries.size, at => apply_cuts(entries[at], seats[at], kept[at], cuts))
  prove entries_of(lines) == entries

  proof seniors_sit_ahead(lines, cuts)
  lines
}

// Each line follows the cuts, and its seat is its person's place among these lines' attendees.
pub spec fn are_cut_by(lines: [Line], cuts: [Cut]) -> Bool {
  are_kept_by(lines, cuts) and every line in lines {
    line.follows(cuts) and meetings.is_seat_for(line.seat, line.work, entries_of(lines))
  }
}

// Someone is kept exactly when they, or someone whom they outrank, has an entry that's spared.
spec fn are_kept_by(lines: [Line], cuts: [Cut]) -> Bool {
  every line in lines {
    line.is_kept == any other in lines {
      staffing.is_spared(other.work, other.seat, cuts)
        and staffing.is_level_or_above(line.work, other.work)
    }
  }
}

spec fn entries_of(lines: [Line]) -> [Work] { lines.map(line => line.work) }

// At each meeting, a more senior attendee is seated ahead of a less senior one.
spec fn has_seniors_ahead(lines: [Line]) -> Bool {
  every senior in lines {
    every junior in lines {
      if meetings.is_senior_at_same_meeting(senior.work, junior.work) {
        senior.seat is some(higher)
          and junior.seat is some(lower)
          and higher.outranked_by < lower.outranked_by
      }
    }
  }
}

// No entry loses an hour or a cent to a cut that was chosen for other phases.
pub proof fn cuts_stay_in_their_phases(lines: [Line], cuts: [Cut]) {
  require are_cut_by(lines, cuts)
  claim every line in lines {
    every at, cut in cuts {
      if cut.phases() is some(codes) and codes.all(code => code != line.work.phase) {
        line.reductions[at] == Time {}
      }
    }
  }
}

pub spec fn Line.loses_to_a_limit(self, cuts: [Cut]) -> Bool {
  any at, taken in @reductions { cuts.get(at) is some(:overstaffing(_)) and taken != Time {} }
}

// The limits take nothing from someone who is kept at a meeting, and nothing is requested for
// anyone else there.
pub proof fn only_the_kept_are_billed(lines: [Line], cuts: [Cut]) {
  require are_cut_by(lines, cuts)
  claim every line in lines {
    if line.is_kept { not line.loses_to_a_limit(cuts) }
  }

  claim every line in lines {
    if line.work.meeting_key is not none and not line.is_kept { line.requested == Time {} }
  }
}

// Whatever the cuts are, if a staffing limit takes anything from an attendee, then all that's
// requested for that meeting is for people who outrank them.
pub proof fn nobody_is_cut_for_a_junior(lines: [Line], cuts: [Cut]) {
  require are_cut_by(lines, cuts)
  claim every reduced in lines {
    every billed in lines {
      if meetings.is_same_meeting(reduced.work, billed.work)
          and reduced.loses_to_a_limit(cuts)
          and billed.requested != Time {} {
        meetings.attendee_of(billed.work).is_ahead_of(meetings.attendee_of(reduced.work))
      }
    }
  }
}

// What a staffing limit does at each meeting, wherever it stands among the cuts.
pub proof fn the_most_senior_are_within_a_limit(
  lines: [Line],
  cuts: [Cut],
  at: Size,
  limit: Int,
  meeting: Meeting,
) {
  require are_cut_by(lines, cuts)
  require cuts.get(at) is some(:overstaffing(rule)) and rule.limit == limit

  spec attendees = meeting.attendees(entries_of(lines))
  spec within = meetings.within_limit(attendees, limit)

  // As many are within the limit as it allows, and each of them is ahead of everyone who isn't.
  claim within.size == min(limit, attendees.size)
  claim every senior in within {
    every other in attendees { within.has(other) or senior.is_ahead_of(other) }
  }

  // The cut takes nothing from them, from anyone who is kept, or in a phase that it
  // doesn't reach. Nothing is requested for the meeting's other entries.
  claim every line in lines {
    if meeting.has(line.work) {
      if within.has(meetings.attendee_of(line.work))
          or line.is_kept
          or not cuts[at].reaches(line.work) {
        line.reductions[at] == Time {}
      } else {
        line.requested == Time {}
      }
    }
  }

  // A limit without phases is never exceeded, whatever the other limits are.
  claim every line in lines {
    if cuts[at].phases() is none and meeting.has(line.work) and line.requested != Time {} {
      within.has(meetings.attendee_of(line.work))
    }
  }

  // A meeting within its limit loses nothing to it, and nor does work that isn't a meeting.
  claim every line in lines {
    if line.work.meeting_key is none or (meeting.has(line.work) and attendees.size <= limit) {
      line.reductions[at] == Time {}
    }
  }

  meetings.ranks_fill_the_limit(attendees, limit)
  meetings.ranks_follow_seniority(attendees)
}

proof fn seniors_sit_ahead(lines: [Line], cuts: [Cut]) {
  require are_cut_by(lines, cuts)
  claim has_seniors_ahead(lines)

  entries = entries_of(lines)
  prove every meeting: Meeting { meetings.are_ranked_in_order(meeting.attendees(entries)) } by {
    meetings.ranks_follow_seniority(meeting.attendees(entries))
  }
}
