// All that's promised about staffing limits, in the words that staffing.stet defines. No code here
// runs. Each promise requires only what `lines.lines_for` or `Terms.lines_for` claims of its
// result, so it holds for every request.
import ./amounts { Time }
import ./cuts { Cut }
import ./lines { Line, are_cut_by, entries_of }
import ./meetings { Meeting }
import ./pricing { EntryFacts, Terms }
import ./staffing

// ## Seats

// At each meeting, a more senior attendee is seated ahead of a less senior one.
pub proof fn seniors_sit_ahead(lines: [Line], cuts: [Cut]) {
  require are_cut_by(lines, cuts)
  claim every senior in lines {
    every junior in lines {
      if meetings.is_same_meeting(senior.work, junior.work)
          and senior.work.position.seniority.is_above(junior.work.position.seniority) {
        senior.seat is some(higher)
          and junior.seat is some(lower)
          and higher.outranked_by < lower.outranked_by
      }
    }
  }

  entries = entries_of(lines)
  prove every meeting: Meeting { meetings.are_ranked_in_order(meeting.attendees(entries)) } by {
    meetings.ranks_follow_seniority(meeting.attendees(entries))
  }
}

// A person has one position on a date, so they take one seat at a meeting.
pub proof fn each_person_takes_one_seat(terms: Terms, lines: [Line], facts: [EntryFacts]) {
  require terms.are_lines_of(lines, facts)
  claim every one in lines {
    every other in lines {
      if one.work.person == other.work.person and one.work.date == other.work.date {
        one.work.position == other.work.position
      }
    }
  }
}

// ## One limit

// What a staffing limit does at each meeting, wherever it stands among the cuts.
pub proof fn the_most_senior_are_within_a_limit(
  lines: [Line],
  cuts: [Cut],
  at: Size,
  limit: Int,
  meeting: Meeting,
) {
  require are_cut_by(lines, cuts)
  require cuts.get(at) is some(:overstaffing(rule)) and rule.limit == limit

  spec attendees = meeting.attendees(entries_of(lines))
  spec within = meetings.within_limit(attendees, limit)

  // As many are within the limit as it allows, and each of them is ahead of everyone who isn't.
  claim within.size == min(limit, attendees.size)
  claim every senior in within {
    every other in attendees { within.has(other) or senior.is_ahead_of(other) }
  }

  // The cut takes nothing from them, from anyone who is kept, or in a phase that it doesn't reach.
  // Nothing is requested for the meeting's other entries.
  claim every line in lines {
    if meeting.has(line.work) {
      if within.has(meetings.attendee_of(line.work))
          or line.is_kept
          or not cuts[at].reaches(line.work) {
        line.reductions[at] == Time {}
      } else {
        line.requested == Time {}
      }
    }
  }

  // A limit without phases is never exceeded, whatever the other limits are.
  claim every line in lines {
    if cuts[at].phases() is none and meeting.has(line.work) and line.requested != Time {} {
      within.has(meetings.attendee_of(line.work))
    }
  }

  // A meeting within its limit loses nothing to it, and nor does work that isn't a meeting.
  claim every line in lines {
    if line.work.meeting_key is none or (meeting.has(line.work) and attendees.size <= limit) {
      line.reductions[at] == Time {}
    }
  }

  meetings.ranks_fill_the_limit(attendees, limit)
  meetings.ranks_follow_seniority(attendees)
}

// ## All the limits together

// Someone is kept exactly when they, or someone whom they outrank, has an entry that's spared.
pub proof fn the_spared_and_their_seniors_are_kept(lines: [Line], cuts: [Cut]) {
  require are_cut_by(lines, cuts)
  claim every line in lines {
    line.is_kept == any other in lines {
      staffing.is_spared(other.work, other.seat, cuts)
        and staffing.is_level_or_above(line.work, other.work)
    }
  }
}

spec fn loses_to_a_limit(line: Line, cuts: [Cut]) -> Bool {
  any at, taken in line.reductions { cuts.get(at) is some(:overstaffing(_)) and taken != Time {} }
}

// The limits take nothing from someone who is kept at a meeting, and nothing is requested for
// anyone else there.
pub proof fn only_the_kept_are_billed(lines: [Line], cuts: [Cut]) {
  require are_cut_by(lines, cuts)
  claim every line in lines {
    if line.is_kept { not loses_to_a_limit(line, cuts) }
  }

  claim every line in lines {
    if line.work.meeting_key is not none and not line.is_kept { line.requested == Time {} }
  }
}

// Whatever the cuts are, if a staffing limit takes anything from an attendee, then all that's
// requested for that meeting is for people who outrank them.
pub proof fn nobody_is_cut_for_a_junior(lines: [Line], cuts: [Cut]) {
  require are_cut_by(lines, cuts)
  claim every reduced in lines {
    every billed in lines {
      if meetings.is_same_meeting(reduced.work, billed.work)
          and loses_to_a_limit(reduced, cuts)
          and billed.requested != Time {} {
        meetings.attendee_of(billed.work).is_ahead_of(meetings.attendee_of(reduced.work))
      }
    }
  }
}

// Whatever the cuts are, the limits keep or cut a person's entries for a meeting together.
pub proof fn attendees_are_cut_whole(terms: Terms, lines: [Line], facts: [EntryFacts]) {
  require terms.are_lines_of(lines, facts)

  spec cuts = terms.cuts.map(chosen => chosen.cut.value)
  claim every one in lines {
    every other in lines {
      if meetings.is_same_meeting(one.work, other.work)
          and one.work.person == other.work.person
          and loses_to_a_limit(one, cuts) {
        other.requested == Time {}
      }
    }
  }

  nobody_is_cut_for_a_junior(lines, cuts)
}
