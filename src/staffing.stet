// Who is kept at each meeting, under all of a matter's staffing limits together. Three words build
// on each other:
// - An attendee is *within* one limit if fewer than that many outrank them, and otherwise *past*
//   it.
// - An entry is *spared* if its person is within every limit that reaches its phase.
// - An attendee is *kept* if they have a spared entry, or outrank someone who does.
//
// The claims here are steps toward those in staffing_promises.stet.
import ./cuts { Cut }
import ./meetings { Attendee, Meeting, Seat, attendee_of, meeting_of }
import ./work { Work }

pub spec fn is_spared(work: Work, seat: Seat?, cuts: [Cut]) -> Bool {
  seat is some(held) and every cut in cuts {
    if cut is :overstaffing(rule) and cut.reaches(work) { held.outranked_by < rule.limit }
  }
}

fn is_within_every_limit(work: Work, seat: Seat?, cuts: [Cut]) -> Bool {
  claim result == is_spared(work, seat, cuts)

  held = seat else return false
  not cuts.any(cut => {
    cut is :overstaffing(rule) and not held.is_within(rule.limit) and cut.covers(work.phase)
  })
}

// Whether `work` is at the same meeting as `other`, and is by the same attendee or a higher one.
pub spec fn is_level_or_above(work: Work, other: Work) -> Bool {
  meetings.is_same_meeting(work, other) and not attendee_of(other).is_ahead_of(attendee_of(work))
}

// Returns each meeting's lowest-ranked attendee who has an entry that's spared.
fn last_kept(entries: [Work], seats: [Seat?], cuts: [Cut]) -> Map<Meeting, Attendee> {
  require seats.size == entries.size
  claim are_last_kept(result, entries, seats, cuts, entries.size)

  var lowest = Map<Meeting, Attendee>()
  for at, work in entries {
    invariant are_last_kept(lowest, entries, seats, cuts, at)

    meeting = meeting_of(work) else continue
    if not is_within_every_limit(work, seats[at], cuts) { continue }
    attendee = attendee_of(work)
    if lowest.get(meeting) is some(known) and not known.outranks(attendee) { continue }
    lowest[meeting] = attendee
  }

  lowest
}

// Of the first `count` entries, each meeting's attendee in `lowest` has one that's spared, and
// nobody below them does.
spec fn are_last_kept(
  lowest: Map<Meeting, Attendee>,
  entries: [Work],
  seats: [Seat?],
  cuts: [Cut],
  count: Int,
) -> Bool {
  count <= entries.size
    and seats.size == entries.size
    and (every meeting, last in lowest {
      any at in 0..count {
        meeting.has(entries[at])
          and attendee_of(entries[at]) == last
          and is_spared(entries[at], seats[at], cuts)
      }
    })
    and every at in 0..count {
      if meeting_of(entries[at]) is some(meeting) and is_spared(entries[at], seats[at], cuts) {
        lowest.get(meeting) is some(last) and not last.is_ahead_of(attendee_of(entries[at]))
      }
    }
}

// Says of each entry whether its person is kept at its meeting, and so loses nothing there to any
// limit.
pub fn who_is_kept(entries: [Work], seats: [Seat?], cuts: [Cut]) -> List<Bool> {
  require seats.size == entries.size
  claim result.size == entries.size and every at, work in entries {
    result[at] == any other_at, other in entries {
      is_spared(other, seats[other_at], cuts) and is_level_or_above(work, other)
    }
  }

  lowest = last_kept(entries, seats, cuts)
  entries.map(work => {
    meeting_of(work) is some(meeting)
      and lowest.get(meeting) is some(last)
      and not last.outranks(attendee_of(work))
  })
}
