// Who attended each meeting, and where each of them stands in seniority.
import time { Date }
import ./meeting_names { MeetingKey }
import ./seniority { Position }
import ./work { Work }

pub data Attendee { person: Text, position: Position }

pub fn attendee_of(work: Work) -> Attendee {
  claim result.person == work.person and result.position == work.position

  Attendee { person: work.person, position: work.position }
}

// Ties go to whoever reached that seniority first, and then to the earlier code.
pub spec fn Attendee.is_ahead_of(self, other: Attendee) -> Bool {
  (own, theirs) = (@position, other.position)
  own.seniority.is_above(theirs.seniority)
    or (own.seniority == theirs.seniority and own.since < theirs.since)
    or (own == theirs and @person < other.person)
}

pub fn Attendee.outranks(self, other: Attendee) -> Bool {
  claim result == @is_ahead_of(other)

  (own, theirs) = (@position, other.position)
  if own.seniority != theirs.seniority { return own.seniority.level > theirs.seniority.level }
  if own.since != theirs.since { return own.since < theirs.since }
  @person < other.person
}

// Entries are for the same meeting if they name it on the same date.
pub data Meeting { date: Date, key: MeetingKey }

pub fn meeting_of(work: Work) -> Meeting? { Meeting { date: work.date, key: try work.meeting_key } }

pub spec fn Meeting.has(self, work: Work) -> Bool {
  work.date == @date and work.meeting_key == @key
}

// Everyone who has an entry for this meeting, once each.
pub spec fn Meeting.attendees(self, entries: [Work]) -> [Attendee] {
  claim result.all_distinct(attendee => attendee)
  claim every work in entries {
    if @has(work) { result.has(attendee_of(work)) }
  }

  claim every attendee in result {
    any work in entries { @has(work) and attendee_of(work) == attendee }
  }

  last = entries.last() else return []
  earlier = @attendees(entries[..entries.size - 1])
  if @has(last) and not earlier.has(attendee_of(last)) {
    earlier + [attendee_of(last)]
  } else {
    earlier
  }
}

pub type Attendance = Map<Meeting, List<Attendee>>

// Someone who has several entries for a meeting attends it once.
pub fn attendance(entries: [Work]) -> Attendance {
  claim every work in entries {
    if meeting_of(work) is some(meeting) {
      result.get(meeting) is some(attendees) and attendees.has(attendee_of(work))
    }
  }

  claim every meeting, attendees in result {
    every attendee in attendees {
      attendees.count(other => other == attendee) == 1 and any work in entries {
        meeting_of(work) == meeting and attendee_of(work) == attendee
      }
    }
  }

  claim every meeting: Meeting { (result.get(meeting) else []) == meeting.attendees(entries) }

  var meetings = Attendance()
  for at, work in entries {
    invariant every meeting: Meeting {
      (meetings.get(meeting) else []) == meeting.attendees(entries[..at])
    }

    meeting = meeting_of(work) else continue
    meetings.get_or_insert(meeting, []).push_unique(attendee_of(work))
  }

  meetings
}

// Where an entry's person stands at its meeting.
pub data Seat { attendees: Int, outranked_by: Int }

pub fn Seat.is_within(self, limit: Int) -> Bool { @outranked_by < limit }

fn seat_among(attendees: [Attendee], attendee: Attendee) -> Seat {
  Seat {
    attendees: attendees.size,
    outranked_by: attendees.count(other => other.outranks(attendee)),
  }
}

// Returns none for work that isn't a meeting.
pub fn seat_of(meetings: Attendance, work: Work) -> Seat? {
  attendees = meetings.get(try meeting_of(work)) else panic("attendance covers every entry")
  seat_among(attendees, attendee_of(work))
}

pub spec fn is_same_meeting(one: Work, other: Work) -> Bool {
  one.meeting_key is not none and one.meeting_key == other.meeting_key and one.date == other.date
}

spec fn ahead_of(attendees: [Attendee], attendee: Attendee) -> Int {
  attendees.count(other => other.is_ahead_of(attendee))
}

// Only work at a meeting has a seat, which counts that meeting's attendees and nobody else.
pub spec fn is_seat_for(seat: Seat?, work: Work, entries: [Work]) -> Bool {
  key = work.meeting_key else return seat is none
  attendees = Meeting { date: work.date, key }.attendees(entries)
  seat is some(held)
    and held.attendees == attendees.size
    and held.outranked_by == ahead_of(attendees, attendee_of(work))
}

// The attendees who are within one staffing limit. That alone doesn't say who is kept.
pub spec fn within_limit(attendees: [Attendee], limit: Int) -> [Attendee] {
  attendees.filter(attendee => ahead_of(attendees, attendee) < limit)
}

// ## Steps for the proofs in staffing_promises.stet

// No two attendees share a rank, so exactly `limit` of them rank within it.
pub proof fn ranks_fill_the_limit(attendees: [Attendee], limit: Int) {
  require attendees.all_distinct(attendee => attendee), limit >= 0
  claim within_limit(attendees, limit).size == min(limit, attendees.size)

  prove every attendee in attendees { 0 <= ahead_of(attendees, attendee) < attendees.size }
  prove attendees.all_distinct(attendee => ahead_of(attendees, attendee))

  pigeonhole_in_range(
    within_limit(attendees, limit),
    attendee => ahead_of(attendees, attendee),
    0,
    limit,
  )
  others = attendees.filter(attendee => ahead_of(attendees, attendee) >= limit)
  pigeonhole_in_range(
    others,
    attendee => ahead_of(attendees, attendee),
    min(limit, attendees.size),
    attendees.size,
  )

  // Neither group has more people than ranks, and together they're everyone, so both are full.
  prove within_limit(attendees, limit).size + others.size == attendees.size
}

pub spec fn are_ranked_in_order(attendees: [Attendee]) -> Bool {
  every senior in attendees {
    every junior in attendees {
      if senior.is_ahead_of(junior) { ahead_of(attendees, senior) < ahead_of(attendees, junior) }
    }
  }
}

// Whoever outranks the senior also outranks the junior, and so does the senior.
pub proof fn ranks_follow_seniority(attendees: [Attendee]) { claim are_ranked_in_order(attendees) }
