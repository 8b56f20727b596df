// Who attended each meeting, and where each of them stands in seniority.
import time { Date }
import ./seniority { Position }
import ./work { Work }

pub data Attendee { person: Text, position: Position }

pub fn attendee_of(work: Work) -> Attendee {
  Attendee { person: work.person, position: work.position }
}

// Ties go to whoever has been that senior for longer, and then to the earlier code.
pub spec fn Attendee.is_ahead_of(self, other: Attendee) -> Bool {
  (own, theirs) = (@position, other.position)
  own.seniority.is_above(theirs.seniority)
    or (own.seniority == theirs.seniority and own.since < theirs.since)
    or (own == theirs and @person < other.person)
}

pub fn Attendee.outranks(self, other: Attendee) -> Bool {
  claim result == @is_ahead_of(other)

  (own, theirs) = (@position, other.position)
  if own.seniority != theirs.seniority { return own.seniority.level > theirs.seniority.level }
  if own.since != theirs.since { return own.since < theirs.since }
  @person < other.person
}

// Entries are for the same meeting if they name it on the same date.
pub data Meeting { date: Date, key: Text }

pub fn meeting_of(work: Work) -> Meeting? { Meeting { date: work.date, key: try work.meeting_key } }

pub type Attendance = Map<Meeting, List<Attendee>>

// Someone who has several entries for a meeting attends it once.
pub fn attendance(entries: [Work]) -> Attendance {
  claim every work in entries {
    if meeting_of(work) is some(meeting) {
      result.get(meeting) is some(attendees) and attendees.has(attendee_of(work))
    }
  }

  claim every meeting, attendees in result {
    every attendee in attendees {
      attendees.count(other => other == attendee) == 1 and any work in entries {
        meeting_of(work) == meeting and attendee_of(work) == attendee
      }
    }
  }

  var meetings = Attendance()
  for work in entries {
    meeting = meeting_of(work) else continue
    meetings.get_or_insert(meeting, []).push_unique(attendee_of(work))
  }

  meetings
}

// Where an entry's person stands at its meeting.
pub data Seat { attendees: Int, outranked_by: Int }

pub fn Seat.is_kept(self, limit: Int) -> Bool { @outranked_by < limit }

fn seat_among(attendees: [Attendee], attendee: Attendee) -> Seat {
  Seat {
    attendees: attendees.size,
    outranked_by: attendees.count(other => other.outranks(attendee)),
  }
}

// Returns none for work that isn't a meeting.
pub fn seat_of(meetings: Attendance, work: Work) -> Seat? {
  attendees = meetings.get(try meeting_of(work)) else panic("attendance covers every entry")
  seat_among(attendees, attendee_of(work))
}

pub spec fn is_senior_at_same_meeting(senior: Work, junior: Work) -> Bool {
  senior.meeting_key is not none
    and senior.meeting_key == junior.meeting_key
    and senior.date == junior.date
    and senior.position.seniority.is_above(junior.position.seniority)
}
