// What the cuts and the tables know about a time entry. It has no note, so they can't leak one.
import time { Date }
import ./amounts { EntryHours, HourlyRate }
import ./meeting_names { MeetingKey }
import ./seniority { Position }

pub data Work {
  date: Date,
  person: Text,
  position: Position,  // the person's seniority on that date, and when they first reached it
  phase: Text,
  legal_claim: Text,
  hours: EntryHours,
  rate: HourlyRate,
  meeting_key: MeetingKey?,
  word_count: Int,  // of the description
  is_travel: Bool,
  is_marked_vague: Bool,
}
