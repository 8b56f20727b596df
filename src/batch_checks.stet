// The reasons to refuse a batch of entries, or a correction, given what the matter already has.
// `entry_changes.load` makes these checks, and its order decides which refusal a caller gets.
import error
import sql { Row }
import time { Date }
import server/db { Tx }
import ./access { Preparer }
import ./days { Day, DayHours }
import ./entries { Entry, StoredEntry }
import ./meeting_names { StoredName }
import ./meetings { Meeting }

// All of the matter's entries, whether or not they're filed.
pub type SavedEntries = sql.Rows<access.Entries>

// The table's keys refuse the same things as these two functions, but can't say which entry it was.
pub fn refuse_repeats(edit tx: Tx, saved: SavedEntries, batch: [Entry]) {
  references: List<Text> = batch.map(entry => entry.reference)
  var seen =
    Set.of(tx.all<Text>("select reference from {saved} where reference = any({references})"))
  for entry in batch {
    if not seen.add(entry.reference) {
      refusal = error.conflict("would be loaded twice", code: "repeated_entry")
      fail entries.with_reference(refusal, entry.reference)
    }
  }
}

pub fn refuse_unknown_codes(preparer: Preparer, edit tx: Tx, batch: [Entry]) {
  people = Set.of(tx.all<Text>("select code from {access.editable_people(preparer)}"))
  phases = Set.of(tx.all<Text>("select code from {access.editable_phases(preparer)}"))
  claims = Set.of(tx.all<Text>("select code from {access.editable_claims(preparer)}"))
  for entry in batch {
    if not people.has(entry.person) { fail unknown(entry, "person") }
    if not phases.has(entry.phase) { fail unknown(entry, "phase") }
    if not claims.has(entry.legal_claim) { fail unknown(entry, "claim") }
  }
}

fn unknown(entry: Entry, kind: Literal) -> error.Error {
  refusal = error.bad_request("names a {kind} that this matter doesn't have", code: "unknown_code")
  entries.with_reference(refusal, entry.reference)
}

fn day_hours(entry: Entry) -> DayHours {
  DayHours { day: Day { date: entry.date, person: entry.person }, hours: entry.hours }
}

// The database doesn't enforce this, so it relies on the matter's lock.
pub fn refuse_impossible_days(edit tx: Tx, saved: SavedEntries, added: [Entry], replaced: [Entry]) {
  dates = added.map(entry => entry.date)
  others = tx.all<DayHours>("""
    select date, person, sum(hours) as hours from {saved}
    where date between {dates.min()} and {dates.max()}
    group by date, person
    """)

  before = others + replaced.map(day_hours)
  after = others + added.map(day_hours)
  DayHours { day, hours } = days.first_impossible(before, after) else return
  refusal = error.conflict("would have {hours} hours, which is over 24", code: "impossible_day")
  fail error.with_field(refusal, "{day.person} on {day.date}")
}

data FiledMeeting is Row { date: Date, name: StoredName, filed_in: Int }

fn meeting_on(date: Date, name: StoredName) -> Meeting? { Meeting { date, key: try name.key() } }

fn meeting_of(stored: StoredEntry) -> Meeting? {
  meeting_on(stored.entry.date, stored.meeting_name)
}

// If a meeting were split between requests, each of them would fill its staffing limit.
pub fn refuse_filed_meetings(
  edit tx: Tx,
  saved: SavedEntries,
  added: [StoredEntry],
  replaced: [Entry],
) {
  dates = added.filter_map(new => meeting_of(new)?.date)
  if dates.is_empty() { return }

  filed = tx.all<FiledMeeting>("""
    select distinct date, meeting_key, filed_in from {saved}
    where date between {dates.min()} and {dates.max()}
      and meeting_key is not null and filed_in is not null
    """)

  numbers =
    Map.of_pairs(filed.filter_map(held => (try meeting_on(held.date, held.name), held.filed_in)))
  for new in added {
    meeting = meeting_of(new) else continue
    number = numbers.get(meeting) else continue

    // An earlier release told more names apart, so a corrected entry may already be in the meeting.
    if replaced.any(before => meeting_of(entries.stored(before)) == meeting) { continue }
    refusal = error.conflict("is for a meeting that's in filing {number}", code: "filed_meeting")
    fail entries.with_reference(refusal, new.entry.reference)
  }
}
