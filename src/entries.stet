// Time entries, as they were recorded. A cut never changes one.
import error
import json { Json }
import sql { Row }
import time { Date }
import unicode
import server/db { Page, Tx }
import server/http { Created }
import server/owned
import server/row
import server/verbs { Verbs }
import ./access { Member, Preparer }
import ./amounts { Hours }
import ./days { Day, DayHours }
import ./entry_csv
import ./meeting_names { StoredName }
import ./meetings { Meeting }
import ./notes
import ./pricing
import ./quotas
import ./texts { Code, Description, Name, Note }

pub fn add_routes(edit router: http.Router<Text>) {
  // These may read the name of every filed meeting.
  router.with(pricing.request_limits, large => {
    large.change("PATCH /matters/:matter/entries/:reference", correct_entry)
    large.with(http.Options { max_body: 10 << 20 }, batches => {
      batches.change("POST /matters/:matter/entries", load_json)
      batches.change("POST /matters/:matter/entries.csv", load_csv)
    })
  })

  router.query("GET /matters/:matter/entries", list_entries)
  router.query("GET /matters/:matter/entries/:reference", show_entry)
  router.change("DELETE /matters/:matter/entries/:reference", delete_entry)
}

pub type RecordedHours = Hours where 0.01 <= it <= 24

// Postgres has no year 0000, and its own refusal doesn't say which entry it was.
pub type EntryDate = Date where it.year >= 1, "can't be in the year 0000"

pub data Entry {
  reference: Code,  // the billing system's id, which stops an entry from being loaded twice
  date: EntryDate,
  person: Code,
  phase: Code,
  legal_claim: Code,
  hours: RecordedHours,
  description: Description,
  meeting: Name? = none,
  is_travel: Bool = false,
  is_vague: Bool = false,
  note: Note? = none,
}

pub Entry is Json {
  legal_claim as "claim"
  is_travel as "travel"
  is_vague as "vague"
}

pub Entry is Row

fn list_entries(member: Member, edit tx: Tx, paging: owned.Wanted<500>) -> Page<Entry> {
  claim if succeeds and member.role is :reviewer {
    every entry in result.items { entry.note is none }
  }

  notes.read_entries(member, edit tx, :recorded, paging.page())
}

fn show_entry(member: Member, edit tx: Tx, reference: Code) -> Entry {
  claim if succeeds and member.role is :reviewer { result.note is none }

  error.found(notes.read_entry(member, edit tx, reference))
}

// What the cuts need to know about an entry's text is saved beside it, so that the tables can be
// made without reading that text.
data StoredEntry is Row { entry: Entry, meeting_name: StoredName, word_count: Int }

fn stored(take entry: Entry) -> StoredEntry {
  meeting_name = StoredName(entry.meeting)
  word_count = unicode.words(entry.description).size
  StoredEntry { entry, meeting_name, word_count }
}

pub fn Entry.is_for_meeting(self) -> Bool { StoredName(@meeting).key() is not none }

// A note gets into no other column, where a reviewer could read it or see its effect on a cut.
pub proof fn note_is_stored_apart(entry: Entry, note: Note?) {
  claim stored(Entry { ..entry, note })
    == StoredEntry { ..stored(entry), entry: Entry { ..entry, note } }
}

data Batch is Json { entries: List<Entry> }
data Loaded is Json { loaded: Int }

fn load_json(preparer: Preparer, edit tx: Tx, batch: Batch) -> Created<Loaded> {
  Created(load(preparer, edit tx, batch.entries))
}

fn load_csv(preparer: Preparer, edit tx: Tx, body: http.Body) -> Created<Loaded> {
  text = body.bytes.utf8() else fail error.bad_request("the file has to be in UTF-8")
  Created(load(preparer, edit tx, entry_csv.read_entries(text)))
}

// Saves all the entries, or none. `replaced` is what a correction has just deleted.
fn load(preparer: Preparer, edit tx: Tx, entries: [Entry], replaced: [Entry] = []) -> Loaded {
  rows = access.editable_entries(preparer)
  refuse_repeats(preparer, edit tx, entries)
  refuse_unknown_codes(preparer, edit tx, entries)
  quotas.enforce(:entries, row.required(tx.one<Int>("select count(*) from {rows}")) + entries.size)
  refuse_impossible_days(preparer, edit tx, entries, replaced)

  added = entries.map(entry => stored(entry))
  refuse_filed_meetings(preparer, edit tx, added, replaced)
  Loaded { loaded: tx.insert_all(rows, added) }
}

// The table's keys refuse the same things as these two functions, but can't say which entry it was.
fn refuse_repeats(preparer: Preparer, edit tx: Tx, entries: [Entry]) {
  references: List<Text> = entries.map(entry => entry.reference)
  var seen = Set.of(
    tx.all<Text>(
      "select reference from {access.editable_entries(preparer)} where reference = any({references})"
    )
  )
  for entry in entries {
    if not seen.add(entry.reference) {
      fail about(entry.reference, error.conflict("would be loaded twice", code: "repeated_entry"))
    }
  }
}

fn refuse_unknown_codes(preparer: Preparer, edit tx: Tx, entries: [Entry]) {
  people = Set.of(tx.all<Text>("select code from {access.editable_people(preparer)}"))
  phases = Set.of(tx.all<Text>("select code from {access.editable_phases(preparer)}"))
  claims = Set.of(tx.all<Text>("select code from {access.editable_claims(preparer)}"))
  for entry in entries {
    if not people.has(entry.person) { fail unknown(entry, "person") }
    if not phases.has(entry.phase) { fail unknown(entry, "phase") }
    if not claims.has(entry.legal_claim) { fail unknown(entry, "claim") }
  }
}

fn unknown(entry: Entry, kind: Literal) -> error.Error {
  about(
    entry.reference,
    error.bad_request("names a {kind} that this matter doesn't have", code: "unknown_code"),
  )
}

fn Entry.day_hours(self) -> DayHours {
  DayHours { day: Day { date: @date, person: @person }, hours: @hours }
}

// The database doesn't enforce this, so it relies on the matter's lock.
fn refuse_impossible_days(preparer: Preparer, edit tx: Tx, added: [Entry], replaced: [Entry]) {
  dates = added.map(entry => entry.date)
  others = tx.all<DayHours>("""
    select date, person, sum(hours) as hours from {access.editable_entries(preparer)}
    where date between {dates.min()} and {dates.max()}
    group by date, person
    """)

  before = others + replaced.map(entry => entry.day_hours())
  after = others + added.map(entry => entry.day_hours())
  DayHours { day, hours } = days.first_impossible(before, after) else return
  refusal = error.conflict("would have {hours} hours, which is over 24", code: "impossible_day")
  fail error.with_field(refusal, "{day.person} on {day.date}")
}

data FiledMeeting is Row { date: Date, name: StoredName, filed_in: Int }

fn meeting_on(date: Date, name: StoredName) -> Meeting? { Meeting { date, key: try name.key() } }

fn StoredEntry.meeting(self) -> Meeting? { meeting_on(@entry.date, @meeting_name) }

// If a meeting were split between requests, each of them would fill its staffing limit.
fn refuse_filed_meetings(preparer: Preparer, edit tx: Tx, added: [StoredEntry], replaced: [Entry]) {
  dates = added.filter_map(new => new.meeting()?.date)
  if dates.is_empty() { return }

  filed = tx.all<FiledMeeting>("""
    select distinct date, meeting_key, filed_in from {access.editable_entries(preparer)}
    where date between {dates.min()} and {dates.max()}
      and meeting_key is not null and filed_in is not null
    """)

  numbers =
    Map.of_pairs(filed.filter_map(held => (try meeting_on(held.date, held.name), held.filed_in)))
  for new in added {
    meeting = new.meeting() else continue
    number = numbers.get(meeting) else continue

    // An earlier release told more names apart, so a corrected entry may already be in the meeting.
    if replaced.any(before => stored(before).meeting() == meeting) { continue }
    refusal = error.conflict("is for a meeting that's in filing {number}", code: "filed_meeting")
    fail about(new.entry.reference, refusal)
  }
}

// Adds the entry's reference to the message that the caller gets.
pub fn about(reference: Str, take failure: error.Error) -> error.Error {
  error.with_field(failure, reference)
}

fn correct_entry(preparer: Preparer, edit tx: Tx, reference: Code, patch: http.Patch<Entry>) {
  rows = access.editable_entries(preparer)
  before = error.found(tx.one<Entry>("select * from {rows} where reference = {reference}"))
  corrected = patch.applied_to(before)

  // A note is no part of a request, so it can change even while its entry is filed.
  if corrected == Entry { ..before, note: corrected.note } {
    return tx.must_change("update {rows} set note = {corrected.note} where reference = {reference}")
  }

  // Loading it afresh gives a correction the same checks as a new entry.
  delete_entry(preparer, edit tx, reference)
  _ = load(preparer, edit tx, [corrected], replaced: [before])
}

fn delete_entry(preparer: Preparer, edit tx: Tx, reference: Code) {
  rows = access.editable_entries(preparer)
  filed_in = tx.one<Int>(
    "select filed_in from {rows} where reference = {reference} and filed_in is not null"
  )
  if filed_in is some(number) {
    refusal =
      error.conflict("is in filing {number}, so only its note can change", code: "filed_entry")
    fail about(reference, refusal)
  }

  tx.must_change("delete from {rows} where reference = {reference}")
}
