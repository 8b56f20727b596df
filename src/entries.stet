// Time entries, as they were recorded. A cut never changes one.
import error
import json { Json }
import sql { Row }
import unicode
import ./amounts { Hours }
import ./dates { StorableDate }
import ./meeting_names { StoredName }
import ./texts { Code, Description, Name, Note }

pub type RecordedHours = Hours where 0.01 <= it <= 24

pub data Entry {
  reference: Code,  // the billing system's id, which stops an entry from being loaded twice
  date: StorableDate,
  person: Code,
  phase: Code,
  legal_claim: Code,
  hours: RecordedHours,
  description: Description,
  meeting: Name? = none,
  is_travel: Bool = false,
  is_vague: Bool = false,
  note: Note? = none,
}

pub Entry is Json {
  legal_claim as "claim"
  is_travel as "travel"
  is_vague as "vague"
}

pub Entry is Row

// What the cuts need to know about an entry's text is saved beside it, so that the tables can be
// made without reading that text.
pub type StoredEntry {
  pub readonly entry: Entry,
  pub readonly meeting_name: StoredName,
  word_count: Int,
}

pub StoredEntry is Row

pub fn stored(take entry: Entry) -> StoredEntry {
  meeting_name = StoredName(entry.meeting)
  word_count = unicode.words(entry.description).size
  StoredEntry { entry, meeting_name, word_count }
}

pub fn Entry.is_for_meeting(self) -> Bool { StoredName(@meeting).key() is not none }

// A note gets into no other column, where a reviewer could read it or see its effect on a cut.
pub proof fn note_is_stored_apart(entry: Entry, note: Note?) {
  claim stored(Entry { ..entry, note })
    == StoredEntry { ..stored(entry), entry: Entry { ..entry, note } }
}

// Puts the entry's reference before the refusal's message, as in "T1: would be loaded twice".
pub fn with_reference(take refusal: error.Error, reference: Str) -> error.Error {
  error.with_field(refusal, reference)
}
