// The routes that read, load and correct a matter's entries.
import error
import json { Json }
import server/db { Page, Tx }
import server/http { Created }
import server/owned
import server/verbs { Verbs }
import ./access { Member, Preparer }
import ./entries { Entry }
import ./entry_changes
import ./entry_csv
import ./notes
import ./quotas
import ./texts { Code }

pub fn add_routes(edit router: http.Router<Text>) {
  // These may read the name of every filed meeting.
  router.with(quotas.request_limits, large => {
    large.change("PATCH /matters/:matter/entries/:reference", entry_changes.correct)
    large.with(http.Options { max_body: 10 << 20 }, batches => {
      batches.change("POST /matters/:matter/entries", load_json)
      batches.change("POST /matters/:matter/entries.csv", load_csv)
    })
  })

  router.query("GET /matters/:matter/entries", list_entries)
  router.query("GET /matters/:matter/entries/:reference", show_entry)
  router.change("DELETE /matters/:matter/entries/:reference", entry_changes.delete)
}

fn list_entries(member: Member, edit tx: Tx, paging: owned.Wanted<500>) -> Page<Entry> {
  claim if succeeds and member.role is :reviewer {
    every entry in result.items { entry.note is none }
  }

  notes.read_entries(member, edit tx, :recorded, paging.page())
}

fn show_entry(member: Member, edit tx: Tx, reference: Code) -> Entry {
  claim if succeeds and member.role is :reviewer { result.note is none }

  error.found(notes.read_entry(member, edit tx, reference))
}

data Batch is Json { entries: List<Entry> }
data Loaded is Json { loaded: Int }

fn load_json(preparer: Preparer, edit tx: Tx, batch: Batch) -> Created<Loaded> {
  Created(Loaded { loaded: entry_changes.load(preparer, edit tx, batch.entries) })
}

fn load_csv(preparer: Preparer, edit tx: Tx, body: http.Body) -> Created<Loaded> {
  text = body.bytes.utf8() else fail error.bad_request("the file has to be in UTF-8")
  batch = entry_csv.read_entries(text)
  Created(Loaded { loaded: entry_changes.load(preparer, edit tx, batch) })
}
