// Every change to a matter's entries, apart from filing them. As package.stet enforces, no other
// module can save one, so none is saved without its checks.
import error
import server/db { Tx }
import server/http
import server/row
import ./access { Preparer }
import ./batch_checks
import ./entries { Entry }
import ./quotas
import ./texts { Code }

// Saves all of the batch or none, and returns its size. `replaced` is what a correction has just
// deleted.
pub fn load(preparer: Preparer, edit tx: Tx, batch: [Entry], replaced: [Entry] = []) -> Int {
  rows = access.editable_entries(preparer)
  saved = rows.read_only()
  batch_checks.refuse_repeats(edit tx, saved, batch)
  batch_checks.refuse_unknown_codes(preparer, edit tx, batch)
  quotas.enforce(:entries, row.required(tx.one<Int>("select count(*) from {saved}")) + batch.size)
  batch_checks.refuse_impossible_days(edit tx, saved, batch, replaced)

  added = batch.map(entry => entries.stored(entry))
  batch_checks.refuse_filed_meetings(edit tx, saved, added, replaced)
  tx.insert_all(rows, added)
}

pub fn correct(preparer: Preparer, edit tx: Tx, reference: Code, patch: http.Patch<Entry>) {
  rows = access.editable_entries(preparer)
  before = error.found(tx.one<Entry>("select * from {rows} where reference = {reference}"))
  corrected = patch.applied_to(before)

  // A note is no part of a request, so it can change even while its entry is filed.
  if corrected == Entry { ..before, note: corrected.note } {
    return tx.must_change("update {rows} set note = {corrected.note} where reference = {reference}")
  }

  // Loading it afresh gives a correction the same checks as a new entry.
  delete(preparer, edit tx, reference)
  _ = load(preparer, edit tx, [corrected], replaced: [before])
}

pub fn delete(preparer: Preparer, edit tx: Tx, reference: Code) {
  rows = access.editable_entries(preparer)
  filed_in = tx.one<Int>(
    "select filed_in from {rows} where reference = {reference} and filed_in is not null"
  )
  if filed_in is some(number) {
    refusal =
      error.conflict("is in filing {number}, so only its note can change", code: "filed_entry")
    fail entries.with_reference(refusal, reference)
  }

  tx.must_change("delete from {rows} where reference = {reference}")
}
