// What was sent to the court. A filing keeps its own copy of all that it shows, so no later change
// to the matter, or to how the figures are worked out, can alter it.
import error
import json { Json }
import sql { Row }
import time { Date }
import server/db { Tx }
import server/http { Created }
import server/row
import server/row_ids
import server/verbs { Verbs }
import ./access { Member, Supervisor }
import ./entries { EntryDate }
import ./pricing
import ./quotas
import ./report { FiledReport, Names, Report }
import ./texts { Name }
import ./totals { Totals }

pub fn add_routes(edit router: http.Router<Text>) {
  router.query("GET /matters/:matter/filings", list_filings)
  router.with(pricing.request_limits, large => {
    large.change("POST /matters/:matter/filings", file)
    large.read("GET /matters/:matter/filings/:number/tables", tables_of)
  })
}

data Summary is Row {
  number: Int,
  name: Text,
  through: Date,
  entry_count: Int,
  total: json.AsText<Totals>,
  is_withdrawn: Bool,
}

Summary is Json {
  entry_count as "entries"
  is_withdrawn as "withdrawn"
}

// A filing is never deleted, so a repeat of the request that made it may always show it.
Summary is row_ids.Searchable { skip name }

data Filing is Row { summary: Summary, names: json.AsText<Names>, tables: json.AsText<FiledReport> }
data NewFiling is Json { name: Name, through: EntryDate }

// The matter's lock keeps its records still from the first read to the commit.
fn file(supervisor: Supervisor, edit tx: Tx, new: NewFiling) -> Created<Summary> {
  filings = access.editable_filings(supervisor)
  number = row.required(tx.one<Int>("select count(*) from {filings}")) + 1
  quotas.enforce(:filings, number)

  records = report.read_records(supervisor.member, edit tx, :next_request(new.through))
  if records.entries.is_empty() {
    fail error.conflict("no unfiled entry is dated on or before that day", code: "nothing_to_file")
  }

  tables = records.report().without_notes()
  summary = Summary {
    number,
    name: new.name,
    through: new.through,
    entry_count: records.entries.size,
    total: json.AsText(tables.total),
    is_withdrawn: false,
  }

  tx.insert(filings, Filing {
    summary,
    names: json.AsText(records.names()),
    tables: json.AsText(tables),
  })

  if access.mark_filed(edit tx, supervisor, number, new.through) != summary.entry_count {
    panic("the entries that are marked as filed are those that were priced")
  }

  Created(summary)
}

data Summaries is Json { filings: List<Summary> }

fn list_filings(member: Member, edit tx: Tx) -> Summaries {
  filings = tx.all<Summary>("""
    select number, name, through, entry_count, total, is_withdrawn from {access.filings(member)}
    order by number
    """)

  Summaries { filings }
}

pub fn tables_of(member: Member, number: Int) -> Report {
  claim if succeeds {
    every row in result.by_cut { row.note is none }
  }

  filings = access.filings(member)
  error.found(
    db.one<json.AsText<FiledReport>>("select tables from {filings} where number = {number}")
  ).value
}
