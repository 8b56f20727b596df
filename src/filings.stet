// What was sent to the court. A filing keeps its own copy of all that it shows, so no later change
// to the matter, or to how the figures are worked out, can alter it.
import error
import json { Json }
import sql { Row }
import time { Date }
import server/db { Tx }
import server/http { Created }
import server/owned
import server/row
import server/row_ids
import server/verbs { Verbs }
import ./access { Member, Supervisor }
import ./dates { StorableDate }
import ./itemized { Item, Items }
import ./quotas
import ./report { FiledReport, Names, Report }
import ./texts { Name }
import ./totals { Totals }

pub fn add_routes(edit router: http.Router<Text>) {
  router.query("GET /matters/:matter/filings", list_filings)
  router.with(quotas.request_limits, large => {
    large.read("GET /matters/:matter/filings/:number/tables", tables_of)
    large.read("GET /matters/:matter/filings/:number/lines", list_items)
  })

  // The largest filing saves 200 MB of tables and 2 GB of lines.
  router.with(http.Options { time_limit: 10m, cpu: 30s, memory: 2 << 30 }, long => {
    long.change("POST /matters/:matter/filings", file)
    long.change("POST /matters/:matter/filings/:number/withdraw", withdraw)
  })
}

data Summary is Row {
  number: Int,
  name: Text,
  through: Date,
  entry_count: Int,
  total: json.AsText<Totals>,
  is_withdrawn: Bool,
}

Summary is Json {
  entry_count as "entries"
  is_withdrawn as "withdrawn"
}

// A filing is never deleted, so a repeat of the request that made it may always show it.
Summary is row_ids.Searchable { skip name }

data Filing is Row { summary: Summary, names: json.AsText<Names>, tables: json.AsText<FiledReport> }

type FiledItem = Item where it.entry.note is none
data FiledLine is Row { filing: Int, date: Date, reference: Text, item: json.AsText<FiledItem> }

fn FiledLine.new(filing: Int, item: Item) -> FiledLine {
  FiledLine {
    filing,
    date: item.entry.date,
    reference: item.entry.reference,
    item: json.AsText(item),
  }
}

data NewFiling is Json { name: Name, through: StorableDate }

// The matter's lock keeps its records still from the first read to the commit.
fn file(supervisor: Supervisor, edit tx: Tx, new: NewFiling) -> Created<Summary> {
  filings = access.editable_filings(supervisor)
  number = row.required(tx.one<Int>("select count(*) from {filings}")) + 1
  quotas.enforce(:filings, number)

  records = report.read_records(supervisor.member, edit tx, :next_request(new.through))
  if records.entries.is_empty() {
    fail error.conflict("no unfiled entry is dated on or before that day", code: "nothing_to_file")
  }

  tables = records.report().without_notes()
  summary = Summary {
    number,
    name: new.name,
    through: new.through,
    entry_count: records.entries.size,
    total: json.AsText(tables.total),
    is_withdrawn: false,
  }

  tx.insert(filings, Filing {
    summary,
    names: json.AsText(records.names()),
    tables: json.AsText(tables),
  })

  _ = itemized.each_batch(supervisor.member, edit tx, records, (same, items) => {
    filed = items.map(item => FiledLine(number, item))
    _ = same.insert_all(access.editable_filed_lines(supervisor), filed)
  })

  if access.mark_filed(edit tx, supervisor, number, new.through) != summary.entry_count {
    panic("the entries that are marked as filed are those that were priced")
  }

  Created(summary)
}

fn withdraw(supervisor: Supervisor, edit tx: Tx, number: Int) {
  filings = access.editable_filings(supervisor)
  if error.found(tx.one<Bool>("select is_withdrawn from {filings} where number = {number}")) {
    fail error.conflict("filing {number} is already withdrawn", code: "already_withdrawn")
  }

  tx.execute("update {filings} set is_withdrawn = true where number = {number}")
  access.mark_unfiled(edit tx, supervisor, number)
}

data Summaries is Json { filings: List<Summary> }

fn list_filings(member: Member, edit tx: Tx) -> Summaries {
  filings = tx.all<Summary>("""
    select number, name, through, entry_count, total, is_withdrawn from {access.filings(member)}
    order by number
    """)

  Summaries { filings }
}

pub fn tables_of(member: Member, number: Int) -> Report {
  claim if succeeds {
    every row in result.by_cut { row.note is none }
  }

  filings = access.filings(member)
  error.found(
    db.one<json.AsText<FiledReport>>("select tables from {filings} where number = {number}")
  ).value
}

// What a filing's exhibit needs besides its lines.
pub data Outline is Row { names: json.AsText<Names>, total: json.AsText<Totals> }

pub fn outline_of(member: Member, number: Int) -> Outline {
  filings = access.filings(member)
  error.found(db.one<Outline>("select names, total from {filings} where number = {number}"))
}

fn list_items(member: Member, number: Int, paging: owned.Wanted<500>) -> Items {
  claim if succeeds {
    every item in result.items { item.entry.note is none }
  }

  _ = error.found(
    db.one<Int>("select number from {access.filings(member)} where number = {number}")
  )
  items_of(member, number, paging.page())
}

pub fn items_of(member: Member, number: Int, wanted: db.PageRequest) -> Items {
  filed = access.filed_lines(member).where("filing = {number}")
  page = db.page<FiledLine>(filed, "date, reference", wanted)
  Items { items: page.items.map(line => line.item.value), next: page.next }
}
