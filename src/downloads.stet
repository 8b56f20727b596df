// The CSV files. Each table has one, to paste into the motion, and the exhibit has all the lines.
import csv
import error
import json { Json }
import server/db
import server/http
import server/sheets
import server/verbs { Verbs }
import ./access { Member }
import ./filings
import ./itemized { Item }
import ./previews { Preview }
import ./quotas
import ./report { Names, Report, ReportRow }
import ./totals { Totals }

pub fn add_routes(edit router: http.Router<Text>) {
  router.with(quotas.request_limits, large => {
    large.read("GET /matters/:matter/tables/:exhibit/csv", download_table)
    large.stream("GET /matters/:matter/lines/csv", download_exhibit)
    large.read("GET /matters/:matter/filings/:number/tables/:exhibit/csv", download_filed_table)
    large.stream("GET /matters/:matter/filings/:number/lines/csv", download_filed_exhibit)
  })
}

// ## The tables

type TableName = by_person | by_phase | by_person_and_phase | by_claim | by_rate | by_cut
TableName is Json

// The 404 for an unknown table gives the path parameter's name, so `exhibit` is part of the API in
// these two handlers, though it names a table.
fn download_table(
  member: Member,
  request: http.Request,
  exhibit: TableName,
  preview: Preview,
) -> http.Response {
  table_file(report.report_for(member, request, preview), exhibit)
}

fn download_filed_table(member: Member, number: Int, exhibit: TableName) -> http.Response {
  table_file(filings.tables_of(member, number), exhibit)
}

fn table_file(tables: Report, table_name: TableName) -> http.Response {
  sheet = match table_name {
    :by_person => totals_sheet(["Person"], tables.by_person, tables.total)
    :by_phase => totals_sheet(["Phase"], tables.by_phase, tables.total)
    :by_person_and_phase =>
      totals_sheet(["Person", "Phase"], tables.by_person_and_phase, tables.total)
    :by_claim => totals_sheet(["Claim"], tables.by_claim, tables.total)
    :by_rate => totals_sheet(["Person", "Year", "Seniority", "Rate"], tables.by_rate, tables.total)
    :by_cut => cuts_sheet(tables)
  }

  sheets.download("{table_name.name}.csv", sheet)
}

const figure_titles: List<Text> = [
  "Hours worked", "Hours cut", "Hours requested", "Amount worked", "Amount cut", "Amount requested",
]

fn figures(totals: Totals) -> List<Text> {
  times = [totals.worked, totals.cut, totals.requested]
  times.map(time => time.hours.text()) + times.map(time => time.amount.text())
}

fn labels(row: ReportRow) -> List<Text> {
  var cells = List<Text>()
  if row.person is some(person) { cells.push(person.name) }
  if row.phase is some(phase) { cells.push(phase.name) }
  if row.legal_claim is some(legal_claim) { cells.push(legal_claim.name) }
  if row.year is some(year) { cells.push("{year}") }
  if row.seniority is some(seniority) { cells.push(seniority.name.replace("_", " ")) }
  if row.rate is some(rate) { cells.push(rate.text()) }
  cells
}

fn totals_sheet(titles: List<Text>, rows: [ReportRow], total: Totals) -> csv.Writer {
  var sheet = csv.Writer.for_people(',')
  sheet.write_row(titles + figure_titles)
  for row in rows { sheet.write_row(labels(row) + figures(row.totals.value)) }

  sheet.write_row(total_cells(titles.size, total))
  sheet
}

fn total_cells(label_count: Size, total: Totals) -> List<Text> {
  var total_labels: List<Text> = ["Total"]
  total_labels.grow_to(label_count, "")
  total_labels + figures(total)
}

// A file is likely to leave the firm, so it has no notes, whoever downloads it.
fn cuts_sheet(tables: Report) -> csv.Writer {
  var sheet = csv.Writer.for_people(',')
  sheet.write_row(["Step", "Rule", "Hours cut", "Amount cut"])
  for row in tables.by_cut {
    sheet.write_row(["{row.step}", row.rule, row.cut.hours.text(), row.cut.amount.text()])
  }

  sheet.write_row(["Total", "", tables.total.cut.hours.text(), tables.total.cut.amount.text()])
  sheet
}

// ## The exhibit
// It can be too large to hold in memory, so it's sent as it's read.

fn download_exhibit(
  member: Member,
  edit out: http.Stream,
  request: http.Request,
  preview: Preview,
) {
  scope = preview.check_query(request)
  db.long_snapshot(edit out, (tx, stream) => {
    records = report.read_records(member, edit tx, scope)
    send_exhibit(edit stream, records.names(), add => {
      itemized.each_batch(member, edit tx, records, (_, items) => add(items))
    })
  })
}

// A filing never changes, so its pages need no snapshot.
fn download_filed_exhibit(member: Member, edit out: http.Stream, number: Int) {
  outline = filings.outline_of(member, number)
  send_exhibit(edit out, outline.names.value, add => {
    var wanted = db.PageRequest { limit: 500 }
    loop {
      page = filings.items_of(member, number, wanted)
      add(page.items)
      wanted.after = page.next else break
    }

    outline.total.value
  })
}

// `fill` passes on a request's items in batches, and returns the total of its tables.
fn send_exhibit(
  edit out: http.Stream,
  names: Names,
  fill: fn(fn([Item]) fails error.Error) -> Totals fails error.Error,
) {
  out.send_with(http.bytes(200, sheets.content_type, []).as_attachment("lines.csv"), to => {
    var sheet = csv.Writer.for_people(','), sent = Totals {}
    to.add("\u{feff}")  // Without this mark, Excel misreads letters outside ASCII.
    sheet.write_row(item_titles + figure_titles + ["Reductions"])
    total = fill(items => {
      for item in items {
        sheet.write_row(item_cells(item, names))
        sent = sent.plus(totals_of(item))
      }

      to.add(sheet.take_text())
    })

    if sent != total {
      panic("an exhibit's lines add up to the total of its tables")
    }

    sheet.write_row(total_cells(item_titles.size, total) + [""])
    to.add(sheet.take_text())
  })
}

const item_titles: List<Text> = [
  "Reference", "Date", "Person", "Phase", "Claim", "Description", "Rate",
]

fn item_cells(item: Item, names: Names) -> List<Text> {
  entry = item.entry
  what: List<Text> = [
    entry.reference,
    "{entry.date}",
    names.people[entry.person],
    names.phases[entry.phase],
    names.claims[entry.legal_claim],
    entry.description,
    item.rate.text(),
  ]
  explanations = item.reductions.map(reduction => reduction.explanation).join(" ")
  what + figures(totals_of(item)) + [explanations]
}

fn totals_of(item: Item) -> Totals {
  Totals { worked: item.worked, cut: item.cut, requested: item.requested }
}
