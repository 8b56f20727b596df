// Each table as a CSV file, to paste into the motion.
import csv
import json { Json }
import server/http
import server/sheets
import server/verbs { Verbs }
import ./access { Member }
import ./pricing { Preview }
import ./report { Report, ReportRow }
import ./totals { Totals }

pub fn add_routes(edit router: http.Router<Text>) {
  router.with(pricing.request_limits, large => {
    large.read("GET /matters/:matter/tables/:exhibit/csv", download)
  })
}

type Exhibit = by_person | by_phase | by_person_and_phase | by_claim | by_rate | by_cut
Exhibit is Json

fn download(
  member: Member,
  request: http.Request,
  exhibit: Exhibit,
  preview: Preview,
) -> http.Response {
  tables = report.report_for(member, request, preview)
  sheet = match exhibit {
    :by_person => totals_sheet(["Person"], tables.by_person, tables.total)
    :by_phase => totals_sheet(["Phase"], tables.by_phase, tables.total)
    :by_person_and_phase =>
      totals_sheet(["Person", "Phase"], tables.by_person_and_phase, tables.total)
    :by_claim => totals_sheet(["Claim"], tables.by_claim, tables.total)
    :by_rate => totals_sheet(["Person", "Year", "Seniority", "Rate"], tables.by_rate, tables.total)
    :by_cut => cuts_sheet(tables)
  }

  sheets.download("{exhibit.name}.csv", sheet)
}

const figure_titles: List<Text> = [
  "Hours worked", "Hours cut", "Hours requested", "Amount worked", "Amount cut", "Amount requested",
]

fn figures(totals: Totals) -> List<Text> {
  times = [totals.worked, totals.cut, totals.requested]
  times.map(time => time.hours.text()) + times.map(time => time.amount.text())
}

fn labels(row: ReportRow) -> List<Text> {
  var cells = List<Text>()
  if row.person is some(person) { cells.push(person.name) }
  if row.phase is some(phase) { cells.push(phase.name) }
  if row.legal_claim is some(legal_claim) { cells.push(legal_claim.name) }
  if row.year is some(year) { cells.push("{year}") }
  if row.seniority is some(seniority) { cells.push(seniority.name.replace("_", " ")) }
  if row.rate is some(rate) { cells.push(rate.text()) }
  cells
}

fn totals_sheet(titles: List<Text>, rows: [ReportRow], total: Totals) -> csv.Writer {
  var sheet = csv.Writer.for_people(',')
  sheet.write_row(titles + figure_titles)
  for row in rows { sheet.write_row(labels(row) + figures(row.totals.value)) }

  var total_labels: List<Text> = ["Total"]
  total_labels.grow_to(titles.size, "")
  sheet.write_row(total_labels + figures(total))
  sheet
}

// A file is likely to leave the firm, so it has no notes, whoever downloads it.
fn cuts_sheet(tables: Report) -> csv.Writer {
  var sheet = csv.Writer.for_people(',')
  sheet.write_row(["Step", "Rule", "Hours cut", "Amount cut"])
  for row in tables.by_cut {
    sheet.write_row(["{row.step}", row.rule, row.cut.hours.text(), row.cut.amount.text()])
  }

  sheet.write_row(["Total", "", tables.total.cut.hours.text(), tables.total.cut.amount.text()])
  sheet
}
