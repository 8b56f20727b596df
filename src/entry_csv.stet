// Reads a batch of entries from a CSV file.
import csv
import error
import ./dates { StorableDate }
import ./entries { Entry, RecordedHours }
import ./texts { Code, Description, Name, Note }

// An Entry as a spreadsheet has it, where a blank flag means no.
data CsvEntry {
  reference: Code,
  date: StorableDate,
  person: Code,
  phase: Code,
  legal_claim: Code,
  hours: RecordedHours,
  description: Description,
  meeting: Name?,
  travel: Bool?,
  vague: Bool?,
  note: Note?,
}

CsvEntry is csv.Csv { legal_claim as "claim" }

fn CsvEntry.entry(self) -> Entry {
  Entry {
    reference: @reference,
    date: @date,
    person: @person,
    phase: @phase,
    legal_claim: @legal_claim,
    hours: @hours,
    description: @description,
    meeting: @meeting,
    is_travel: @travel else false,
    is_vague: @vague else false,
    note: @note,
  }
}

// Every column has to be there, or a misspelled heading would let all the travel escape its cut.
pub fn read_entries(text: Str) -> List<Entry> {
  refuse_stray_quotes(text)
  rows = csv.decode<CsvEntry>(text, ',', csv.RecordOptions { trim_cells: true }) catch failure {
    match failure {
      csv.ParseError(malformed) => fail malformed.error()
      csv.RecordError(unfit) => fail unfit.error()
    }
  }

  rows.map(cells => cells.entry())
}

// ## Stray quotation marks
// Two bare quotation marks, such as ditto marks, are read as one cell that holds all the rows and
// notes between them.

fn refuse_stray_quotes(text: Str) {
  var reader = csv.reader(text, ',')
  if not read_row(edit reader) { return }

  headings = copy reader.row
  for at, heading in headings {
    if looks_stray(heading) { fail stray_cell(line_of(reader, at), heading: "") }
    if holds_whole_rows(heading) { fail stray_heading(line_of(reader, at)) }
  }

  while read_row(edit reader) {
    at = reader.row.find_where(looks_stray) else continue
    fail stray_cell(line_of(reader, at), headings.get(at) else "")
  }
}

// This takes a malformed row for the end, since decoding the file then refuses it and says why.
fn read_row(edit reader: csv.Reader) -> Bool {
  reader.next() catch _ { false }
}

// The commas beside the marks end up inside the cell, and give it away.
fn looks_stray(cell: Str) -> Bool {
  trimmed = cell.trim_chars(blanks)
  spans_lines = cell.has('\n') or cell.has('\r')
  spans_lines and (trimmed.starts_with(",") or trimmed.ends_with(","))
}

// Marks that end one line and begin another have no commas beside them. They make a row that's too
// long, which decoding refuses unless it's the headings.
fn holds_whole_rows(heading: Str) -> Bool {
  trimmed = heading.trim_chars(blanks)

  // A line break is LF or CR LF, so it can begin with either character, but always ends with LF.
  trimmed.get(0) is some('\n' | '\r') and trimmed.ends_with("\n")
}

// These are what `trim_cells` removes.
const blanks = ascii_set(" \t")

// Returns the line on which this cell of the current row starts.
fn line_of(reader: csv.Reader, at: Size) -> Int {
  reader.line + reader.row[..at].sum(cell => cell.count("\n"))
}

fn stray_cell(line: Int, heading: Str) -> error.Error {
  refusal = error.bad_request(
    "a cell spans lines and begins or ends with a comma, so a quotation mark may be stray, on line {line}"
  )
  error.with_field(refusal, heading.trim_chars(blanks))
}

fn stray_heading(line: Int) -> error.Error {
  error.bad_request(
    "a heading begins and ends with a line break, so a quotation mark may be stray, on line {line}"
  )
}
