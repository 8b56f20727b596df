// The tables of a fee request. Until it's filed, they're worked out afresh from one snapshot.
import format
import json { Json }
import server/db { Tx }
import server/http
import server/verbs { Verbs }
import ./access { Member, Scope }
import ./amounts { Time, Usd }
import ./lines { Line }
import ./previews { Preview }
import ./pricing { EntryFacts, Terms }
import ./quotas
import ./seniority { Seniority }
import ./tags { Tag, tag_for }
import ./totals { Figure, Grouping, Heading, Totals }
import ./wording

pub fn add_routes(edit router: http.Router<Text>) {
  router.with(quotas.request_limits, large => {
    large.read("GET /matters/:matter/tables", report_for)
  })
}

pub data Report is Json {
  by_person: List<ReportRow>,
  by_phase: List<ReportRow>,
  by_person_and_phase: List<ReportRow>,
  by_claim: List<ReportRow>,
  by_rate: List<ReportRow>,
  by_cut: List<CutRow>,
  total: Totals,
}

pub data ReportRow {
  person: Tag?,
  phase: Tag?,
  legal_claim: Tag?,
  year: Int?,
  seniority: Seniority?,
  rate: Usd?,
  totals: format.Flat<Totals>,
}

pub ReportRow is Json { legal_claim as "claim" }

pub data CutRow is Json { step: Int, rule: Text, cut: Time, note: Text? }

pub type FiledReport = Report where it.by_cut.all(row => row.note is none)

pub fn Report.without_notes(take self) -> FiledReport {
  // Nothing but the notes is lost.
  claim result == Report { ..old self, by_cut: result.by_cut }
  claim result.by_cut.size == old @by_cut.size
    and every at, row in old @by_cut { CutRow { ..result.by_cut[at], note: row.note } == row }

  by_cut = @by_cut.map(row => CutRow { ..row, note: none })
  Report { ..self, by_cut }
}

pub data Records { terms: Terms, phases: List<Tag>, claims: List<Tag>, entries: List<EntryFacts> }

pub fn read_records(member: Member, edit tx: Tx, scope: Scope) -> Records {
  Records {
    terms: pricing.read_terms(member, edit tx),
    phases: tags.list_phases(member, edit tx).phases,
    claims: tags.list_claims(member, edit tx).claims,
    entries: tx.all<EntryFacts>(
      "select * from {access.entry_facts(member, scope)} order by date, reference"
    ),
  }
}

// The name that goes with each code.
pub data Names is Json { people: Map<Text, Text>, phases: Map<Text, Text>, claims: Map<Text, Text> }

pub fn Records.names(self) -> Names {
  Names {
    people: Map.of(@terms.people.values(), person => (person.code, person.name)),
    phases: Map.of(@phases, tag => (tag.code, tag.name)),
    claims: Map.of(@claims, tag => (tag.code, tag.name)),
  }
}

pub fn report_for(member: Member, request: http.Request, preview: Preview) -> Report {
  // The reply is the report on what was read in one snapshot.
  claim db.snapshot.calls.size <= 1
  claim if succeeds {
    any db.snapshot<Records>(_, _) returned read { result == read.report() }
  }

  claim if succeeds and member.role is :reviewer {
    every row in result.by_cut { row.note is none }
  }

  scope = preview.check_query(request)
  records = db.snapshot(tx => read_records(member, edit tx, scope))
  request.compute(() => records.report())
}

pub fn Records.report(self) -> Report {
  claim if succeeds {
    adds_up_to(result.by_person, result.total)
      and adds_up_to(result.by_phase, result.total)
      and adds_up_to(result.by_person_and_phase, result.total)
      and adds_up_to(result.by_claim, result.total)
      and adds_up_to(result.by_rate, result.total)
  }

  claim if succeeds {
    result.by_cut.sum(row => row.cut.hours) == result.total.cut.hours
      and result.by_cut.sum(row => row.cut.amount) == result.total.cut.amount
  }

  claim if succeeds {
    result.total.requested.hours + result.total.cut.hours == @entries.sum(entry => entry.hours)
  }

  // The tables are those of the matter's lines, and only an entry with no price stops them.
  claim succeeds == every entry in @entries { @terms.can_price(entry) }
  claim if succeeds {
    any priced: List<Line> {
      @terms.are_lines_of(priced, @entries) and @is_report_of(result, priced)
    }
  }

  all_lines = @terms.lines_for(@entries)
  Report {
    by_person: @rows(all_lines, :by_person),
    by_phase: @rows(all_lines, :by_phase),
    by_person_and_phase: @rows(all_lines, :by_person_and_phase),
    by_claim: @rows(all_lines, :by_claim),
    by_rate: @rows(all_lines, :by_rate),
    by_cut: @cut_rows(totals.by_cut(all_lines, @terms.cuts.size)),
    total: totals.grand_total(all_lines),
  }
}

spec fn adds_up_to(rows: [ReportRow], total: Totals) -> Bool {
  every figure: Figure {
    rows.sum(row => figure.of_totals(row.totals.value)) == figure.of_totals(total)
  }
}

spec fn Records.is_report_of(self, report: Report, all_lines: [Line]) -> Bool {
  @is_table(report.by_person, :by_person, all_lines)
    and @is_table(report.by_phase, :by_phase, all_lines)
    and @is_table(report.by_person_and_phase, :by_person_and_phase, all_lines)
    and @is_table(report.by_claim, :by_claim, all_lines)
    and @is_table(report.by_rate, :by_rate, all_lines)
    and @is_table_of_cuts(report.by_cut, all_lines)
}

// Each line is counted in the one row where it belongs, under the names that its codes have.
spec fn Records.is_table(self, rows: [ReportRow], grouping: Grouping, all_lines: [Line]) -> Bool {
  rows.all_distinct(row => row.heading())
    and (every row in rows {
      grouping.is_row(row.heading(), row.totals.value, all_lines) and @has_names_of(row)
    })
    and every line in all_lines {
      any row in rows { grouping.puts_under(row.heading(), line.work) }
    }
}

spec fn ReportRow.heading(self) -> Heading {
  Heading {
    person: @person?.code,
    phase: @phase?.code,
    legal_claim: @legal_claim?.code,
    year: @year,
    seniority: @seniority,
    rate: @rate,
  }
}

spec fn Records.has_names_of(self, row: ReportRow) -> Bool {
  (if row.person is some(person) { @terms.people.get(person.code)?.name == person.name })
    and (if row.phase is some(phase) { @phases.has(phase) })
    and if row.legal_claim is some(legal_claim) { @claims.has(legal_claim) }
}

// Each cut has a row, in the lawyer's order, with its own rule and note, and what it took.
spec fn Records.is_table_of_cuts(self, rows: [CutRow], all_lines: [Line]) -> Bool {
  rows.size == @terms.cuts.size and every at, row in rows {
    row.step == at + 1
      and row.rule == wording.rule(@terms.cuts[at].cut.value, @phases)
      and row.note == @terms.cuts[at].note
      and totals.is_taken_by(row.cut, at, all_lines)
  }
}

fn Records.rows(self, all_lines: [Line], grouping: Grouping) -> List<ReportRow> {
  claim @is_table(result, grouping, all_lines)
  claim every figure: Figure {
    result.sum(row => figure.of_totals(row.totals.value))
      == all_lines.sum(line => figure.of_line(line))
  }

  totals.tabulate(all_lines, grouping).map(row => ReportRow {
    person: row.key.person.map(code => Tag { code, name: @terms.people[code].name }),
    phase: row.key.phase.map(code => tag_for(@phases, code)),
    legal_claim: row.key.legal_claim.map(code => tag_for(@claims, code)),
    year: row.key.year,
    seniority: row.key.seniority,
    rate: row.key.rate,
    totals: format.Flat(row.value),
  })
}

fn Records.cut_rows(self, taken: [Time]) -> List<CutRow> {
  claim result.sum(row => row.cut.hours) == taken.sum(cut => cut.hours)
  claim result.sum(row => row.cut.amount) == taken.sum(cut => cut.amount)

  var rows = List<CutRow>()
  for at, cut in taken {
    chosen = @terms.cuts[at]
    rows.push(CutRow {
      step: at + 1,
      rule: wording.rule(chosen.cut.value, @phases),
      cut,
      note: chosen.note,
    })
  }

  rows
}
