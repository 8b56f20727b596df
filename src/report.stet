// The tables of a fee request. They're worked out afresh for each request, from one snapshot.
import format
import json { Json }
import server/db
import server/http
import server/verbs { Verbs }
import ./access { Member }
import ./amounts { Time, Usd }
import ./lines { Line }
import ./pricing { EntryFacts, Terms }
import ./seniority { Seniority }
import ./tags { Tag }
import ./totals { Figure, Grouping, Totals }
import ./wording

pub fn add_routes(edit router: http.Router<Text>) {
  router.with(pricing.request_limits, large => {
    large.read("GET /matters/:matter/tables", report_for)
  })
}

pub data Report is Json {
  by_person: List<ReportRow>,
  by_phase: List<ReportRow>,
  by_person_and_phase: List<ReportRow>,
  by_claim: List<ReportRow>,
  by_rate: List<ReportRow>,
  by_cut: List<CutRow>,
  total: Totals,
}

pub data ReportRow {
  person: Tag?,
  phase: Tag?,
  legal_claim: Tag?,
  year: Int?,
  seniority: Seniority?,
  rate: Usd?,
  totals: format.Flat<Totals>,
}

pub ReportRow is Json { legal_claim as "claim" }

pub data CutRow is Json { step: Int, rule: Text, cut: Time, note: Text? }

data Records { terms: Terms, phases: List<Tag>, claims: List<Tag>, entries: List<EntryFacts> }

pub fn report_for(member: Member, request: http.Request) -> Report {
  records = db.snapshot(tx => Records {
    terms: pricing.read_terms(member, edit tx),
    phases: tags.list_phases(member, edit tx).phases,
    claims: tags.list_claims(member, edit tx).claims,
    entries: tx.all<EntryFacts>(
      "select * from {access.entry_facts(member)} order by date, reference"
    ),
  })

  request.compute(() => records.report())
}

fn Records.report(self) -> Report {
  claim if succeeds {
    adds_up_to(result.by_person, result.total)
      and adds_up_to(result.by_phase, result.total)
      and adds_up_to(result.by_person_and_phase, result.total)
      and adds_up_to(result.by_claim, result.total)
      and adds_up_to(result.by_rate, result.total)
  }

  claim if succeeds {
    result.by_cut.sum(row => row.cut.hours) == result.total.cut.hours
      and result.by_cut.sum(row => row.cut.amount) == result.total.cut.amount
  }

  claim if succeeds {
    result.total.requested.hours + result.total.cut.hours == @entries.sum(entry => entry.hours)
  }

  all_lines = @terms.lines_for(@entries)
  Report {
    by_person: @rows(all_lines, :by_person),
    by_phase: @rows(all_lines, :by_phase),
    by_person_and_phase: @rows(all_lines, :by_person_and_phase),
    by_claim: @rows(all_lines, :by_claim),
    by_rate: @rows(all_lines, :by_rate),
    by_cut: @cut_rows(totals.by_cut(all_lines, @terms.cuts.size)),
    total: totals.grand_total(all_lines),
  }
}

spec fn adds_up_to(rows: [ReportRow], total: Totals) -> Bool {
  every figure: Figure {
    rows.sum(row => figure.of_totals(row.totals.value)) == figure.of_totals(total)
  }
}

fn Records.rows(self, all_lines: [Line], grouping: Grouping) -> List<ReportRow> {
  claim every figure: Figure {
    result.sum(row => figure.of_totals(row.totals.value))
      == all_lines.sum(line => figure.of_line(line))
  }

  totals.tabulate(all_lines, grouping).map(row => ReportRow {
    person: row.key.person.map(code => Tag { code, name: @terms.people[code].name }),
    phase: row.key.phase.map(code => tag_for(@phases, code)),
    legal_claim: row.key.legal_claim.map(code => tag_for(@claims, code)),
    year: row.key.year,
    seniority: row.key.seniority,
    rate: row.key.rate,
    totals: format.Flat(row.value),
  })
}

fn tag_for(declared: [Tag], code: Str) -> Tag {
  declared.first_where(tag => tag.code == code)
    else panic("foreign keys tie each entry to its tags")
}

fn Records.cut_rows(self, taken: [Time]) -> List<CutRow> {
  claim result.sum(row => row.cut.hours) == taken.sum(cut => cut.hours)
  claim result.sum(row => row.cut.amount) == taken.sum(cut => cut.amount)

  var rows = List<CutRow>()
  for at, cut in taken {
    chosen = @terms.cuts[at]
    rows.push(CutRow { step: at + 1, rule: wording.rule(chosen.cut.value), cut, note: chosen.note })
  }

  rows
}
