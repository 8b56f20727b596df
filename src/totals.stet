// Adds lines up into tables. Nothing is rounded here, which is why the tables agree to the cent.
import json { Json }
import ./amounts { Time, Usd }
import ./lines { Line }
import ./seniority { Seniority }
import ./work { Work }

pub data Totals is Json { worked: Time = Time {}, cut: Time = Time {}, requested: Time = Time {} }

pub fn Totals.plus(self, other: Totals) -> Totals {
  Totals {
    worked: @worked.plus(other.worked),
    cut: @cut.plus(other.cut),
    requested: @requested.plus(other.requested),
  }
}

fn Totals.with_line(self, line: Line) -> Totals {
  @plus(Totals { worked: line.worked, cut: line.cut, requested: line.requested })
}

spec fn Totals.is_balanced(self) -> Bool {
  @requested.hours + @cut.hours == @worked.hours
    and @requested.amount + @cut.amount == @worked.amount
}

// The six numbers in a Totals, so that one claim can speak of them all.
pub type Figure =
  | hours_worked
  | amount_worked
  | hours_cut
  | amount_cut
  | hours_requested
  | amount_requested

spec fn Figure.of(self, worked: Time, cut: Time, requested: Time) -> Int {
  match self {
    :hours_worked => worked.hours.units
    :amount_worked => worked.amount.units
    :hours_cut => cut.hours.units
    :amount_cut => cut.amount.units
    :hours_requested => requested.hours.units
    :amount_requested => requested.amount.units
  }
}

pub spec fn Figure.of_line(self, line: Line) -> Int { @of(line.worked, line.cut, line.requested) }

pub spec fn Figure.of_totals(self, totals: Totals) -> Int {
  @of(totals.worked, totals.cut, totals.requested)
}

pub fn grand_total(lines: [Line]) -> Totals {
  claim result.is_balanced()
  claim every figure: Figure {
    figure.of_totals(result) == lines.sum(line => figure.of_line(line))
  }

  var total = Totals {}
  for line in lines { total = total.with_line(line) }

  total
}

pub type Grouping = by_person | by_phase | by_person_and_phase | by_claim | by_rate

// What a row is about. A table fills in only the fields that it groups by.
pub data Heading {
  person: Text? = none,
  phase: Text? = none,
  legal_claim: Text? = none,
  year: Int? = none,
  seniority: Seniority? = none,
  rate: Usd? = none,
}

// Whether the work belongs in the row that has this heading.
pub spec fn Grouping.puts_under(self, heading: Heading, work: Work) -> Bool {
  has_person = self is :by_person | :by_person_and_phase | :by_rate
  has_phase = self is :by_phase | :by_person_and_phase
  (if has_person { heading.person == work.person } else { heading.person is none })
    and (if has_phase { heading.phase == work.phase } else { heading.phase is none })
    and (if self is :by_claim {
      heading.legal_claim == work.legal_claim
    } else {
      heading.legal_claim is none
    })
    and if self is :by_rate {
      heading.year == work.date.year
        and heading.seniority == work.position.seniority
        and heading.rate == work.rate
    } else {
      heading.year is none and heading.seniority is none and heading.rate is none
    }
}

// A row has the figures of the lines that belong in it, and of no others.
pub spec fn Grouping.is_row(self, heading: Heading, totals: Totals, lines: [Line]) -> Bool {
  every figure: Figure {
    figure.of_totals(totals)
      == lines.sum(line => if @puts_under(heading, line.work) { figure.of_line(line) } else { 0 })
  }
}

fn Grouping.heading_of(self, work: Work) -> Heading {
  claim every heading: Heading { @puts_under(heading, work) == (heading == result) }

  match self {
    :by_person => Heading { person: work.person }
    :by_phase => Heading { phase: work.phase }
    :by_person_and_phase => Heading { person: work.person, phase: work.phase }
    :by_claim => Heading { legal_claim: work.legal_claim }
    :by_rate => Heading {
      person: work.person,
      year: work.date.year,
      seniority: work.position.seniority,
      rate: work.rate,
    }
  }
}

// A table's rows all lack the same fields, so what stands in for those makes no difference.
fn Heading.sort_key(self) -> (Str, Str, Str, Int, Int) {
  (@person else "", @phase else "", @legal_claim else "", @year else 0, @seniority?.level else 0)
}

fn group(lines: [Line], grouping: Grouping) -> Map<Heading, Totals> {
  claim every _, totals in result { totals.is_balanced() }
  claim every figure: Figure {
    result.entry_list().sum(row => figure.of_totals(row.value))
      == lines.sum(line => figure.of_line(line))
  }

  claim every heading: Heading {
    grouping.is_row(heading, result.get(heading) else Totals {}, lines)
  }

  claim every line in lines { result.has(grouping.heading_of(line.work)) }

  var groups = Map<Heading, Totals>()
  for at, line in lines {
    invariant every _, totals in groups { totals.is_balanced() }
    invariant every figure: Figure {
      groups.entry_list().sum(row => figure.of_totals(row.value))
        == lines[..at].sum(done => figure.of_line(done))
    }

    invariant every heading: Heading {
      grouping.is_row(heading, groups.get(heading) else Totals {}, lines[..at])
    }

    invariant every done in lines[..at] { groups.has(grouping.heading_of(done.work)) }

    edit totals = groups.get_or_insert(grouping.heading_of(line.work), Totals {})
    totals = totals.with_line(line)
  }

  groups
}

pub type TableRow = MapEntry<Heading, Totals>

pub fn tabulate(lines: [Line], grouping: Grouping) -> List<TableRow> {
  claim every row in result { row.value.is_balanced() }

  // Whatever a table groups by, its rows add up to the same figures as `grand_total`.
  claim every figure: Figure {
    result.sum(row => figure.of_totals(row.value)) == lines.sum(line => figure.of_line(line))
  }

  // Each line is counted in the one row where it belongs.
  claim every row in result { grouping.is_row(row.key, row.value, lines) }
  claim every line in lines {
    any row in result { grouping.puts_under(row.key, line.work) }
  }

  claim result.all_distinct(row => row.key)

  var rows = group(lines, grouping).entry_list()
  rows.sort_by(row => row.key.sort_key())
  rows
}

pub spec fn is_taken_by(taken: Time, cut_index: Int, lines: [Line]) -> Bool {
  taken.hours == lines.sum(line => line.reductions.get(cut_index)?.hours else 0)
    and taken.amount == lines.sum(line => line.reductions.get(cut_index)?.amount else 0)
}

// Returns what each cut took from all the lines together.
pub fn by_cut(lines: [Line], cut_count: Size) -> List<Time> {
  proved require every line in lines { line.reductions.size == cut_count }
  claim result.size == cut_count
  claim every at, taken in result { is_taken_by(taken, at, lines) }
  claim result.sum(taken => taken.hours) == lines.sum(line => line.cut.hours)
  claim result.sum(taken => taken.amount) == lines.sum(line => line.cut.amount)

  var taken = List.filled(cut_count, Time {})
  for line in lines {
    for at, reduction in line.reductions { taken[at] = taken[at].plus(reduction) }
  }

  taken
}
