// Reads what a calculation needs, and finds each entry's seniority and rate.
import error
import sql { Row }
import time { Date }
import server/db { Tx }
import ./access { Member }
import ./amounts { HourlyRate }
import ./chosen_cuts { ChosenCut }
import ./entries { RecordedHours }
import ./lines { Line }
import ./meeting_names { StoredName }
import ./people { Person }
import ./seniority { Position, Seniority }
import ./work { Work }

// An entry without its description or its note.
pub data EntryFacts is Row {
  reference: Text,
  date: Date,
  person: Text,
  phase: Text,
  legal_claim: Text,
  hours: RecordedHours,
  meeting_name: StoredName,
  word_count: Int,
  is_travel: Bool,
  is_vague: Bool,
}

// All that decides an entry's line, apart from the entries themselves.
pub data Terms {
  people: Map<Text, Person>,
  rates: Map<(Int, Seniority), HourlyRate>,
  cuts: List<ChosenCut>,
}

pub fn read_terms(member: Member, edit tx: Tx) -> Terms {
  rates = people.list_rates(member, edit tx).rates
  Terms {
    people: Map.of(people.list_people(member, edit tx).people, person => (person.code, person)),
    rates: Map.of(rates, rate => ((rate.year, rate.seniority), rate.hourly)),
    cuts: chosen_cuts.list_cuts(member, edit tx).cuts,
  }
}

// An entry can be priced if its person had a position on its date, with a rate for that year.
pub spec fn Terms.can_price(self, entry: EntryFacts) -> Bool {
  @position_for(entry) is some(position) and @rates.has((entry.date.year, position.seniority))
}

spec fn Terms.position_for(self, entry: EntryFacts) -> Position? {
  person = try @people.get(entry.person)
  seniority.position_on(person.positions.value.value, entry.date)
}

// The work has all of the entry's facts, and the rate for its year and its person's seniority.
spec fn Terms.is_work_of(self, work: Work, entry: EntryFacts) -> Bool {
  work.date == entry.date
    and work.person == entry.person
    and work.phase == entry.phase
    and work.legal_claim == entry.legal_claim
    and work.hours == entry.hours
    and work.meeting_key == entry.meeting_name.key()
    and work.word_count == entry.word_count
    and work.is_travel == entry.is_travel
    and work.is_marked_vague == entry.is_vague
    and @position_for(entry) == work.position
    and @rates.get((entry.date.year, work.position.seniority)) == work.rate
}

// There's one line for each entry, and the lines follow the cuts in the lawyer's order.
pub spec fn Terms.are_lines_of(self, all_lines: [Line], facts: [EntryFacts]) -> Bool {
  all_lines.size == facts.size
    and lines.are_cut_by(all_lines, @cuts.map(chosen => chosen.cut.value))
    and every at, line in all_lines { @is_work_of(line.work, facts[at]) }
}

// Fails with 409 if the entry can't be priced, since a guess or a gap would mislead the court.
fn Terms.work_of(self, entry: EntryFacts) -> Work {
  claim succeeds == @can_price(entry)
  claim if succeeds { @is_work_of(result, entry) }

  person = @people.get(entry.person) else panic("a foreign key ties each entry to its person")
  position = seniority.position_on(person.positions.value.value, entry.date) else {
    refusal = error.conflict("is dated before its person's first position", code: "no_position")
    fail entries.with_reference(refusal, entry.reference)
  }

  year = entry.date.year
  rate = @rates.get((year, position.seniority)) else {
    refusal = error.conflict("there's no {year} rate for {position.seniority}", code: "no_rate")
    fail entries.with_reference(refusal, entry.reference)
  }

  Work {
    date: entry.date,
    person: entry.person,
    position,
    phase: entry.phase,
    legal_claim: entry.legal_claim,
    hours: entry.hours,
    rate,
    meeting_key: entry.meeting_name.key(),
    word_count: entry.word_count,
    is_travel: entry.is_travel,
    is_marked_vague: entry.is_vague,
  }
}

pub fn Terms.lines_for(self, facts: [EntryFacts]) -> List<Line> {
  claim succeeds == every entry in facts { @can_price(entry) }
  claim if succeeds { @are_lines_of(result, facts) }
  claim if succeeds {
    result.size == facts.size and every at, line in result {
      line.worked.hours == facts[at].hours and line.reductions.size == @cuts.size
    }
  }

  lines.lines_for(facts.map(entry => @work_of(entry)), @cuts.map(chosen => chosen.cut.value))
}
