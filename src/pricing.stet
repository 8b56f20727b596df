// Reads what a calculation needs, and finds each entry's seniority and rate.
import error
import sql { Row }
import time { Date }
import server/db { Tx }
import server/http
import ./access { Member }
import ./amounts { HourlyRate }
import ./chosen_cuts { ChosenCut }
import ./entries { RecordedHours }
import ./lines { Line }
import ./people { Person }
import ./seniority { Seniority }
import ./work { Work }

// Enough for a request to price the largest matter that the quotas allow.
pub const request_limits = http.Options { cpu: 10s, memory: 1 << 30 }

// An entry without its description or its note.
pub data EntryFacts is Row {
  reference: Text,
  date: Date,
  person: Text,
  phase: Text,
  legal_claim: Text,
  hours: RecordedHours,
  meeting_key: Text?,
  word_count: Int,
  is_travel: Bool,
  is_vague: Bool,
}

// All that decides an entry's line, apart from the entries themselves.
pub data Terms {
  people: Map<Text, Person>,
  rates: Map<(Int, Seniority), HourlyRate>,
  cuts: List<ChosenCut>,
}

pub fn read_terms(member: Member, edit tx: Tx) -> Terms {
  rates = people.list_rates(member, edit tx).rates
  Terms {
    people: Map.of(people.list_people(member, edit tx).people, person => (person.code, person)),
    rates: Map.of(rates, rate => ((rate.year, rate.seniority), rate.hourly)),
    cuts: chosen_cuts.list_cuts(member, edit tx).cuts,
  }
}

// Fails with 409 if the entry can't be priced, since a guess or a gap would mislead the court.
fn Terms.work_of(self, entry: EntryFacts) -> Work {
  claim if succeeds {
    result.hours == entry.hours
      and result.date == entry.date
      and @rates.get((entry.date.year, result.position.seniority)) == result.rate
  }

  person = @people.get(entry.person) else panic("a foreign key ties each entry to its person")
  position = seniority.position_on(person.positions.value.value, entry.date) else {
    refusal = error.conflict("is dated before its person's first position", code: "no_position")
    fail entries.about(entry.reference, refusal)
  }

  year = entry.date.year
  rate = @rates.get((year, position.seniority)) else {
    refusal = error.conflict("there's no {year} rate for {position.seniority}", code: "no_rate")
    fail entries.about(entry.reference, refusal)
  }

  Work {
    date: entry.date,
    person: entry.person,
    position,
    phase: entry.phase,
    legal_claim: entry.legal_claim,
    hours: entry.hours,
    rate,
    meeting_key: entry.meeting_key,
    word_count: entry.word_count,
    is_travel: entry.is_travel,
    is_marked_vague: entry.is_vague,
  }
}

pub fn Terms.lines_for(self, facts: [EntryFacts]) -> List<Line> {
  claim if succeeds {
    result.size == facts.size and every at, line in result {
      line.worked.hours == facts[at].hours and line.reductions.size == @cuts.size
    }
  }

  lines.lines_for(facts.map(entry => @work_of(entry)), @cuts.map(chosen => chosen.cut.value))
}
