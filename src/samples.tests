// Values that the tests of several modules share.
import time { Date }
import unicode
import ./amounts { CutPercent, EntryHours }
import ./cuts { Cut, Percentage, PhaseCodes, PositiveCount, StaffingLimit, Unsuccessful, Vagueness }
import ./seniority { Position, Seniority }
import ./work { Work }

pub fn date(text: Str) -> Date { Date.read(text) else panic("a test's date is valid") }

// Work that no cut applies to.
pub fn plain_work(hours: EntryHours = 1) -> Work {
  Work {
    date: date("2025-03-03"),
    person: "AB",
    position: Position { seniority: :associate, since: date("2020-01-01") },
    phase: "L300",
    legal_claim: "force",
    hours,
    rate: 400,
    meeting_key: none,
    word_count: 10,
    is_travel: false,
    is_marked_vague: false,
  }
}

pub fn at_meeting(person: Str, seniority: Seniority, since: Str = "2020-01-01") -> Work {
  Work {
    ..plain_work(),
    person,
    position: Position { seniority, since: date(since) },
    meeting_key: "strategy",
  }
}

pub fn travel(percent: CutPercent, phases: PhaseCodes? = none) -> Cut {
  :travel(Percentage { percent, phases })
}

pub fn overstaffing(limit: PositiveCount, phases: PhaseCodes? = none) -> Cut {
  :overstaffing(StaffingLimit { limit, phases })
}

pub fn unsuccessful(percent: CutPercent, phases: PhaseCodes? = none) -> Cut {
  :unsuccessful_claims(Unsuccessful { claims: ["lost"], percent, phases })
}

pub fn vague(
  percent: CutPercent,
  min_words: PositiveCount? = none,
  phases: PhaseCodes? = none,
) -> Cut {
  :vague(Vagueness { percent, min_words, phases })
}

// The phases of a generated cut. No generated entry is in pleadings.
pub type Reach = whole_case | pleadings | discovery | trial | trial_and_discovery

pub fn Reach.phases(self) -> PhaseCodes? {
  match self {
    :whole_case => none
    :pleadings => ["L200"]
    :discovery => ["L300"]
    :trial => ["L400"]
    :trial_and_discovery => ["L400", "L300"]
  }
}

// What every earlier release put in the column meeting_key. Their rows stay as they are, so this
// mustn't call the program's own code, or change with it.
pub fn as_earlier_releases_stored(name: Str) -> Text {
  unicode.words(unicode.name_key(name)).join(" ")
}

// README.md lists these, and any other name is a meeting.
pub const no_meeting_names: [Str] = ["n/a", "none", "null", "no", "false", "-"]

pub const near_misses: [Str] = [
  "na",
  "n / a",
  "n/a.",
  "nil",
  "no one",
  "nó",
  "true",
  "0",
  "--",
  "\u{2212}",
]

pub const csv_headings: Str =
  "reference,date,person,phase,claim,hours,description,meeting,travel,vague,note"
