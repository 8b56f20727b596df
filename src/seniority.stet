// How senior someone is, which can change in the years that a case takes.
import json { Json }
import sql { Row }
import time { Date }

// A higher level is more senior.
pub table Seniority | level: Int {
  senior_partner    | 8
  partner           | 7
  counsel           | 6
  senior_associate  | 5
  associate         | 4
  junior_associate  | 3
  law_clerk         | 2
  paralegal         | 1
}

pub Seniority is Json
pub Seniority is Row

// The order that README.md gives. Claims use this and not `level`, so a wrong level breaks them.
spec fn Seniority.place_from_top(self) -> Int {
  match self {
    :senior_partner => 1
    :partner => 2
    :counsel => 3
    :senior_associate => 4
    :associate => 5
    :junior_associate => 6
    :law_clerk => 7
    :paralegal => 8
  }
}

pub spec fn Seniority.is_above(self, other: Seniority) -> Bool {
  @place_from_top() < other.place_from_top()
}

// A position lasts until the person's next one begins.
pub data Position is Json { seniority: Seniority, since: Date }

// Returns the position in which the person first reached the seniority that they have on this date.
pub fn position_on(positions: [Position], date: Date) -> Position? {
  claim (result is not none) == positions.any(position => position.since <= date)

  // The seniority is that of the latest position to have begun.
  claim if result is some(held) {
    any latest in positions {
      latest.seniority == held.seniority
        and latest.since <= date
        and every position in positions { position.since <= latest.since or position.since > date }
    }
  }

  // It dates from the day that they first reached it, which is what decides a tie at a meeting.
  claim if result is some(held) {
    positions.has(held) and every position in positions {
      position.seniority != held.seniority or held.since <= position.since
    }
  }

  latest =
    try positions.filter(position => position.since <= date).max_by(position => position.since)
  positions
    .filter(position => position.seniority == latest.seniority)
    .min_by(position => position.since)
}

test "a promotion counts from its first day, in whatever order positions are listed" {
  hired = Position { seniority: :associate, since: Date.of(2019, 9, 1) else panic("a date") }
  promoted = Position { seniority: :partner, since: Date.of(2026, 1, 1) else panic("a date") }
  positions = each([hired, promoted], [promoted, hired])
  expect position_on(positions, hired.since.plus_days(-1) else panic("a date")) is none
  expect position_on(positions, promoted.since.plus_days(-1) else panic("a date")) == hired
  expect position_on(positions, promoted.since) == promoted
}
