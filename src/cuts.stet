// The cuts that a lawyer can choose, and what each takes from an entry.
import json { Json }
import ./amounts { CutPercent }
import ./meetings { Seat }
import ./texts { Code }
import ./work { Work }

pub type Cut =
  | travel(Percentage)
  | overstaffing(StaffingLimit)
  | vague(Vagueness)
  | unsuccessful_claims(Unsuccessful)

pub Cut is Json {
  tag = :member("type")
  is_saved = true
}

pub type PositiveCount = Int where it >= 1

pub data Percentage { percent: CutPercent, phases: PhaseCodes? = none }
pub data StaffingLimit { limit: PositiveCount, phases: PhaseCodes? = none }

// An entry is vague if it's marked so, or if its description has fewer words than `min_words`.
pub data Vagueness {
  percent: CutPercent,
  min_words: PositiveCount? = none,
  phases: PhaseCodes? = none,
}

pub data Unsuccessful { claims: ClaimCodes, percent: CutPercent, phases: PhaseCodes? = none }
pub type ClaimCodes = List<Code> where 1 <= it.size <= 100

pub type PhaseCodes = List<Code>
  where 1 <= it.size <= 100 and Set.of(it).size == it.size, "must have 1 to 100 different codes"

// A cut that lists no phases reaches them all.
pub fn Cut.phases(self) -> read PhaseCodes? {
  match self {
    :travel(rule) => rule.phases
    :overstaffing(rule) => rule.phases
    :vague(rule) => rule.phases
    :unsuccessful_claims(rule) => rule.phases
  }
}

pub spec fn Cut.reaches(self, work: Work) -> Bool {
  listed = match self {
    :travel(rule) => rule.phases
    :overstaffing(rule) => rule.phases
    :vague(rule) => rule.phases
    :unsuccessful_claims(rule) => rule.phases
  }

  codes = listed else return true
  any code in codes { code == work.phase }
}

pub fn Cut.covers(self, phase: Str) -> Bool {
  codes = @phases() else return true
  codes.any(code => code == phase)
}

// This, `reaches` and `chosen_percent` state README.md's table of cuts, without calling the code.
pub spec fn Cut.applies_to(self, work: Work, seat: Seat?, is_kept: Bool) -> Bool {
  @reaches(work) and match self {
    :travel(_) => work.is_travel
    :overstaffing(rule) => not is_kept and seat is some(held) and held.outranked_by >= rule.limit
    :vague(rule) =>
      work.is_marked_vague or (rule.min_words is some(least) and work.word_count < least)
    :unsuccessful_claims(rule) => any code in rule.claims { code == work.legal_claim }
  }
}

pub spec fn Cut.chosen_percent(self) -> CutPercent {
  match self {
    :travel(rule) => rule.percent
    :overstaffing(_) => 100
    :vague(rule) => rule.percent
    :unsuccessful_claims(rule) => rule.percent
  }
}

// Returns how much this cut takes of the time that the entry still has. staffing.stet decides
// `is_kept`.
pub fn Cut.percent_of(self, work: Work, seat: Seat?, is_kept: Bool) -> CutPercent {
  claim result == if @applies_to(work, seat, is_kept) { @chosen_percent() } else { 0 }

  if not @covers(work.phase) { return 0 }
  match self {
    :travel(rule) => if work.is_travel { rule.percent } else { 0 }
    :overstaffing(rule) => {
      is_past = seat is some(held) and not held.is_within(rule.limit)
      if is_past and not is_kept { 100 } else { 0 }
    }
    :vague(rule) => {
      is_too_short = rule.min_words is some(least) and work.word_count < least
      if work.is_marked_vague or is_too_short { rule.percent } else { 0 }
    }
    :unsuccessful_claims(rule) => if rule.claims.any(code => code == work.legal_claim) {
      rule.percent
    } else {
      0
    }
  }
}
