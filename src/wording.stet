// The sentences that explain the cuts to a court or a reviewer.
import ./amounts { Hours, Percent }
import ./cuts { Cut }
import ./lines { Line }
import ./tags { Tag }

fn percentage(percent: Percent) -> Text { "{percent.text().without_trailing_zeros()}%" }
fn word_count(count: Int) -> Text { count.with_noun("word", "words") }

// Says what a cut does in general, and how far it reaches.
pub fn rule(cut: Cut, declared_phases: [Tag]) -> Text {
  codes = cut.phases() else return effect(cut)
  names = codes.map(code => tags.tag_for(declared_phases, code).name)
  exception = if cut is :overstaffing(_) {
    " Anyone kept in another phase is kept here too, and so is anyone more senior."
  } else {
    ""
  }

  "{effect(cut)}{exception} Applies only to: {names.join("; ")}."
}

fn effect(cut: Cut) -> Text {
  match cut {
    :travel(travel) => "Travel time is cut by {percentage(travel.percent)}."
    :overstaffing(staffing) => {
      allowed = staffing.limit.with_noun("most senior attendee", "most senior attendees")
      "Each meeting is billed for no more than its {allowed}."
    }
    :vague(vague) => {
      or_short =
        vague.min_words.map(least => ", or described in fewer than {word_count(least)},") else ""
      "Entries marked as vague{or_short} are cut by {percentage(vague.percent)}."
    }
    :unsuccessful_claims(lost) => {
      codes = lost.claims.join(", ")
      "Work on unsuccessful claims ({codes}) is cut by {percentage(lost.percent)}."
    }
  }
}

// Says why a cut reduced this line, which had `left` hours after the earlier cuts.
pub fn reduction(cut: Cut, line: Line, left: Hours) -> Text {
  percent = cut.percent_of(line.work, line.seat, line.is_kept)
  "{reason(cut, line)}: {percentage(percent)} of {left} hours is cut."
}

fn reason(cut: Cut, line: Line) -> Text {
  match cut {
    :travel(_) => "Travel"
    :overstaffing(staffing) => {
      seat = line.seat else panic("only a meeting is cut for overstaffing")
      rank = "number {seat.outranked_by + 1} in seniority of {seat.attendees} attendees"
      "Overstaffed meeting ({rank}, with a limit of {staffing.limit})"
    }
    :vague(_) if line.work.is_marked_vague => "Marked as vague"
    :vague(_) => "Vague (described in only {word_count(line.work.word_count)})"
    :unsuccessful_claims(_) => "Work on an unsuccessful claim ({line.work.legal_claim})"
  }
}
