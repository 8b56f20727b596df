// The sentences that explain the cuts to a court or a reviewer.
import ./amounts { Percent }
import ./cuts { Cut }

fn percentage(percent: Percent) -> Text { "{percent.text().without_trailing_zeros()}%" }
fn word_count(count: Int) -> Text { count.with_noun("word", "words") }

// Says what a cut does in general.
pub fn rule(cut: Cut) -> Text {
  match cut {
    :travel(travel) => "Travel time is cut by {percentage(travel.percent)}."
    :overstaffing(staffing) => {
      kept = staffing.limit.with_noun("most senior attendee", "most senior attendees")
      "Each meeting is billed for no more than its {kept}."
    }
    :vague(vague) => {
      or_short =
        vague.min_words.map(least => ", or described in fewer than {word_count(least)},") else ""
      "Entries marked as vague{or_short} are cut by {percentage(vague.percent)}."
    }
    :unsuccessful_claims(lost) => {
      codes = lost.claims.join(", ")
      "Work on unsuccessful claims ({codes}) is cut by {percentage(lost.percent)}."
    }
  }
}
