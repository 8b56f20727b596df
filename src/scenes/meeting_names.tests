// Which names are one meeting, and which mean none.
import json
import unicode
import /src/entries { Entry }
import /src/main { with_server }
import /src/samples
import /src/seniority { Position }
import ./sample_matters {
  at_call, hired, hour_at, matter_for_four, matter_for_two, matter_with_limit, one_attendee,
  plain_entry,
}
import ./teams { column, expect_conflict }

with main

// ## What a name does

// These are all that a meeting does to its entries.
data MeetingEffects { shares_a_limit: Bool, shares_a_page: Bool, shares_a_request: Bool }

fn effects_of(senior_name: Str, junior_name: Str) -> MeetingEffects {
  team = matter_with_limit()
  batch = [hour_at("T1", "AP", senior_name), hour_at("T2", "BK", junior_name)]
  expect team.load_as_json(batch).status() == 201
  shares_a_limit = team.requested() != "900.00"
  expect team.hours_cut() == ["0.00", if shares_a_limit { "1.00" } else { "0.00" }]

  // Bo now has no rate, which stops any page that depends on his entry.
  team.put_positions("BK", [Position { ..hired(), seniority: :law_clerk }])
  shares_a_page = team.get("lines?limit=1").status() != 200

  expect team.lawyer.delete("{team.path}/entries/T2").status() == 204
  expect team.file().status() == 201
  shares_a_request = team.load_as_json(batch[1..]).status() != 201
  MeetingEffects { shares_a_limit, shares_a_page, shares_a_request }
}

fn MeetingEffects.all(is_meeting: Bool) -> MeetingEffects {
  MeetingEffects {
    shares_a_limit: is_meeting,
    shares_a_page: is_meeting,
    shares_a_request: is_meeting,
  }
}

// ## Quotes, dashes and other marks

test "the style of a quote or a dash doesn't let a meeting escape its limit" {
  with_server(() => {
    (plain, styled) = each(
      ("Client's call", "client’s  call"),
      (`"Smith" prep - day 1`, "“Smith” prep – day 1"),
      (`"Smith" prep - day 1`, "“Smith” prep — day 1"),
    )
    team = matter_with_limit()
    expect team.load_as_json([hour_at("T1", "AP", plain), hour_at("T2", "BK", styled)]).status()
      == 201
    expect team.tables().json_at("total")
      == `{"worked":{"hours":2.00,"amount":900.00},"cut":{"hours":1.00,"amount":300.00},"requested":{"hours":1.00,"amount":600.00}}`
    expect team.reviewer.get("{team.path}/entries/T2").text_at("meeting") == styled
  })
}

test "any other difference in punctuation makes two meetings" {
  with_server(() => {
    team = matter_with_limit()
    batch = [hour_at("T1", "AP", "Prep 1.2"), hour_at("T2", "BK", "Prep 12")]
    expect team.load_as_json(batch).status() == 201
    expect team.tables().json_at("total.cut") == `{"hours":0.00,"amount":0.00}`
    expect team.requested() == "900.00"
  })
}

test "an entry that an earlier release stored shares its meeting with a new one" {
  with_server(() => {
    team = matter_with_limit()
    team.store_old(hour_at("T2", "BK", "client’s  call"), "client’s call")
    expect team.load_as_json([hour_at("T1", "AP", "Client's call")]).status() == 201
    expect column(team.tables(), "by_person", "cut.hours") == ["0.00", "1.00"]
    expect team.requested() == "600.00"
  })
}

test "a filed meeting is matched however its own marks were styled" {
  with_server(() => {
    team = matter_for_two()
    team.store_old(hour_at("T1", "AP", "“Smith” prep — day 1"), "“smith” prep — day 1")
    expect team.file().status() == 201
    late = hour_at("T2", "BK", `"Smith" prep - day 1`)
    expect_conflict(team.load_as_json([late]), "T2: is for a meeting that's in filing 1")
  })
}

// The marks in a row count as the same, and no others do.
const alike_marks: [[Str]] = [
  ["'", "‘", "’"],
  ["\"", "“", "”"],
  ["-", "–", "—"],
  ["é", "É", "e\u{301}"],
  [" ", "  ", "\u{a0}"],
  [""],
  ["."],
  ["--"],
  ["''"],
  ["`"],
  ["\u{2032}"],  // a prime
  ["\u{201e}"],  // a low double quote
  ["\u{2212}"],  // a minus sign
]

type MarkRow = Int where 0 <= it < alike_marks.size
type Style = Int where 0 <= it <= 2

// One mark of a name, and how each of two people types it.
data DrawnMark { row: MarkRow, senior_style: Style, junior_style: Style }
type DrawnName = List<DrawnMark> where it.size <= 20

fn DrawnMark.typed(self, style: Style) -> Text {
  marks = alike_marks[@row]
  marks[style % marks.size]
}

test "two names are one meeting exactly when their marks are alike" (ending: DrawnName) {
  set_time_limit(5m)
  with_server(() => {
    team = matter_with_limit()
    senior_ending = ending.map(mark => mark.typed(mark.senior_style)).join("")
    junior_ending = ending.map(mark => mark.typed(mark.junior_style)).join("")

    // Bo has two entries for each mark, one of them from an earlier release.
    marks = alike_marks.flat_map(row => row.map(mark => copy mark))
    var batch: List<Entry> = [plain_entry("A", "AP", 1)]
    for at, mark in marks {
      name = "a{mark}b{junior_ending}"
      entry = Entry { ..plain_entry("B{at.zero_pad(2)}", "BK", 0.1), meeting: name }
      old_key = samples.as_earlier_releases_stored(name)
      team.store_old(Entry { ..entry, reference: "{entry.reference}-old" }, old_key)
      batch.push(entry)
    }

    expect team.load_as_json(batch).status() == 201
    for row in alike_marks {
      expected = [0] + marks.flat_map(mark => List.filled(2, if row.has(mark) { 1 } else { 0 }))
      for mark in row {
        correction = json.object().put("meeting", "a{mark}b{senior_ending}").finish()
        expect team.correct("A", correction).status() == 204
        page = team.reviewer.get("{team.path}/lines")
        reductions = json.parse(page.body)
          .at("items")
          .items()
          .map(item => item.at("reductions").items().count())
        expect (mark, reductions) == (mark, expected)
      }
    }
  })
}

// ## Names that mean no meeting

// Ana drafts for $600, and Bo reviews documents for $2,400.
fn separate_work(meeting: Str) -> List<Entry> {
  [hour_at("T1", "AP", meeting), Entry { ..hour_at("T2", "BK", meeting), hours: 8 }]
}

test "a placeholder is no meeting, and is still shown as it was typed" {
  with_server(() => {
    for at, name in ["N/A", "n/a", "None", "NULL", "No", "FALSE", "—", "TBD", "No contact order"] {
      (in_json, in_csv) = (matter_with_limit("JSON {at}"), matter_with_limit("CSV {at}"))
      expect in_json.load_as_json(separate_work(name)).status() == 201
      expect in_csv.load_as_csv(separate_work(name)).status() == 201
      requested = if name is "TBD" | "No contact order" { "600.00" } else { "3000.00" }
      for team in [in_json, in_csv] {
        expect (name, team.requested()) == (name, requested)
        expect column(team.entries(), "items", "meeting") == [name, name]
      }
    }
  })
}

test "a correction to a placeholder takes an entry out of its meeting, and another puts it back" {
  with_server(() => {
    team = matter_for_four([one_attendee])
    expect team.load_as_json([at_call("T1", "AP"), at_call("T2", "BK")]).status() == 201
    expect team.requested() == "600.00"
    expect team.correct("T1", `{"meeting":"n/a"}`).status() == 204
    expect (team.get("entries/T1").text_at("meeting"), team.requested()) == ("n/a", "900.00")
    expect team.correct("T1", `{"meeting":"TEAM  CALL"}`).status() == 204
    expect team.requested() == "600.00"
  })
}

test "a placeholder that an earlier release stored is no meeting" {
  with_server(() => {
    team = matter_with_limit()
    for entry in separate_work("N/A") { team.store_old(entry, "n/a") }

    expect team.requested() == "3000.00"
  })
}

test "a placeholder in a filing doesn't shut out later entries" {
  with_server(() => {
    (team, batch) = (matter_with_limit(), separate_work("N/A"))
    expect team.load_as_json(batch[..1]).status() == 201
    expect team.file().status() == 201
    expect team.load_as_json(batch[1..]).status() == 201
    expect team.requested() == "2400.00"
  })
}

test "a name has all of a meeting's effects, or none if it's one of the six" {
  set_time_limit(2m)
  with_server(() => {
    for name in samples.no_meeting_names + samples.near_misses {
      is_meeting = not samples.no_meeting_names.has(name)
      for typed in [copy name, " {unicode.upper(name).replace("-", "–")}\u{a0}"] {
        expect (typed, effects_of(typed, typed)) == (typed, MeetingEffects.all(is_meeting))
      }
    }
  })
}

// ## Turkish names

test "a Turkish name in capitals is the same meeting, and other accents still count" {
  with_server(() => {
    pairs = [
      ("Yılmaz deposition", "YILMAZ DEPOSITION", true),
      ("Çelik deposition", "ÇELİK deposition", true),
      ("Yılmaz", "Yilmaz", true),
      ("Peña", "Pena", false),
    ]
    for (one, other, is_same) in pairs {
      // A page depends on every meeting of its date.
      expected = MeetingEffects { ..MeetingEffects.all(is_same), shares_a_page: true }
      for (senior, junior) in [(one, other), (other, one)] {
        expect (senior, effects_of(senior, junior)) == (senior, expected)
      }
    }
  })
}

test "a Turkish name that an earlier release stored shares its limit" {
  with_server(() => {
    team = matter_with_limit()
    team.store_old(hour_at("T1", "AP", "Yılmaz deposition"), "yılmaz deposition")
    team.store_old(hour_at("T2", "BK", "YILMAZ DEPOSITION"), "yilmaz deposition")
    expect team.requested() == "600.00"
  })
}

test "a Turkish meeting that an earlier release split is still billed and corrected, but can't grow" {
  with_server(() => {
    team = matter_with_limit()
    team.store_old(hour_at("T1", "AP", "Yılmaz deposition"), "yılmaz deposition")
    expect team.file().status() == 201
    team.store_old(hour_at("T2", "BK", "YILMAZ DEPOSITION"), "yilmaz deposition")
    expect team.get("filings/1/tables").text_at("total.requested.amount") == "600.00"
    expect team.requested() == "300.00"

    expect team.correct("T2", `{"hours":2}`).status() == 204
    late = hour_at("T3", "BK", "YILMAZ DEPOSITION")
    expect_conflict(team.load_as_json([late]), "T3: is for a meeting that's in filing 1")

    // Withdrawing the filing puts the meeting together again.
    expect team.withdraw(1).status() == 204
    expect team.hours_cut() == ["0.00", "2.00"]
  })
}
