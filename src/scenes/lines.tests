// The next request entry by entry.
import csv
import /src/entries { Entry }
import /src/main { with_server }
import /src/seniority { Position }
import ./sample_matters {
  finished_matter, hired, matter_for_four, matter_to_file, motion_exhibit, plain_entry,
}
import ./teams { column, expect_conflict }

with main

// ## Pages of lines

test "every reduction is explained" {
  with_server(() => {
    team = finished_matter()
    expect team.lawyer.patch("{team.path}/entries/T1", `{"vague":true}`).status() == 204
    page = team.reviewer.get("{team.path}/lines")
    expect List.filled_by(5, at => column(page, "items.{at}.reductions", "explanation")) == [
      ["Travel: 50% of 4.00 hours is cut.", "Marked as vague: 20% of 2.00 hours is cut."],
      [
        "Overstaffed meeting (number 3 in seniority of 3 attendees, with a limit of 2): 100% of 1.50 hours is cut.",
      ],
      [],
      [],
      [
        "Vague (described in only 2 words): 20% of 10.00 hours is cut.",
        "Work on an unsuccessful claim (monell): 75% of 8.00 hours is cut.",
      ],
    ]
    expect column(page, "items.4.reductions", "step") == ["3", "4"]
    expect column(page, "items", "requested.amount")
      == ["960.00", "0.00", "500.03", "900.00", "1000.00"]
  })
}

test "a description's words are whatever lies between its spaces" {
  with_server(() => {
    team = matter_for_four([`{"type":"vague","percent":12.5,"min_words":3}`])
    descriptions = ["Research", "Draft/revise/file motion", "Trial - prep"]
    batch = List.filled_by(3, at => {
      Entry { ..plain_entry("T{at + 1}", "AP", 1), description: descriptions[at] }
    })

    expect team.load_as_json(batch).status() == 201
    page = team.get("lines")
    expect List.filled_by(3, at => column(page, "items.{at}.reductions", "explanation")) == [
      ["Vague (described in only 1 word): 12.5% of 1.00 hours is cut."],
      ["Vague (described in only 2 words): 12.5% of 1.00 hours is cut."],
      [],
    ]
    expect team.requested() == "1644.00"
  })
}

test "a reduction that rounds to nothing isn't shown, and the next keeps its step" {
  with_server(() => {
    team = matter_for_four([`{"type":"travel","percent":4}`, `{"type":"travel","percent":25}`])
    drive = Entry { ..plain_entry("T1", "AP", 0.1), is_travel: true }
    expect team.load_as_json([drive]).status() == 201
    expect team.get("lines").json_at("items.0.reductions")
      == `[{"step":2,"hours":0.03,"amount":18.00,"explanation":"Travel: 25% of 0.10 hours is cut."}]`
    expect column(team.tables(), "by_cut", "cut.amount") == ["0.00", "18.00"]
    expect team.requested() == "42.00"
  })
}

test "an entry's line is the same when a page splits its meeting" {
  with_server(() => {
    team = finished_matter()
    whole = team.reviewer.get("{team.path}/lines")
    var after = ""
    for at in 0..5 {
      page = team.reviewer.get("{team.path}/lines?limit=1&after={after}")
      expect page.json_at("items.0") == whole.json_at("items.{at}")
      if at < 4 { after = page.text_at("next") }
    }
  })
}

test "a page of lines is refused only if it depends on an entry that has no rate" {
  with_server(() => {
    team = finished_matter()
    team.put_positions("BA", [Position { ..hired(), seniority: :law_clerk }])
    first = team.reviewer.get("{team.path}/lines?limit=1")
    expect first.text_at("items.0.entry.reference") == "T1"

    // This page has only T2, which is for T3's meeting.
    second = team.reviewer.get("{team.path}/lines?limit=1&after={first.text_at("next")}")
    expect_conflict(second, "T3: there's no 2025 rate for law_clerk")
  })
}

// ## The exhibit

test "the exhibit has each line and the total, for everyone on the matter" {
  with_server(() => {
    team = matter_to_file()
    for client in [team.lawyer, team.paralegal, team.reviewer] {
      file = client.get("{team.path}/lines/csv?through=2025-03-31")
      expect file.body.starts_with("\u{feff}") and file.body.lines() == motion_exhibit
      expect file.header("content-type") == team.get("tables/by_cut/csv").header("content-type")
      expect file.header("content-disposition").starts_with("attachment")
    }

    expect team.get("lines/csv?through=2025-03-02").body.lines()
      == [motion_exhibit[0], "Total,,,,,,,0.00,0.00,0.00,0.00,0.00,0.00,"]
  })
}

test "the exhibit joins a line's explanations, and no cell of it runs as a formula" {
  with_server(() => {
    team = finished_matter()
    expect team.correct("T1", `{"description":"=1+1","reference":"-T1"}`).status() == 204
    expect team.put("phases/L300", `{"name":"@SUM(A1)"}`).status() == 204
    rows = csv.rows(team.get("lines/csv").body, ',')
    expect rows[1][0] == "'-T1" and rows[1][3] == "'@SUM(A1)" and rows[1][5] == "'=1+1"
    expect rows[5][13]
      == "Vague (described in only 2 words): 20% of 10.00 hours is cut. Work on an unsuccessful claim (monell): 75% of 8.00 hours is cut."
  })
}

test "there's no exhibit while one of its entries has no rate" {
  with_server(() => {
    team = matter_to_file()
    expect team.load_as_json([plain_entry("T6", "AP", 1, "2026-01-05")]).status() == 201
    expect_conflict(team.get("lines/csv"), "T6: there's no 2026 rate for partner")
  })
}
