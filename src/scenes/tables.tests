// The six tables of the next request, in JSON and as files.
import /src/main { with_server }
import /src/samples
import /src/seniority { Position }
import ./sample_matters { filed_matter, finished_matter, matter_for_four, plain_entry }
import ./teams { column, listed, open_matter }

with main

// These figures were worked out by hand:
//   T1  AP   4.00 h at 600.00 = 2400.00  travel, at half                    2.00 h = 1200.00
//   T2  CL   1.50 h at 150.00 =  225.00  third at a meeting for two         0.00 h =    0.00
//   T3  BA   1.50 h at 333.35 =  500.03                                     1.50 h =  500.03
//   T4  AP   1.50 h at 600.00 =  900.00                                     1.50 h =  900.00
//   T5  BA  10.00 h at 500.00 = 5000.00  20% is vague, then 75% was lost    2.00 h = 1000.00
test "the tables show what was worked, cut and requested" {
  with_server(() => {
    tables = finished_matter().tables()
    expect tables.json_at("total")
      == `{"worked":{"hours":18.50,"amount":9025.03},"cut":{"hours":11.50,"amount":5425.00},"requested":{"hours":7.00,"amount":3600.03}}`
    expect tables.json_at("by_person.0")
      == `{"person":{"code":"AP","name":"Ana Park"},"worked":{"hours":5.50,"amount":3300.00},"cut":{"hours":2.00,"amount":1200.00},"requested":{"hours":3.50,"amount":2100.00}}`
    expect column(tables, "by_person", "requested.amount") == ["2100.00", "1500.03", "0.00"]
    expect column(tables, "by_phase", "phase.name") == ["Discovery", "Trial"]
    expect column(tables, "by_phase", "requested.amount") == ["2600.03", "1000.00"]
    expect column(tables, "by_person_and_phase", "cut.hours") == ["2.00", "0.00", "8.00", "1.50"]
    expect column(tables, "by_claim", "claim.name") == ["Excessive force", "Municipal liability"]
    expect column(tables, "by_claim", "worked.hours") == ["8.50", "10.00"]
    expect column(tables, "by_rate", "rate") == ["600.00", "333.35", "500.00", "150.00"]
    expect column(tables, "by_cut", "cut.amount") == ["1200.00", "225.00", "1000.00", "3000.00"]
    expect column(tables, "by_cut", "rule") == [
      "Travel time is cut by 50%.",
      "Each meeting is billed for no more than its 2 most senior attendees.",
      "Entries marked as vague, or described in fewer than 3 words, are cut by 20%.",
      "Work on unsuccessful claims (monell) is cut by 75%.",
    ]
  })
}

test "the tables follow a correction, and taking the cuts away restores all the time" {
  with_server(() => {
    team = finished_matter()
    correction = `{"meeting":null,"vague":true}`
    expect team.correct("T4", correction).status() == 204
    expect column(team.tables(), "by_cut", "cut.hours") == ["2.00", "0.00", "2.30", "6.00"]
    expect team.choose_cuts([]).status() == 204
    expect team.tables().json_at("total.requested") == `{"hours":18.50,"amount":9025.03}`
  })
}

test "there are no tables while an entry has no rate or no seniority" {
  with_server(() => {
    team = finished_matter()
    expect team.correct("T1", `{"date":"2024-12-31"}`).status() == 204
    expect team.tables().status() == 409
    expect team.tables().text_at("error") == "T1: there's no 2024 rate for partner"
    expect team.correct("T1", `{"date":"2014-12-31"}`).status() == 204
    expect team.tables().text_at("error") == "T1: is dated before its person's first position"
  })
}

test "a matter with no entries has empty tables" {
  with_server(() => {
    tables = open_matter().tables()
    expect tables.int_at("by_person.size") == 0 and tables.text_at("total.worked.amount") == "0.00"
  })
}

test "each table downloads as CSV, with the same total and without notes" {
  with_server(() => {
    team = finished_matter()
    expect team.table_file("by_rate") == [
      "Person,Year,Seniority,Rate,Hours worked,Hours cut,Hours requested,Amount worked,Amount cut,Amount requested",
      "Ana Park,2025,partner,600.00,5.50,2.00,3.50,3300.00,1200.00,2100.00",
      "Ben Adler,2025,associate,333.35,1.50,0.00,1.50,500.03,0.00,500.03",
      "Ben Adler,2026,counsel,500.00,10.00,8.00,2.00,5000.00,4000.00,1000.00",
      "Cy Lund,2025,paralegal,150.00,1.50,1.50,0.00,225.00,225.00,0.00",
      "Total,,,,18.50,11.50,7.00,9025.03,5425.00,3600.03",
    ]

    first_rows = [
      ("by_person", "Ana Park,5.50"),
      ("by_phase", "Discovery,8.50"),
      ("by_person_and_phase", "Ana Park,Discovery,5.50"),
      ("by_claim", "Excessive force,8.50"),
    ]
    for (name, first_row) in first_rows {
      rows = team.table_file(name)
      expect rows[1].starts_with(first_row)
        and rows.all(row => row.count(",") == rows[0].count(","))
      expect rows[rows.size - 1].ends_with(",18.50,11.50,7.00,9025.03,5425.00,3600.03")
    }

    by_cut = team.table_file("by_cut")
    expect by_cut[1] == "1,Travel time is cut by 50%.,2.00,1200.00"
    expect by_cut[5] == "Total,,11.50,5425.00" and not by_cut.any(row => row.contains("judge"))
  })
}

test "a promotion within a year has two rows by rate, in the next request and in its filing" {
  with_server(() => {
    team = matter_for_four([])
    team.put_positions("BK", [
      Position { seniority: :associate, since: samples.date("2015-01-01") },
      Position { seniority: :senior_associate, since: samples.date("2025-07-01") },
    ])
    rates = [
      `{"year":2025,"seniority":"associate","hourly":300}`,
      `{"year":2025,"seniority":"senior_associate","hourly":412.50}`,
    ]
    expect team.put("rates", listed("rates", rates)).status() == 204
    batch = [plain_entry("T1", "BK", 2, "2025-06-30"), plain_entry("T2", "BK", 1, "2025-07-01")]
    expect team.load_as_json(batch).status() == 201

    rows: [Str] = [
      "BK,2025,associate,300.00,2.00,0.00,2.00,600.00,0.00,600.00",
      "BK,2025,senior associate,412.50,1.00,0.00,1.00,412.50,0.00,412.50",
      "Total,,,,3.00,0.00,3.00,1012.50,0.00,1012.50",
    ]
    expect team.get("tables/by_rate/csv").body.lines()[1..] == rows
    expect team.file("2025-07-01").status() == 201
    expect team.get("filings/1/tables/by_rate/csv").body.lines()[1..] == rows
  })
}

test "a download is named for what it has, and there's none for an unknown table" {
  with_server(() => {
    team = filed_matter()
    for request in ["", "filings/1/"] {
      for (path, name) in [("tables/by_rate/csv", "by_rate.csv"), ("lines/csv", "lines.csv")] {
        expect team.get("{request}{path}").header("content-disposition")
          == "attachment; filename=\"{name}\"; filename*=UTF-8''{name}"
      }

      unknown = team.get("{request}tables/by_year/csv")
      expect (unknown.status(), unknown.text_at("error")) == (404, "exhibit: it wasn't found")
    }
  })
}
