// The six tables of the next request, in JSON and as files.
import /src/main { with_server }
import /src/work { Work }
import ./sample_matters { finished_matter }
import ./teams { column, open_matter }

with main

// These figures were worked out by hand:
//   T1  AP   4.00 h at 600.00 = 2400.00  travel, at half                    2.00 h = 1200.00
//   T2  CL   1.50 h at 150.00 =  225.00  third at a meeting for two         0.00 h =    0.00
//   T3  BA   1.50 h at 333.35 =  500.03                                     1.50 h =  500.03
//   T4  AP   1.50 h at 600.00 =  900.00                                     1.50 h =  900.00
//   T5  BA  10.00 h at 500.00 = 5000.00  20% is vague, then 75% was lost    2.00 h = 1000.00
test "the tables show what was worked, cut and requested" {
  with_server(() => {
    tables = finished_matter().tables()
    expect tables.json_at("total")
      == `{"worked":{"hours":18.50,"amount":9025.03},"cut":{"hours":11.50,"amount":5425.00},"requested":{"hours":7.00,"amount":3600.03}}`
    expect tables.json_at("by_person.0")
      == `{"person":{"code":"AP","name":"Ana Park"},"worked":{"hours":5.50,"amount":3300.00},"cut":{"hours":2.00,"amount":1200.00},"requested":{"hours":3.50,"amount":2100.00}}`
    expect column(tables, "by_person", "requested.amount") == ["2100.00", "1500.03", "0.00"]
    expect column(tables, "by_phase", "phase.name") == ["Discovery", "Trial"]
    expect column(tables, "by_phase", "requested.amount") == ["2600.03", "1000.00"]
    expect column(tables, "by_person_and_phase", "cut.hours") == ["2.00", "0.00", "8.00", "1.50"]
    expect column(tables, "by_claim", "claim.name") == ["Excessive force", "Municipal liability"]
    expect column(tables, "by_claim", "worked.hours") == ["8.50", "10.00"]
    expect column(tables, "by_rate", "rate") == ["600.00", "333.35", "500.00", "150.00"]
    expect column(tables, "by_cut", "cut.amount") == ["1200.00", "225.00", "1000.00", "3000.00"]
    expect column(tables, "by_cut", "rule") == [
      "Travel time is cut by 50%.",
      "Each meeting is billed for no more than its 2 most senior attendees.",
      "Entries marked as vague, or described in fewer than 3 words, are cut by 20%.",
      "Work on unsuccessful claims (monell) is cut by 75%.",
    ]
  })
}

test "the tables follow a correction, and taking the cuts away restores all the time" {
  with_server(() => {
    team = finished_matter()
    correction = `{"meeting":null,"vague":true}`
    expect team.correct("T4", correction).status() == 204
    expect column(team.tables(), "by_cut", "cut.hours") == ["2.00", "0.00", "2.30", "6.00"]
    expect team.choose_cuts([]).status() == 204
    expect team.tables().json_at("total.requested") == `{"hours":18.50,"amount":9025.03}`
  })
}

test "there are no tables while an entry has no rate or no seniority" {
  with_server(() => {
    team = finished_matter()
    expect team.correct("T1", `{"date":"2024-12-31"}`).status() == 204
    expect team.tables().status() == 409
    expect team.tables().text_at("error") == "T1: there's no 2024 rate for partner"
    expect team.correct("T1", `{"date":"2014-12-31"}`).status() == 204
    expect team.tables().text_at("error") == "T1: is dated before its person's first position"
  })
}

test "a matter with no entries has empty tables" {
  with_server(() => {
    tables = open_matter().tables()
    expect tables.int_at("by_person.size") == 0 and tables.text_at("total.worked.amount") == "0.00"
  })
}

test "each table downloads as CSV, with the same total and without notes" {
  with_server(() => {
    team = finished_matter()
    expect team.exhibit("by_rate") == [
      "Person,Year,Seniority,Rate,Hours worked,Hours cut,Hours requested,Amount worked,Amount cut,Amount requested",
      "Ana Park,2025,partner,600.00,5.50,2.00,3.50,3300.00,1200.00,2100.00",
      "Ben Adler,2025,associate,333.35,1.50,0.00,1.50,500.03,0.00,500.03",
      "Ben Adler,2026,counsel,500.00,10.00,8.00,2.00,5000.00,4000.00,1000.00",
      "Cy Lund,2025,paralegal,150.00,1.50,1.50,0.00,225.00,225.00,0.00",
      "Total,,,,18.50,11.50,7.00,9025.03,5425.00,3600.03",
    ]

    first_rows = [
      ("by_person", "Ana Park,5.50"),
      ("by_phase", "Discovery,8.50"),
      ("by_person_and_phase", "Ana Park,Discovery,5.50"),
      ("by_claim", "Excessive force,8.50"),
    ]
    for (name, first_row) in first_rows {
      rows = team.exhibit(name)
      expect rows[1].starts_with(first_row)
        and rows.all(row => row.count(",") == rows[0].count(","))
      expect rows[rows.size - 1].ends_with(",18.50,11.50,7.00,9025.03,5425.00,3600.03")
    }

    by_cut = team.exhibit("by_cut")
    expect by_cut[1] == "1,Travel time is cut by 50%.,2.00,1200.00"
    expect by_cut[5] == "Total,,11.50,5425.00" and not by_cut.any(row => row.contains("judge"))
  })
}
