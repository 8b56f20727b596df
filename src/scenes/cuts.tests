// Choosing cuts, and limiting them to some phases.
import json
import tasks
import server/db { Db }
import server/test_db
import /src/amounts
import /src/cuts
import /src/main { with_server }
import /src/samples
import ./sample_matters {
  discovery_limit, finished_matter, kept_elsewhere, limit_rule, loaded_matter, matter_in_phases,
  one_attendee, pleadings_travel, prepared_matter, usual_cuts, with_phases,
}
import ./teams { column, listed, open_matter }

with main

// ## Choosing them

test "only a lawyer chooses the cuts, and only the firm sees their notes" {
  with_server(() => {
    team = finished_matter()
    expect team.put("cuts", `{"cuts":[]}`).status() == 403
    expect team.paralegal.get("{team.path}/cuts").text_at("cuts.2.note")
      == "The judge cut us for this before"
    expect team.reviewer.get("{team.path}/cuts").json_at("cuts.2")
      == `{"type":"vague","percent":20.00,"min_words":3}`
  })
}

test "a bad cut leaves the chosen ones as they were" {
  with_server(() => {
    team = finished_matter()
    bad_cuts = [
      `{"type":"travel","percent":100.01}`,
      `{"type":"travel","percent":-1}`,
      `{"type":"overstaffing","limit":0}`,
      `{"type":"vague","percent":20,"min_word":3}`,
      `{"type":"unsuccessful_claims","claims":["monel"],"percent":100}`,
    ]
    for bad in bad_cuts {
      expect team.choose_cuts([usual_cuts[0], bad]).status() == 400
    }

    expect team.choose_cuts(List.filled(21, usual_cuts[0])).text_at("code") == "over_quota"
    expect team.get("cuts").int_at("cuts.size") == 4
  })
}

test "twenty cuts keep their order" {
  with_server(() => {
    team = loaded_matter()
    chosen = List.filled_by(20, at => samples.vague(amounts.Percent.units((20 - at) * 100)))
    body = json.object().put("cuts", chosen).finish()
    expect team.lawyer.put("{team.path}/cuts", body).status() == 204

    // An update moves a row to the end of Postgres's table.
    with Db = test_db.of_scene() {
      expect db.execute("update cut set step = -step where step < 5") == 4
      expect db.execute("update cut set step = -step where step < 0") == 4
    }

    expect column(team.tables(), "by_cut", "rule")
      == List.filled_by(20, at => "Entries marked as vague are cut by {20 - at}%.")
  })
}

test "when two lists of cuts are saved at once, one of them is kept whole" {
  with_server(() => {
    team = prepared_matter()
    statuses = tasks.map_index(2, i => team.choose_cuts(usual_cuts[i * 2..]).status())
    expect statuses == [204, 204]
    saved = team.get("cuts")
    expect (saved.int_at("cuts.size"), saved.text_at("cuts.0.type")) is (4, "travel") | (2, "vague")
  })
}

// ## Cuts for some phases

const trial_and_discovery_limit: Str = `{"type":"overstaffing","limit":1,"phases":["L400","L300"]}`

const travel_by_phase: [Str] = [
  `{"type":"travel","percent":50,"phases":["L300"]}`,
  `{"type":"travel","percent":25,"phases":["L400"]}`,
]

test "a staffing limit for discovery leaves trial alone" {
  with_server(() => {
    team = matter_in_phases([discovery_limit])
    expect team.hours_cut() == ["0.00", "0.00", "1.00", "0.00", "0.00", "0.00"]
    expect column(team.get("lines"), "items.2.reductions", "explanation") == [
      "Overstaffed meeting (number 2 in seniority of 2 attendees, with a limit of 1): 100% of 1.00 hours is cut.",
    ]
    expect team.tables().json_at("total.requested") == `{"hours":23.00,"amount":11400.00}`
    expect team.get("lines/csv").body.lines().last()
      == "Total,,,,,,,24.00,1.00,23.00,11700.00,300.00,11400.00,"
  })
}

test "a cut reaches every phase unless it lists some, and reads back as it was sent" {
  with_server(() => {
    limit = each(one_attendee, trial_and_discovery_limit)
    team = matter_in_phases([limit])
    expect team.hours_cut() == ["0.00", "0.00", "1.00", "0.00", "0.00", "8.00"]
    expect team.tables().json_at("total.requested") == `{"hours":15.00,"amount":9000.00}`
    for client in [team.lawyer, team.paralegal, team.reviewer] {
      expect client.get("{team.path}/cuts").body == listed("cuts", [limit])
    }
  })
}

test "travel is cut by one share in discovery and by another at trial" {
  with_server(() => {
    team = matter_in_phases(travel_by_phase)
    tables = team.tables()
    expect column(tables, "by_cut", "cut.hours") == ["2.00", "0.50"]
    expect column(tables, "by_cut", "cut.amount") == ["1200.00", "300.00"]
    expect tables.json_at("total.requested") == `{"hours":21.50,"amount":10200.00}`
    expect team.hours_cut() == ["2.00", "0.00", "0.00", "0.50", "0.00", "0.00"]
    expect column(team.get("lines"), "items.3.reductions", "explanation")
      == ["Travel: 25% of 2.00 hours is cut."]
  })
}

test "a cut for some phases takes from what the earlier cuts left" {
  with_server(() => {
    team = matter_in_phases([
      `{"type":"travel","percent":50}`,
      `{"type":"vague","percent":20,"phases":["L400"]}`,
      `{"type":"unsuccessful_claims","claims":["force"],"percent":10,"phases":["L300"]}`,
    ])
    tables = team.tables()
    expect column(tables, "by_cut", "cut.hours") == ["3.00", "0.20", "0.40"]
    expect column(tables, "by_cut", "cut.amount") == ["1800.00", "120.00", "210.00"]
    expect tables.json_at("total.requested") == `{"hours":20.40,"amount":9570.00}`
    expect column(team.get("lines"), "items", "requested.hours")
      == ["1.80", "0.90", "0.90", "0.80", "8.00", "8.00"]
  })
}

test "a bad list of phases is refused by its cut, and leaves the cuts as they were" {
  with_server(() => {
    team = matter_in_phases([discovery_limit])
    expect open_matter("Roe").put("phases/L999", `{"name":"Appeal"}`).status() == 204
    malformed = "cuts[1].phases: must have 1 to 100 different codes"
    undeclared = "cut 2 names a phase that this matter doesn't have"
    slips = [
      (`[]`, malformed),
      (`["L300","L300"]`, malformed),
      (`["L300","L400","L300"]`, malformed),
      (`["L999"]`, undeclared),
      (`["l300"]`, undeclared),
      (`["L300","force"]`, undeclared),
    ]
    for cut in usual_cuts {
      for (phases, message) in slips {
        refusal = team.choose_cuts([one_attendee, with_phases(cut, phases)])
        expect (refusal.status(), refusal.text_at("error")) == (400, message)
      }
    }

    expect team.get("cuts").body == listed("cuts", [discovery_limit])
    expect team.requested() == "11400.00"
  })
}

test "a cut may list 100 phases but no more, and a null lists none" {
  with_server(() => {
    team = open_matter()
    codes = List.filled_by(101, at => "P{at}")
    for code in codes[..100] {
      expect team.put("phases/{code}", `{"name":"Phase"}`).status() == 204
    }

    expect team.choose_cuts([with_phases(one_attendee, json.encode(codes[..100]))]).status() == 204
    expect team.choose_cuts([with_phases(one_attendee, json.encode(codes))]).text_at("error")
      == "cuts[0].phases: must have 1 to 100 different codes"
    expect team.choose_cuts([with_phases(one_attendee, "null")]).status() == 204
    expect team.get("cuts").body == listed("cuts", [one_attendee])
  })
}

test "a rule ends with the names of its cut's phases, in the order listed" {
  with_server(() => {
    expect matter_in_phases([one_attendee, trial_and_discovery_limit, pleadings_travel]).rules()
      == [
        limit_rule,
        "{limit_rule} {kept_elsewhere} Applies only to: Trial; Discovery.",
        "Travel time is cut by 50%. Applies only to: Pleadings.",
      ]
  })
}

test "renaming a phase changes the next request's rules, and not a filing's" {
  with_server(() => {
    team = matter_in_phases(travel_by_phase)
    rules = team.rules()
    expect rules == [
      "Travel time is cut by 50%. Applies only to: Discovery.",
      "Travel time is cut by 25%. Applies only to: Trial.",
    ]
    expect team.file().json_at("total.requested") == `{"hours":4.00,"amount":2100.00}`

    expect team.put("phases/L300", `{"name":"Fact discovery"}`).status() == 204
    expect team.rules() == ["Travel time is cut by 50%. Applies only to: Fact discovery.", rules[1]]
    expect team.rules("filings/1/") == rules
    expect team.tables().json_at("total.requested") == `{"hours":17.50,"amount":8100.00}`
  })
}
