// Who is kept at a meeting.
import /src/main { with_server }
import /src/samples
import /src/seniority { Position }
import ./sample_matters {
  at_call, discovery_limit, kept_elsewhere, limit_rule, loaded_matter, matter_for_four, team_call,
}
import ./teams { column }

with main

test "a tie at a meeting goes to whoever reached that seniority first, however it's listed" {
  with_server(() => {
    team = loaded_matter()
    expect team.choose_cuts([`{"type":"overstaffing","limit":1}`]).status() == 204

    // Ana has been a partner since 2015, and Ben first became one in 2005.
    first = Position { seniority: :partner, since: samples.date("2005-01-01") }
    between = Position { seniority: :counsel, since: samples.date("2020-01-01") }
    again = Position { seniority: :partner, since: samples.date("2024-01-01") }
    careers: [[Position]] = [[first], [first, again], [first, between, again]]
    for positions in careers {
      team.put_positions("BA", positions)
      page = team.reviewer.get("{team.path}/lines?limit=4")
      expect column(page, "items", "entry.person") == ["AP", "CL", "BA", "AP"]
      expect column(page, "items", "requested.hours") == ["4.00", "0.00", "1.50", "0.00"]
    }
  })
}

// ## A meeting in several phases

test "whoever outranks someone who is kept in another phase is kept too" {
  with_server(() => {
    team = matter_for_four([discovery_limit])
    if each(false, true) {
      for entry in team_call() { team.store_old(entry, "team call") }
    } else {
      expect team.load_as_json(team_call()).status() == 201
    }

    requested = `{"hours":3.00,"amount":1800.00}`
    expect team.tables().json_at("total.requested") == requested
    expect team.rules() == ["{limit_rule} {kept_elsewhere} Applies only to: Discovery."]
    expect team.get("lines/csv").body.lines().last()
      == "Total,,,,,,,4.00,1.00,3.00,1900.00,100.00,1800.00,"
    expect column(team.get("lines"), "items.3.reductions", "explanation") == [
      "Overstaffed meeting (number 4 in seniority of 4 attendees, with a limit of 1): 100% of 1.00 hours is cut.",
    ]

    var after = ""
    for at, amount in ["900.00", "600.00", "300.00", "0.00"] {
      page = team.get("lines?limit=1&after={after}")
      expect column(page, "items", "requested.amount") == [amount]
      if at < 3 { after = page.text_at("next") }
    }

    expect team.file().json_at("total.requested") == requested
  })
}

test "only an entry that every limit spares keeps anyone past a limit" {
  with_server(() => {
    team = matter_for_four([])
    expect team.load_as_json(team_call()).status() == 201
    seconds = [
      (
        `{"type":"overstaffing","limit":1,"phases":["L400"]}`,
        "2.00 1.00",
        "700.00 300.00",
        "900.00",
      ),
      (
        `{"type":"overstaffing","limit":3,"phases":["L400"]}`,
        "1.00 0.00",
        "100.00 0.00",
        "1800.00",
      ),
      (`{"type":"overstaffing","limit":2}`, "2.00 1.00", "700.00 300.00", "900.00"),
    ]
    for (second, hours, amounts_cut, requested) in seconds {
      expect team.choose_cuts([discovery_limit, second]).status() == 204
      expect column(team.tables(), "by_cut", "cut.hours").join(" ") == hours
      expect column(team.tables(), "by_cut", "cut.amount").join(" ") == amounts_cut
      expect team.requested() == requested
    }

    expect team.rules()[1] == "Each meeting is billed for no more than its 2 most senior attendees."
  })
}

test "a person's entries for a meeting are kept together" {
  with_server(() => {
    team = matter_for_four([discovery_limit])
    batch = [
      at_call("T1", "RM"),
      at_call("T2", "AP"),
      at_call("T3", "BK"),
      at_call("T4", "AP", "L400"),
    ]
    expect team.load_as_json(batch).status() == 201
    expect team.hours_cut() == ["0.00", "0.00", "1.00", "0.00"]
    expect team.requested() == "2100.00"
  })
}

test "an entry that another kind of cut takes still keeps those above it" {
  with_server(() => {
    team = matter_for_four([`{"type":"travel","percent":100}`, discovery_limit])
    expect team.load_as_json(team_call()).status() == 201
    expect team.correct("T3", `{"travel":true}`).status() == 204
    expect team.hours_cut() == ["0.00", "0.00", "1.00", "1.00"]
    expect team.requested() == "1500.00"
  })
}
