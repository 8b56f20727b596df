// The people, rates, phases and claims that a matter declares.
import json
import tasks
import /src/main { with_server }
import /src/people
import ./model { DrawnBatch, DrawnCuts, Model }
import ./sample_matters {
  add_people_and_rates, finished_matter, loaded_matter, matter_in_phases, one_attendee,
  pleadings_travel, prepared_matter, usual_cuts,
}
import ./teams { column, expect_conflict, listed, open_matter }

with main

// ## People and rates

test "a paralegal loads people and rates, and any member reads them" {
  with_server(() => {
    team = open_matter()
    add_people_and_rates(team)
    expect team.reviewer.get("{team.path}/people").json_at("people.1.positions.0")
      == `{"seniority":"associate","since":"2020-09-01"}`
    expect team.reviewer.get("{team.path}/rates").json_at("rates.0")
      == `{"year":2025,"seniority":"partner","hourly":600.00}`

    expect team.paralegal.delete("{team.path}/people/CL").status() == 204
    expect team.get("people").int_at("people.size") == 2
  })
}

test "a seniority or a rate that's ambiguous or out of range is refused" {
  with_server(() => {
    team = open_matter()
    add_people_and_rates(team)
    position = `{"seniority":"partner","since":"2015-01-01"}`
    for positions in ["", "{position},{position}"] {
      expect team.put("people/DD", `{"name":"Di","positions":[` + positions + "]}").status() == 400
    }

    rate = `{"year":2025,"seniority":"partner","hourly":600}`
    for bad in ["{rate},{rate}", rate.replace("600", "-1"), rate.replace("600", "600.001")] {
      expect team.put("rates", listed("rates", [bad])).status() == 400
    }

    expect team.get("rates").int_at("rates.size") == 4
  })
}

// ## Phases and claims

test "phases and claims are declared, renamed and deleted by their codes" {
  with_server(() => {
    team = prepared_matter()
    expect team.put("phases/L300", `{"name":"Fact discovery"}`).status() == 204
    expect team.put("phases/L500", `{"name":" "}`).status() == 400
    expect team.paralegal.delete("{team.path}/phases/L400").status() == 204
    expect team.paralegal.delete("{team.path}/claims/monell").status() == 204
    expect team.reviewer.get("{team.path}/phases").json_at("phases")
      == `[{"code":"L300","name":"Fact discovery"}]`
    expect team.reviewer.get("{team.path}/claims").json_at("claims")
      == `[{"code":"force","name":"Excessive force"}]`
  })
}

test "when two people add a matter's last phase at once, one of them does" {
  with_server(() => {
    team = prepared_matter()
    for at in 2..99 {
      expect team.put("phases/P{at}", `{"name":"Phase"}`).status() == 204
    }

    (clients, named) = ([team.paralegal, team.lawyer], `{"name":"Last"}`)

    // The requests only overlap once the server has a connection open for each.
    for _ in 0..3 {
      statuses = tasks.map_index(2, i => clients[i].put("{team.path}/phases/Z{i}", named).status())
      expect statuses.sorted() == [204, 409]
      for i in 0..2 { _ = team.lawyer.delete("{team.path}/phases/Z{i}") }
    }
  })
}

// ## Deleting one that's in use

test "a person, a phase or a claim that has entries can't be deleted" {
  with_server(() => {
    team = loaded_matter()
    for path in ["people/AP", "phases/L300", "claims/force"] {
      expect team.paralegal.delete("{team.path}/{path}").status() == 409
    }
  })
}

test "a claim can't be deleted while a cut names it, even if no entry does" {
  with_server(() => {
    team = finished_matter()
    expect team.put("claims/Monell", `{"name":"Municipal liability"}`).status() == 204
    expect team.correct("T5", `{"claim":"Monell"}`).status() == 204
    expect_conflict(team.paralegal.delete("{team.path}/claims/monell"), "a cut names this claim")

    expect team.choose_cuts([usual_cuts[3].replace("monell", "Monell")]).status() == 204
    expect team.paralegal.delete("{team.path}/claims/monell").status() == 204
  })
}

test "if a claim is deleted while a cut for it is chosen, just one of those succeeds" {
  with_server(() => {
    team = prepared_matter()
    deleter = each(0, 1)
    statuses = tasks.map_index(2, i => if i == deleter {
      team.paralegal.delete("{team.path}/claims/monell").status()
    } else {
      team.choose_cuts(usual_cuts).status()
    })

    expect (statuses[deleter], statuses[1 - deleter]) is (204, 400) | (409, 204)
  })
}

test "a phase can't be deleted while a cut of its matter names it, even if no entry does" {
  with_server(() => {
    (team, other) = (matter_in_phases([pleadings_travel]), matter_in_phases([one_attendee], "Roe"))
    expect column(team.tables(), "by_cut", "cut.hours") == ["0.00"]
    expect team.requested() == "11700.00"
    expect_conflict(team.paralegal.delete("{team.path}/phases/L200"), "a cut names this phase")
    expect other.paralegal.delete("{other.path}/phases/L200").status() == 204

    expect team.choose_cuts([]).status() == 204
    expect team.paralegal.delete("{team.path}/phases/L200").status() == 204
  })
}

test "if a phase is deleted while a cut for it is chosen, just one of those succeeds" {
  with_server(() => {
    deleter = each(0, 1)

    // The requests only overlap once the server has a connection open for each.
    for name in ["Doe", "Roe", "Poe"] {
      team = matter_in_phases([], name)
      statuses = tasks.map_index(2, i => if i == deleter {
        team.paralegal.delete("{team.path}/phases/L200").status()
      } else {
        team.choose_cuts([pleadings_travel]).status()
      })

      expect (statuses[deleter], statuses[1 - deleter]) is (204, 400) | (409, 204)
    }
  })
}

test "a code can be deleted exactly when nothing in its matter names it" (
  batch: DrawnBatch?,
  chosen: DrawnCuts,
) {
  set_time_limit(5m)
  with_server(() => {
    _ = finished_matter("Roe")  // This matter uses some of the same codes.
    var model = Model.new()
    model.perform(:choose(chosen))
    if batch is some(drawn) { model.perform(:load_as_json(drawn)) }

    (client, path) = (model.team.paralegal, model.team.path)
    saved = client.get("{path}/entries").body + client.get("{path}/cuts").body
    for kind in ["people", "phases", "claims"] {
      for code in column(client.get("{path}/{kind}"), kind, "code") {
        status = if saved.contains(json.quote(code)) { 409 } else { 204 }
        expect (code, client.delete("{path}/{kind}/{code}").status()) == (code, status)
      }
    }
  })
}
