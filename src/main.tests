// These tests run the real server beside an empty database, on a simulated network and clock.
import json
import sql
import server/access_test { Customer }
import server/db { Schema }
import server/request_search
import server/scenarios
import server/test_db
import server/two_worlds
import ./entries { Entry }
import ./samples { csv_headings }
import ./scenes/sample_matters { finished_matter, plain_entry, usual_cuts, with_phases }
import ./scenes/teams { listed }

with main

pub fn with_server(scene: fn()) { test_db.run(main, database.Migrations.steps, scene) }

// The database has had only the first `step_count` migrations when the rows are stored, and the
// server runs the rest as it starts.
pub fn with_upgraded_server(step_count: Size, stored: [Sql], scene: fn()) {
  test_db.run(main, database.Migrations.steps[..step_count], inserts: stored, scene)
}

// ## Accounts

test "the server doesn't start with an admin token that could be guessed" {
  Keys.put("ADMIN_TOKEN", "fifteen letters")
  test_db.run(main, database.Migrations.steps, autostart: false, () => {
    stopped = scenarios.run_command("")
    expect stopped.exit_code == 2 and stopped.stderr.contains("it's under 16 bytes")
  })
}

// ## Lines

test "the firm sees its notes wherever a reviewer doesn't" {
  with_server(() => {
    team = finished_matter()
    for path in ["entries", "entries/T1", "lines", "cuts", "tables"] {
      for insider in [team.lawyer, team.paralegal] {
        expect insider.get("{team.path}/{path}").body.contains(`"note"`)
      }

      reply = team.reviewer.get("{team.path}/{path}")
      expect reply.status() == 200
      expect not ["note", "recant", "judge"].any(word => reply.contains(word))
    }
  })
}

test "a reviewer's request doesn't even read a note" {
  with_server(() => {
    team = finished_matter()

    // These are too long to be notes, so a request that reads one fails.
    with Db = test_db.of_scene() {
      expect db.execute("update entry set note = repeat('x', 2001)") == 5
      expect db.execute("update cut set note = repeat('x', 2001)") == 4
    }

    for path in ["entries", "entries/T1", "lines", "cuts", "tables", "tables/by_cut/csv"] {
      expect team.reviewer.get("{team.path}/{path}").status() == 200
      expect team.lawyer.get("{team.path}/{path}").status() == 500
    }
  })
}

// ## Every route
// These tests find the routes by themselves, so they cover any that are added later.

fn set_up_team(name: Str) -> Customer {
  team = finished_matter(name)
  (spare, expert) =
    (team.add_member("{name} spare", :lawyer), team.add_member("{name} expert", :reviewer))
  _ = team.lawyer.delete("{team.path}/members/{expert.id}")
  _ = team.lawyer.patch(
    "{team.path}/entries/T1",
    json.object().put("description", "Visit {name}").put("hours", 3).finish(),
  )
  _ = team.lawyer.post(
    "{team.path}/entries.csv",
    """
      {csv_headings}
      T6,2025-03-05,AP,L300,force,1,Call {name},,,,
      """,
    :text,
  )

  // This puts the team's name in its cuts' rules.
  _ = team.put("phases/L400", json.object().put("name", "{name} trial").finish())
  in_phases = usual_cuts.map(cut => with_phases(cut, `["L400","L300"]`))
  _ = team.choose_cuts(in_phases.map(cut => cut[..]))

  // These filings have just T0, so the other entries can still be changed.
  early = Entry {
    ..plain_entry("T0", "AP", 1, "2025-01-06"),
    description: "Meet {name}",
    note: "A weak witness",
  }

  _ = team.load_as_json([early])
  _ = team.file("2025-01-31", "{name} motion")
  _ = team.withdraw(1)
  _ = team.file("2025-01-31", "{name} motion")
  _ = team.load_as_json([Entry { ..early, reference: "late" }])  // so that it can be sent again

  // These have no entries, so they can be deleted.
  named = json.object().put("name", "{name} unused").finish()
  person = `{"name":"Di","positions":[{"seniority":"partner","since":"2015-01-01"}]}`
  for (path, body) in [
    ("phases/unused", named[..]),
    ("claims/unused", named[..]),
    ("people/unused", person[..]),
  ] {
    _ = team.put(path, body)
    _ = team.lawyer.delete("{team.path}/{path}")
    _ = team.put(path, body)
  }

  Customer {
    people: [team.lawyer, team.paralegal, team.reviewer],
    refused: [(team.reviewer, "POST PUT PATCH DELETE /matters/*")],
    never_changes: [
      ([team.paralegal], "select * from cut where matter_id = {team.id}"),
      ([team.paralegal], "select * from filing where matter_id = {team.id}"),
      ([team.paralegal], "select * from membership where matter_id = {team.id}"),
    ],
    never_sees: [([team.reviewer], "select note from entry union select note from cut")],
    leavers: [
      (spare.client, team.lawyer.new_request("DELETE", "{team.path}/members/{spare.id}", "")),
    ],
  }
}

test "each route keeps matters apart, and keeps each role to its part" {
  set_time_limit(15m)
  access_test.run(
    with_server,
    set_up_team,
    [
      :shared_input("PUT /matters/:matter/members/:account", "account"),
      :untested("/accounts/*"),  // Only the admin can call these, which the first test checks.
    ],
    read_rows: test_db.rows,
  )
}

test "a reviewer can't tell that there are notes" {
  // A filing's download has three inputs in its path, and this tries some 20,000 combinations.
  set_time_limit(30m)
  two_worlds.run(with_server, worlds => {
    team = finished_matter()
    _ = worlds.secretly(owner: team.lawyer, outsiders: [team.reviewer], () => {
      team.lawyer.patch("{team.path}/entries/T3", `{"note":"Ben came late"}`)
    })

    _ = worlds.secretly(owner: team.lawyer, outsiders: [team.reviewer], () => {
      noted = listed("cuts", usual_cuts).replace(`:50`, `:50,"note":"We could go to 75"`)
      team.lawyer.put("{team.path}/cuts", noted)
    })

    // With its note's words, this entry wouldn't be vague.
    csv_path = "{team.path}/entries.csv"
    file = """
      {csv_headings}
      T6,2025-03-05,AP,L300,force,1,Call,,,,
      """
    _ = worlds.secretly_either(
      owner: team.lawyer,
      outsiders: [team.reviewer],
      () => team.lawyer.post(csv_path, "{file}The client wants to settle", :text),
      () => team.lawyer.post(csv_path, file, :text),
    )

    // A refusal could give a note away too, so the reviewer meets each one that names an entry.
    for (date, status) in [("2014-03-05", 409), ("2024-03-05", 409), ("2025-03-05", 200)] {
      _ = team.lawyer.patch("{team.path}/entries/T6", json.object().put("date", date).finish())
      for path in ["lines", "lines/csv", "tables", "tables/by_cut/csv"] {
        expect team.reviewer.get("{team.path}/{path}").status() == status
      }
    }

    expect team.file("2025-03-04").status() == 201
    expect team.reviewer.post(csv_path, file, :text).status() == 403
    for path in ["people/AP", "phases/L300", "claims/force"] {
      expect team.reviewer.delete("{team.path}/{path}").status() == 403
    }
  })
}

// A search takes minutes on Postgres, so all 128 seeds would take over an hour.
type SearchSeed = request_search.Seed where it < 3

test "no request panics or gets a 500" (seed: SearchSeed) {
  set_time_limit(40m)

  // A team can't make these save anything, and the search would keep trying.
  admin_only = ["POST /accounts", "POST /accounts/:id/token", "DELETE /accounts/:id/token"]
  request_search.run(with_server, seed, set_up_team, except: admin_only, requests: 100)
}
