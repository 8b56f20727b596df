// A scene is a test that runs the real server beside an empty database, on a simulated network and
// clock. This file starts that server, and has the scenes that are about all of it. The rest are in
// scenes/, with a file for each subject.
import json
import sql
import server/access_test { Customer }
import server/db { Schema }
import server/request_search
import server/scenarios
import server/test_db
import ./entries { Entry }
import ./samples { csv_headings }
import ./scenes/sample_matters { finished_matter, plain_entry, usual_cuts, with_phases }

with main

pub fn with_server(scene: fn()) { test_db.run(main, database.Migrations.steps, scene) }

// The database has had only the first `step_count` migrations when the rows are stored, and the
// server runs the rest as it starts.
pub fn with_upgraded_server(step_count: Size, stored: [Sql], scene: fn()) {
  test_db.run(main, database.Migrations.steps[..step_count], inserts: stored, scene)
}

// ## Starting

test "the server doesn't start with an admin token that could be guessed" {
  Keys.put("ADMIN_TOKEN", "fifteen letters")
  test_db.run(main, database.Migrations.steps, autostart: false, () => {
    stopped = scenarios.run_command("")
    expect stopped.exit_code == 2 and stopped.stderr.contains("it's under 16 bytes")
  })
}

// ## Every route
// These tests find the routes by themselves, so they cover any that are added later.

fn set_up_team(name: Str) -> Customer {
  team = finished_matter(name)
  (spare, expert) =
    (team.add_member("{name} spare", :lawyer), team.add_member("{name} expert", :reviewer))
  _ = team.lawyer.delete("{team.path}/members/{expert.id}")
  _ = team.lawyer.patch(
    "{team.path}/entries/T1",
    json.object().put("description", "Visit {name}").put("hours", 3).finish(),
  )
  _ = team.lawyer.post(
    "{team.path}/entries.csv",
    """
      {csv_headings}
      T6,2025-03-05,AP,L300,force,1,Call {name},,,,
      """,
    :text,
  )

  // This puts the team's name in its cuts' rules.
  _ = team.put("phases/L400", json.object().put("name", "{name} trial").finish())
  in_phases = usual_cuts.map(cut => with_phases(cut, `["L400","L300"]`))
  _ = team.choose_cuts(in_phases.map(cut => cut[..]))

  // These filings have just T0, so the other entries can still be changed.
  early = Entry {
    ..plain_entry("T0", "AP", 1, "2025-01-06"),
    description: "Meet {name}",
    note: "A weak witness",
  }

  _ = team.load_as_json([early])
  _ = team.file("2025-01-31", "{name} motion")
  _ = team.withdraw(1)
  _ = team.file("2025-01-31", "{name} motion")
  _ = team.load_as_json([Entry { ..early, reference: "late" }])  // so that it can be sent again

  // These have no entries, so they can be deleted.
  named = json.object().put("name", "{name} unused").finish()
  person = `{"name":"Di","positions":[{"seniority":"partner","since":"2015-01-01"}]}`
  for (path, body) in [
    ("phases/unused", named[..]),
    ("claims/unused", named[..]),
    ("people/unused", person[..]),
  ] {
    _ = team.put(path, body)
    _ = team.lawyer.delete("{team.path}/{path}")
    _ = team.put(path, body)
  }

  Customer {
    people: [team.lawyer, team.paralegal, team.reviewer],
    refused: [(team.reviewer, "POST PUT PATCH DELETE /matters/*")],
    never_changes: [
      ([team.paralegal], "select * from cut where matter_id = {team.id}"),
      ([team.paralegal], "select * from filing where matter_id = {team.id}"),
      ([team.paralegal], "select * from membership where matter_id = {team.id}"),
    ],
    never_sees: [([team.reviewer], "select note from entry union select note from cut")],
    leavers: [
      (spare.client, team.lawyer.new_request("DELETE", "{team.path}/members/{spare.id}", "")),
    ],
  }
}

test "each route keeps matters apart, and keeps each role to its part" {
  set_time_limit(15m)
  access_test.run(
    with_server,
    set_up_team,
    [
      :shared_input("PUT /matters/:matter/members/:account", "account"),
      :untested("/accounts/*"),  // scenes/accounts.tests checks that only the admin can call these.
    ],
    read_rows: test_db.rows,
  )
}

// A search takes minutes on Postgres, so all 128 seeds would take over an hour.
type SearchSeed = request_search.Seed where it < 3

test "no request panics or gets a 500" (seed: SearchSeed) {
  set_time_limit(40m)

  // A team can't make these save anything, and the search would keep trying.
  admin_only = ["POST /accounts", "POST /accounts/:id/token", "DELETE /accounts/:id/token"]
  request_search.run(with_server, seed, set_up_team, except: admin_only, requests: 100)
}
