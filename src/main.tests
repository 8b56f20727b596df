// These tests run the real server beside an empty database, on a simulated network and clock.
import json
import sql
import tasks
import server/access_test { Customer }
import server/db { Schema }
import server/request_search
import server/scenarios
import server/test_db
import server/two_worlds
import ./amounts { Hours }
import ./entries { Entry }
import ./samples { csv_headings }
import ./totals
import ./scenes/model { DrawnBatch, DrawnEntry, Model, Pick, every_cut }
import ./scenes/sample_matters {
  discovery_limit, filed_matter, finished_matter, late_entry, matter_for_four, matter_to_file,
  motion_exhibit, motion_total, plain_entry, team_call, trip, usual_cuts, with_phases,
}
import ./scenes/teams {
  Team, admin, column, expect_conflict, expect_day_refused, listed, request_views, views,
  with_token,
}

with main

pub fn with_server(scene: fn()) { test_db.run(main, database.Migrations.steps, scene) }

// ## Accounts

test "the server doesn't start with an admin token that could be guessed" {
  Keys.put("ADMIN_TOKEN", "fifteen letters")
  test_db.run(main, database.Migrations.steps, autostart: false, () => {
    stopped = scenarios.run_command("")
    expect stopped.exit_code == 2 and stopped.stderr.contains("it's under 16 bytes")
  })
}

// ## Lines

test "the firm sees its notes wherever a reviewer doesn't" {
  with_server(() => {
    team = finished_matter()
    for path in ["entries", "entries/T1", "lines", "cuts", "tables"] {
      for insider in [team.lawyer, team.paralegal] {
        expect insider.get("{team.path}/{path}").body.contains(`"note"`)
      }

      reply = team.reviewer.get("{team.path}/{path}")
      expect reply.status() == 200
      expect not ["note", "recant", "judge"].any(word => reply.contains(word))
    }
  })
}

test "a reviewer's request doesn't even read a note" {
  with_server(() => {
    team = finished_matter()

    // These are too long to be notes, so a request that reads one fails.
    with Db = test_db.of_scene() {
      expect db.execute("update entry set note = repeat('x', 2001)") == 5
      expect db.execute("update cut set note = repeat('x', 2001)") == 4
    }

    for path in ["entries", "entries/T1", "lines", "cuts", "tables", "tables/by_cut/csv"] {
      expect team.reviewer.get("{team.path}/{path}").status() == 200
      expect team.lawyer.get("{team.path}/{path}").status() == 500
    }
  })
}

// ## Filings

test "a filing is its preview without the notes, and leaves later time for the next request" {
  with_server(() => {
    team = matter_to_file()
    expect team.get("filings").body == `{"filings":[]}`
    preview = views(team.reviewer, team.path, "?through=2025-03-31")
    motion = team.file()
    expect motion.status() == 201
    expect motion.body
      == `{"number":1,"name":"Fee motion","through":"2025-03-31","entries":3,"total":`
        + motion_total
        + `,"withdrawn":false}`
    for client in [team.lawyer, team.paralegal, team.reviewer] {
      expect client.get("{team.path}/filings").body == listed("filings", [motion.body])
      filed = views(client, "{team.path}/filings/1")
      expect filed == preview and not filed.any(view => view.contains("SECRET"))
    }

    expect team.references("lines") == ["T4"] and team.get("lines/csv").body.lines().size == 3
    expect team.tables().json_at("total.requested") == `{"hours":2.00,"amount":600.00}`
    expect column(team.entries(), "items", "reference") == ["T1", "T2", "T3", "T4"]
  })
}

test "a filing outlasts new rates, names and cuts, and a restart" {
  with_server(() => {
    team = filed_matter()
    filed = views(team.lawyer, "{team.path}/filings/1")
    changes = [
      ("rates", `{"rates":[{"year":2025,"seniority":"associate","hourly":400}]}`),
      (
        "people/AP",
        `{"name":"Ana Lee","positions":[{"seniority":"partner","since":"2015-01-01"}]}`,
      ),
      ("phases/L300", `{"name":"Fact discovery"}`),
      ("claims/force", `{"name":"Battery"}`),
    ]
    for (path, body) in changes { expect team.put(path, body).status() == 204 }

    expect team.choose_cuts([]).status() == 204
    expect views(team.lawyer, "{team.path}/filings/1") == filed
    scenarios.kill()
    scenarios.start([])
    expect views(team.lawyer, "{team.path}/filings/1") == filed
    expect team.requested() == "800.00"

    // T2 has no rate now, but it's filed, so another meeting on its date doesn't need it.
    expect team.load_as_json([late_entry("Mediation")]).status() == 201
    expect team.references("lines") == ["T5", "T4"]
  })
}

test "a filing is refused, and takes no number, if it has no entries or one has no rate" {
  with_server(() => {
    team = matter_to_file()
    expect team.load_as_json([plain_entry("T6", "AP", 1, "2026-01-05")]).status() == 201
    expect_conflict(team.file("2026-12-31"), "T6: there's no 2026 rate for partner")
    expect_conflict(team.file("2025-03-02"), "no unfiled entry is dated on or before that day")
    expect team.file("0000-12-31").text_at("error") == "through: can't be in the year 0000"
    motion = team.file()
    expect (motion.int_at("number"), motion.int_at("entries")) == (1, 3)
  })
}

test "only a matter's lawyer makes or withdraws a filing, and only its members read one" {
  with_server(() => {
    (team, other) = (filed_matter(), filed_matter("Roe"))
    for client in [team.paralegal, team.reviewer] {
      expect client.post("{team.path}/filings/1/withdraw", "").status() == 403
      expect client.post("{team.path}/filings", `{"name":"More","through":"2025-04-30"}`).status()
        == 403
    }

    expect other.get("filings").int_at("filings.0.number") == 1
    expect other.lawyer.get("{team.path}/filings").status() == 404
    for view in request_views {
      expect other.lawyer.get("{team.path}/filings/1/{view}").status() == 404
      for unknown in ["2", "0", "4294967297", "first"] {
        expect team.get("filings/{unknown}/{view}").status() == 404
      }
    }
  })
}

test "an entry that's cut to nothing is still filed" {
  with_server(() => {
    team = matter_to_file()
    expect team.choose_cuts([`{"type":"travel","percent":100}`]).status() == 204
    motion = team.file("2025-03-03")
    expect motion.int_at("entries") == 1 and motion.text_at("total.requested.hours") == "0.00"
    expect team.references("lines") == ["T2", "T3", "T4"]
  })
}

test "a filing's lines come in pages, and as an exhibit" {
  with_server(() => {
    team = filed_matter()
    expect team.file("2025-04-30").status() == 201
    expect team.references("filings/1/lines?limit=2") == ["T1", "T2"]
    next = team.get("filings/1/lines?limit=2").text_at("next")
    expect team.references("filings/1/lines?after={next}") == ["T3"]
    expect team.references("filings/2/lines") == ["T4"]
    expect team.get("filings/1/lines/csv").body.lines() == motion_exhibit
  })
}

test "the database itself refuses to alter a filing" {
  with_server(() => {
    _ = filed_matter()
    with Db = test_db.of_scene() {
      expect db.execute("update filing set tables = '', is_withdrawn = true") fails
      expect db.execute("delete from filing") fails
      expect db.execute("update filed_line set item = ''") fails
      expect db.execute("delete from filed_line") fails
      expect db.execute("update filing set is_withdrawn = true") == 1
      expect db.execute("update filing set is_withdrawn = false") fails
    }
  })
}

// ## Filed entries

test "a filed entry can't be deleted, and only its note can change" {
  with_server(() => {
    team = filed_matter()
    (before, filed) = (team.entries().body, views(team.lawyer, "{team.path}/filings/1"))
    refusal = "T3: is in filing 1, so only its note can change"
    patches: [Str] = [
      `{"reference":"T9"}`,
      `{"date":"2025-04-01"}`,
      `{"person":"AP"}`,
      `{"phase":"L400"}`,
      `{"claim":"monell"}`,
      `{"hours":2}`,
      `{"description":"Confer"}`,
      `{"meeting":null}`,
      `{"meeting":"client's call"}`,
      `{"travel":true}`,
      `{"vague":true,"note":"Too short"}`,
    ]
    for patch in patches { expect_conflict(team.correct("T3", patch), refusal) }

    expect_conflict(team.lawyer.delete("{team.path}/entries/T3"), refusal)
    with Db = test_db.of_scene() {
      expect db.execute("delete from entry where reference = 'T3'") fails
    }

    expect team.correct("T3", `{"hours":1.00,"note":"Ben came late"}`).status() == 204
    expect team.get("entries/T3").text_at("note") == "Ben came late"
    expect views(team.lawyer, "{team.path}/filings/1") == filed
    expect team.references("lines") == ["T4"]
    expect team.correct("T3", `{"note":null}`).status() == 204
    expect team.entries().body == before
  })
}

test "a filed entry keeps its reference, and counts toward its person's day" {
  with_server(() => {
    team = filed_matter()
    expect_conflict(team.load_raw_json([trip]), "T1: would be loaded twice")
    expect_day_refused(team.load_as_json([plain_entry("T5", "AP", 20.01)]), "AP", "24.01")
  })
}

test "nothing can be added to a filed meeting, whatever the cuts are" {
  with_server(() => {
    team = filed_matter()
    if each(false, true) { expect team.choose_cuts([]).status() == 204 }
    before = team.entries().body
    batch = [plain_entry("T6", "BK", 1), late_entry("client’s  call")]
    for reply in [team.load_as_json(batch), team.load_as_csv(batch)] {
      expect_conflict(reply, "T5: is for a meeting that's in filing 1")
    }

    moved = team.correct("T4", `{"date":"2025-03-31","meeting":"client’s  call"}`)
    expect_conflict(moved, "T4: is for a meeting that's in filing 1")
    expect team.entries().body == before

    // On another date, or in another matter, it's another meeting.
    expect team.correct("T4", `{"meeting":"Client's call"}`).status() == 204
    expect matter_to_file("Roe").load_as_json(batch).status() == 201
  })
}

test "late time within a filed period goes into the next request" {
  with_server(() => {
    team = filed_matter()
    expect team.load_as_json([late_entry(none)]).status() == 201
    second = team.file("2025-04-30")
    expect (second.int_at("number"), second.int_at("entries")) == (2, 2)
    expect second.json_at("total.requested") == `{"hours":2.50,"amount":750.00}`
    expect team.tables().json_at("total") == json.encode(totals.Totals {})
    expect team.file("2025-04-30").status() == 409
  })
}

// ## Withdrawing

test "a withdrawn filing stays as it was, and its entries are filed again under a new number" {
  with_server(() => {
    team = filed_matter()
    filed = views(team.lawyer, "{team.path}/filings/1")
    expect [1, 1, 2].map(number => team.withdraw(number).status()) == [204, 409, 404]
    expect team.requested() == "2400.00"
    expect team.correct("T1", `{"hours":3}`).status() == 204

    amended = team.file()
    expect amended.int_at("number") == 2
    expect amended.json_at("total.worked") == `{"hours":5.00,"amount":2700.00}`
    expect amended.json_at("total.requested") == `{"hours":2.50,"amount":1500.00}`
    expect column(team.get("filings"), "filings", "withdrawn") == ["true", "false"]
    expect views(team.lawyer, "{team.path}/filings/1") == filed
    expect team.get("filings/1/lines/csv").body.lines() == motion_exhibit
  })
}

test "withdrawing an earlier filing frees just its own entries, meetings and people" {
  with_server(() => {
    team = filed_matter()
    filed = views(team.lawyer, "{team.path}/filings/1")
    expect team.file("2025-04-30").status() == 201
    expect team.withdraw(1).status() == 204
    expect team.load_as_json([late_entry("Client's call")]).status() == 201
    for path in ["entries/T1", "entries/T2", "people/AP"] {
      expect team.lawyer.delete("{team.path}/{path}").status() == 204
    }

    expect team.references("lines") == ["T3", "T5"]
    expect views(team.lawyer, "{team.path}/filings/1") == filed
  })
}

test "a matter has at most 50 filings, counting withdrawn ones" {
  with_server(() => {
    team = matter_to_file()
    for number in 1..=50 {
      expect team.file().int_at("number") == number
      expect team.withdraw(number).status() == 204
    }

    expect_conflict(team.file(), "a matter may have at most 50 filings")
    expect team.references("lines") == ["T1", "T2", "T3", "T4"]
  })
}

// ## Filings beside other writes
// The requests only overlap once the server has a connection open for each, so these repeat them.

test "a motion that's sent twice at once is filed once" {
  with_server(() => {
    team = matter_to_file()
    for number in 1..=3 {
      expect tasks.map_index(2, _ => team.file().status()).sorted() == [201, 409]
      expect team.get("filings").int_at("filings.size") == number
      expect tasks.map_index(2, _ => team.withdraw(number).status()).sorted() == [204, 409]
    }
  })
}

test "a correction that races a filing is either in it or refused" {
  with_server(() => {
    filer = each(0, 1)
    for name in ["Doe", "Roe", "Poe"] {
      team = matter_to_file(name)
      replies = tasks.map_index(2, i => if i == filer {
        team.file()
      } else {
        team.correct("T1", `{"hours":3}`)
      })

      requested = team.get("filings/1/tables").text_at("total.requested.amount")
      expect (replies[1 - filer].status(), requested) is (204, "1500.00") | (409, "1800.00")
    }
  })
}

// Checks that the standing filings and the next request share out the recorded entries, with each
// meeting in just one of them.
fn Team.expect_each_entry_once(self) {
  var requests: List<Text> = [""]
  for at, withdrawn in column(@get("filings"), "filings", "withdrawn") {
    if withdrawn == "false" { requests.push("filings/{at + 1}/") }
  }

  var billed = List<Entry>()
  for request in requests {
    page = json.decode<itemized.Items>(@reviewer.get("{@path}/{request}lines").body)
    covered = page.items.map(item => item.entry)
    hours: Hours = covered.sum(entry => entry.hours)
    expect @get("{request}tables").text_at("total.worked.hours") == hours.text()
    for entry in covered {
      expect entry.meeting is none or billed.all(other => other.meeting != entry.meeting)
    }

    billed.append(covered)
  }

  billed.sort_by(entry => (entry.date, entry.reference[..]))
  expect json.encode(billed) == @reviewer.get("{@path}/entries").json_at("items")
}

test "each entry is in one place when filings, a withdrawal, loads and corrections race" {
  with_server(() => {
    for first in 0..7 {
      team = filed_matter("Doe {first}")
      statuses = tasks.map_index(7, i => {
        reply = match (first + i) % 7 {
          0 => team.withdraw(1)
          1 => team.correct("T1", `{"hours":3}`)
          2 => team.file("2025-04-30")
          3 => team.load_as_json([late_entry("Client's call")])
          4 => team.file()
          5 => team.load_as_csv([plain_entry("T6", "BK", 1)])
          else => team.lawyer.delete("{team.path}/entries/T4")
        }

        reply.status()
      })

      expect statuses.all(status => status is 201 | 204 | 409)
      team.expect_each_entry_once()
    }
  })
}

test "whatever fails, a filing is saved whole or not at all, and its retry makes no second one" {
  set_time_limit(5m)
  with_server(() => {
    var team = matter_to_file()
    team.lawyer = team.lawyer.with_header("idempotency-key", "motion")
    _ = simulate(() => team.file())
    team.expect_each_entry_once()
    expect team.file().int_at("number") == 1
    expect team.get("filings/1/lines/csv").body.lines() == motion_exhibit
    expect team.references("lines") == ["T4"]
  })
}

test "entries that were stored before there were filings can be filed" {
  stored: Sql = """
    insert into matter (name) values ('Doe v. City');
    insert into account (name, role) values ('Ana', 'lawyer');
    insert into membership values (1, 1);
    insert into person values (1, 'AP', 'Ana Park', '[\{"seniority":"partner","since":"2015-01-01"}]');
    insert into rate values (1, 2025, 'partner', 600);
    insert into phase values (1, 'L300', 'Discovery');
    insert into legal_claim values (1, 'force', 'Excessive force');
    insert into entry
      values (1, 'T1', '2025-03-03', 'AP', 'L300', 'force', 4, 'Drive', 1, null, null, true, false, null)
    """
  test_db.run(main, database.Migrations.steps[..9], inserts: [stored], () => {
    ana = with_token("Ana", admin().post("/accounts/1/token", "").text_at("token"))
    motion = ana.post("/matters/1/filings", `{"name":"Fee motion","through":"2025-03-31"}`)
    expect motion.text_at("total.requested.amount") == "2400.00"
  })
}

// ## Cuts for some phases

test "a cut that was stored before cuts had phases still reaches every phase" {
  stored: Sql = """
    insert into matter (name) values ('Doe v. City');
    insert into account (name, role) values ('Ana', 'lawyer');
    insert into membership values (1, 1);
    insert into person values (1, 'AP', 'Ana Park', '[\{"seniority":"partner","since":"2015-01-01"}]');
    insert into rate values (1, 2025, 'partner', 600);
    insert into phase values (1, 'L300', 'Discovery'), (1, 'L400', 'Trial');
    insert into legal_claim values (1, 'force', 'Excessive force');
    insert into entry values
      (1, 'T1', '2025-03-03', 'AP', 'L300', 'force', 4, 'Drive', 1, null, null, true, false, null),
      (1, 'T4', '2025-06-02', 'AP', 'L400', 'force', 2, 'Drive', 1, null, null, true, false, null);
    insert into cut values (1, 1, '\{"type":"travel","percent":50.00}', null)
    """
  test_db.run(main, database.Migrations.steps[..17], inserts: [stored], () => {
    ana = with_token("Ana", admin().post("/accounts/1/token", "").text_at("token"))
    expect ana.get("/matters/1/cuts").body == `{"cuts":[{"type":"travel","percent":50.00}]}`
    expect ana.get("/matters/1/tables").json_at("by_cut")
      == `[{"step":1,"rule":"Travel time is cut by 50%.","cut":{"hours":3.00,"amount":1800.00}}]`
  })
}

// ## A meeting in several phases

test "a filing keeps the figures and the rule that an earlier release gave it" {
  with_server(() => {
    team = matter_for_four([discovery_limit])
    for entry in team_call() { team.store_old(entry, "team call") }

    // That release cut Ana too. Its other tables are left out here.
    total = `{"worked":{"hours":4.00,"amount":1900.00},"cut":{"hours":2.00,"amount":700.00},"requested":{"hours":2.00,"amount":1200.00}}`
    tables = `{"by_person":[],"by_phase":[],"by_person_and_phase":[],"by_claim":[],"by_rate":[],"by_cut":[{"step":1,"rule":"Each meeting is billed for no more than its 1 most senior attendee. Applies only to: Discovery.","cut":{"hours":2.00,"amount":700.00}}],"total":`
      + total
      + "}"
    names = `{"people":{},"phases":{},"claims":{}}`
    with Db = test_db.of_scene() {
      _ = db.execute("""
        insert into filing values ({team.id}, 1, 'Fee motion', '2025-03-31', 4, {total}::text::jsonb,
          false, {names}::text::jsonb, {tables})
        """)
      expect db.execute("update entry set filed_in = 1") == 4
    }

    expect team.get("filings/1/tables").body == tables
    expect team.withdraw(1).status() == 204
    expect team.requested() == "1800.00"
    expect team.get("filings").text_at("filings.0.total.requested.amount") == "1200.00"
  })
}

// ## A matter in plain lists
// The calculation is proved, so this model calls it. What it checks is all that lies between that
// and the caller: reading JSON and CSV, saving, choosing the rows for a page, and writing replies.

data FilingRound {
  batch: DrawnBatch,
  covers_next_year: Bool,
  correction: DrawnEntry,
  withdrawn: Pick,
}

// These never fill a day, so only a filing can stand in their way.
fn DrawnEntry.shortened(self) -> DrawnEntry { DrawnEntry { ..self, hours: 1.25 } }

test "each entry is in one filing or the next request, and no filing changes" (
  rounds: [FilingRound; 4],
) {
  set_time_limit(5m)
  with_server(() => {
    var model = Model.new()
    model.perform(:choose(every_cut(:crowd(0))))
    for round in rounds {
      model.perform(:load_as_json([
        round.batch[0].shortened(),
        round.batch[1].shortened(),
        round.batch[2].shortened(),
      ]))
      model.perform(:file(round.covers_next_year))
      model.perform(:withdraw(round.withdrawn))
      model.perform(:correct_oldest(round.correction.shortened()))
      model.compare()
    }
  })
}

// ## Every route
// These tests find the routes by themselves, so they cover any that are added later.

fn set_up_team(name: Str) -> Customer {
  team = finished_matter(name)
  (spare, expert) =
    (team.add_member("{name} spare", :lawyer), team.add_member("{name} expert", :reviewer))
  _ = team.lawyer.delete("{team.path}/members/{expert.id}")
  _ = team.lawyer.patch(
    "{team.path}/entries/T1",
    json.object().put("description", "Visit {name}").put("hours", 3).finish(),
  )
  _ = team.lawyer.post(
    "{team.path}/entries.csv",
    """
      {csv_headings}
      T6,2025-03-05,AP,L300,force,1,Call {name},,,,
      """,
    :text,
  )

  // This puts the team's name in its cuts' rules.
  _ = team.put("phases/L400", json.object().put("name", "{name} trial").finish())
  in_phases = usual_cuts.map(cut => with_phases(cut, `["L400","L300"]`))
  _ = team.choose_cuts(in_phases.map(cut => cut[..]))

  // These filings have just T0, so the other entries can still be changed.
  early = Entry {
    ..plain_entry("T0", "AP", 1, "2025-01-06"),
    description: "Meet {name}",
    note: "A weak witness",
  }

  _ = team.load_as_json([early])
  _ = team.file("2025-01-31", "{name} motion")
  _ = team.withdraw(1)
  _ = team.file("2025-01-31", "{name} motion")
  _ = team.load_as_json([Entry { ..early, reference: "late" }])  // so that it can be sent again

  // These have no entries, so they can be deleted.
  named = json.object().put("name", "{name} unused").finish()
  person = `{"name":"Di","positions":[{"seniority":"partner","since":"2015-01-01"}]}`
  for (path, body) in [
    ("phases/unused", named[..]),
    ("claims/unused", named[..]),
    ("people/unused", person[..]),
  ] {
    _ = team.put(path, body)
    _ = team.lawyer.delete("{team.path}/{path}")
    _ = team.put(path, body)
  }

  Customer {
    people: [team.lawyer, team.paralegal, team.reviewer],
    refused: [(team.reviewer, "POST PUT PATCH DELETE /matters/*")],
    never_changes: [
      ([team.paralegal], "select * from cut where matter_id = {team.id}"),
      ([team.paralegal], "select * from filing where matter_id = {team.id}"),
      ([team.paralegal], "select * from membership where matter_id = {team.id}"),
    ],
    never_sees: [([team.reviewer], "select note from entry union select note from cut")],
    leavers: [
      (spare.client, team.lawyer.new_request("DELETE", "{team.path}/members/{spare.id}", "")),
    ],
  }
}

test "each route keeps matters apart, and keeps each role to its part" {
  set_time_limit(15m)
  access_test.run(
    with_server,
    set_up_team,
    [
      :shared_input("PUT /matters/:matter/members/:account", "account"),
      :untested("/accounts/*"),  // Only the admin can call these, which the first test checks.
    ],
    read_rows: test_db.rows,
  )
}

test "a reviewer can't tell that there are notes" {
  // A filing's download has three inputs in its path, and this tries some 20,000 combinations.
  set_time_limit(30m)
  two_worlds.run(with_server, worlds => {
    team = finished_matter()
    _ = worlds.secretly(owner: team.lawyer, outsiders: [team.reviewer], () => {
      team.lawyer.patch("{team.path}/entries/T3", `{"note":"Ben came late"}`)
    })

    _ = worlds.secretly(owner: team.lawyer, outsiders: [team.reviewer], () => {
      noted = listed("cuts", usual_cuts).replace(`:50`, `:50,"note":"We could go to 75"`)
      team.lawyer.put("{team.path}/cuts", noted)
    })

    // With its note's words, this entry wouldn't be vague.
    csv_path = "{team.path}/entries.csv"
    file = """
      {csv_headings}
      T6,2025-03-05,AP,L300,force,1,Call,,,,
      """
    _ = worlds.secretly_either(
      owner: team.lawyer,
      outsiders: [team.reviewer],
      () => team.lawyer.post(csv_path, "{file}The client wants to settle", :text),
      () => team.lawyer.post(csv_path, file, :text),
    )

    // A refusal could give a note away too, so the reviewer meets each one that names an entry.
    for (date, status) in [("2014-03-05", 409), ("2024-03-05", 409), ("2025-03-05", 200)] {
      _ = team.lawyer.patch("{team.path}/entries/T6", json.object().put("date", date).finish())
      for path in ["lines", "lines/csv", "tables", "tables/by_cut/csv"] {
        expect team.reviewer.get("{team.path}/{path}").status() == status
      }
    }

    expect team.file("2025-03-04").status() == 201
    expect team.reviewer.post(csv_path, file, :text).status() == 403
    for path in ["people/AP", "phases/L300", "claims/force"] {
      expect team.reviewer.delete("{team.path}/{path}").status() == 403
    }
  })
}

// A search takes minutes on Postgres, so all 128 seeds would take over an hour.
type SearchSeed = request_search.Seed where it < 3

test "no request panics or gets a 500" (seed: SearchSeed) {
  set_time_limit(40m)

  // A team can't make these save anything, and the search would keep trying.
  admin_only = ["POST /accounts", "POST /accounts/:id/token", "DELETE /accounts/:id/token"]
  request_search.run(with_server, seed, set_up_team, except: admin_only, requests: 100)
}
