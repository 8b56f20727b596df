// Filing a request, and withdrawing it.
import json
import tasks
import server/db { Db }
import server/scenarios
import server/test_db
import /src/amounts { Hours }
import /src/entries { Entry }
import /src/itemized
import /src/main { with_server }
import /src/totals
import ./model { DrawnBatch, DrawnEntry, Model, Pick, every_cut }
import ./sample_matters {
  filed_matter, late_entry, matter_for_four, matter_to_file, motion_exhibit, motion_total,
  plain_entry, trip,
}
import ./teams { Team, column, expect_conflict, expect_day_refused, listed, request_views, views }

with main

// ## Filing

test "a filing is its preview without the notes, and leaves later time for the next request" {
  with_server(() => {
    team = matter_to_file()
    expect team.get("filings").body == `{"filings":[]}`
    preview = views(team.reviewer, team.path, "?through=2025-03-31")
    motion = team.file()
    expect motion.status() == 201
    expect motion.body
      == `{"number":1,"name":"Fee motion","through":"2025-03-31","entries":3,"total":`
        + motion_total
        + `,"withdrawn":false}`
    for client in [team.lawyer, team.paralegal, team.reviewer] {
      expect client.get("{team.path}/filings").body == listed("filings", [motion.body])
      filed = views(client, "{team.path}/filings/1")
      expect filed == preview and not filed.any(view => view.contains("SECRET"))
    }

    expect team.references("lines") == ["T4"] and team.get("lines/csv").body.lines().size == 3
    expect team.tables().json_at("total.requested") == `{"hours":2.00,"amount":600.00}`
    expect column(team.entries(), "items", "reference") == ["T1", "T2", "T3", "T4"]
  })
}

test "a filing outlasts new rates, names and cuts, and a restart" {
  with_server(() => {
    team = filed_matter()
    filed = views(team.lawyer, "{team.path}/filings/1")
    changes = [
      ("rates", `{"rates":[{"year":2025,"seniority":"associate","hourly":400}]}`),
      (
        "people/AP",
        `{"name":"Ana Lee","positions":[{"seniority":"partner","since":"2015-01-01"}]}`,
      ),
      ("phases/L300", `{"name":"Fact discovery"}`),
      ("claims/force", `{"name":"Battery"}`),
    ]
    for (path, body) in changes { expect team.put(path, body).status() == 204 }

    expect team.choose_cuts([]).status() == 204
    expect views(team.lawyer, "{team.path}/filings/1") == filed
    scenarios.kill()
    scenarios.start([])
    expect views(team.lawyer, "{team.path}/filings/1") == filed
    expect team.requested() == "800.00"

    // T2 has no rate now, but it's filed, so another meeting on its date doesn't need it.
    expect team.load_as_json([late_entry("Mediation")]).status() == 201
    expect team.references("lines") == ["T5", "T4"]
  })
}

test "a filing is refused, and takes no number, if it has no entries or one has no rate" {
  with_server(() => {
    team = matter_to_file()
    expect team.load_as_json([plain_entry("T6", "AP", 1, "2026-01-05")]).status() == 201
    expect_conflict(team.file("2026-12-31"), "T6: there's no 2026 rate for partner")
    expect_conflict(team.file("2025-03-02"), "no unfiled entry is dated on or before that day")
    expect team.file("0000-12-31").text_at("error") == "through: can't be in the year 0000"
    motion = team.file()
    expect (motion.int_at("number"), motion.int_at("entries")) == (1, 3)
  })
}

test "only a matter's lawyer makes or withdraws a filing, and only its members read one" {
  with_server(() => {
    (team, other) = (filed_matter(), filed_matter("Roe"))
    for client in [team.paralegal, team.reviewer] {
      expect client.post("{team.path}/filings/1/withdraw", "").status() == 403
      expect client.post("{team.path}/filings", `{"name":"More","through":"2025-04-30"}`).status()
        == 403
    }

    expect other.get("filings").int_at("filings.0.number") == 1
    expect other.lawyer.get("{team.path}/filings").status() == 404
    for view in request_views {
      expect other.lawyer.get("{team.path}/filings/1/{view}").status() == 404
      for unknown in ["2", "0", "4294967297", "first"] {
        expect team.get("filings/{unknown}/{view}").status() == 404
      }
    }
  })
}

test "a filing may be through a future date, and the next through an earlier one with the same name" {
  with_server(() => {
    team = matter_for_four([])
    expect team.load_as_json([plain_entry("T1", "AP", 1)]).status() == 201
    first = team.file("2099-12-31")
    expect (first.int_at("number"), first.text_at("total.requested.amount")) == (1, "600.00")

    later = [plain_entry("T2", "BK", 1), plain_entry("T3", "BK", 1, "2025-06-02")]
    expect team.load_as_json(later).status() == 201
    second = team.file("2025-03-31")
    expect (second.int_at("number"), second.int_at("entries")) == (2, 1)
    expect second.text_at("total.requested.amount") == "300.00"
    expect team.references("lines") == ["T3"]
  })
}

test "an entry that's cut to nothing is still filed" {
  with_server(() => {
    team = matter_to_file()
    expect team.choose_cuts([`{"type":"travel","percent":100}`]).status() == 204
    motion = team.file("2025-03-03")
    expect motion.int_at("entries") == 1 and motion.text_at("total.requested.hours") == "0.00"
    expect team.references("lines") == ["T2", "T3", "T4"]
  })
}

test "a filing's lines come in pages, and as an exhibit" {
  with_server(() => {
    team = filed_matter()
    expect team.file("2025-04-30").status() == 201
    expect team.references("filings/1/lines?limit=2") == ["T1", "T2"]
    next = team.get("filings/1/lines?limit=2").text_at("next")
    expect team.references("filings/1/lines?after={next}") == ["T3"]
    expect team.references("filings/2/lines") == ["T4"]
    expect team.get("filings/1/lines/csv").body.lines() == motion_exhibit
  })
}

test "the database itself refuses to alter a filing" {
  with_server(() => {
    _ = filed_matter()
    with Db = test_db.of_scene() {
      expect db.execute("update filing set tables = '', is_withdrawn = true") fails
      expect db.execute("delete from filing") fails
      expect db.execute("update filed_line set item = ''") fails
      expect db.execute("delete from filed_line") fails
      expect db.execute("update filing set is_withdrawn = true") == 1
      expect db.execute("update filing set is_withdrawn = false") fails
    }
  })
}

// ## Filed entries

test "a filed entry can't be deleted, and only its note can change" {
  with_server(() => {
    team = filed_matter()
    (before, filed) = (team.entries().body, views(team.lawyer, "{team.path}/filings/1"))
    refusal = "T3: is in filing 1, so only its note can change"
    patches: [Str] = [
      `{"reference":"T9"}`,
      `{"date":"2025-04-01"}`,
      `{"person":"AP"}`,
      `{"phase":"L400"}`,
      `{"claim":"monell"}`,
      `{"hours":2}`,
      `{"description":"Confer"}`,
      `{"meeting":null}`,
      `{"meeting":"client's call"}`,
      `{"travel":true}`,
      `{"vague":true,"note":"Too short"}`,
    ]
    for patch in patches { expect_conflict(team.correct("T3", patch), refusal) }

    expect_conflict(team.lawyer.delete("{team.path}/entries/T3"), refusal)
    with Db = test_db.of_scene() {
      expect db.execute("delete from entry where reference = 'T3'") fails
    }

    expect team.correct("T3", `{"hours":1.00,"note":"Ben came late"}`).status() == 204
    expect team.get("entries/T3").text_at("note") == "Ben came late"
    expect views(team.lawyer, "{team.path}/filings/1") == filed
    expect team.references("lines") == ["T4"]
    expect team.correct("T3", `{"note":null}`).status() == 204
    expect team.entries().body == before
  })
}

test "a filed entry keeps its reference, and counts toward its person's day" {
  with_server(() => {
    team = filed_matter()
    expect_conflict(team.load_raw_json([trip]), "T1: would be loaded twice")
    expect_day_refused(team.load_as_json([plain_entry("T5", "AP", 20.01)]), "AP", "24.01")
  })
}

test "nothing can be added to a filed meeting, whatever the cuts are" {
  with_server(() => {
    team = filed_matter()
    if each(false, true) { expect team.choose_cuts([]).status() == 204 }
    before = team.entries().body
    batch = [plain_entry("T6", "BK", 1), late_entry("client’s  call")]
    for reply in [team.load_as_json(batch), team.load_as_csv(batch)] {
      expect_conflict(reply, "T5: is for a meeting that's in filing 1")
    }

    moved = team.correct("T4", `{"date":"2025-03-31","meeting":"client’s  call"}`)
    expect_conflict(moved, "T4: is for a meeting that's in filing 1")
    expect team.entries().body == before

    // On another date, or in another matter, it's another meeting.
    expect team.correct("T4", `{"meeting":"Client's call"}`).status() == 204
    expect matter_to_file("Roe").load_as_json(batch).status() == 201
  })
}

test "late time within a filed period goes into the next request" {
  with_server(() => {
    team = filed_matter()
    expect team.load_as_json([late_entry(none)]).status() == 201
    second = team.file("2025-04-30")
    expect (second.int_at("number"), second.int_at("entries")) == (2, 2)
    expect second.json_at("total.requested") == `{"hours":2.50,"amount":750.00}`
    expect team.tables().json_at("total") == json.encode(totals.Totals {})
    expect team.file("2025-04-30").status() == 409
  })
}

// ## Withdrawing

test "a withdrawn filing stays as it was, and its entries are filed again under a new number" {
  with_server(() => {
    team = filed_matter()
    filed = views(team.lawyer, "{team.path}/filings/1")
    expect [1, 1, 2].map(number => team.withdraw(number).status()) == [204, 409, 404]
    expect team.requested() == "2400.00"
    expect team.correct("T1", `{"hours":3}`).status() == 204

    amended = team.file()
    expect amended.int_at("number") == 2
    expect amended.json_at("total.worked") == `{"hours":5.00,"amount":2700.00}`
    expect amended.json_at("total.requested") == `{"hours":2.50,"amount":1500.00}`
    expect column(team.get("filings"), "filings", "withdrawn") == ["true", "false"]
    expect views(team.lawyer, "{team.path}/filings/1") == filed
    expect team.get("filings/1/lines/csv").body.lines() == motion_exhibit
  })
}

test "withdrawing an earlier filing frees just its own entries, meetings and people" {
  with_server(() => {
    team = filed_matter()
    filed = views(team.lawyer, "{team.path}/filings/1")
    expect team.file("2025-04-30").status() == 201
    expect team.withdraw(1).status() == 204
    expect team.load_as_json([late_entry("Client's call")]).status() == 201
    for path in ["entries/T1", "entries/T2", "people/AP"] {
      expect team.lawyer.delete("{team.path}/{path}").status() == 204
    }

    expect team.references("lines") == ["T3", "T5"]
    expect views(team.lawyer, "{team.path}/filings/1") == filed
  })
}

test "a matter has at most 50 filings, counting withdrawn ones" {
  with_server(() => {
    team = matter_to_file()
    for number in 1..=50 {
      expect team.file().int_at("number") == number
      expect team.withdraw(number).status() == 204
    }

    expect_conflict(team.file(), "a matter may have at most 50 filings")
    expect team.references("lines") == ["T1", "T2", "T3", "T4"]
  })
}

// ## Filings beside other writes
// The requests only overlap once the server has a connection open for each, so these repeat them.

test "a motion that's sent twice at once is filed once" {
  with_server(() => {
    team = matter_to_file()
    for number in 1..=3 {
      expect tasks.map_index(2, _ => team.file().status()).sorted() == [201, 409]
      expect team.get("filings").int_at("filings.size") == number
      expect tasks.map_index(2, _ => team.withdraw(number).status()).sorted() == [204, 409]
    }
  })
}

test "a correction that races a filing is either in it or refused" {
  with_server(() => {
    filer = each(0, 1)
    for name in ["Doe", "Roe", "Poe"] {
      team = matter_to_file(name)
      replies = tasks.map_index(2, i => if i == filer {
        team.file()
      } else {
        team.correct("T1", `{"hours":3}`)
      })

      requested = team.get("filings/1/tables").text_at("total.requested.amount")
      expect (replies[1 - filer].status(), requested) is (204, "1500.00") | (409, "1800.00")
    }
  })
}

// Checks that the standing filings and the next request share out the recorded entries, with each
// meeting in just one of them.
fn Team.expect_each_entry_once(self) {
  var requests: List<Text> = [""]
  for at, withdrawn in column(@get("filings"), "filings", "withdrawn") {
    if withdrawn == "false" { requests.push("filings/{at + 1}/") }
  }

  var billed = List<Entry>()
  for request in requests {
    page = json.decode<itemized.Items>(@reviewer.get("{@path}/{request}lines").body)
    covered = page.items.map(item => item.entry)
    hours: Hours = covered.sum(entry => entry.hours)
    expect @get("{request}tables").text_at("total.worked.hours") == hours.text()
    for entry in covered {
      expect entry.meeting is none or billed.all(other => other.meeting != entry.meeting)
    }

    billed.append(covered)
  }

  billed.sort_by(entry => (entry.date, entry.reference[..]))
  expect json.encode(billed) == @reviewer.get("{@path}/entries").json_at("items")
}

test "each entry is in one place when filings, a withdrawal, loads and corrections race" {
  with_server(() => {
    for first in 0..7 {
      team = filed_matter("Doe {first}")
      statuses = tasks.map_index(7, i => {
        reply = match (first + i) % 7 {
          0 => team.withdraw(1)
          1 => team.correct("T1", `{"hours":3}`)
          2 => team.file("2025-04-30")
          3 => team.load_as_json([late_entry("Client's call")])
          4 => team.file()
          5 => team.load_as_csv([plain_entry("T6", "BK", 1)])
          else => team.lawyer.delete("{team.path}/entries/T4")
        }

        reply.status()
      })

      expect statuses.all(status => status is 201 | 204 | 409)
      team.expect_each_entry_once()
    }
  })
}

test "whatever fails, a filing is saved whole or not at all, and its retry makes no second one" {
  set_time_limit(5m)
  with_server(() => {
    var team = matter_to_file()
    team.lawyer = team.lawyer.with_header("idempotency-key", "motion")
    _ = simulate(() => team.file())
    team.expect_each_entry_once()
    expect team.file().int_at("number") == 1
    expect team.get("filings/1/lines/csv").body.lines() == motion_exhibit
    expect team.references("lines") == ["T4"]
  })
}

// ## Against the model

data FilingRound {
  batch: DrawnBatch,
  covers_next_year: Bool,
  correction: DrawnEntry,
  withdrawn: Pick,
}

// These never fill a day, so only a filing can stand in their way.
fn DrawnEntry.shortened(self) -> DrawnEntry { DrawnEntry { ..self, hours: 1.25 } }

test "each entry is in one filing or the next request, and no filing changes" (
  rounds: [FilingRound; 4],
) {
  set_time_limit(5m)
  with_server(() => {
    var model = Model.new()
    model.perform(:choose(every_cut(:crowd(0))))
    for round in rounds {
      model.perform(:load_as_json([
        round.batch[0].shortened(),
        round.batch[1].shortened(),
        round.batch[2].shortened(),
      ]))
      model.perform(:file(round.covers_next_year))
      model.perform(:withdraw(round.withdrawn))
      model.perform(:correct_oldest(round.correction.shortened()))
      model.compare()
    }
  })
}
