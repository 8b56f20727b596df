// Loading and correcting entries.
import csv
import json
import tasks
import time { Date }
import server/db { Db }
import server/scenarios { Reply }
import server/test_db
import /src/entries { Entry }
import /src/main { with_server }
import ./sample_matters {
  at_call, hour_at, loaded_matter, matter_for_four, other_entries, plain_entry, prepared_matter,
  trip,
}
import ./teams { Team, admin, expect_conflict, expect_day_refused, listed, saved_entries }

with main

// ## Batches

test "a reviewer can't load entries" {
  with_server(() => {
    team = prepared_matter()
    expect team.reviewer.post("{team.path}/entries", listed("entries", [trip])).status() == 403
    expect saved_entries() == 0
  })
}

test "one bad entry refuses its whole batch" {
  with_server(() => {
    team = prepared_matter()
    slips = [
      (`"AP"`, `"ZZ"`),
      ("L300", "L999"),
      ("force", "farce"),
      (":4,", ":0,"),
      (":4,", ":-4,"),
      (":4,", ":24.01,"),
      (":4,", ":0.125,"),
      ("03-03", "02-30"),
      ("2025", "0000"),
      ("Drive to the county jail", " "),
      ("Drive", `\u0000`),
      ("travel", "travle"),
    ]
    for (good, bad) in slips {
      expect team.load_raw_json([other_entries[0], trip.replace(good, bad)]).status() == 400
    }

    expect team.load_raw_json([trip.replace("L300", "L999")]).text_at("error")
      == "T1: names a phase that this matter doesn't have"
    expect team.load_raw_json([trip, trip]).text_at("code") == "repeated_entry"
    expect saved_entries() == 0
  })
}

test "a batch is refused for a repeat, then an unknown code, then a day, and then a filed meeting" {
  with_server(() => {
    team = matter_for_four([])
    expect team.load_as_json([at_call("T1", "AP")]).status() == 201
    expect team.file().status() == 201
    batch = [
      hour_at("T2", "BK", "TEAM CALL"),
      plain_entry("T3", "AP", 24),
      Entry { ..plain_entry("T4", "AP", 1, "2025-03-04"), phase: "L999" },
      plain_entry("T1", "AP", 1, "2025-03-05"),
    ]
    expect_conflict(team.load_as_json(batch), "T1: would be loaded twice")
    unknown = team.load_as_json(batch[..3])
    expect (unknown.status(), unknown.text_at("error"))
      == (400, "T4: names a phase that this matter doesn't have")
    expect_day_refused(team.load_as_json(batch[..2]), "AP", "25.00")
    expect_conflict(team.load_as_json(batch[..1]), "T2: is for a meeting that's in filing 1")
    expect saved_entries() == 1
  })
}

test "entries that differ only in the case of their references are both billed" {
  with_server(() => {
    team = prepared_matter()
    expect team.load_raw_json([trip, trip.replace("T1", "t1")]).status() == 201
    expect team.tables().text_at("total.requested.hours") == "8.00"
  })
}

test "the database itself refuses a repeated, impossible or untagged entry" {
  with_server(() => {
    _ = loaded_matter()
    with Db = test_db.of_scene() {
      expect db.execute("update entry set reference = 'T1' where reference = 'T2'") fails
      expect db.execute("update entry set hours = 0") fails
      expect db.execute("update entry set hours = 24.01") fails
      expect db.execute("update entry set person = 'ZZ'") fails
      expect db.execute("update entry set phase = 'ZZ'") fails
      expect db.execute("update entry set legal_claim = 'ZZ'") fails
      expect db.execute("update entry set hours = 24") == 5
    }
  })
}

test "when two people load the same entries at once, they're saved once" {
  with_server(() => {
    team = prepared_matter()
    (clients, body) = ([team.paralegal, team.lawyer], listed("entries", other_entries))
    statuses = tasks.map_index(2, i => clients[i].post("{team.path}/entries", body).status())
    expect statuses.sorted() == [201, 409]
    expect saved_entries() == 4
  })
}

test "loads into different matters at once don't undo each other" {
  with_server(() => {
    teams = ["Doe", "Roe", "Poe"].map(name => prepared_matter(name))

    // A rollback doesn't take back a sequence's numbers, so these count every row that's written.
    with Db = test_db.of_scene() {
      _ = db.execute("alter table entry add column written serial")
    }

    statuses = tasks.map_index(teams.size, i => teams[i].load_raw_json(other_entries).status())
    expect statuses == [201, 201, 201] and saved_entries() == 12
    expect test_db.rows("select written from entry where written > 12") == []
  })
}

test "whatever fails, a batch is saved whole or not at all, and its retry succeeds" {
  set_time_limit(5m)
  with_server(() => {
    var team = prepared_matter()
    team.paralegal = team.paralegal.with_header("idempotency-key", "march")
    _ = simulate(() => team.load_raw_json(other_entries))
    expect saved_entries() is 0 | 4
    expect team.load_raw_json(other_entries).status() == 201
    expect saved_entries() == 4
  })
}

// ## Corrections

test "a correction is checked as a new entry is" {
  with_server(() => {
    team = loaded_matter()
    expect team.correct("T1", `{"person":"ZZ"}`).status() == 400
    expect team.correct("T1", `{"reference":"T2"}`).status() == 409
    expect team.correct("T1", `{"hours":3}`).status() == 204
    expect saved_entries() == 5
    expect team.paralegal.delete("{team.path}/entries/T1").status() == 204
    expect team.correct("T1", `{"hours":3}`).status() == 404
  })
}

// ## Values that can't be stored

test "each of an entry's texts can reach its limit but not pass it" {
  with_server(() => {
    team = prepared_matter()
    limits = [
      ("T1", "T", 40),
      ("Drive to the county jail", "é", 4000),
      ("Client may recant", "é", 2000),
    ]
    for at, (text, letter, most) in limits {
      for (size, status) in [(most + 1, 400), (most, 201)] {
        expect team.load_raw_json([trip.replace(text, letter.repeat(size)).replace("T1", "L{at}")])
            .status()
          == status
      }
    }
  })
}

// Loads a good entry and then one with this value, which an Entry may not be able to hold.
fn Team.load_with_odd_value(self, field: Str, value: Str, is_csv: Bool) -> Reply {
  first: Map<Text, Text> = Map.of_pairs([
    ("reference", "T1"),
    ("date", "2025-03-03"),
    ("person", "AP"),
    ("phase", "L300"),
    ("claim", "force"),
    ("description", "Call the client"),
    ("meeting", "Call"),
    ("note", "Client may recant"),
  ])
  var second = copy first
  second["reference"] = "T2"
  second[field] = value
  if not is_csv {
    objects = [first, second].map(texts => `{"hours":1,` + json.encode(texts).trim_prefix("\{"))
    return @load_raw_json([objects[0], objects[1]])
  }

  var file = csv.Writer.for_programs(',')
  file.write_row(first.keys() + ["hours", "travel", "vague"])
  for texts in [first, second] { file.write_row(texts.values() + ["1", "", ""]) }
  @load_raw_csv(file.take_text())
}

test "a NUL or the year 0000 is refused by its field and its entry" {
  with_server(() => {
    team = prepared_matter()
    slips = [
      ("description", "Call\u{0}", "can't have a NUL character"),
      ("meeting", "\u{0}Call", "can't have a NUL character"),
      ("note", "\u{0}", "can't have a NUL character"),
      ("date", "0000-01-01", "can't be in the year 0000"),
    ]
    for (field, value, reason) in slips {
      in_json = team.load_with_odd_value(field, value, is_csv: false)
      expect (in_json.status(), in_json.text_at("error")) == (400, "entries[1].{field}: {reason}")
      in_csv = team.load_with_odd_value(field, value, is_csv: true)
      expect (in_csv.status(), in_csv.text_at("error")) == (400, "{field}: {reason}, on line 3")
    }

    expect saved_entries() == 0
  })
}

const odd_characters: [Str] = ["", "\u{0}", "\u{1}", "\u{7f}", "\u{85}", "\u{ffff}", "\u{10ffff}"]

test "any text or date in an entry is saved, or is refused by its field and its entry" (
  text: Text,
  date: Date,
) {
  set_time_limit(5m)
  with_server(() => {
    team = prepared_matter()
    dates: List<Text> = ["{date}", "0000-12-31", "0001-01-01", "9999-12-31", "10000-01-01"]
    texts = odd_characters.map(odd => "{text}{odd}{text}")
    for field in ["date", "description", "meeting", "note"] {
      for value in if field == "date" { dates } else { texts } {
        for is_csv in [false, true] {
          reply = team.load_with_odd_value(field, value, is_csv)
          if reply.status() == 201 {
            for reference in ["T1", "T2"] {
              expect team.lawyer.delete("{team.path}/entries/{reference}").status() == 204
            }
          } else {
            place = if is_csv { "{field}" } else { "entries[1].{field}" }
            expect reply.status() == 400 and reply.text_at("error").starts_with("{place}: ")
            expect reply.text_at("error").ends_with(", on line 3") == is_csv
            expect saved_entries() == 0
          }
        }
      }
    }
  })
}

test "any other name or note is saved, or is refused by its field" (text: Text) {
  set_time_limit(5m)
  with_server(() => {
    team = loaded_matter()
    person = `{"name":?,"positions":[{"seniority":"partner","since":"2015-01-01"}]}`
    chosen = `{"cuts":[{"type":"travel","percent":50,"note":?}]}`
    requests: List<(Str, Text, Str, Str)> = [
      ("POST", "/accounts", `{"name":?,"role":"lawyer"}`, "name"),
      ("POST", "/matters", `{"name":?}`, "name"),
      ("PUT", "{team.path}/people/AP", person, "name"),
      ("PUT", "{team.path}/phases/L300", `{"name":?}`, "name"),
      ("PUT", "{team.path}/claims/force", `{"name":?}`, "name"),
      ("PUT", "{team.path}/cuts", chosen, "cuts[0].note"),
      ("PATCH", "{team.path}/entries/T1", `{"description":?}`, "description"),
      ("PATCH", "{team.path}/entries/T1", `{"meeting":?}`, "meeting"),
      ("PATCH", "{team.path}/entries/T1", `{"note":?}`, "note"),
    ]
    for (method, path, body, field) in requests {
      client = if path == "/accounts" { admin() } else { team.lawyer }
      for odd in odd_characters {
        reply = client.call(method, path, body.replace("?", json.quote("{text}{odd}{text}")))
        if reply.status() is 201 | 204 { continue }
        expect reply.status() == 400 and reply.text_at("error").starts_with("{field}: ")
      }
    }
  })
}
