// Confidential notes, which a reviewer never sees.
import json
import server/db { Db }
import server/test_db
import server/two_worlds
import /src/main { with_server }
import /src/samples { csv_headings }
import ./sample_matters { finished_matter, usual_cuts }
import ./teams { listed }

with main

test "the firm sees its notes wherever a reviewer doesn't" {
  with_server(() => {
    team = finished_matter()
    for path in ["entries", "entries/T1", "lines", "cuts", "tables"] {
      for insider in [team.lawyer, team.paralegal] {
        expect insider.get("{team.path}/{path}").body.contains(`"note"`)
      }

      reply = team.reviewer.get("{team.path}/{path}")
      expect reply.status() == 200
      expect not ["note", "recant", "judge"].any(word => reply.contains(word))
    }
  })
}

test "a reviewer's request doesn't even read a note" {
  with_server(() => {
    team = finished_matter()

    // These are too long to be notes, so a request that reads one fails.
    with Db = test_db.of_scene() {
      expect db.execute("update entry set note = repeat('x', 2001)") == 5
      expect db.execute("update cut set note = repeat('x', 2001)") == 4
    }

    for path in ["entries", "entries/T1", "lines", "cuts", "tables", "tables/by_cut/csv"] {
      expect team.reviewer.get("{team.path}/{path}").status() == 200
      expect team.lawyer.get("{team.path}/{path}").status() == 500
    }
  })
}

// This finds the routes by itself, so it covers any that are added later.
test "a reviewer can't tell that there are notes" {
  // A filing's download has three inputs in its path, and this tries some 20,000 combinations.
  set_time_limit(30m)
  two_worlds.run(with_server, worlds => {
    team = finished_matter()
    _ = worlds.secretly(owner: team.lawyer, outsiders: [team.reviewer], () => {
      team.lawyer.patch("{team.path}/entries/T3", `{"note":"Ben came late"}`)
    })

    _ = worlds.secretly(owner: team.lawyer, outsiders: [team.reviewer], () => {
      noted = listed("cuts", usual_cuts).replace(`:50`, `:50,"note":"We could go to 75"`)
      team.lawyer.put("{team.path}/cuts", noted)
    })

    // With its note's words, this entry wouldn't be vague.
    csv_path = "{team.path}/entries.csv"
    file = """
      {csv_headings}
      T6,2025-03-05,AP,L300,force,1,Call,,,,
      """
    _ = worlds.secretly_either(
      owner: team.lawyer,
      outsiders: [team.reviewer],
      () => team.lawyer.post(csv_path, "{file}The client wants to settle", :text),
      () => team.lawyer.post(csv_path, file, :text),
    )

    // A refusal could give a note away too, so the reviewer meets each one that names an entry.
    for (date, status) in [("2014-03-05", 409), ("2024-03-05", 409), ("2025-03-05", 200)] {
      _ = team.lawyer.patch("{team.path}/entries/T6", json.object().put("date", date).finish())
      for path in ["lines", "lines/csv", "tables", "tables/by_cut/csv"] {
        expect team.reviewer.get("{team.path}/{path}").status() == status
      }
    }

    expect team.file("2025-03-04").status() == 201
    expect team.reviewer.post(csv_path, file, :text).status() == 403
    for path in ["people/AP", "phases/L300", "claims/force"] {
      expect team.reviewer.delete("{team.path}/{path}").status() == 403
    }
  })
}
