// `?through=`, and the other parameters of the next request.
import server/scenarios { Reply }
import /src/main { with_server }
import ./sample_matters { filed_matter, matter_for_two, matter_to_file, motion_total, plain_entry }
import ./teams { request_views }

with main

test "a preview leaves out the entries after its date, which then need no rate" {
  with_server(() => {
    team = matter_to_file()
    expect team.tables().json_at("total.requested") == `{"hours":5.00,"amount":2400.00}`
    expect team.load_as_json([plain_entry("T6", "AP", 1, "2026-01-05")]).status() == 201
    expect team.get("tables?through=2025-03-31").json_at("total") == motion_total
    expect team.get("tables/by_cut/csv?through=2025-03-30").contains("Total,,2.00,1200.00")
    expect team.references("lines?through=2025-03-31") == ["T1", "T2", "T3"]
    expect team.references("lines?through=2025-03-02") == []
    expect team.get("tables?through=2026-01-05").status() == 409
  })
}

test "a preview's date has to be one that an entry could have" {
  with_server(() => {
    team = matter_to_file()
    for path in ["tables", "tables/by_cut/csv", "lines", "lines/csv"] {
      for date in ["2025-02-30", "0000-12-31", "March"] {
        refusal = team.get("{path}?through={date}")
        expect refusal.status() == 400 and refusal.text_at("error").starts_with("through: ")
      }
    }
  })
}

fn expect_parameter_refused(reply: Reply, name: Str) {
  expect reply.status() == 400 and reply.text_at("error").starts_with("{name}: ")
}

test "a mistyped or empty date is refused, and doesn't give the whole case" {
  with_server(() => {
    team = matter_for_two()
    batch = [plain_entry("T1", "AP", 1), plain_entry("T2", "BK", 1, "2025-06-02")]
    expect team.load_as_json(batch).status() == 201
    expect team.get("tables?through=2025-03-31").text_at("total.requested.amount") == "600.00"
    expect team.requested() == "900.00"
    for path in ["tables", "tables/by_person/csv", "lines", "lines/csv"] {
      for (name, value) in [("thru", "2025-03-31"), ("Through", "2025-03-31"), ("through", "")] {
        expect_parameter_refused(team.get("{path}?{name}={value}"), name)
      }
    }

    first = "lines?through=2025-12-31&limit=1"
    expect team.references(first) == ["T1"]
    expect team.references("{first}&after={team.get(first).text_at("next")}") == ["T2"]
  })
}

// Each of these is the name that a refusal gives, and the parameter as it's sent.
const odd_parameters: [(Str, Str)] = [
  ("through", "through"),
  ("through", "through=+"),
  ("through", "%74hrough="),
  ("through ", "through+=2025-03-31"),
  ("through[]", "through%5B%5D=2025-03-31"),
  ("through=2025-03-31", "through%3D2025-03-31"),
  ("?through", "?through=2025-03-31"),
  ("amp;through", "amp;through=2025-03-31"),
  ("2025-03-31", "2025-03-31"),
  ("thru", "thru="),
]

test "the next request refuses any parameter that it wouldn't act on, and other routes don't" (
  ending: Text,
) {
  set_time_limit(5m)
  with_server(() => {
    team = filed_matter()
    expect team.withdraw(1).status() == 204
    drawn = "through_{ending.first_bytes(100)}"
    unknown = "{drawn.percent_encode()}=2025-03-31"
    for view in request_views {
      preview = team.get("{view}?through=2025-03-31").body
      expect team.get("{view}?&%74hrough=2025-03-31&").body == preview
      for (name, sent) in odd_parameters {
        expect_parameter_refused(team.get("{view}?{sent}"), name)
      }

      for query in [unknown, "through=2025-03-31&{unknown}", "{unknown}&through=2025-03-31"] {
        refusal = team.get("{view}?{query}")
        expect (refusal.status(), refusal.text_at("field")) == (400, drawn)
      }

      for (name, value) in [("limit", "500"), ("after", "")] {
        reply = team.get("{view}?through=2025-03-31&{name}={value}")
        if view == "lines" {
          expect reply.body == preview
        } else {
          expect_parameter_refused(reply, name)
        }
      }
    }

    others = request_views.map(view => "filings/1/{view}") + ["entries", "cuts", "filings"]
    for path in others {
      expect team.get("{path}?through=&{unknown}").body == team.get(path).body
    }
  })
}
