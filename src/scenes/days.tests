// A person's day, which no change may raise above 24 hours.
import tasks
import server/test_db
import /src/amounts { Hours }
import /src/main { with_server }
import ./model { DrawnEntry, Model, Pick, first_entry }
import ./sample_matters { matter_for_two, plain_entry }
import ./teams { column, expect_day_refused }

with main

test "a batch can't give a person more than 24 hours on a date" {
  with_server(() => {
    team = matter_for_two()
    expect team.load_as_json([plain_entry("T1", "AP", 20)]).status() == 201
    too_long = [plain_entry("t1", "AP", 4.01), plain_entry("T2", "BK", 1)]
    expect_day_refused(team.load_as_json(too_long), "AP", "24.01")
    expect_day_refused(team.load_as_csv(too_long), "AP", "24.01")
    expect column(team.entries(), "items", "reference") == ["T1"]

    expect team.load_as_json([plain_entry("t1", "AP", 4), plain_entry("T2", "BK", 1)]).status()
      == 201
    expect team.load_as_json([]).int_at("loaded") == 0
    expect matter_for_two("Roe").load_as_csv([plain_entry("T1", "AP", 24)]).status() == 201
  })
}

test "a correction can't give a person more than 24 hours on a date" {
  with_server(() => {
    team = matter_for_two()
    batch = [
      plain_entry("T1", "AP", 20),
      plain_entry("T2", "AP", 4),
      plain_entry("T3", "AP", 1, "2025-03-04"),
      plain_entry("T4", "BK", 2),
    ]
    expect team.load_as_json(batch).status() == 201
    before = team.entries().body
    expect_day_refused(team.correct("T3", `{"date":"2025-03-03"}`), "AP", "25.00")
    expect_day_refused(team.correct("T4", `{"person":"AP"}`), "AP", "26.00")
    expect_day_refused(team.correct("T2", `{"hours":4.01}`), "AP", "24.01")
    expect team.entries().body == before

    expect team.correct("T1", `{"hours":19}`).status() == 204
    expect team.correct("T3", `{"date":"2025-03-03"}`).status() == 204
  })
}

test "of several impossible days, a refusal gives the earliest date and then the earlier code" {
  with_server(() => {
    days = [("AP", "2025-03-04"), ("CL", "2025-03-03"), ("BK", "2025-03-03"), ("AP", "2025-03-05")]
    batch = List.filled_by(12, at => plain_entry("T{at}", days[at % 4].0, 13, days[at % 4].1))
    expect_day_refused(matter_for_two().load_as_json(batch), "BK", "39.00")
  })
}

test "a day that's already impossible is still billed, and can be put right but not raised" {
  with_server(() => {
    team = matter_for_two()
    for reference in ["T1", "t1"] { team.store_old(plain_entry(reference, "AP", 20)) }
    expect team.tables().json_at("total.worked") == `{"hours":40.00,"amount":24000.00}`
    expect team.correct("T1", `{"description":"Draft the complaint"}`).status() == 204
    expect team.correct("t1", `{"hours":10}`).status() == 204
    expect team.correct("t1", `{"reference":"T9"}`).status() == 204
    expect_day_refused(team.load_as_json([plain_entry("T2", "AP", 0.01)]), "AP", "30.01")
    expect_day_refused(team.correct("T9", `{"hours":10.01}`), "AP", "30.01")
    expect team.load_as_json([plain_entry("T2", "BK", 0.01)]).status() == 201
    expect team.load_as_json([plain_entry("T3", "AP", 0.01, "2025-03-04")]).status() == 201
  })
}

test "when two batches that don't both fit in a day arrive at once, one of them loads" {
  with_server(() => {
    team = matter_for_two()

    // The requests only overlap once the server has a connection open for each.
    for _ in 0..3 {
      statuses =
        tasks.map_index(2, i => team.load_as_json([plain_entry("T{i}", "AP", 13)]).status())
      expect statuses.sorted() == [201, 409]
      expect team.tables().text_at("total.worked.hours") == "13.00"
      for i in 0..2 { _ = team.lawyer.delete("{team.path}/entries/T{i}") }
    }
  })
}

test "when a load and two corrections each want a day's last hours, one of them gets those" {
  with_server(() => {
    team = matter_for_two()
    for date in ["2025-03-03", "2025-03-04", "2025-03-05"] {
      others = ["BK", "CL"].map(person => plain_entry("{person}-{date}", person, 13, date))
      expect team.load_as_json(others).status() == 201
      statuses = tasks.map_index(3, i => if others.get(i) is some(moved) {
        team.correct(moved.reference, `{"person":"AP"}`).status()
      } else {
        team.load_as_csv([plain_entry("AP-{date}", "AP", 13, date)]).status()
      })

      expect statuses.sorted() is [201 | 204, 409, 409]
    }

    expect test_db.rows("select reference from entry where person = 'AP'").size == 3
  })
}

// Shifts of a few lengths often fill a day exactly, or leave its hours as they were.
data Shift { person: Pick, is_next_year: Bool, length: Pick }

fn Shift.drawn(self) -> DrawnEntry {
  hours = Hours.units((@length + 1) * 800)
  DrawnEntry { ..first_entry(@person), is_next_year: @is_next_year, hours }
}

test "a change is refused exactly when it raises a day above 24 hours" (
  rounds: [([Shift; 3], [Shift; 4]); 3],
) {
  set_time_limit(5m)
  with_server(() => {
    var model = Model.new()
    for at, (shifts, corrections) in rounds {
      batch = [shifts[0].drawn(), shifts[1].drawn(), shifts[2].drawn()]
      model.perform(if at == 1 { :load_as_csv(batch) } else { :load_as_json(batch) })
      for shift in corrections { model.perform(:correct_oldest(shift.drawn())) }
    }

    model.compare()
  })
}
