// How a test calls the server and reads its replies.
import csv
import json
import server/db { Db }
import server/scenarios { Reply, TestClient, as_user }
import server/test_db
import /src/access { Role }
import /src/entries { Entry }
import /src/main { admin_token }
import /src/samples { csv_headings }
import /src/seniority { Position }

// ## Accounts and matters

fn with_token(name: Str, token: Str) -> TestClient {
  as_user(name).with_header("authorization", "Bearer {token}")
}

pub fn admin() -> TestClient { with_token("admin", admin_token) }

pub fn with_new_token(name: Str, account: Int) -> TestClient {
  with_token(name, admin().post("/accounts/{account}/token", "").text_at("token"))
}

pub data User { id: Int, client: TestClient }

pub fn add_user(name: Str, role: Role) -> User {
  body = json.object().put("name", name).put("role", role).finish()
  id = admin().post("/accounts", body).int_at("id")
  User { id, client: with_new_token(name, id) }
}

// A matter, with someone in each role.
pub data Team {
  id: Int,
  path: Text,
  lawyer: TestClient,
  paralegal: TestClient,
  reviewer: TestClient,
}

pub fn open_matter(name: Str = "Doe") -> Team {
  lawyer = add_user("{name} lawyer", :lawyer).client
  paralegal = add_user("{name} paralegal", :paralegal)
  reviewer = add_user("{name} reviewer", :reviewer)
  id = lawyer.post("/matters", json.object().put("name", "{name} v. City").finish()).int_at("id")
  path = "/matters/{id}"
  for user in [paralegal, reviewer] {
    expect lawyer.put("{path}/members/{user.id}", "").status() == 204
  }

  Team { id, path, lawyer, paralegal: paralegal.client, reviewer: reviewer.client }
}

pub fn Team.add_member(self, name: Str, role: Role) -> User {
  user = add_user(name, role)
  expect @lawyer.put("{@path}/members/{user.id}", "").status() == 204
  user
}

// ## Any route
// A method acts as someone who may do that job. To try another role, call its client.

pub fn Team.get(self, path: Str) -> Reply { @lawyer.get("{@path}/{path}") }

pub fn Team.put(self, path: Str, body: Str) -> Reply { @paralegal.put("{@path}/{path}", body) }

// Returns a JSON object with one field, which is a list.
pub fn listed(name: Str, items: [Str]) -> Text { "\{\"{name}\":[{items.join(",")}]}" }

// Returns one field of each item in the reply's list called `name`.
pub fn column(reply: Reply, name: Str, field: Str) -> List<Text> {
  List.filled_by(reply.int_at("{name}.size"), at => reply.text_at("{name}.{at}.{field}"))
}

pub fn expect_conflict(reply: Reply, message: Str) {
  expect (reply.status(), reply.text_at("error")) == (409, message)
}

// ## People and cuts

pub fn Team.put_positions(self, code: Str, positions: List<Position>) {
  details = json.object().put("name", code).put("positions", positions).finish()
  expect @put("people/{code}", details).status() == 204
}

pub fn Team.choose_cuts(self, chosen: [Str]) -> Reply {
  @lawyer.put("{@path}/cuts", listed("cuts", chosen))
}

// ## Entries

// Each entry is JSON that a test wrote by hand, so it may be wrong in any way.
pub fn Team.load_raw_json(self, entries: [Str]) -> Reply {
  @paralegal.post("{@path}/entries", listed("entries", entries))
}

pub fn Team.load_raw_csv(self, file: Str) -> Reply {
  @paralegal.post("{@path}/entries.csv", file, :text)
}

pub fn Team.load_as_json(self, batch: [Entry]) -> Reply {
  @paralegal.post("{@path}/entries", json.object().put("entries", batch).finish())
}

pub fn Team.load_as_csv(self, batch: [Entry]) -> Reply {
  @load_raw_csv("{csv_headings}\n{batch.map(csv_row).join("\n")}")
}

fn csv_row(entry: Entry) -> Text {
  what = "{entry.reference},{entry.date},{entry.person},{entry.phase},{entry.legal_claim}"
  flags = "{entry.meeting else ""},{entry.is_travel},{entry.is_vague}"
  "{what},{entry.hours},{entry.description},{flags},{entry.note else ""}"
}

// Adds a row as an earlier release did, without going through today's server.
pub fn Team.store_old(self, entry: Entry, meeting_key: Str? = none) {
  with Db = test_db.of_scene() {
    _ = db.execute("""
      insert into entry (matter_id, reference, date, person, phase, legal_claim, hours, description,
        word_count, meeting, meeting_key, is_travel, is_vague, note)
      values ({@id}, {entry.reference}, {entry.date}, {entry.person}, {entry.phase},
        {entry.legal_claim}, {entry.hours}, {entry.description},
        {entry.description.words().count()}, {entry.meeting}, {meeting_key}, {entry.is_travel},
        {entry.is_vague}, {entry.note})
      """)
  }
}

pub fn Team.correct(self, reference: Str, patch: Str) -> Reply {
  @paralegal.patch("{@path}/entries/{reference}", patch)
}

pub fn Team.entries(self) -> Reply { @paralegal.get("{@path}/entries") }

pub fn saved_entries() -> Int { test_db.rows("select reference from entry").size }

pub fn expect_day_refused(reply: Reply, person: Str, hours: Str, date: Str = "2025-03-03") {
  expect reply.status() == 409
  expect reply.text_at("code") == "impossible_day"
  expect reply.text_at("error") == "{person} on {date}: would have {hours} hours, which is over 24"
}

// ## The next request

pub fn Team.tables(self) -> Reply { @reviewer.get("{@path}/tables") }

pub fn Team.requested(self) -> Text { @tables().text_at("total.requested.amount") }

// Returns the lines of a table's CSV file.
pub fn Team.table_file(self, name: Str) -> List<Text> {
  reply = @get("tables/{name}/csv")
  reply.body.trim_prefix("\u{feff}").lines().map(line => copy line)
}

// Returns a request's rules, which have to be the same in JSON and in CSV.
pub fn Team.rules(self, request: Str = "") -> List<Text> {
  rules = column(@reviewer.get("{@path}/{request}tables"), "by_cut", "rule")
  rows = csv.rows(@get("{request}tables/by_cut/csv").body, ',')
  expect rows[1..rows.size - 1].map(row => row[1]) == rules
  rules
}

pub fn Team.references(self, path: Str) -> List<Text> {
  column(@get(path), "items", "entry.reference")
}

pub fn Team.hours_cut(self) -> List<Text> { column(@get("lines"), "items", "cut.hours") }

pub const request_views: [Str] = [
  "tables", "tables/by_person/csv", "tables/by_phase/csv", "tables/by_person_and_phase/csv",
  "tables/by_claim/csv", "tables/by_rate/csv", "tables/by_cut/csv", "lines", "lines/csv",
]

// Returns all that can be read of the request at this path.
pub fn views(client: TestClient, path: Str, query: Str = "") -> List<Text> {
  request_views.map(view => {
    reply = client.get("{path}/{view}{query}")
    expect reply.status() == 200
    reply.body
  })
}

// ## Filings

pub fn Team.file(self, through: Str = "2025-03-31", name: Str = "Fee motion") -> Reply {
  body = json.object().put("name", name).put("through", through).finish()
  @lawyer.post("{@path}/filings", body)
}

pub fn Team.withdraw(self, number: Int) -> Reply {
  @lawyer.post("{@path}/filings/{number}/withdraw", "")
}
