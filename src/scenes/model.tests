// A matter in plain lists, which performs each action on the server too and compares the two.
// The calculation is proved, so this model calls it. What it checks is all that lies between that
// and the caller: reading JSON and CSV, saving, choosing the rows for a page, and writing replies.
import csv
import json
import time { Date }
import server/scenarios { Reply }
import /src/amounts { CutPercent, HourlyRate, Hours }
import /src/cuts { Cut }
import /src/entries { Entry, RecordedHours }
import /src/lines
import /src/main { with_server }
import /src/meeting_names { MeetingKey }
import /src/people
import /src/samples { Reach }
import /src/seniority { Position, Seniority }
import /src/totals { Grouping }
import /src/work { Work }
import ./sample_matters { hired, prepared_matter }
import ./teams { Team, column, expect_conflict, expect_day_refused, views }

with main

// ## What is drawn

pub type Pick = Int where 0 <= it <= 2
pub type Words = Int where 1 <= it <= 4
pub type Spelling = Int where 0 <= it <= 4

pub data DrawnEntry {
  person: Pick,
  is_next_year: Bool,
  is_trial: Bool,
  is_lost: Bool,
  hours: RecordedHours,
  words: Words,
  meeting: Spelling,
  is_travel: Bool,
  is_vague: Bool,
}

pub type DrawnCut = travel(CutPercent) | crowd(Pick) | vague(CutPercent, Words?) | lost(CutPercent)
pub type DrawnCuts = List<(DrawnCut, Reach)> where it.size <= 20
pub type DrawnBatch = [DrawnEntry; 3]

pub type Action =
  | load_as_json(DrawnBatch)
  | load_as_csv(DrawnBatch)
  | correct_oldest(DrawnEntry)
  | delete_oldest
  | promote(Pick, Seniority)
  | choose(DrawnCuts)
  | file(covers_next_year: Bool)
  | withdraw(Pick)

type Actions = List<Action> where it.size <= 8

const person_codes: [Str] = ["B", "C", "a"]

// Each meeting's name, with the key that it should be known by.
const spellings: [(Str, Str)] = [
  ("Café talk", "café talk"),
  ("CAFÉ  Talk", "café talk"),
  ("cafe\u{301}\u{a0}talk", "café talk"),
  ("Mediation", "mediation"),
]

fn DrawnEntry.entry(self, reference: Str) -> Entry {
  Entry {
    reference,
    date: samples.date(if @is_next_year { "2026-01-01" } else { "2025-12-31" }),
    person: person_codes[@person],
    phase: if @is_trial { "L400" } else { "L300" },
    legal_claim: if @is_lost { "lost" } else { "force" },
    hours: @hours,
    description: List.filled(@words, "work").join("  "),
    meeting: spellings.get(@meeting).map(((name, _)) => copy name),
    is_travel: @is_travel,
    is_vague: @is_vague,
    note: "Note on {reference}",
  }
}

// These three spell one meeting's name in three ways.
pub fn first_entry(person: Pick) -> DrawnEntry {
  DrawnEntry {
    person,
    is_next_year: true,
    is_trial: person == 0,
    is_lost: person == 1,
    hours: 1.5,
    words: person + 1,
    meeting: person,
    is_travel: person == 0,
    is_vague: person == 1,
  }
}

pub fn every_cut(staffing: DrawnCut) -> DrawnCuts {
  [
    (:vague(20, 2), :whole_case),
    (staffing, :whole_case),
    (:travel(50), :whole_case),
    (:lost(75), :whole_case),
    (:vague(10, 4), :discovery),
  ]
}

// ## The model

// No two of these are the same.
fn model_rate(year: Int, seniority: Seniority) -> HourlyRate {
  amounts.Usd.units(year * 10 + Int(seniority) * 3333)
}

pub data Model {
  team: Team,
  entries: List<(Text, DrawnEntry)> = [],
  loaded_count: Int = 0,
  promotions: Map<Pick, Seniority> = Map(),
  cuts: List<Cut> = [],
  filed_in: Map<Text, Int> = Map(),  // by reference
  filings: List<List<Text>> = [],    // each one's views, as it was filed
}

fn promoted(seniority: Seniority) -> Position {
  Position { seniority, since: samples.date("2026-01-01") }
}

pub fn Model.new() -> Model {
  team = prepared_matter()
  expect team.put("claims/lost", `{"name":"Lost"}`).status() == 204
  expect team.put("phases/L200", `{"name":"Pleadings"}`).status() == 204
  for code in person_codes { team.put_positions(code, [hired()]) }

  rates = [2025, 2026].flat_map(year => Seniority.all.map(seniority => people.Rate {
    year,
    seniority,
    hourly: model_rate(year, seniority),
  }))

  expect team.put("rates", json.encode(people.Rates { rates })).status() == 204
  Model { team }
}

fn Model.saved(self) -> List<Entry> { @entries.map(((reference, drawn)) => drawn.entry(reference)) }

fn hours_that_day(all: [Entry], entry: Entry) -> Hours {
  all
    .filter(other => other.date == entry.date and other.person == entry.person)
    .sum(other => other.hours)
}

fn model_meeting(entry: Entry) -> (Date, Text)? {
  (_, key) = try spellings.first_where(((name, _)) => entry.meeting == name)
  (entry.date, key)
}

fn Model.first_to_join_filing(self, wanted: [Entry]) -> (Text, Int)? {
  for entry in wanted {
    if @filed_in.has(entry.reference) or entry.meeting is none { continue }
    for other in wanted {
      number = @filed_in.get(other.reference) else continue
      if model_meeting(other) == model_meeting(entry) { return (entry.reference, number) }
    }
  }

  none
}

// Checks the reply to a change that's to more than an entry's note, if that entry is filed.
fn Model.is_refused_as_filed(self, reference: Str, reply: Reply) -> Bool {
  number = @filed_in.get(reference) else return false
  expect_conflict(reply, "{reference}: is in filing {number}, so only its note can change")
  true
}

// Checks the reply to a request to change the entries to `wanted`, and returns true if it was
// saved.
fn Model.is_accepted(self, wanted: [Entry], reply: Reply, status: Int) -> Bool {
  raised = wanted.filter(entry => {
    hours = hours_that_day(wanted, entry)
    hours > 24 and hours > hours_that_day(@saved(), entry)
  })

  first = raised.min_by(entry => (entry.date, entry.person[..])) else {
    if @first_to_join_filing(wanted) is some((reference, number)) {
      expect_conflict(reply, "{reference}: is for a meeting that's in filing {number}")
      return false
    }

    expect reply.status() == status
    return true
  }

  expect_day_refused(reply, first.person, hours_that_day(wanted, first).text(), "{first.date}")
  @compare()
  false
}

fn Model.add_batch(edit self, batch: DrawnBatch, send: fn(Team, [Entry]) -> Reply) {
  references = List.filled_by(batch.size, at => "E{@loaded_count + at + 1}")
  added = List.filled_by(batch.size, at => batch[at].entry(references[at]))
  reply = send(@team, added)
  if @is_accepted(@saved() + added, reply, 201) {
    expect reply.int_at("loaded") == batch.size
  } else if @first_to_join_filing(@saved() + added) is not none {
    return
  } else {
    // An earlier release took any batch, so the later actions meet days that are already too long.
    for at, entry in added {
      @team.store_old(entry, spellings.get(batch[at].meeting).map(((_, key)) => key))
    }
  }

  @loaded_count += batch.size
  for at, drawn in batch { @entries.push((references[at], drawn)) }
}

fn Model.unfiled(self) -> List<(Text, DrawnEntry)> {
  @entries.filter(((reference, _)) => not @filed_in.has(reference))
}

fn Model.file(edit self, covers_next_year: Bool) {
  through = if covers_next_year { "2026-01-01" } else { "2025-12-31" }
  covered = @unfiled().filter(((_, drawn)) => covers_next_year or not drawn.is_next_year)
  preview = views(@team.reviewer, @team.path, "?through={through}")
  reply = @team.file(through)
  expect reply.status() == if covered.is_empty() { 409 } else { 201 }
  if covered.is_empty() { return }

  @filings.push(preview)
  number = @filings.size
  for (reference, _) in covered { @filed_in[reference] = number }

  expect (reply.int_at("number"), reply.int_at("entries")) == (number, covered.size)
  expect reply.json_at("total") == json.encode(totals.grand_total(@lines_of(covered)))
  @compare_exhibit("filings/{number}/lines/csv", covered)
}

pub fn Model.perform(edit self, action: Action) {
  (client, path) = (@team.paralegal, "{@team.path}/entries")
  match action {
    :load_as_json(batch) => @add_batch(batch, (team, added) => team.load_as_json(added))
    :load_as_csv(batch) => @add_batch(batch, (team, added) => team.load_as_csv(added))
    :correct_oldest(drawn) => {
      (reference, _) = @entries.first() else return
      entry = drawn.entry(reference)
      no_meeting = if entry.meeting is none { `"meeting":null,` } else { "" }
      reply = @team.correct(reference, "\{{no_meeting}{json.encode(entry).trim_prefix("\{")}")
      var wanted = @saved()
      if wanted[0] != entry and @is_refused_as_filed(reference, reply) { return }
      wanted[0] = entry
      if @is_accepted(wanted, reply, 204) { @entries[0].1 = drawn }
    }
    :delete_oldest => {
      (reference, _) = @entries.first() else return
      reply = client.delete("{path}/{reference}")
      if @is_refused_as_filed(reference, reply) { return }
      expect reply.status() == 204
      _ = @entries.remove(0)
    }
    :file(covers_next_year) => @file(covers_next_year)
    :withdraw(earlier) => {
      number = earlier + 1
      status = if number > @filings.size {
        404
      } else if @filed_in.values().has(number) {
        204
      } else {
        409
      }

      expect @team.withdraw(number).status() == status
      @filed_in.retain((_, holder) => holder != number)
    }
    :promote(person, seniority) => {
      @promotions[person] = seniority
      @team.put_positions(person_codes[person], [promoted(seniority), hired()])
    }
    :choose(drawn) => {
      @cuts = drawn.map(((cut, reach)) => match cut {
        :travel(percent) => samples.travel(percent, reach.phases())
        :crowd(extra) => samples.overstaffing(1 + extra, reach.phases())
        :vague(percent, least) => samples.vague(percent, least, reach.phases())
        :lost(percent) => samples.unsuccessful(percent, reach.phases())
      })

      body = json.object().put("cuts", @cuts).finish()
      expect @team.lawyer.put("{@team.path}/cuts", body).status() == 204
    }
  }
}

// ## Comparing it with the server

fn Model.work(self, reference: Str, drawn: DrawnEntry) -> Work {
  entry = drawn.entry(reference)
  position = if drawn.is_next_year
      and @promotions.get(drawn.person) is some(seniority)
      and seniority != hired().seniority {
    promoted(seniority)
  } else {
    hired()
  }

  Work {
    date: entry.date,
    person: entry.person,
    position,
    phase: entry.phase,
    legal_claim: entry.legal_claim,
    hours: drawn.hours,
    rate: model_rate(entry.date.year, position.seniority),
    meeting_key: spellings.get(drawn.meeting).map(((_, key)) => MeetingKey(key)),
    word_count: drawn.words,
    is_travel: drawn.is_travel,
    is_marked_vague: drawn.is_vague,
  }
}

// Each page has one line, so that every meeting is split between pages.
fn Model.compare_lines(self, expected: [lines.Line]) {
  unfiled = @unfiled()
  var after = "", seen = Set<Int>()
  while seen.size < expected.size {
    page = @team.lawyer.get("{@team.path}/lines?limit=1&after={after}")
    reference = page.text_at("items.0.entry.reference")
    at = unfiled.find_where(((known, _)) => known == reference)
      else panic("a listed entry was loaded, and isn't filed")
    expect seen.add(at)

    line = expected[at]
    expect page.json_at("items.0.entry") == json.encode(unfiled[at].1.entry(reference))
    expect page.json_at("items.0.worked") == json.encode(line.worked)
    expect page.json_at("items.0.requested") == json.encode(line.requested)
    expect column(page, "items.0.reductions", "hours")
      == line.reductions.filter(taken => taken.hours > 0).map(taken => taken.hours.text())
    if seen.size < expected.size { after = page.text_at("next") }
  }
}

fn Model.compare_tables(self, expected: [lines.Line]) {
  tables = @team.tables()
  expect tables.json_at("total") == json.encode(totals.grand_total(expected))
  for at, taken in totals.by_cut(expected, @cuts.size) {
    expect tables.json_at("by_cut.{at}.cut") == json.encode(taken)
  }

  for grouping in Grouping.all {
    (rows, file) = (totals.tabulate(expected, grouping), @team.table_file(grouping.name))
    expect column(tables, grouping.name, "requested.amount")
      == rows.map(row => row.value.requested.amount.text())
    expect file.size == rows.size + 2
    for at, row in rows {
      totals.Totals { worked, cut, requested } = row.value
      hours = "{worked.hours},{cut.hours},{requested.hours}"
      expect file[at + 1].ends_with(",{hours},{worked.amount},{cut.amount},{requested.amount}")
    }
  }
}

fn Model.lines_of(self, covered: [(Text, DrawnEntry)]) -> List<lines.Line> {
  lines.lines_for(covered.map(((reference, drawn)) => @work(reference, drawn)), @cuts)
}

fn Model.compare_exhibit(self, path: Str, covered: [(Text, DrawnEntry)]) {
  in_order = covered.sorted_by(((reference, drawn)) => (drawn.is_next_year, reference[..]))
  (expected, rows) = (@lines_of(in_order), csv.rows(@team.get(path).body, ','))
  expect rows[1..].map(row => row[0]) == in_order.map(((reference, _)) => reference) + ["Total"]
  for at, row in rows[1..] {
    counted = if at < expected.size { expected[at..at + 1] } else { expected[..] }
    totals.Totals { worked, cut, requested } = totals.grand_total(counted)
    expect row[7..10].join(",") == "{worked.hours},{cut.hours},{requested.hours}"
    expect row[10..13].join(",") == "{worked.amount},{cut.amount},{requested.amount}"
  }
}

pub fn Model.compare(self) {
  expected = @lines_of(@unfiled())
  @compare_lines(expected)
  @compare_tables(expected)
  @compare_exhibit("lines/csv", @unfiled())
  for at, filed in @filings {
    expect views(@team.lawyer, "{@team.path}/filings/{at + 1}") == filed
  }
}

test "the lines and tables are those of what was loaded" (actions: Actions) {
  set_time_limit(5m)
  with_server(() => {
    // Few inputs are tried, so each starts from a meeting that's over its limit, and from every
    // cut.
    var model = Model.new()
    model.perform(:choose(every_cut(:crowd(1))))
    model.perform(:load_as_csv([first_entry(0), first_entry(1), first_entry(2)]))
    model.compare()
    for action in actions {
      model.perform(action)
      model.compare()
    }
  })
}
