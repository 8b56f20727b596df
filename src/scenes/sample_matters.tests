// The entries, cuts and matters that the tests of more than one subject start from.
import json
import /src/entries { Entry, RecordedHours }
import /src/samples
import /src/seniority { Position, Seniority }
import ./teams { Team, listed, open_matter }

// ## Positions, entries and cuts

pub fn hired() -> Position {
  Position { seniority: :associate, since: samples.date("2020-01-01") }
}

pub fn plain_entry(
  reference: Str,
  person: Str,
  hours: RecordedHours,
  date: Str = "2025-03-03",
) -> Entry {
  Entry {
    reference,
    date: samples.date(date),
    person,
    phase: "L300",
    legal_claim: "force",
    hours,
    description: "Prepare for the deposition",
  }
}

pub fn hour_at(reference: Str, person: Str, meeting: Str) -> Entry {
  Entry { ..plain_entry(reference, person, 1), meeting }
}

pub const one_attendee: Str = `{"type":"overstaffing","limit":1}`

pub const discovery_limit: Str = `{"type":"overstaffing","limit":1,"phases":["L300"]}`

pub const limit_rule: Str = "Each meeting is billed for no more than its 1 most senior attendee."

pub const kept_elsewhere: Str =
  "Anyone kept in another phase is kept here too, and so is anyone more senior."

pub fn with_phases(cut: Str, phases: Str) -> Text { cut.replace("}", `,"phases":` + phases + "}") }

// ## A matter with every kind of cut
// Each of these matters adds to the one before.

// Ben is promoted in 2026.
pub fn add_people_and_rates(team: Team) {
  people = [
    ("AP", `{"name":"Ana Park","positions":[{"seniority":"partner","since":"2015-01-01"}]}`),
    (
      "BA",
      `{"name":"Ben Adler","positions":[{"seniority":"counsel","since":"2026-01-01"},{"seniority":"associate","since":"2020-09-01"}]}`,
    ),
    ("CL", `{"name":"Cy Lund","positions":[{"seniority":"paralegal","since":"2010-01-01"}]}`),
  ]
  for (code, details) in people { expect team.put("people/{code}", details).status() == 204 }

  rates = [
    `{"year":2025,"seniority":"paralegal","hourly":150}`,
    `{"year":2025,"seniority":"partner","hourly":600}`,
    `{"year":2025,"seniority":"associate","hourly":333.35}`,
    `{"year":2026,"seniority":"counsel","hourly":500}`,
  ]
  expect team.put("rates", listed("rates", rates)).status() == 204
}

// Returns a matter that's ready for entries.
pub fn prepared_matter(name: Str = "Doe") -> Team {
  team = open_matter(name)
  add_people_and_rates(team)
  tags = [
    ("phases/L300", "Discovery"),
    ("phases/L400", "Trial"),
    ("claims/force", "Excessive force"),
    ("claims/monell", "Municipal liability"),
  ]
  for (path, title) in tags {
    expect team.put(path, json.object().put("name", title).finish()).status() == 204
  }

  team
}

pub const trip: Str = `{"reference":"T1","date":"2025-03-03","person":"AP","phase":"L300","claim":"force","hours":4,"description":"Drive to the county jail","travel":true,"note":"Client may recant"}`

pub const other_entries: [Str] = [
  `{"reference":"T2","date":"2025-03-04","person":"CL","phase":"L300","claim":"force","hours":1.5,"description":"Attend deposition strategy meeting","meeting":"depo  strategy "}`,
  `{"reference":"T3","date":"2025-03-04","person":"BA","phase":"L300","claim":"force","hours":1.5,"description":"Attend deposition strategy meeting","meeting":"Depo strategy"}`,
  `{"reference":"T4","date":"2025-03-04","person":"AP","phase":"L300","claim":"force","hours":1.5,"description":"Lead deposition strategy meeting","meeting":"Depo Strategy"}`,
  `{"reference":"T5","date":"2026-02-02","person":"BA","phase":"L400","claim":"monell","hours":10,"description":"Trial prep"}`,
]

pub fn loaded_matter(name: Str = "Doe") -> Team {
  team = prepared_matter(name)
  expect team.load_raw_json([trip]).status() == 201
  expect team.load_raw_json(other_entries).int_at("loaded") == 4
  team
}

pub const usual_cuts: [Str] = [
  `{"type":"travel","percent":50}`,
  `{"type":"overstaffing","limit":2}`,
  `{"type":"vague","percent":20,"min_words":3,"note":"The judge cut us for this before"}`,
  `{"type":"unsuccessful_claims","claims":["monell"],"percent":75}`,
]

pub fn finished_matter(name: Str = "Doe") -> Team {
  team = loaded_matter(name)
  expect team.choose_cuts(usual_cuts).status() == 204
  team
}

// ## A matter for two people, with no entries

// Ana is a partner at $600, and Bo is an associate at $300.
pub fn matter_for_two(name: Str = "Doe") -> Team {
  team = prepared_matter(name)
  team.put_positions("BK", [hired()])
  rates = [
    `{"year":2025,"seniority":"partner","hourly":600}`,
    `{"year":2025,"seniority":"associate","hourly":300}`,
  ]
  expect team.put("rates", listed("rates", rates)).status() == 204
  team
}

pub fn matter_with_limit(name: Str = "Doe") -> Team {
  team = matter_for_two(name)
  expect team.choose_cuts([one_attendee]).status() == 204
  team
}

// ## A matter with a motion to file

const motion_cuts: [Str] = [`{"type":"travel","percent":50,"note":"SECRET"}`, one_attendee]

// A motion through March covers T1, T2 and T3, and leaves T4.
pub fn matter_to_file(name: Str = "Doe") -> Team {
  team = matter_for_two(name)
  ben = `{"name":"Ben Kim","positions":[{"seniority":"associate","since":"2020-01-01"}]}`
  expect team.put("people/BK", ben).status() == 204
  expect team.choose_cuts(motion_cuts).status() == 204
  batch = [
    `{"reference":"T1","date":"2025-03-03","person":"AP","phase":"L300","claim":"force","hours":4,"description":"Drive to the county jail","travel":true,"note":"SECRET"}`,
    `{"reference":"T2","date":"2025-03-31","person":"AP","phase":"L300","claim":"force","hours":1,"description":"Confer with client","meeting":"Client's call"}`,
    `{"reference":"T3","date":"2025-03-31","person":"BK","phase":"L300","claim":"force","hours":1,"description":"Confer with client","meeting":"Client's call"}`,
    `{"reference":"T4","date":"2025-04-01","person":"BK","phase":"L300","claim":"force","hours":2,"description":"Draft fee motion"}`,
  ]
  expect team.load_raw_json(batch).status() == 201
  team
}

pub const motion_total: Str = `{"worked":{"hours":6.00,"amount":3300.00},"cut":{"hours":3.00,"amount":1500.00},"requested":{"hours":3.00,"amount":1800.00}}`

pub const motion_exhibit: [Str] = [
  "Reference,Date,Person,Phase,Claim,Description,Rate,Hours worked,Hours cut,Hours requested,Amount worked,Amount cut,Amount requested,Reductions",
  "T1,2025-03-03,Ana Park,Discovery,Excessive force,Drive to the county jail,600.00,4.00,2.00,2.00,2400.00,1200.00,1200.00,Travel: 50% of 4.00 hours is cut.",
  "T2,2025-03-31,Ana Park,Discovery,Excessive force,Confer with client,600.00,1.00,0.00,1.00,600.00,0.00,600.00,",
  `T3,2025-03-31,Ben Kim,Discovery,Excessive force,Confer with client,300.00,1.00,1.00,0.00,300.00,300.00,0.00,"Overstaffed meeting (number 2 in seniority of 2 attendees, with a limit of 1): 100% of 1.00 hours is cut."`,
  "Total,,,,,,,6.00,3.00,3.00,3300.00,1500.00,1800.00,",
]

pub fn filed_matter(name: Str = "Doe") -> Team {
  team = matter_to_file(name)
  expect team.file().status() == 201
  team
}

pub fn late_entry(meeting: Text?) -> Entry {
  Entry { ..plain_entry("T5", "BK", 0.5, "2025-03-31"), meeting }
}

// ## A matter with entries in two phases

// Discovery and trial each have a vague trip and a meeting of two, and pleadings has no entries.
// They come to 24.00 hours and $11,700.00.
pub fn matter_in_phases(chosen: [Str], name: Str = "Doe") -> Team {
  team = matter_for_two(name)
  expect team.put("phases/L200", `{"name":"Pleadings"}`).status() == 204
  discovery = [
    Entry { ..plain_entry("T1", "AP", 4), is_travel: true, is_vague: true },
    Entry { ..plain_entry("T2", "AP", 1, "2025-03-04"), meeting: "Team call" },
    Entry { ..plain_entry("T3", "BK", 1, "2025-03-04"), meeting: "Team call" },
  ]
  trial = [
    Entry { ..plain_entry("T4", "AP", 2, "2025-06-02"), is_travel: true, is_vague: true },
    Entry { ..plain_entry("T5", "AP", 8, "2025-06-02"), meeting: "Trial day 1" },
    Entry { ..plain_entry("T6", "BK", 8, "2025-06-02"), meeting: "Trial day 1" },
  ]
  expect team.load_as_json(discovery).status() == 201
  expect team.load_as_json(trial.map(entry => Entry { ..entry, phase: "L400" })).status() == 201
  expect team.choose_cuts(chosen).status() == 204
  team
}

pub const pleadings_travel: Str = `{"type":"travel","percent":50,"phases":["L200"]}`

// ## A matter for four people, and a call that's in two phases

// From the top, these bill $900, $600, $300 and $100.
const four_people: [(Str, Seniority)] = [
  ("RM", :senior_partner),
  ("AP", :partner),
  ("BK", :associate),
  ("DS", :paralegal),
]

pub fn matter_for_four(chosen: [Str]) -> Team {
  team = prepared_matter()
  for (code, seniority) in four_people {
    team.put_positions(code, [Position { seniority, since: samples.date("2015-01-01") }])
  }

  rates = [
    `{"year":2025,"seniority":"senior_partner","hourly":900}`,
    `{"year":2025,"seniority":"partner","hourly":600}`,
    `{"year":2025,"seniority":"associate","hourly":300}`,
    `{"year":2025,"seniority":"paralegal","hourly":100}`,
  ]
  expect team.put("rates", listed("rates", rates)).status() == 204
  expect team.choose_cuts(chosen).status() == 204
  team
}

pub fn at_call(reference: Str, person: Str, phase: Str = "L300") -> Entry {
  Entry { ..hour_at(reference, person, "Team call"), phase }
}

pub fn team_call() -> List<Entry> {
  [at_call("T1", "RM"), at_call("T2", "AP"), at_call("T3", "BK", "L400"), at_call("T4", "DS")]
}
