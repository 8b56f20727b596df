// What an earlier release stored. Its meetings' names are in meeting_names.tests.
import sql
import server/db { Db }
import server/test_db
import /src/main { with_server, with_upgraded_server }
import ./sample_matters { discovery_limit, matter_for_four, team_call }
import ./teams { with_new_token }

with main

// How many of the migrations in database.stet each of two releases had. A new one is only added at
// the end, so these never change.
const steps_before_filings = 9  // The next is create_filing.
const steps_before_phases = 17  // The next is cut_keeps_its_phases.

// Both releases stored this in the same way. Ana has 4 hours of travel in discovery, at $600.
const old_matter: Sql = """
  insert into matter (name) values ('Doe v. City');
  insert into account (name, role) values ('Ana', 'lawyer');
  insert into membership values (1, 1);
  insert into person values (1, 'AP', 'Ana Park', '[\{"seniority":"partner","since":"2015-01-01"}]');
  insert into rate values (1, 2025, 'partner', 600);
  insert into phase values (1, 'L300', 'Discovery');
  insert into legal_claim values (1, 'force', 'Excessive force');
  insert into entry
    values (1, 'T1', '2025-03-03', 'AP', 'L300', 'force', 4, 'Drive', 1, null, null, true, false, null)
  """

test "entries that were stored before there were filings can be filed" {
  with_upgraded_server(steps_before_filings, [old_matter], () => {
    ana = with_new_token("Ana", account: 1)
    motion = ana.post("/matters/1/filings", `{"name":"Fee motion","through":"2025-03-31"}`)
    expect motion.text_at("total.requested.amount") == "2400.00"
  })
}

test "a cut that was stored before cuts had phases still reaches every phase" {
  trial_and_cut: Sql = """
    insert into phase values (1, 'L400', 'Trial');
    insert into entry
      values (1, 'T4', '2025-06-02', 'AP', 'L400', 'force', 2, 'Drive', 1, null, null, true, false, null);
    insert into cut values (1, 1, '\{"type":"travel","percent":50.00}', null)
    """
  with_upgraded_server(steps_before_phases, [old_matter, trial_and_cut], () => {
    ana = with_new_token("Ana", account: 1)
    expect ana.get("/matters/1/cuts").body == `{"cuts":[{"type":"travel","percent":50.00}]}`
    expect ana.get("/matters/1/tables").json_at("by_cut")
      == `[{"step":1,"rule":"Travel time is cut by 50%.","cut":{"hours":3.00,"amount":1800.00}}]`
  })
}

test "a filing keeps the figures and the rule that an earlier release gave it" {
  with_server(() => {
    team = matter_for_four([discovery_limit])
    for entry in team_call() { team.store_old(entry, "team call") }

    // That release cut Ana too. Its other tables are left out here.
    total = `{"worked":{"hours":4.00,"amount":1900.00},"cut":{"hours":2.00,"amount":700.00},"requested":{"hours":2.00,"amount":1200.00}}`
    tables = `{"by_person":[],"by_phase":[],"by_person_and_phase":[],"by_claim":[],"by_rate":[],"by_cut":[{"step":1,"rule":"Each meeting is billed for no more than its 1 most senior attendee. Applies only to: Discovery.","cut":{"hours":2.00,"amount":700.00}}],"total":`
      + total
      + "}"
    names = `{"people":{},"phases":{},"claims":{}}`
    with Db = test_db.of_scene() {
      _ = db.execute("""
        insert into filing values ({team.id}, 1, 'Fee motion', '2025-03-31', 4, {total}::text::jsonb,
          false, {names}::text::jsonb, {tables})
        """)
      expect db.execute("update entry set filed_in = 1") == 4
    }

    expect team.get("filings/1/tables").body == tables
    expect team.withdraw(1).status() == 204
    expect team.requested() == "1800.00"
    expect team.get("filings").text_at("filings.0.total.requested.amount") == "1200.00"
  })
}
