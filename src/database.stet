// The tables.
import server/db
import server/db_rules
import server/idempotency_sql

pub type Migrations {}

// At startup the server runs any of these that it hasn't run before. To change a table, add a step
// at the end, and never edit one that has run.
pub Migrations is db.Schema {
  steps = [
    // Another app has another id, so neither starts on the other's database. Only change it if you
    // copy this project to begin a new app.
    db.app_id("9b1f785c144fcd43"),
    idempotency_sql.create_table,
    db.step(
      "create_account",
      """
        create table account (
          id bigserial primary key,
          name text not null,
          role text not null,
          token_hash bytea unique)
        """,
    ),
    db.step(
      "create_matter",
      """
        create table matter (id bigserial primary key, name text not null);
        create table membership (
          matter_id bigint not null references matter,
          account_id bigint not null references account,
          primary key (matter_id, account_id));
        create index membership_by_account on membership (account_id)
        """,
    ),
    db.step(
      "create_person_and_rate",
      """
        create table person (
          matter_id bigint not null references matter,
          code text not null,
          name text not null,
          positions jsonb not null,
          primary key (matter_id, code));
        create table rate (
          matter_id bigint not null references matter,
          year integer not null,
          seniority text not null,
          hourly numeric(8, 2) not null check (hourly between 0 and 100000),
          primary key (matter_id, year, seniority))
        """,
    ),
    db.step(
      "create_phase_and_legal_claim",
      """
        create table phase (
          matter_id bigint not null references matter,
          code text not null,
          name text not null,
          primary key (matter_id, code));
        create table legal_claim (
          matter_id bigint not null references matter,
          code text not null,
          name text not null,
          primary key (matter_id, code))
        """,
    ),
    db.step(
      "create_entry",
      """
        create table entry (
          matter_id bigint not null references matter,
          reference text not null,
          date date not null,
          person text not null,
          phase text not null,
          legal_claim text not null,
          hours numeric(4, 2) not null check (hours between 0.01 and 24),
          description text not null,
          word_count integer not null,
          meeting text,
          meeting_key text,
          is_travel boolean not null,
          is_vague boolean not null,
          note text,
          primary key (matter_id, reference),
          foreign key (matter_id, person) references person,
          foreign key (matter_id, phase) references phase,
          foreign key (matter_id, legal_claim) references legal_claim);
        create unique index entry_by_date on entry (matter_id, date, reference)
        """,
    ),
    db.step(
      "create_cut",
      """
        create table cut (
          matter_id bigint not null references matter,
          step integer not null,
          rule jsonb not null,
          note text,
          primary key (matter_id, step))
        """,
    ),
    // A cut keeps its claims in JSON, where a foreign key can't reach.
    db_rules.on_delete(
      "cut_keeps_its_claims",
      "legal_claim",
      """
        not exists (
          select 1 from cut
          where cut.matter_id = old.matter_id and cut.rule -> 'claims' @> to_jsonb(old.code))
        """,
      message: "a cut names this claim",
    ),
    // The tables are JSON in a text column, since they can be too large for jsonb.
    db.step(
      "create_filing",
      """
        create table filing (
          matter_id bigint not null references matter,
          number integer not null,
          name text not null,
          through date not null,
          entry_count integer not null,
          total jsonb not null,
          is_withdrawn boolean not null,
          names jsonb not null,
          tables text not null,
          primary key (matter_id, number))
        """,
    ),
    db_rules.on_update(
      "filing_is_only_withdrawn",
      "filing",
      """
        new.is_withdrawn
          and (new.name, new.through, new.entry_count, new.total, new.names, new.tables)
            = (old.name, old.through, old.entry_count, old.total, old.names, old.tables)
        """,
    ),
    // This says which filing has an entry, and is null while it's in the next request. An older
    // build would ask again for filed time, so it mustn't start.
    db.step(
      "add_entry_filed_in",
      """
        alter table entry
          add column filed_in integer,
          add foreign key (matter_id, filed_in) references filing
        """,
    ).block_rollback(),
    // Until it's analyzed, Postgres guesses that few entries are unfiled, and sorts them for each
    // page.
    db.step("analyze_entry_filed_in", "analyze entry (filed_in)"),
    // A line doesn't refer to its entry, which may be changed or deleted after a withdrawal.
    db.step(
      "create_filed_line",
      """
        create table filed_line (
          matter_id bigint not null,
          filing integer not null,
          date date not null,
          reference text not null,
          item text not null,
          primary key (matter_id, filing, date, reference),
          foreign key (matter_id, filing) references filing)
        """,
    ),
    db_rules.on_update("filed_line_is_final", "filed_line", "false"),
    db_rules.on_delete("filed_line_is_kept", "filed_line", "false"),
    // Any correction but a note's deletes its entry first, so this covers those too, even in an
    // older build that's still serving.
    db_rules.on_delete("filed_entry_is_kept", "entry", "old.filed_in is null"),
    // An older build would apply a cut that lists phases to all of them, so it mustn't start.
    db_rules.on_delete(
      "cut_keeps_its_phases",
      "phase",
      """
        not exists (
          select 1 from cut
          where cut.matter_id = old.matter_id and cut.rule -> 'phases' @> to_jsonb(old.code))
        """,
      message: "a cut names this phase",
    ).block_rollback(),
  ]
}
