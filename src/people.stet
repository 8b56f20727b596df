// The people whose time is billed, and the hourly rates for each year and seniority.
import error
import json { Json }
import sql { Row }
import server/db { Tx }
import server/http
import server/row
import server/verbs { Verbs }
import ./access { Member, Preparer }
import ./amounts { HourlyRate }
import ./quotas
import ./seniority { Position, Seniority }
import ./texts { Code, Name }

pub fn add_routes(edit router: http.Router<Text>) {
  router.query("GET /matters/:matter/people", list_people)
  router.change("PUT /matters/:matter/people/:code", put_person)
  router.change("DELETE /matters/:matter/people/:code", delete_person)
  router.query("GET /matters/:matter/rates", list_rates)
  router.change("PUT /matters/:matter/rates", replace_rates)
}

// ## People

type Positions = List<Position>
  where 1 <= it.size <= 20 and Set.of(it.map(position => position.since)).size == it.size,
    "must have 1 to 20 positions, which begin on different dates"

pub type Career = distinct List<Position>
pub Career is Json { is_saved = true }

pub data Person is Json, Row { code: Text, name: Text, positions: json.AsText<Career> }
pub data People is Json { people: List<Person> }

pub fn list_people(member: Member, edit tx: Tx) -> People {
  People { people: tx.all<Person>("select * from {access.people(member)} order by code") }
}

data PersonDetails is Json { name: Name, positions: Positions }

fn put_person(preparer: Preparer, edit tx: Tx, code: Code, details: PersonDetails) {
  people = access.editable_people(preparer)
  others = row.required(tx.one<Int>("select count(*) from {people} where code <> {code}"))
  quotas.enforce(:people, others + 1)

  positions = json.AsText(Career(details.positions.sorted_by(position => position.since)))
  tx.execute("""
    insert into {people} (code, name, positions) values ({code}, {details.name}, {positions})
    on conflict (matter_id, code) do update set name = excluded.name, positions = excluded.positions
    """)
}

fn delete_person(preparer: Preparer, edit tx: Tx, code: Code) {
  tx.must_change("delete from {access.editable_people(preparer)} where code = {code}")
}

// ## Rates

pub type Year = Int where 1 <= it <= 9999
pub data Rate is Json, Row { year: Year, seniority: Seniority, hourly: HourlyRate }
pub data Rates is Json { rates: List<Rate> }

pub fn list_rates(member: Member, edit tx: Tx) -> Rates {
  rates = tx.all<Rate>("select * from {access.rates(member)}")
  Rates { rates: rates.sorted_by(rate => (rate.year, -rate.seniority.level)) }
}

fn replace_rates(preparer: Preparer, edit tx: Tx, new: Rates) {
  quotas.enforce(:rates, new.rates.size)
  if Set.of(new.rates.map(rate => (rate.year, rate.seniority))).size < new.rates.size {
    fail error.bad_request("two rates are for the same year and seniority", code: "repeated_rate")
  }

  rates = access.editable_rates(preparer)
  tx.execute("delete from {rates}")
  _ = tx.insert_all(rates, new.rates)
}
