# Legal Fee Request Tables

An HTTP service on Postgres that turns a law firm's time entries into the tables for a fee request. Paralegals load the entries and the rates. A supervising lawyer chooses cuts for travel, overstaffed meetings, vague entries and unsuccessful claims. The service applies them in order and explains each reduction, and outside reviewers read the result without the firm's notes.

## Running it
Build it with `stet build`. It needs Postgres 14 or later, and creates its own tables.

    export ADMIN_TOKEN=$(openssl rand -hex 16)
    kit/bin/with-database tmp/main &

That uses a development database. For your own, set `DATABASE_URL` and run the program directly. It listens on 127.0.0.1:8080, unless you set `HOST` or `PORT`.

## A first fee request
```sh
api() { curl -s -H "Authorization: Bearer $TOKEN" -X "$1" "127.0.0.1:8080$2" ${3:+--json "$3"}; }

TOKEN=$ADMIN_TOKEN
api POST /accounts '{"name":"Ana Park","role":"lawyer"}'
TOKEN=$(api POST /accounts/1/token | cut -d'"' -f4)

api POST /matters '{"name":"Doe v. City"}'
api PUT /matters/1/people/AP '{"name":"Ana Park","positions":[{"seniority":"partner","since":"2015-01-01"}]}'
api PUT /matters/1/rates '{"rates":[{"year":2025,"seniority":"partner","hourly":600}]}'
api PUT /matters/1/phases/L300 '{"name":"Discovery"}'
api PUT /matters/1/claims/force '{"name":"Excessive force"}'
api POST /matters/1/entries '{"entries":[{"reference":"T1","date":"2025-03-03","person":"AP","phase":"L300",
  "claim":"force","hours":4,"description":"Drive to the county jail","travel":true}]}'
api PUT /matters/1/cuts '{"cuts":[{"type":"travel","percent":50}]}'

api GET /matters/1/lines    # includes "Travel: 50% of 4.00 hours is cut."
api GET /matters/1/tables/by_person/csv
```
```
Person,Hours worked,Hours cut,Hours requested,Amount worked,Amount cut,Amount requested
Ana Park,4.00,2.00,2.00,2400.00,1200.00,1200.00
Total,4.00,2.00,2.00,2400.00,1200.00,1200.00
```

## Routes
An account is a `lawyer`, a `paralegal` or a `reviewer`, and reaches only the matters that it's on.

| Route | Who | What |
|-|-|-|
| `GET`, `POST /accounts` | admin | List accounts, or add one |
| `POST`, `DELETE /accounts/:id/token` | admin | Replace an account's token, or revoke it |
| `GET /matters`, `/matters/:matter` | any account | The matters that it's on |
| `POST /matters` | lawyer | Open a matter |
| `GET /healthz` | anyone | Whether the server is up |

The rest are under `/matters/:matter`. "Firm" means the matter's lawyers and paralegals, and "all" adds its reviewers.

| Route | Who | What |
|-|-|-|
| `GET /members` | firm | Who is on the matter |
| `PUT`, `DELETE /members/:account` | lawyer | Add someone, or remove them |
| `PUT`, `DELETE /people/:code`, `/phases/:code`, `/claims/:code` | firm | Declare what entries may name |
| `PUT /rates` | firm | Replace all the rates |
| `POST /entries`, `/entries.csv` | firm | Load a batch of entries, all or none |
| `PATCH`, `DELETE /entries/:reference` | firm | Correct an entry, or delete it |
| `PUT /cuts` | lawyer | Replace the list of cuts |
| `GET /people`, `/phases`, `/claims`, `/rates`, `/cuts`, `/entries`, `/entries/:reference` | all | What was loaded |
| `GET /lines` | all | Each entry with its rate, and its reductions explained |
| `GET /tables` | all | `by_person`, `by_phase`, `by_person_and_phase`, `by_claim`, `by_rate` and `by_cut`, with their `total` |
| `GET /tables/:name/csv` | all | One of those tables as a file |

Accounts, matters, members, entries and lines come in pages. Pass a page's `next` as `?after=` for the following one.

**An entry** has the fields in the example, and may have a `meeting` (its name), `travel`, `vague` and a confidential `note`. A CSV file needs all eleven columns, and may leave those four blank.

**Seniority** is, from the top, `senior_partner`, `partner`, `counsel`, `senior_associate`, `associate`, `junior_associate`, `law_clerk` or `paralegal`. An entry is priced at the rate for its year and for its person's seniority on its date.

## Cuts
Each cut takes its share of the hours that the earlier ones left. Any of them may have a confidential `note`.

| Cut | What it takes |
|-|-|
| `{"type":"travel","percent":50}` | That share of travel |
| `{"type":"overstaffing","limit":2}` | All the time of a meeting's attendees, apart from the two most senior. A meeting is the entries with the same date and `meeting` |
| `{"type":"vague","percent":20,"min_words":3}` | That share of entries that are marked `vague`, or that are described in fewer than `min_words`, which is optional |
| `{"type":"unsuccessful_claims","claims":["monell"],"percent":100}` | That share of the work on those claims |

A reduction is rounded to the nearest hundredth of an hour, and an entry's fee to the nearest cent, with halves going up. Tables only add those figures. So if a rate has cents, a row's amount can differ from its hours times the rate by up to half a cent for each entry.

## What's proved, and what's tested
These are proved of the calculation, for any entries and cuts:
- Requested and cut time add up exactly to recorded time, in hours and in dollars, for each entry and in total.
- No entry falls below zero, and no cut adds to one.
- Each cut takes its share of what the earlier ones left, and the reductions that are listed for an entry add up to all that was cut from it. What share a cut for travel, vagueness or a claim takes of which entries is only tested, as is the wording of the explanations.
- At a meeting, a more senior attendee always ranks ahead of a less senior one, and nothing is requested for anyone who ranks past the limit. That as many are kept as the limit allows is only tested, as are the order of the seniorities and how ties are broken.
- The rows of every table add up to the same total, to the cent, and those of `by_cut` to the total that was cut. Which row an entry goes in is only tested.

The rest is only tested: saving and reading the data, giving the calculation the right entries and the cuts in the lawyer's order, the JSON and CSV, who may do what, and that reviewers never see a note. Those tests include simultaneous writers, crashes during a load, and a matter of 100,000 entries on the built server. The database itself refuses a second entry with the same reference.
