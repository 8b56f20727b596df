# Legal Fee Request Tables

After winning a case, a law firm may ask the court to make the other side pay its fees. This program turns the firm's time entries into the tables for that request. It's an HTTP service that keeps its data in Postgres.

Each case is a *matter*. Paralegals load its time entries and hourly rates, and a supervising lawyer chooses *cuts* for travel, overstaffed meetings, vague entries and unsuccessful claims. The service applies the cuts in order. It makes six *tables* of the hours worked, cut and requested, and an *exhibit* that lists every entry and explains each reduction. Outside reviewers can read those without the firm's confidential notes. A *filing* keeps a request as the court received it, and later time goes into the next request.

The arithmetic of the cuts and the tables is proved, and so is the code that takes notes out of a reviewer's replies. Loading, saving, filing and who may do what are only tested. [The last section](#whats-proved-and-whats-tested) has the details.

## Running it
Run these commands from the project's top folder. They build the program and start it on a development database, whose data is kept in data/.

    stet build
    export ADMIN_TOKEN=$(openssl rand -hex 16)
    kit/bin/with-database tmp/main &
    until curl -so /dev/null 127.0.0.1:8080/healthz; do sleep 1; done

To use a database of your own, set `DATABASE_URL` and run tmp/main directly. It needs Postgres 14 or later, and creates its own tables. It listens on 127.0.0.1:8080, unless you set `HOST` or `PORT`.

## A first fee request
Run these steps in that same shell, on a new database. Each is followed by what it prints.

**1. Add a lawyer, and open a matter.** The admin adds accounts and hands out their tokens.
```sh
# This sends a request as whoever has $TOKEN, and prints any reply as whole lines.
api() { curl -s -H "Authorization: Bearer $TOKEN" -X "$1" "127.0.0.1:8080$2" "${@:3}" | awk 1; }

TOKEN=$ADMIN_TOKEN
api POST /accounts --json '{"name":"Ana Park","role":"lawyer"}'
TOKEN=$(api POST /accounts/1/token | cut -d'"' -f4)
api POST /matters --json '{"name":"Doe v. City"}'
```
```text
{"id":1}
{"id":1}
```

**2. Declare the people, rates, phases and claims, and then load the entries.**
```sh
api PUT /matters/1/people/AP --json '{"name":"Ana Park","positions":[{"seniority":"partner","since":"2015-01-01"}]}'
api PUT /matters/1/people/BK --json '{"name":"Ben Kim","positions":[{"seniority":"associate","since":"2020-01-01"}]}'
api PUT /matters/1/rates --json '{"rates":[{"year":2025,"seniority":"partner","hourly":600},
  {"year":2025,"seniority":"associate","hourly":300}]}'
api PUT /matters/1/phases/L300 --json '{"name":"Discovery"}'
api PUT /matters/1/claims/force --json '{"name":"Excessive force"}'

api POST /matters/1/entries.csv -H 'Content-Type: text/csv' --data-binary @- <<'END'
reference,date,person,phase,claim,hours,description,meeting,travel,vague,note
T1,2025-03-03,AP,L300,force,4,Drive to the county jail,,yes,,The client may recant
T2,2025-03-31,AP,L300,force,1,Confer with the client,Client call,,,
T3,2025-03-31,BK,L300,force,1,Confer with the client,Client call,,,
T4,2025-04-01,BK,L300,force,2,Draft the fee motion,,,,
END
```
```text
{"loaded":4}
```
To load a file that you already have, write `@entries.csv` in place of `@-` and all that follows it.

**3. Choose the cuts, and preview the request through March.** These cuts take half of all travel, and bill just one attendee at each meeting.
```sh
api PUT /matters/1/cuts --json '{"cuts":[{"type":"travel","percent":50},{"type":"overstaffing","limit":1}]}'
api GET '/matters/1/tables/by_person/csv?through=2025-03-31'
```
```text
Person,Hours worked,Hours cut,Hours requested,Amount worked,Amount cut,Amount requested
Ana Park,5.00,2.00,3.00,3000.00,1200.00,1800.00
Ben Kim,1.00,1.00,0.00,300.00,300.00,0.00
Total,6.00,3.00,3.00,3300.00,1500.00,1800.00
```

**4. File it, and download its exhibit.** T4 is dated in April, so it waits for the next request.
```sh
api POST /matters/1/filings --json '{"name":"Fee motion","through":"2025-03-31"}'
api GET /matters/1/filings/1/lines/csv
```
```text
{"number":1,"name":"Fee motion","through":"2025-03-31","entries":3,"total":{"worked":{"hours":6.00,"amount":3300.00},"cut":{"hours":3.00,"amount":1500.00},"requested":{"hours":3.00,"amount":1800.00}},"withdrawn":false}
Reference,Date,Person,Phase,Claim,Description,Rate,Hours worked,Hours cut,Hours requested,Amount worked,Amount cut,Amount requested,Reductions
T1,2025-03-03,Ana Park,Discovery,Excessive force,Drive to the county jail,600.00,4.00,2.00,2.00,2400.00,1200.00,1200.00,Travel: 50% of 4.00 hours is cut.
T2,2025-03-31,Ana Park,Discovery,Excessive force,Confer with the client,600.00,1.00,0.00,1.00,600.00,0.00,600.00,
T3,2025-03-31,Ben Kim,Discovery,Excessive force,Confer with the client,300.00,1.00,1.00,0.00,300.00,300.00,0.00,"Overstaffed meeting (number 2 in seniority of 2 attendees, with a limit of 1): 100% of 1.00 hours is cut."
Total,,,,,,,6.00,3.00,3.00,3300.00,1500.00,1800.00,
```

## Entries
A CSV file needs all eleven of these headings, in any order. The last four columns may be blank. In JSON, an entry has fields with the same names and may leave those four out, and a batch is `{"entries":[…]}`.

| Heading | What it holds |
|-|-|
| `reference` | The billing system's id for the entry, which can be loaded only once |
| `date` | The day of the work, as in 2025-03-03 |
| `person` | The code of one of the matter's people |
| `phase` | The code of one of its phases |
| `claim` | The code of one of its claims |
| `hours` | From 0.01 to 24 |
| `description` | What was done. Reviewers and the court read this |
| `meeting` | The name of the meeting, if the entry is for one |
| `travel` | Whether it's travel, as `true` or `false`. A CSV file may also say `yes` or `no` |
| `vague` | Whether it's marked as vague, in the same way |
| `note` | Anything that's confidential. Only the firm reads this |

A batch is loaded whole or not at all. It's refused if it repeats a reference, or names a person, a phase or a claim that isn't declared.

**Seniority** is, from the top, `senior_partner`, `partner`, `counsel`, `senior_associate`, `associate`, `junior_associate`, `law_clerk` or `paralegal`. An entry is priced at the rate for its year and for its person's seniority on its date.

**A person's day** may have 24.00 recorded hours at most, in one matter and before any cut. A batch or a correction that would raise it above that gets 409 and saves nothing, as in "AP on 2025-03-03: would have 24.01 hours, which is over 24". Of several such days, that gives the earliest date, and then the earlier code.

## Cuts
Each cut takes its share of the hours that the earlier ones left. Any of them may have a confidential `note`.

| Cut | What it takes |
|-|-|
| `{"type":"travel","percent":50}` | That share of travel |
| `{"type":"overstaffing","limit":2}` | All the time of a meeting's attendees, apart from the two most senior. A meeting is the entries with the same date and `meeting` |
| `{"type":"vague","percent":20,"min_words":3}` | That share of entries that are marked `vague`, or that are described in fewer than `min_words`, which is optional |
| `{"type":"unsuccessful_claims","claims":["monell"],"percent":100}` | That share of the work on those claims |

A reduction is rounded to the nearest hundredth of an hour, and an entry's fee to the nearest cent, with halves going up. Tables only add those figures. So if a rate has cents, a row's amount can differ from its hours times the rate by up to half a cent for each entry.

**Any cut may have `phases`,** as in `{"type":"overstaffing","limit":1,"phases":["L200","L300"]}`. It then applies only to work in those phases, and keeps its place in the order. The list has 1 to 100 different codes of the matter's phases. Any other list gets a 400 that says which cut it was, and the cuts stay as they were. In `by_cut`, the cut's rule ends with those phases' names, as in "Applies only to: Pleadings; Discovery."

## Filings
The matter's own lines, tables and exhibit are its *next request*, which has the entries that aren't filed. Add `?through=2025-03-31` to leave out later ones. After a preview, `POST /filings` with `{"name":"Fee motion","through":"2025-03-31"}` files those entries, priced and cut as they are at that moment. It gets 409 if there are none, if one has no rate, or if the matter already has 50 filings.

A filing keeps its figures, names, rules and explanations for good, and has no notes, whoever reads it. Its entries are still in `/entries`, keep their references and count toward a person's day. Deleting one, or changing anything but its note, gets 409, as in "T3: is in filing 1, so only its note can change".

**Late time** that's dated within a filed period goes into the next request.

**To amend a filing,** withdraw it. It stays listed and readable, and its entries return to the next request, to be corrected and filed under a new number.

## Routes
An account is a `lawyer`, a `paralegal` or a `reviewer`, and reaches only the matters that it's on.

| Route | Who | What |
|-|-|-|
| `GET`, `POST /accounts` | admin | List accounts, or add one |
| `POST`, `DELETE /accounts/:id/token` | admin | Replace an account's token, or revoke it |
| `GET /matters`, `/matters/:matter` | any account | The matters that it's on |
| `POST /matters` | lawyer | Open a matter |
| `GET /healthz` | anyone | Whether the server is up |

The rest are under `/matters/:matter`. "Firm" means the matter's lawyers and paralegals, and "all" adds its reviewers.

| Route | Who | What |
|-|-|-|
| `GET /members` | firm | Who is on the matter |
| `PUT`, `DELETE /members/:account` | lawyer | Add someone, or remove them |
| `PUT`, `DELETE /people/:code`, `/phases/:code`, `/claims/:code` | firm | Declare what entries may name, or delete one that no entry or cut names |
| `PUT /rates` | firm | Replace all the rates |
| `POST /entries`, `/entries.csv` | firm | Load a batch of entries, all or none |
| `PATCH`, `DELETE /entries/:reference` | firm | Correct an entry, or delete it |
| `PUT /cuts` | lawyer | Replace the list of cuts |
| `GET /people`, `/phases`, `/claims`, `/rates`, `/cuts`, `/entries`, `/entries/:reference` | all | What was loaded |
| `GET /lines` | all | Each unfiled entry with its rate, and its reductions explained |
| `GET /lines/csv` | all | The exhibit, which is all those lines and their total in one file |
| `GET /tables` | all | `by_person`, `by_phase`, `by_person_and_phase`, `by_claim`, `by_rate` and `by_cut`, with their `total` |
| `GET /tables/:name/csv` | all | One of those tables as a file |
| `POST /filings` | lawyer | File a request |
| `POST /filings/:number/withdraw` | lawyer | Withdraw a filing |
| `GET /filings` | all | Each filing's `number`, `name`, `through`, count of `entries`, `total` and `withdrawn` |
| `GET /filings/:number/lines`, `…/lines/csv`, `…/tables`, `…/tables/:name/csv` | all | What was filed |

Accounts, matters, members, entries and lines come in pages. Pass a page's `next` as `?after=` for the following one. The next request's lines and tables answer 400 to an empty `through` or to any other parameter, and name it, except that `/lines` also knows `limit` and `after`. Other routes ignore parameters that they don't know.

## Meetings
Meetings' names are compared without their case or extra spaces. ‘ and ’ count as ', “ and ” count as ", and an en dash or an em dash counts as a hyphen. For Turkish names, i, I, ı and İ count as one letter. Any other difference in accents or punctuation makes two meetings, each with its own limit, as "Peña" and "Pena" are, or "Prep 1.2" and "Prep 12". Names are shown as they were typed.

**Six names mean no meeting:** "N/A", "none", "null", "no", "false" and "-". They're compared in that same way, in JSON and CSV alike, so "NULL" and "—" mean none too. Any other name is a meeting, even "TBD" or "NA".

**If a meeting has entries in several phases,** each staffing limit still ranks all its attendees. An attendee is *within* a limit if fewer than that many outrank them, and is otherwise *past* it. An entry is *spared* if its person is within every limit that reaches its phase. The lowest-ranked attendee with a spared entry is *kept*, and so is everyone who outranks them: they lose nothing there to any limit, whatever other kinds of cut take. Each of the others' entries is cut by the first limit that reaches it and that they're past. So a limit that lists phases can be exceeded, and its rule tells the court: "Anyone kept in another phase is kept here too, and so is anyone more senior." A limit without phases never is.

## Limits
**These can change what the court sees.**
- Each entry is rounded by itself, so a cut can be far from its percentage. A cut of 25% takes 30% of an entry of 0.1 hours, and a cut of 4% takes nothing from it.
- A filing isn't tied to the preview that was read. If someone changes a rate, an entry or a cut in between, it has the new figures, so check the total in its reply.
- A withdrawn filing's downloads aren't marked, and look like any other's. Only `GET /filings` says that it was withdrawn.
- In the exhibit, "- Draft brief" gains an apostrophe, and becomes "'- Draft brief". That stops a spreadsheet from running a cell as a formula.
- The CSV files show names without codes, so two people with the same name look alike.
- A CSV file's extra columns are ignored. One such as `no_charge` or `rate` has no effect, and its entries are billed like any others.
- A correction between two pages of `/lines` can show a line twice, as when it moves an entry to a later date. The exhibit isn't affected.

**These are refused.**
- A matter holds at most 100,000 entries, 500 people, 100 phases, 100 claims, 800 rates, 20 cuts and 50 filings. Filed entries and withdrawn filings count. A batch of entries is at most 10 MiB, a name 200 characters, a description 4,000 and a note 2,000.
- A meeting can't be split between requests, since each would fill its staffing limit. A batch or a correction that would add an entry to a filed meeting gets 409, whatever the cuts are, as in "T5: is for a meeting that's in filing 1". To add it, withdraw that filing.
- A CSV cell can't both span lines and begin or end with a comma, in any column, and spaces around it don't count. That's how two stray quotation marks look, such as ditto marks, which would swallow the entries and notes between them. The file gets a 400 that names the line where that cell starts, and nothing is loaded. To load such a text, send it in JSON. For the same reason, a heading can't both begin and end with a line break. But a stray mark that opens one cell's text and another that ends a later cell's still read as one quoted cell.

**These matter to whoever runs the server.**
- A matter's other changes wait while it's being filed, and give up after 30 s. Each holds a database connection as it waits, so many of them can hold up other matters too. Filing 100,000 entries takes about 10 s, or two minutes if every text is as long as it can be.
- The next request's exhibit holds a database connection until it has been downloaded. Those downloads get a quarter of the connections, which is four by default, and any more wait.
- The admin is trusted. They can reach a matter, and its notes, by issuing a member's token, which ends that member's old one.
- Reply times don't hide that there are notes. Many long ones make the tables slightly slower.

## If you ran an earlier build
The server upgrades its database as it starts, and no filing changes.
- Stop any earlier build that's still serving. One from before cuts had `phases` would apply every cut to the whole case, and one from before there were filings would include filed time. Neither will start again on an upgraded database.
- Earlier builds could split a meeting whose name has ı or İ between requests, and nothing points those out. Each part is billed in its own request, under its own limit, until the filing is withdrawn. An unfiled part can still be corrected and filed, but no entry can join the meeting while either part is filed.
- Earlier builds could give a person more than 24 hours on a date. That day is still read and billed, and any change that doesn't raise its hours is accepted.
- Earlier builds loaded CSV files with stray quotation marks, and those entries aren't checked again. A description that spans lines may have swallowed other entries and their notes.

## What's proved, and what's tested
**The calculation.** These are proved of the next request's lines and tables, for any entries, people, rates and cuts:
- Requested and cut time add up exactly to recorded time, in hours and in dollars, for each entry and in total.
- No entry falls below zero, and no cut adds to one.
- Each entry is billed once, at the rate for its year and for its person's seniority on its date. The calculation refuses exactly when an entry has no such rate.
- The cuts apply in the order of their list. Each takes its share of what the earlier ones left, from just the entries described under "Cuts". A cut that lists phases takes that share in those phases, and nothing in any other. An entry to which no cut applies is requested in full.
- An entry is listed with its own figures, and its reductions are in order and add up to all that was cut from it. Each reduction has an explanation, whose words and numbers are only tested.
- As many of a meeting's attendees are within a staffing limit as it allows, and they are the most senior, in the order given above. Ties go to whoever reached that seniority first, and then to the earlier code. That limit takes nothing from them.
- The limits together keep exactly the people with a spared entry and all who outrank them. They take nothing from those people, and nothing is requested for anyone else at that meeting. A limit without phases is never exceeded.
- If a limit takes anything from an attendee, nothing is requested for any of their entries for that meeting, or for anyone there whom they outrank.
- In each table, an entry is counted in the one row for its person, phase, claim or rate, under the right name. The rows of every table add up to the same total, to the cent. Each row of `by_cut` has what its own cut took, and they add up to the total that was cut.

The promises about staffing are all in src/staffing_promises.stet.

Those proofs cover the calculation alone. What goes into it is only tested: loading and saving, finding stray quotation marks, counting a description's words, matching meetings' names and telling them from the six that mean none, checking a request's parameters, and reading the right entries, people, rates and cuts, with the cuts in the lawyer's order. So is how it's shown: the order of a table's rows, the wording of a cut's rule with its phases' names, and the JSON and CSV.

**The exhibit and a filing** come from that same calculation. It's proved that taking the notes out of a filing's tables changes nothing else. Every download of an exhibit checks that its lines add up to its total, and breaks off if they don't.

These are only tested: that an exhibit or a filing shows each entry once, beside its own figures and reductions, that a filing has the total and the tables of its preview and never changes, that each entry is in just one request, that a filed entry or meeting can't be altered, and that simultaneous changes keep all of that true.

**A person's day.** Given the hours before and after a change, it's proved that the check finds fault exactly when a day rises and ends above 24 hours, and that it gives the first such day, with the hours that it would have. Reading those hours, making the check for each load and correction, and having simultaneous ones take turns are only tested. The database doesn't enforce this limit.

**Confidential notes.** It's proved that:
- Adding, changing or removing a note makes no difference to the entry or the cut that a reviewer is given, and hiding it never causes a refusal.
- In JSON, a reviewer's entries, cuts, lines and tables have no `note`.
- An entry's note has no effect on its count of words, its meeting or anything else that's saved with it.

Those proofs begin once a note has been read as one. That ditto marks can't put it in another cell is only tested. A filing's lines and tables are checked for notes whenever they're saved or read. That the exhibit and the other CSV files have none is only tested.

A proof can't see what SQL does, so these proofs trust that sign-in finds the caller's real role, and that no statement sorts or filters by a note or copies it to another column. That's tested, by comparing a reviewer's replies and refusals on every route with the notes and without them. So is the second defense, which is that a reviewer's statements don't return notes at all. Nothing checks how long a reply takes.

**Who may do what** isn't proved. `stet test` refuses a route that writes if its caller's type is one that's meant for reviewers, and a statement that doesn't take its table from src/access.stet. The caller's role and their place on the matter are checked on every request. Tests try each of a matter's routes in each role, and from another matter.

**The database** itself refuses a second entry with the same reference, and one with impossible hours or an unknown person, phase or claim. It also refuses to delete a claim or a phase that a cut names, a filed entry or a filing, or to change a filing's tables or lines.

The tests also include generated changes that are compared with a model, entries and cuts as an earlier build stored them, simultaneous writers, crashes during a load or a filing, and, on the built server, this page's example and a matter of 100,000 entries. `stet prove` runs the proofs, and `stet test --scripts` runs the tests. slow/longest_texts.py files such a matter with the longest texts, and has to be run by hand.
