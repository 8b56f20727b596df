# Reviews

## 2027-01-08, of d20b3c9
**No bug was found.** These were tried on the built server:
- 100 random matters and two of 100,000 entries, against a separate model. They had promotions, ties, meetings across phases and pages, and cuts with and without phases.
- Malformed and extreme cuts, odd CSV files and corrections, strangers, and a reviewer who's removed during a download.
- 60 races among filings, withdrawals, loads, corrections, cuts and the deletion of a phase. A filing that's sent twice, one made during a download, and one whose server is killed.
- An upgrade from the build before phases, and slow/longest_texts.py with other callers during its filing.

### For the owner to decide
README.md or NOTES.md names each of the first five, and each was seen.
1. **A junior can be billed where someone more senior is cut.** The limit is 1 for discovery. At one call, the partner's and the paralegal's hours are in trial, and the associate's is in discovery. The associate's $300 is cut and the paralegal's $100 is requested, though SPEC.md says that the most senior are kept. This is the open question in NOTES.md.
2. **A slightly different name lets a meeting escape its limit, with no warning.** With a limit of 1, both attendees were billed for "Team call" and "Team call.", and for "Prep - Smith" and "Prep—Smith". So were those of names that look the same, where one has a non-breaking hyphen or a zero-width space.
3. **An older build that's left running gives wrong figures, and files them.** With travel cut by 50% in discovery alone, the new build requested $2,400. The old one, on the same database, filed $1,800 without complaint. Once stopped, it wouldn't start again.
4. **Four slow downloads of an exhibit hold up every matter's exhibit.** One reviewer fetched a 30 MB exhibit four times at once, at 100 to 200 KB/s. Another matter's one-line exhibit waited 149 s.
5. **Changes that wait for a filing can hold up other matters too,** which README.md doesn't say. During the largest filing, which took 77 s, 16 changes to that matter each got 503 after 30 s. Meanwhile an empty matter's tables took 28 s.
6. **A misspelled or empty `through` is ignored.** `?thru=2025-01-01` and `?through=` give all the unfiled time, and the reply doesn't say what period it covers. A filing isn't affected.
7. **A description with bullets gains apostrophes in the exhibit.** "- Draft brief" becomes "'- Draft brief", on each of its lines. That stops a spreadsheet from running it as a formula, but the court would see it.

The owner has already accepted these, and they behave as described: a `no_charge` column is ignored and its time billed, a partner's 0.1 hours take the seat from an associate's 8, "Draft/revise/file motion" is two words, two people with one name look alike in CSV, and the admin can reach notes. As NOTES.md says, T1 and t1 are both billed. Reply times weren't measured for what they show of notes.

### What's called proved
README.md said too much of the exhibit and of filings. In a scratch copy, the exhibit's lines were paired with the wrong entries, and a filing's total was set to zero. All 106 claims were still proved, and the exhibit downloaded with each entry's figures beside another's description. The committed code does both jobs correctly, but only tests check them.

## 2027-01-08, of aa8b940
**One small bug was found.** This review looked where the one above didn't. These were tried on the built server:
- Meetings' names in other alphabets, CSV as spreadsheets and databases export it, and odd paths, page limits and cursors.
- Repeats with an idempotency key: in another matter, after a withdrawal, after the caller's removal, and after hanging up during a filing.
- Uploads that are slow or cut short, and those whose sender is removed, or whose token is revoked, partway. A request that had begun still went through 1.5 s after a revocation, but not after 3 s.
- The database's connections cut during a filing and a download, a server frozen during a filing, and 40 races between two servers.
- A dump and restore, and references that sort in English order and not by bytes.
- Large loads on stale database statistics, 100,000 entries in one file and at one meeting, 24 readers at once, and a 431 MB exhibit whose download pauses for 45 s.

### The bug
**A Turkish name in capitals lets a meeting escape its staffing limit.**
- **Input.** The one cut is `{"type":"overstaffing","limit":1}`. On 2025-03-03, a partner at $600 has T1, of 1 hour, at "Yılmaz deposition", with a dotless ı. An associate at $300 has T2, of 1 hour, at "YILMAZ DEPOSITION", which is that name in capitals.
- **The right answer.** T2 is cut, and 1.00 hour and $600.00 are requested. Rule 8 of NOTES.md has names that differ only in case share one limit, and README.md says the same, with no exception.
- **What it did.** It requested 2.00 hours and $900.00, with no warning. If T1 is filed first, T2 gets 201 where README.md promises 409, so the meeting is split between requests, against rule 14.

"Çelik deposition" and "ÇELİK deposition" do the same. "Yilmaz", with a plain i, is matched correctly, as were the German, Greek, Russian and Vietnamese names that were tried.

### For the owner to decide
Each was seen, and none breaks a stated rule.
1. **A placeholder in the `meeting` column is a meeting.** In a CSV file with "N/A" there, a partner drafted for 1 hour, and an associate reviewed documents for 8. A limit of 1 took all of the associate's $2,400 as an "Overstaffed meeting". The exhibit doesn't show a meeting's name, so it's hard to see why. "NULL", "-" and "FALSE" load as names too.
2. **A filing isn't tied to the preview that the lawyer read.** The preview requested $2,400. A paralegal then changed the rate from $600 to $6,000, and the lawyer filed $24,000. The reply shows that total, and the filing can be withdrawn.
3. **Rounding each entry can put a cut far from the percentage in its rule.** Of 100 vague entries of 0.1 hours, a cut of 25% took 3.00 hours, one of 5% took 1.00, and one of 4% took nothing. README.md gives the rounding, but warns only of half a cent for each entry.
4. **The court sees a claim's code, but no key to it.** `by_cut`'s file says "Work on unsuccessful claims (C2) is cut by 100%", while `by_claim`'s has only "Municipal liability". A rule gives its phases by name.
5. **A withdrawn filing's exhibit looks like a live one.** It has no mark or number, and is named lines.csv, as every filing's and the preview's are.
6. **A correction between two pages can show a line twice.** T1 was on the first page of `/lines`, was moved to a later date, and was on the second too. So adding up the pages would count it twice. The exhibit isn't affected.
7. **Two bare ditto marks in a hand-written CSV file swallow what lies between them.** T2 and T3 each had `"` as their description. The file loaded without T3's 5 hours, and T2's note became part of its description, which a reviewer then read in the exhibit. That's the correct reading of such a file as CSV, and a program that exports one would escape the marks.
