# Reviews

## 2027-01-08, of d20b3c9
**No bug was found.** These were tried on the built server:
- 100 random matters and two of 100,000 entries, against a separate model. They had promotions, ties, meetings across phases and pages, and cuts with and without phases.
- Malformed and extreme cuts, odd CSV files and corrections, strangers, and a reviewer who's removed during a download.
- 60 races among filings, withdrawals, loads, corrections, cuts and the deletion of a phase. A filing that's sent twice, one made during a download, and one whose server is killed.
- An upgrade from the build before phases, and slow/longest_texts.py with other callers during its filing.

### For the owner to decide
README.md or NOTES.md names each of the first five, and each was seen.
1. **A junior can be billed where someone more senior is cut.** The limit is 1 for discovery. At one call, the partner's and the paralegal's hours are in trial, and the associate's is in discovery. The associate's $300 is cut and the paralegal's $100 is requested, though SPEC.md says that the most senior are kept. This is the open question in NOTES.md.
2. **A slightly different name lets a meeting escape its limit, with no warning.** With a limit of 1, both attendees were billed for "Team call" and "Team call.", and for "Prep - Smith" and "Prep—Smith". So were those of names that look the same, where one has a non-breaking hyphen or a zero-width space.
3. **An older build that's left running gives wrong figures, and files them.** With travel cut by 50% in discovery alone, the new build requested $2,400. The old one, on the same database, filed $1,800 without complaint. Once stopped, it wouldn't start again.
4. **Four slow downloads of an exhibit hold up every matter's exhibit.** One reviewer fetched a 30 MB exhibit four times at once, at 100 to 200 KB/s. Another matter's one-line exhibit waited 149 s.
5. **Changes that wait for a filing can hold up other matters too,** which README.md doesn't say. During the largest filing, which took 77 s, 16 changes to that matter each got 503 after 30 s. Meanwhile an empty matter's tables took 28 s.
6. **A misspelled or empty `through` is ignored.** `?thru=2025-01-01` and `?through=` give all the unfiled time, and the reply doesn't say what period it covers. A filing isn't affected.
7. **A description with bullets gains apostrophes in the exhibit.** "- Draft brief" becomes "'- Draft brief", on each of its lines. That stops a spreadsheet from running it as a formula, but the court would see it.

The owner has already accepted these, and they behave as described: a `no_charge` column is ignored and its time billed, a partner's 0.1 hours take the seat from an associate's 8, "Draft/revise/file motion" is two words, two people with one name look alike in CSV, and the admin can reach notes. As NOTES.md says, T1 and t1 are both billed. Reply times weren't measured for what they show of notes.

### What's called proved
README.md said too much of the exhibit and of filings. In a scratch copy, the exhibit's lines were paired with the wrong entries, and a filing's total was set to zero. All 106 claims were still proved, and the exhibit downloaded with each entry's figures beside another's description. The committed code does both jobs correctly, but only tests check them.
