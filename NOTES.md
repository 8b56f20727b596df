# Notes

## Open questions
None.

## Rules that must always hold
1. The hours that we request and the hours that we cut add up exactly to the hours that we recorded.
2. No entry falls below zero, in hours or in dollars, and no cut adds to an entry.
3. Cuts apply in the order that the supervising lawyer chose, each to what the earlier ones left, and every reduction is explained. A cut that lists phases takes nothing from an entry in any other phase.
4. When a meeting exceeds a staffing limit, the most senior attendees are the ones kept. Whatever the cuts are, the limits never cut an attendee while keeping someone whom that attendee outranks at the same meeting, and they keep or cut a person's entries for a meeting together. A limit without phases is never exceeded.
5. Meetings on one date whose names differ only in case, extra spaces, the style of their quotes and dashes, or among i, I, ı and İ are one meeting, whenever they were loaded. README.md lists those marks, and the six names that mean no meeting.
6. A meeting is never split between requests, unless an earlier build had already split it.
7. Every entry is in exactly one place, which is a filing that isn't withdrawn or else the next request, even when filings, withdrawals, loads and corrections arrive at once. So none is billed twice or left out, and those requests' hours add up to the hours recorded.
8. No entry is priced by a guess.
9. A request's exhibit and all its tables reach the same total, to the cent.
10. A filing's tables, lines and exhibit never change, whatever later happens to the matter. While an entry is filed, it can't be deleted, and only its note can change.
11. An outside reviewer never sees a confidential note and changes nothing, and nobody sees a matter that they aren't on. A filing and a CSV download have no notes, whoever reads them.
12. No load or correction raises a person's day above 24 hours, even when several arrive at once.
13. A refused batch, correction or filing changes nothing.
14. A pair of bare quotation marks in a CSV file, such as ditto marks, never loses an entry or shows a note.

## Other rules
- One server serves one firm. Every lawyer on a matter counts as its supervising lawyer.
- A lawyer can't remove themselves from a matter, so it always has one.
- An account's role never changes. The admin's own token can't read a matter.
- While an unfiled entry has no rate, or is dated before its person's first position, the tables, the exhibit and a filing that would cover it answer 409 and name it. So does a page of lines that has it, or that has a meeting on its date if it's for one too.
- A rate is $0 to $100,000. Hours, rates and percentages with more than two decimal places are refused.
- A code or a reference has 1 to 40 letters, digits, hyphens or underscores, and its case matters, so T1 and t1 are two entries. A table's rows are in the order of their codes.
- No text may have a NUL character, and neither an entry's date nor a `through` may be in the year 0000. The refusal is a 400 that names the field, and in a batch the entry: by its place in JSON, counting from 0, and by its line in CSV.
- Each attendee takes one seat at a meeting, however many entries they have for it, however brief they are and whatever earlier cuts took. For a tie, their seniority dates from when they first reached it, even if they've held another since.
- An entry has one claim. Split work that served two, or tag it with a claim that stands for the shared work, which a cut can reduce by its own percentage.
- For `min_words`, a word is whatever lies between spaces, so "Trial - prep" has three and "Draft/revise/file motion" has two.
- A kind of cut may be listed more than once. A reduction that rounds to nothing isn't shown in an entry's line.
- A cut whose `phases` is null has none, and so reaches every phase.
- A malformed cut is refused by its place in JSON, counting from 0, as in `cuts[1].phases`. One that names an undeclared phase or claim is refused by its step, counting from 1, as in "cut 2".
- A correction may repeat a filed entry's other fields beside its note, so long as their values stay the same.
- Two filings may have the same name, and a filing's `through` may be in the future, or before an earlier filing's.
