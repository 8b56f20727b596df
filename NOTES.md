# Notes

## Open questions
- **Does a senior attendee hold a seat at a meeting if an earlier cut took all of their time?** Today they do. Attendance is counted as it was recorded, so the order of the cuts never changes who is kept.
- **Who is kept when attendees are equally senior?** Today it's whoever reached that seniority first, and then whoever's code sorts first.
- **May reviewers read an entry's description?** Today they may, since they can't judge a cut for vagueness without it. Only a `note` is confidential, so privileged detail belongs there.
- **What about work that served a successful and an unsuccessful claim?** Today an entry has one claim. Split the entry, or tag it with a claim that stands for the case as a whole.

## Rules that must always hold
1. The hours that we request and the hours that we cut add up exactly to the hours that we recorded.
2. No entry falls below zero, in hours or in dollars, and no cut adds to an entry.
3. Cuts apply in the order that the supervising lawyer chose, each to what the earlier ones left, and every reduction is explained.
4. When a meeting exceeds the staffing limit, the most senior attendees are the ones kept.
5. Every table reaches the same total, to the cent.
6. An outside reviewer never sees a confidential note and changes nothing, and nobody sees a matter that they aren't on.
7. No entry is billed twice, and none is left out or priced by a guess.
