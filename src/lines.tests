import ./amounts { Hours }
import ./samples { at_meeting, overstaffing, plain_work, travel, unsuccessful, vague }

fn hours_cut(work: Work, cuts: [Cut]) -> List<Hours> {
  lines_for([work], cuts)[0].reductions.map(reduction => reduction.hours)
}

fn hours_requested(entries: [Work], cuts: [Cut]) -> List<Hours> {
  lines_for(entries, cuts).map(line => line.requested.hours)
}

test "a cut leaves other kinds of work alone" {
  cuts = [travel(50), overstaffing(1), vague(100, min_words: 10), unsuccessful(100)]
  expect hours_requested([plain_work(2)], cuts) == [2]
}

test "each cut takes its share of what the earlier ones left" {
  work = Work { ..plain_work(10), is_travel: true, is_marked_vague: true }
  expect hours_cut(work, [travel(50), vague(20)]) == [5, 1]
  expect hours_cut(work, [vague(20), travel(50)]) == [2, 4]
}

test "cuts that add up to over 100% stop at zero" {
  work = Work { ..plain_work(4), is_travel: true, is_claim_unsuccessful: true }
  expect hours_cut(work, [travel(75), unsuccessful(100), travel(75)]) == [3, 1, 0]
}

test "a short description is vague only if the cut sets a minimum" {
  work = Work { ..plain_work(), word_count: 2 }
  expect hours_cut(work, [vague(50), vague(50, min_words: 2), vague(50, min_words: 3)])
    == [0, 0, 0.5]
}

test "rounding loses no cent" {
  work = Work { ..plain_work(0.2), rate: 333.35, is_travel: true }
  line = lines_for([work], [travel(50)])[0]
  expect (line.worked.amount, line.cut.amount, line.requested.amount) == (66.67, 33.33, 33.34)
}

test "a senior attendee holds a seat even if an earlier cut took all their time" {
  entries = [
    at_meeting("A", :associate),
    Work { ..at_meeting("B", :partner), is_claim_unsuccessful: true },
    at_meeting("C", :counsel),
  ]
  expect hours_requested(entries, [unsuccessful(100), overstaffing(2)]) == [0, 0, 1]
}
