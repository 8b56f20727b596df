import ./amounts { CutPercent, Hours }
import ./samples { Reach, at_meeting, overstaffing, plain_work, travel, unsuccessful, vague }

fn hours_cut(work: Work, cuts: [Cut]) -> List<Hours> {
  lines_for([work], cuts)[0].reductions.map(reduction => reduction.hours)
}

fn hours_requested(entries: [Work], cuts: [Cut]) -> List<Hours> {
  lines_for(entries, cuts).map(line => line.requested.hours)
}

test "a cut leaves other kinds of work alone" {
  cuts = [travel(50), overstaffing(1), vague(100, min_words: 10), unsuccessful(100)]
  expect hours_requested([plain_work(2)], cuts) == [2]
}

test "each cut takes its share of what the earlier ones left" {
  work = Work { ..plain_work(10), is_travel: true, is_marked_vague: true }
  expect hours_cut(work, [travel(50), vague(20)]) == [5, 1]
  expect hours_cut(work, [vague(20), travel(50)]) == [2, 4]
}

test "cuts that add up to over 100% stop at zero" {
  work = Work { ..plain_work(4), is_travel: true, legal_claim: "lost" }
  expect hours_cut(work, [travel(75), unsuccessful(100), travel(75)]) == [3, 1, 0]
}

test "a short description is vague only if the cut sets a minimum" {
  work = Work { ..plain_work(), word_count: 2 }
  expect hours_cut(work, [vague(50), vague(50, min_words: 2), vague(50, min_words: 3)])
    == [0, 0, 0.5]
}

test "rounding loses no cent" {
  work = Work { ..plain_work(0.2), rate: 333.35, is_travel: true }
  line = lines_for([work], [travel(50)])[0]
  expect (line.worked.amount, line.cut.amount, line.requested.amount) == (66.67, 33.33, 33.34)
}

test "a senior attendee holds a seat even if an earlier cut took all their time" {
  entries = [
    at_meeting("A", :associate),
    Work { ..at_meeting("B", :partner), legal_claim: "lost" },
    at_meeting("C", :counsel),
  ]
  expect hours_requested(entries, [unsuccessful(100), overstaffing(2)]) == [0, 0, 1]
}

fn at_trial(take work: Work) -> Work { Work { ..work, phase: "L400" } }

test "a limit for some phases ranks the whole meeting, and cuts only in those phases" {
  entries = [
    at_trial(at_meeting("A", :partner)),
    at_meeting("B", :associate),
    at_trial(at_meeting("B", :associate)),
    at_trial(at_meeting("C", :paralegal)),
  ]
  (discovery, trial) = (overstaffing(1, ["L300"]), overstaffing(1, ["L400"]))
  expect hours_requested(entries, [discovery]) == [1, 1, 1, 1]
  expect hours_requested(entries, [trial]) == [1, 1, 1, 0]
  expect hours_requested(entries[..2], [discovery]) == [1, 0]

  // A meeting doesn't gain seats by having entries in several phases.
  expect hours_requested(entries, [discovery, trial]) == [1, 0, 0, 0]
}

// ## A plain model
// It's written from README.md, and calls none of the code that it checks. It applies one cut at a
// time to all the entries, and finds who is kept by sorting.

// There are few people, dates and meetings, so that they often overlap.
type Pick = Int where 0 <= it <= 5
type Limit = Int where 1 <= it <= 4

data Drawn {
  person: Pick,
  meeting: Pick,
  words: Pick,
  hours: EntryHours,
  rate: HourlyRate,
  is_travel: Bool,
  is_vague: Bool,
  is_lost: Bool,
  is_trial: Bool,
}

type DrawnCut = travel(CutPercent) | crowd(Limit) | vague(CutPercent, Limit?) | lost(CutPercent)

fn work_of(drawn: Drawn) -> Work {
  by_rank = [
    at_meeting("F", :partner),
    at_meeting("E", :associate, "2010-01-01"),
    at_meeting("B", :associate),
    at_meeting("C", :associate),
    at_meeting("D", :law_clerk, "2005-01-01"),
    at_meeting("A", :paralegal, "2000-01-01"),
  ]
  Work {
    ..copy by_rank[drawn.person],
    date: samples.date(if drawn.meeting == 3 { "2025-03-04" } else { "2025-03-03" }),
    meeting_key: match drawn.meeting {
      5 => none
      4 => "mediation"
      else => "strategy"
    },
    hours: drawn.hours,
    rate: drawn.rate,
    word_count: drawn.words,
    is_travel: drawn.is_travel,
    is_marked_vague: drawn.is_vague,
    legal_claim: if drawn.is_lost { "lost" } else { "won" },
    phase: if drawn.is_trial { "L400" } else { "L300" },
  }
}

fn same_meeting(entry: Drawn, entries: [Drawn]) -> List<Drawn> {
  entries.filter(other => other.meeting == entry.meeting or max(other.meeting, entry.meeting) < 3)
}

fn is_past(entry: Drawn, entries: [Drawn], limit: Limit) -> Bool {
  if entry.meeting == 5 { return false }
  var people = same_meeting(entry, entries).map(other => other.person).sorted()
  people.dedup()
  not people.first_items(limit).has(entry.person)
}

fn is_reached(entry: Drawn, reach: Reach) -> Bool {
  match reach {
    :whole_case | :trial_and_discovery => true
    :pleadings => false
    :discovery => not entry.is_trial
    :trial => entry.is_trial
  }
}

// Finds the lowest-ranked attendee with an entry that no limit would cut by itself. They and all
// who outrank them lose nothing to any limit.
fn is_kept(entry: Drawn, entries: [Drawn], cuts: [(DrawnCut, Reach)]) -> Bool {
  spared = same_meeting(entry, entries).filter(other => cuts.all(((cut, reach)) => {
    not (cut is :crowd(limit) and is_reached(other, reach) and is_past(other, entries, limit))
  }))

  spared.map(other => other.person).max() is some(lowest) and entry.person <= lowest
}

fn model_percent(
  step: Size,
  cuts: [(DrawnCut, Reach)],
  entry: Drawn,
  entries: [Drawn],
) -> CutPercent {
  (cut, reach) = cuts[step]
  if not is_reached(entry, reach) { return 0 }
  match cut {
    :travel(percent) if entry.is_travel => percent
    :crowd(limit) if is_past(entry, entries, limit) and not is_kept(entry, entries, cuts) => 100
    :vague(percent, least) if entry.is_vague or entry.words < (least else 0) => percent
    :lost(percent) if entry.is_lost => percent
    else => 0
  }
}

test "the lines match a plain model" (entries: List<Drawn>, drawn_cuts: List<(DrawnCut, Reach)>) {
  cuts = drawn_cuts.map(((cut, reach)) => match cut {
    :travel(percent) => travel(percent, reach.phases())
    :crowd(limit) => overstaffing(limit, reach.phases())
    :vague(percent, least) => vague(percent, least, reach.phases())
    :lost(percent) => unsuccessful(percent, reach.phases())
  })

  lines = lines_for(entries.map(work_of), cuts)

  var left: List<Hours> = entries.map(entry => entry.hours)
  for step in 0..cuts.size {
    for at, entry in entries {
      taken = left[at].mul_div(
        model_percent(step, drawn_cuts, entry, entries).units,
        10_000,
        :half_up,
      ) else panic("a share of a day fits")
      expect lines[at].reductions[step].hours == taken
      left[at] -= taken
    }
  }

  for at, entry in entries {
    expect lines[at].requested.hours == left[at]
    expect lines[at].requested.amount == entry.rate.mul(left[at], :half_up)
  }
}
