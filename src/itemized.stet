// The fee request entry by entry, with the reason for each reduction.
import error
import json { Json }
import server/db { Tx }
import server/http
import server/owned
import server/verbs { Verbs }
import ./access { Member }
import ./amounts { Hours, Time, Usd }
import ./chosen_cuts { ChosenCut }
import ./entries { Entry }
import ./lines { Line }
import ./notes
import ./previews { Preview }
import ./pricing { EntryFacts, Terms }
import ./quotas
import ./report { Records }
import ./seniority { Seniority }
import ./totals { Figure, Totals }
import ./wording

pub fn add_routes(edit router: http.Router<Text>) {
  router.with(quotas.request_limits, large => large.read("GET /matters/:matter/lines", list_items))
}

pub data Item is Json {
  entry: Entry,
  seniority: Seniority,
  rate: Usd,
  worked: Time,
  reductions: List<Reduction>,
  cut: Time,
  requested: Time,
}

pub data Reduction is Json { step: Int, hours: Hours, amount: Usd, explanation: Text }
pub data Items is Json { items: List<Item>, next: Text? }

fn list_items(
  member: Member,
  request: http.Request,
  paging: owned.Wanted<500>,
  preview: Preview,
) -> Items {
  // The reply itemizes what was read in one snapshot.
  claim db.snapshot.calls.size <= 1
  claim if succeeds {
    any db.snapshot<(db.Page<Entry>, List<EntryFacts>, Terms)>(_, _) returned read {
      result.items == itemize(read.0.items, read.1, read.2)
    }
  }

  claim if succeeds and member.role is :reviewer {
    every item in result.items { item.entry.note is none }
  }

  scope = preview.check_query(request, others: ["limit", "after"])
  (page, facts, terms) = db.snapshot(tx => {
    listed = notes.read_entries(member, edit tx, scope, paging.page())
    (listed, facts_around(member, edit tx, listed.items), pricing.read_terms(member, edit tx))
  })

  Items { items: request.compute(() => itemize(page.items, facts, terms)), next: page.next }
}

// A page can end partway through a meeting, so this also reads the other meeting entries of its
// dates.
fn facts_around(member: Member, edit tx: Tx, listed: [Entry]) -> List<EntryFacts> {
  references: List<Text> = listed.map(entry => entry.reference)
  dates = listed.filter(entry => entry.is_for_meeting()).map(entry => entry.date)
  nearby = tx.all<EntryFacts>("""
    select * from {access.entry_facts(member, :next_request(none))}
    where reference = any({references}) or (meeting_key is not null and date = any({dates}::date[]))
    order by date, reference
    """)

  // SQL can't tell a placeholder from a meeting's name.
  on_page = Set.of(references)
  nearby.filter(entry => on_page.has(entry.reference) or entry.meeting_name.key() is not none)
}

spec fn Item.shows(self, line: Line, cuts: [ChosenCut]) -> Bool {
  @seniority == line.work.position.seniority
    and @rate == line.work.rate
    and @worked == line.worked
    and @cut == line.cut
    and @requested == line.requested
    and explains(@reductions, line, cuts)
}

fn itemize(listed: [Entry], facts: [EntryFacts], terms: Terms) -> List<Item> {
  claim succeeds == every entry in facts { terms.can_price(entry) }
  claim if succeeds {
    result.size == listed.size and every at, item in result { item.entry == listed[at] }
  }

  // Each entry is shown with its own line.
  claim if succeeds {
    any priced: List<Line> {
      terms.are_lines_of(priced, facts) and every item in result {
        any at, line in priced {
          facts[at].reference == item.entry.reference and item.shows(line, terms.cuts)
        }
      }
    }
  }

  all_lines = terms.lines_for(facts)
  var positions = Map<Text, Int>()
  for at, entry in facts {
    invariant every reference, found in positions { facts.get(found)?.reference == reference }

    positions[entry.reference] = at
  }

  items = listed.map(entry => item_for(entry, all_lines[positions[entry.reference]], terms.cuts))
  prove every item in items {
    positions.get(item.entry.reference) is some(at)
      and all_lines.get(at) is some(line)
      and facts[at].reference == item.entry.reference
      and item.shows(line, terms.cuts)
  }

  items
}

const batch_size = 1000

// Passes all of a request's items to `visit`, in order and without notes, and returns the total of
// its tables. They come in batches because the descriptions alone can be over a gigabyte. The
// entries mustn't have changed since `records` was read.
pub fn each_batch(
  member: Member,
  edit tx: Tx,
  records: Records,
  visit: fn(edit Tx, [Item]) fails error.Error,
) -> Totals {
  claim if succeeds {
    any priced: List<Line> {
      records.terms.are_lines_of(priced, records.entries) and every figure: Figure {
        figure.of_totals(result) == priced.sum(line => figure.of_line(line))
      }
    }
  }

  all_lines = records.terms.lines_for(records.entries)
  for start in 0..all_lines.size by batch_size {
    end = min(start + batch_size, all_lines.size)
    facts = records.entries[start..end]
    listed = entries_between(member, edit tx, facts[0], facts[facts.size - 1])
    visit(edit tx, itemize_batch(listed, facts, all_lines[start..end], records.terms.cuts))
  }

  totals.grand_total(all_lines)
}

fn entries_between(
  member: Member,
  edit tx: Tx,
  first: EntryFacts,
  last: EntryFacts,
) -> List<Entry> {
  tx.all<Entry>("""
    select * from {access.entries_without_notes(member, :next_request(none))}
    where (date, reference) >= ({first.date}, {first.reference})
      and (date, reference) <= ({last.date}, {last.reference})
    order by date, reference
    """)
}

fn itemize_batch(
  listed: [Entry],
  facts: [EntryFacts],
  priced: [Line],
  cuts: [ChosenCut],
) -> List<Item> {
  require listed.size == facts.size and priced.size == facts.size
  require every at, entry in listed { entry.reference == facts[at].reference }
  claim result.size == priced.size
    and every at, item in result { item.entry == listed[at] and item.shows(priced[at], cuts) }

  List.filled_by(listed.size, at => item_for(listed[at], priced[at], cuts))
}

fn item_for(entry: Entry, line: Line, cuts: [ChosenCut]) -> Item {
  claim result.entry == entry and result.shows(line, cuts)

  Item {
    entry,
    seniority: line.work.position.seniority,
    rate: line.work.rate,
    worked: line.worked,
    reductions: explain(line, cuts),
    cut: line.cut,
    requested: line.requested,
  }
}

// The reductions are in the cuts' order. Each has what its own cut took, and is worded for that cut
// and for the hours that the earlier ones left.
spec fn explains(shown: [Reduction], line: Line, cuts: [ChosenCut]) -> Bool {
  (every at in 1..shown.size { shown[at - 1].step < shown[at].step })
    and every reduction in shown { reduction.is_of(line, cuts) }
}

spec fn Reduction.is_of(self, line: Line, cuts: [ChosenCut]) -> Bool {
  taken = line.reductions.get(@step - 1) else return false
  chosen = cuts.get(@step - 1) else return false
  @hours == taken.hours and @amount == taken.amount and any left: Hours {
    left == line.worked.hours - line.reductions[..@step - 1].sum(earlier => earlier.hours)
      and @explanation == wording.reduction(chosen.cut.value, line, left)
  }
}

fn explain(line: Line, cuts: [ChosenCut]) -> List<Reduction> {
  claim explains(result, line, cuts)

  // Every hour and every cent that's cut is in a reduction that's shown.
  claim result.sum(reduction => reduction.hours) == line.cut.hours
  claim result.sum(reduction => reduction.amount) == line.cut.amount

  var shown = List<Reduction>(), left = line.worked.hours
  for at, taken in line.reductions {
    // What's shown so far adds up to what the cuts so far took.
    invariant shown.sum(done => done.hours) == line.reductions[..at].sum(done => done.hours)
    invariant shown.sum(done => done.amount) == line.reductions[..at].sum(done => done.amount)
    invariant left == line.worked.hours - line.reductions[..at].sum(done => done.hours)
    invariant explains(shown, line, cuts) and every done in shown { done.step <= at }

    if taken == Time {} { continue }
    shown.push(Reduction {
      step: at + 1,
      hours: taken.hours,
      amount: taken.amount,
      explanation: wording.reduction(cuts[at].cut.value, line, left),
    })

    left -= taken.hours
  }

  shown
}
