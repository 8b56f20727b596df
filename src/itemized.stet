// The fee request entry by entry, with the reason for each reduction.
import json { Json }
import server/db { Tx }
import server/http
import server/owned
import server/verbs { Verbs }
import ./access { Member }
import ./amounts { Hours, Time, Usd }
import ./chosen_cuts { ChosenCut }
import ./entries { Entry }
import ./lines { Line }
import ./pricing { EntryFacts, Terms }
import ./seniority { Seniority }
import ./wording

pub fn add_routes(edit router: http.Router<Text>) {
  router.with(pricing.request_limits, large => large.read("GET /matters/:matter/lines", list_items))
}

data Item is Json {
  entry: Entry,
  seniority: Seniority,
  rate: Usd,
  worked: Time,
  reductions: List<Reduction>,
  cut: Time,
  requested: Time,
}

data Reduction is Json { step: Int, hours: Hours, amount: Usd, explanation: Text }
data Items is Json { items: List<Item>, next: Text? }

fn list_items(member: Member, request: http.Request, paging: owned.Wanted<500>) -> Items {
  (page, facts, terms) = db.snapshot(tx => {
    listed = entries.list_entries(member, edit tx, paging)
    (listed, facts_around(member, edit tx, listed.items), pricing.read_terms(member, edit tx))
  })

  Items { items: request.compute(() => itemize(page.items, facts, terms)), next: page.next }
}

// A page can end partway through a meeting, so this also reads the other meeting entries of its
// dates.
fn facts_around(member: Member, edit tx: Tx, listed: [Entry]) -> List<EntryFacts> {
  references: List<Text> = listed.map(entry => entry.reference)
  dates = listed.filter(entry => entry.meeting is not none).map(entry => entry.date)
  tx.all<EntryFacts>("""
    select * from {access.entry_facts(member)}
    where reference = any({references}) or (meeting_key is not null and date = any({dates}::date[]))
    order by date, reference
    """)
}

fn itemize(listed: [Entry], facts: [EntryFacts], terms: Terms) -> List<Item> {
  all_lines = terms.lines_for(facts)
  var positions = Map<Text, Int>()
  for at, entry in facts { positions[entry.reference] = at }

  listed.map(entry => {
    line = all_lines[positions[entry.reference]]
    Item {
      entry,
      seniority: line.work.position.seniority,
      rate: line.work.rate,
      worked: line.worked,
      reductions: explain(line, terms.cuts),
      cut: line.cut,
      requested: line.requested,
    }
  })
}

fn explain(line: Line, cuts: [ChosenCut]) -> List<Reduction> {
  // Every hour and every cent that's cut is in a reduction that's shown.
  claim result.sum(reduction => reduction.hours) == line.cut.hours
  claim result.sum(reduction => reduction.amount) == line.cut.amount

  var shown = List<Reduction>(), left = line.worked.hours
  for at, taken in line.reductions {
    invariant shown.sum(done => done.hours) == line.reductions[..at].sum(done => done.hours)
    invariant shown.sum(done => done.amount) == line.reductions[..at].sum(done => done.amount)

    if taken == Time {} { continue }
    shown.push(Reduction {
      step: at + 1,
      hours: taken.hours,
      amount: taken.amount,
      explanation: wording.reduction(cuts[at].cut.value, line, left),
    })

    left -= taken.hours
  }

  shown
}
