import ./lines { lines_for }
import ./samples { date, plain_work, travel, vague }

fn work_by(person: Str, phase: Str) -> Work {
  Work { ..plain_work(0.1), person, phase, rate: 333.35 }
}

fn requested(rows: [TableRow]) -> List<Usd> { rows.map(row => row.value.requested.amount) }

test "a row adds up its own entries, and rows are in the order of their codes" {
  lines = lines_for([work_by("B", "L1"), work_by("A", "L2"), work_by("B", "L2")], [])
  expect tabulate(lines, :by_person).filter_map(row => row.key.person) == ["A", "B"]
  expect requested(tabulate(lines, :by_person)) == [33.34, 66.68]
  expect requested(tabulate(lines, :by_phase)) == [33.34, 66.68]
  expect requested(tabulate(lines, :by_person_and_phase)) == [33.34, 33.34, 33.34]
  expect requested(tabulate(lines, :by_claim)) == [100.02]
  expect grand_total(lines).requested == Time { hours: 0.3, amount: 100.02 }
}

test "a person has a row for each year's rate" {
  later = Work { ..plain_work(), date: date("2026-01-05"), rate: 450 }
  expect requested(tabulate(lines_for([later, plain_work(), plain_work()], []), :by_rate))
    == [800, 450]
}

test "each cut has its own total" {
  trip = Work { ..plain_work(2), is_travel: true }
  expect by_cut(lines_for([trip, trip], [vague(10), travel(50)]), 2)
    == [Time {}, Time { hours: 2, amount: 800 }]
}

expect tabulate([], each(Grouping.all)).is_empty() and grand_total([]) == Totals {}
