import ./samples { at_meeting, date, plain_work }

fn within(entries: [Work], limit: Int) -> List<Text> {
  meetings = attendance(entries)
  entries
    .filter(work => seat_of(meetings, work) is some(seat) and seat.is_within(limit))
    .map(work => work.person)
}

test "the most senior attendees are within a limit" {
  entries = [at_meeting("A", :paralegal), at_meeting("B", :partner), at_meeting("C", :associate)]
  expect within(entries, 1) == ["B"]
  expect within(entries, 2) == ["B", "C"]
  expect within(entries, 3) == ["A", "B", "C"]
}

test "each of the eight seniorities is seated ahead of those below it" {
  // Both ways of breaking a tie favor the junior, so two equal levels would show too.
  from_the_top = [
    at_meeting("H", :senior_partner, "2020-01-08"),
    at_meeting("G", :partner, "2020-01-07"),
    at_meeting("F", :counsel, "2020-01-06"),
    at_meeting("E", :senior_associate, "2020-01-05"),
    at_meeting("D", :associate, "2020-01-04"),
    at_meeting("C", :junior_associate, "2020-01-03"),
    at_meeting("B", :law_clerk, "2020-01-02"),
    at_meeting("A", :paralegal, "2020-01-01"),
  ]
  limit = each(1..=9)
  expect within(from_the_top, limit) == from_the_top.first_items(limit).map(work => work.person)
}

test "a tie goes to the longer serving, and then to the earlier code" {
  entries = [
    at_meeting("B", :partner),
    at_meeting("A", :partner),
    at_meeting("C", :partner, "2001-01-01"),
  ]
  expect within(entries, 1) == ["C"]
  expect within(entries, 2) == ["A", "C"]
}

test "someone with two entries takes one seat" {
  entries = [at_meeting("A", :partner), at_meeting("A", :partner), at_meeting("B", :associate)]
  expect within(entries, 2) == ["A", "A", "B"]
}

test "another date or another name is another meeting" {
  entries = [
    at_meeting("A", :partner),
    Work { ..at_meeting("B", :associate), date: date("2025-03-04") },
    Work { ..at_meeting("C", :associate), meeting_key: "mediation" },
  ]
  expect within(entries, 1) == ["A", "B", "C"]
}

expect seat_of(attendance([plain_work()]), plain_work()) is none
