import ./samples { at_meeting, date, plain_work }

fn kept(entries: [Work], limit: Int) -> List<Text> {
  meetings = attendance(entries)
  entries
    .filter(work => seat_of(meetings, work) is some(seat) and seat.is_kept(limit))
    .map(work => work.person)
}

test "the most senior attendees are kept" {
  entries = [at_meeting("A", :paralegal), at_meeting("B", :partner), at_meeting("C", :associate)]
  expect kept(entries, 1) == ["B"]
  expect kept(entries, 2) == ["B", "C"]
  expect kept(entries, 3) == ["A", "B", "C"]
}

test "a tie goes to the longer serving, and then to the earlier code" {
  entries = [
    at_meeting("B", :partner),
    at_meeting("A", :partner),
    at_meeting("C", :partner, "2001-01-01"),
  ]
  expect kept(entries, 1) == ["C"]
  expect kept(entries, 2) == ["A", "C"]
}

test "someone with two entries takes one seat" {
  entries = [at_meeting("A", :partner), at_meeting("A", :partner), at_meeting("B", :associate)]
  expect kept(entries, 2) == ["A", "A", "B"]
}

test "another date or another name is another meeting" {
  entries = [
    at_meeting("A", :partner),
    Work { ..at_meeting("B", :associate), date: date("2025-03-04") },
    Work { ..at_meeting("C", :associate), meeting_key: "mediation" },
  ]
  expect kept(entries, 1) == ["A", "B", "C"]
}

expect seat_of(attendance([plain_work()]), plain_work()) is none
