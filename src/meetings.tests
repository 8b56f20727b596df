import unicode
import ./samples { at_meeting, date, plain_work }

fn kept(entries: [Work], limit: Int) -> List<Text> {
  meetings = attendance(entries)
  entries
    .filter(work => seat_of(meetings, work) is some(seat) and seat.is_within(limit))
    .map(work => work.person)
}

test "the most senior attendees are kept" {
  entries = [at_meeting("A", :paralegal), at_meeting("B", :partner), at_meeting("C", :associate)]
  expect kept(entries, 1) == ["B"]
  expect kept(entries, 2) == ["B", "C"]
  expect kept(entries, 3) == ["A", "B", "C"]
}

test "each of the eight seniorities is kept ahead of those below it" {
  // Both ways of breaking a tie favor the junior, so two equal levels would show too.
  from_the_top = [
    at_meeting("H", :senior_partner, "2020-01-08"),
    at_meeting("G", :partner, "2020-01-07"),
    at_meeting("F", :counsel, "2020-01-06"),
    at_meeting("E", :senior_associate, "2020-01-05"),
    at_meeting("D", :associate, "2020-01-04"),
    at_meeting("C", :junior_associate, "2020-01-03"),
    at_meeting("B", :law_clerk, "2020-01-02"),
    at_meeting("A", :paralegal, "2020-01-01"),
  ]
  limit = each(1..=9)
  expect kept(from_the_top, limit) == from_the_top.first_items(limit).map(work => work.person)
}

test "a tie goes to the longer serving, and then to the earlier code" {
  entries = [
    at_meeting("B", :partner),
    at_meeting("A", :partner),
    at_meeting("C", :partner, "2001-01-01"),
  ]
  expect kept(entries, 1) == ["C"]
  expect kept(entries, 2) == ["A", "C"]
}

test "someone with two entries takes one seat" {
  entries = [at_meeting("A", :partner), at_meeting("A", :partner), at_meeting("B", :associate)]
  expect kept(entries, 2) == ["A", "A", "B"]
}

test "another date or another name is another meeting" {
  entries = [
    at_meeting("A", :partner),
    Work { ..at_meeting("B", :associate), date: date("2025-03-04") },
    Work { ..at_meeting("C", :associate), meeting_key: "mediation" },
  ]
  expect kept(entries, 1) == ["A", "B", "C"]
}

expect seat_of(attendance([plain_work()]), plain_work()) is none

// ## Names

fn known_as(name: Str) -> Text? { key_from(samples.as_earlier_releases_stored(name)) }

type Pick = Int where 0 <= it <= 2
data Typing { capitals: [Bool; 5], dash: Pick, before: Pick, after: Pick }

fn Typing.of(self, name: Str) -> Text {
  (spaces, dashes) = (["", "  ", "\u{a0}"], ["-", "–", "—"])
  var typed = ""
  for at, letter in name.char_list() {
    typed.push_char(if @capitals[at % 5] { unicode.upper_char(letter) } else { letter })
  }

  "{spaces[@before]}{typed.replace("-", dashes[@dash])}{spaces[@after]}"
}

test "a name is a meeting unless it's one of the six, however it's typed" (typing: Typing) {
  for name in samples.no_meeting_names { expect known_as(typing.of(name)) is none }

  for name in samples.near_misses { expect known_as(typing.of(name)) is not none }
}

test "no letter of any alphabet is another meeting in its other case" {
  // No later character has a case.
  for code in 0..0x20000 {
    letter = Char.of(u32(code)) else continue
    if not unicode.is_upper(letter) and not unicode.is_lower(letter) { continue }
    name = "Prep {letter}"
    cases: List<Text> = [
      "Prep {unicode.upper_char(letter)}",
      "Prep {unicode.lower_char(letter)}",
      unicode.upper(name),
      unicode.lower(name),
    ]
    for other in cases { expect (other, known_as(other)) == (other, known_as(name)) }
  }
}

// The letters in a row count as the same, and no others do.
const alike_letters: [[Str]] = [
  ["i", "I", "ı", "İ", "I\u{307}", "i\u{307}"],
  ["z", "Z"],
  ["ż", "Ż", "z\u{307}"],
  ["j"],
  ["j\u{307}"],
  ["\u{456}", "\u{406}"],  // the Cyrillic i
]

// These are none, an acute, a diaeresis, a dot below, an ogonek, and a dot below with an acute.
const accents: [Str] = ["", "\u{301}", "\u{308}", "\u{323}", "\u{328}", "\u{323}\u{301}"]

test "names are one meeting exactly when their letters and accents are alike" (start: Text) {
  var seen = List<Text?>()
  for letters in alike_letters {
    for accent in accents {
      names = letters.map(letter => "{start}{letter}{accent}ż")
      key = known_as(names[0])
      for name in names { expect (name, known_as(name)) == (name, key) }

      expect not seen.has(key)
      seen.push(key)
    }
  }
}
