import ./samples

fn known_as(name: Str) -> MeetingKey? {
  StoredName { folded: samples.as_earlier_releases_stored(name) }.key()
}

test "a name is stored as every earlier release stored it" (start: Text) {
  name = "{start}{each("", " Client’s  CALL ", "ÇELİK — Yılmaz", "N/A")}"
  expect StoredName(name).folded == samples.as_earlier_releases_stored(name)
}

type Pick = Int where 0 <= it <= 2
data Typing { capitals: [Bool; 5], dash: Pick, before: Pick, after: Pick }

fn Typing.of(self, name: Str) -> Text {
  (spaces, dashes) = (["", "  ", "\u{a0}"], ["-", "–", "—"])
  var typed = ""
  for at, letter in name.char_list() {
    typed.push_char(if @capitals[at % 5] { unicode.upper_char(letter) } else { letter })
  }

  "{spaces[@before]}{typed.replace("-", dashes[@dash])}{spaces[@after]}"
}

test "a name is a meeting unless it's one of the six, however it's typed" (typing: Typing) {
  for name in samples.no_meeting_names { expect known_as(typing.of(name)) is none }

  for name in samples.near_misses { expect known_as(typing.of(name)) is not none }
}

test "no letter of any alphabet is another meeting in its other case" {
  // No later character has a case.
  for code in 0..0x20000 {
    letter = Char.of(u32(code)) else continue
    if not unicode.is_upper(letter) and not unicode.is_lower(letter) { continue }
    name = "Prep {letter}"
    cases: List<Text> = [
      "Prep {unicode.upper_char(letter)}",
      "Prep {unicode.lower_char(letter)}",
      unicode.upper(name),
      unicode.lower(name),
    ]
    for other in cases { expect (other, known_as(other)) == (other, known_as(name)) }
  }
}

// The letters in a row count as the same, and no others do.
const alike_letters: [[Str]] = [
  ["i", "I", "ı", "İ", "I\u{307}", "i\u{307}"],
  ["z", "Z"],
  ["ż", "Ż", "z\u{307}"],
  ["j"],
  ["j\u{307}"],
  ["\u{456}", "\u{406}"],  // the Cyrillic i
]

// These are none, an acute, a diaeresis, a dot below, an ogonek, and a dot below with an acute.
const accents: [Str] = ["", "\u{301}", "\u{308}", "\u{323}", "\u{328}", "\u{323}\u{301}"]

test "names are one meeting exactly when their letters and accents are alike" (start: Text) {
  var seen = List<MeetingKey?>()
  for letters in alike_letters {
    for accent in accents {
      names = letters.map(letter => "{start}{letter}{accent}ż")
      key = known_as(names[0])
      for name in names { expect (name, known_as(name)) == (name, key) }

      expect not seen.has(key)
      seen.push(key)
    }
  }
}
