// The rule for which names are the same meeting, and which mean that there was none. It has two
// steps. A name as it was typed becomes a StoredName when it's saved, and that gives a MeetingKey
// when it's read. Only the key says whether two names are the same.
import sql { Row }
import unicode

// Names with the same key are one meeting, if they're on one date.
pub type MeetingKey = distinct Text

// An entry's meeting as the database has it, which is without its case or extra spaces. The column
// is called meeting_key, but two names for one meeting can still differ there, so its text is
// private.
pub type StoredName { folded: Text? }
pub StoredName is Row { folded as "meeting_key" }

// Every release has stored names in this way. Add anything new to `key`, where it also covers the
// rows that are already stored.
pub fn StoredName.new(typed: Text?) -> StoredName {
  StoredName { folded: typed.map(name => unicode.words(unicode.name_key(name)).join(" ")) }
}

// Returns none if the entry had no name, or one that means that there was no meeting.
pub fn StoredName.key(self) -> MeetingKey? {
  plain = with_plain_i(with_plain_marks(try @folded))
  if placeholders.has(plain) { none } else { MeetingKey(plain) }
}

// What a billing system or a typist puts in a column that has nothing to say.
const placeholders: [Str] = ["n/a", "none", "null", "no", "false", "-"]

// Word processors restyle quotes and dashes as they're typed, so their style doesn't tell two
// meetings apart.
fn with_plain_marks(name: Str) -> Text {
  var plain = ""
  for character in name.chars {
    plain.push_char(match character {
      '‘' | '’' => '\''
      '“' | '”' => '"'
      '–' | '—' => '-'
      else => character
    })
  }

  plain
}

// Turkish pairs ı with I and i with İ, so all four count as i. A stored name has İ as an i with a
// combining dot, which can come after another accent.
fn with_plain_i(take name: Text) -> Text {
  if not name.contains("ı") and not name.contains("\u{307}") { return name }

  var plain = "", is_on_i = false
  for character in unicode.nfd(name.replace("ı", "i")).chars {
    is_on_i = character == 'i' or (is_on_i and unicode.category(character) is :nonspacing_mark)
    if not (is_on_i and character == '\u{307}') { plain.push_char(character) }
  }

  unicode.nfc(plain)
}
