// The kinds of text that callers send, each with its size.
import unicode

// Postgres refuses a NUL too, but doesn't say where it was.
type Storable = Text where not it.has('\u{0}'), "can't have a NUL character"

pub type Name = Storable
  where it.char_count() <= 200 and not unicode.trim(it).is_empty(), "must have 1 to 200 characters"

const code_characters = ascii_set_where(c => c is 'a'..='z' | 'A'..='Z' | '0'..='9' | '-' | '_')

// The firm's own identifier for a person, a phase, a claim or an entry. It's safe in a path.
pub type Code = Text
  where 1 <= it.size <= 40 and it.bytes.all(c => code_characters.has(c)),
    "must be 1 to 40 letters, digits, hyphens or underscores"

pub type Description = Storable
  where it.char_count() <= 4000 and not unicode.trim(it).is_empty(),
    "must have 1 to 4000 characters"

// A note is confidential to the firm.
pub type Note = Storable where it.char_count() <= 2000, "must have at most 2000 characters"
