// The dates that callers send for an entry, a preview or a filing.
import time { Date }

// Postgres has no year 0000, and its own refusal doesn't say which field or entry it was.
pub type StorableDate = Date where it.year >= 1, "can't be in the year 0000"
