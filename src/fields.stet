// The kinds of value that several routes read.
import server/owned

pub type Name = Text where 1 <= it.char_count() <= 200

// Something that an uploaded file names. It's matched exactly, once its cell has been trimmed.
pub type Reference = Text where 1 <= it.size <= 200, it.trim() == it

// Reads a list's `after` and `limit` from the query string.
pub type Paging = owned.Wanted<1000>
