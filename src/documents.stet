// What credit notes, dispute notices and write-offs share.

// The most lines that one may have. The database checks every line of it at the commit, which takes
// minutes for this many, and fails for 10,000,000. Main gives it, so that tests can give a small
// one.
pub data Limit { lines: Int = 2_000_000 }
