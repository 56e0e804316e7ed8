// For work that goes through a whole file, campaign, invoice or message.
import server/http

// The limits of a route that does such work. The memory is for the worst file, whose every line
// bills the same attempt, since a message's records are loaded together.
pub const limits = http.Options { max_body: 8 << 20, time_limit: 15m, cpu: 2s, memory: 1 << 30 }

// How many rows are held and sent at a time.
pub const batch_size = 2000
