// Where writers queue. One that waits for its turn in the database holds a connection, so only a
// few may get that far at once, and the other connections are left for reads.
import error
import json { Json }
import url
import server/db { Tx }
import server/http
import server/repeats
import server/slots
import ./access { Turn }

// Uploads have a queue of their own, so that a backlog of files doesn't hold up a note.
pub type Queue = uploads | others

pub inline fn queue_for<R>(queue: Queue, f: fn() -> R fails error.Error) -> R {
  slots.run_when_free(queue.name, () => 2, 5m, f)
    else fail error.unavailable("too many writes are waiting")
}

// The one option that a change may take from its query, with the value that the route read.
pub data Option { name: Text, value: Text? }

// Stands in for `router.change`, which would take its connection before it could queue. A request
// that repeats an idempotency key gets the first one's result, so long as it has the same path and
// `option`.
pub inline fn change<R: Json + Owned>(
  caller_id: Text,
  request: http.Request,
  body: http.Body,
  option: Option? = none,
  f: fn(edit Tx, Turn) -> R fails error.Error,
) -> R {
  check_understood(request, body, option)
  key = key_of(caller_id, request, option)
  queue_for(:others, () => db.transaction(tx => {
    once = tx.once(key, same => {
      turn = access.take_turn(edit same)
      f(edit same, turn)
    })

    match take once {
      :first(result) | :repeat(result) => result
      :different => fail error.conflict("That key was for another request.", code: "key_reused")
      :running => fail repeats.still_running()
    }
  }))
}

// The library would ignore the rest of a request. But these changes are final, and it may have been
// meant to narrow one.
fn check_understood(request: http.Request, body: http.Body, option: Option?) {
  (_, query) = request.target().cut('?')
  error.check(
    url.parse_query(query else "").all(sent => sent.name == option?.name),
    "The query has an option that this request doesn't take.",
    code: "unknown_option",
  )
  error.check(
    body.bytes.is_empty() or json.equals(body.bytes, `{}`),
    "This request takes no options in its body.",
    code: "unknown_option",
  )
}

// A stored key has a hash of the JSON that's `compared`. That's `[]` for a change that takes no
// option, and `null` for one that was left out, and a key from before an upgrade needs the same.
fn key_of(caller_id: Text, request: http.Request, option: Option?) -> repeats.Key? {
  sent = try request.header("idempotency-key")
  error.check(not sent.is_empty(), "An idempotency key can't be empty.", code: "odd_key")
  match option {
    some(taken) => repeats.key(request, caller_id, sent, compared: taken.value)
    none => repeats.key(request, caller_id, sent, compared: ())
  }
}
