// Where writers queue. One that waits for its turn in the database holds a connection, so only a
// few may get that far at once, and the other connections are left for reads.
import error
import json { Json }
import url
import server/db { Tx }
import server/http
import server/repeats
import server/slots
import ./access { Turn }

// Uploads have a queue of their own, so that a backlog of files doesn't hold up a note.
pub type Queue = uploads | others

pub inline fn queue_for<R>(queue: Queue, f: fn() -> R fails error.Error) -> R {
  slots.run_when_free(queue.name, () => 2, 5m, f)
    else fail error.unavailable("too many writes are waiting")
}

// Stands in for `router.change`, which would take its connection before it could queue. A request
// that repeats an idempotency key gets the first one's result, so long as it has the same path and
// `options`. Those were read from the query's `option_names`, and it may have no others.
pub inline fn change<O: Json, R: Json + Owned>(
  caller_id: Text,
  request: http.Request,
  body: http.Body,
  options: O,
  option_names: [Str] = [],
  f: fn(edit Tx, Turn) -> R fails error.Error,
) -> R {
  check_understood(request, body, option_names)
  sent = request.header("idempotency-key")
  error.check(sent is not some(""), "An idempotency key can't be empty.", code: "odd_key")
  key = sent.map(text => repeats.key(request, caller_id, text, compared: options))
  queue_for(:others, () => db.transaction(tx => {
    once = tx.once(key, same => {
      turn = access.take_turn(edit same)
      f(edit same, turn)
    })

    match take once {
      :first(result) | :repeat(result) => result
      :different => fail error.conflict("That key was for another request.", code: "key_reused")
      :running => fail repeats.still_running()
    }
  }))
}

// The library would ignore the rest of a request. But these changes are final, and it may have been
// meant to narrow one.
fn check_understood(request: http.Request, body: http.Body, option_names: [Str]) {
  (_, query) = request.target().cut('?')
  error.check(
    url.parse_query(query else "").all(option => option_names.has(option.name)),
    "The query has an option that this request doesn't take.",
    code: "unknown_option",
  )
  error.check(
    body.bytes.is_empty() or json.equals(body.bytes, `{}`),
    "This request takes no options in its body.",
    code: "unknown_option",
  )
}
