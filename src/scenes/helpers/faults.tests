// Makes calls that race each other, or that meet crashes and lost replies.
import tasks
import server/scenarios { Reply, TestClient }
import ./stored { saved_rows }

// Makes calls 0 and 1 at once. The test is run for many orders of their steps, and with each step
// held up in turn. A transaction that's held up for seconds gets 503, and the operator tries again.
pub fn race(ada: TestClient, call: concurrent fn(TestClient, Int) -> Reply) -> (Reply, Reply) {
  clients = List.filled_by(2, i => ada.with_header("idempotency-key", "{i}"))
  var replies = simulate(only: [:slow], () => tasks.map_index(2, i => call(clients[i], i)))
  for i in 0..2 {
    if replies[i].status() == 503 { replies[i] = call(clients[i], i) }
  }

  (replies[0], replies[1])
}

// Makes a call while things fail, and then again. The first has to save all that the call should or
// nothing, and all if it said that it had. Returns the second reply.
pub fn fail_and_retry(ada: TestClient, call: concurrent fn(TestClient) -> Reply) -> Reply {
  retrying = ada.with_header("idempotency-key", "k")
  before = saved_rows()
  first = simulate(() => call(retrying))
  meanwhile = saved_rows()
  second = call(retrying)
  if first.end is :status(200 | 201) or meanwhile != before { expect meanwhile == saved_rows() }
  second
}
