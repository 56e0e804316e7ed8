fn receipt(part: Parts, status: Status) -> Receipt {
  Receipt { part, status, reported_at: Moment.epoch() }
}

fn arrived(part: Parts) -> Receipt { receipt(part, :delivered) }
fn lost(part: Parts) -> Receipt { receipt(part, :failed) }

test "a message is pending until a final receipt comes" {
  expect of_message(1, [[]]) == :pending
  expect of_message(1, [[receipt(1, :enroute)]]) == :pending
  expect of_message(2, [[arrived(1)]]) == :pending
}

test "one lost part fails the attempt" {
  status = each(Status.failed, Status.expired, Status.rejected, Status.reversed)
  expect of_message(3, [[arrived(1), receipt(2, status)]]) == :failed
}

test "a delivery wins over a failure, in either order" {
  expect of_message(1, [[lost(1), arrived(1)]]) == :delivered
  expect of_message(1, [[arrived(1), lost(1)]]) == :delivered
}

// What became of a one-part message, whose receipts are each a status and an hour.
fn after(reports: [(Status, Int)]) -> Outcome {
  receipts = reports.map(((status, hour)) => {
    Receipt { part: 1, status, reported_at: Moment.epoch() + 1h * hour }
  })

  of_message(1, [receipts])
}

test "a reversal takes back every delivery up to its own date, and none that's dated later" {
  expect after([(:delivered, 1), (:delivered, 2), (:reversed, 3)]) == :failed
  expect after([(:delivered, 3), (:reversed, 3)]) == :failed
  expect after([(:delivered, 1), (:delivered, 4), (:reversed, 3)]) == :delivered
  expect after([(:reversed, 5), (:reversed, 3), (:delivered, 4)]) == :failed
}

test "no other status undoes a delivery, or a reversal" {
  status = each(Status.failed, Status.expired, Status.rejected, Status.enroute)
  expect after([(:reversed, 1), (:delivered, 2), (status, 3)]) == :delivered
  expect after([(:delivered, 1), (:reversed, 2), (status, 3)]) == :failed
}

test "a repeated or a stray receipt doesn't stand in for a missing part" {
  expect of_message(2, [[arrived(1), arrived(1)]]) == :pending
  expect of_message(2, [[arrived(1), arrived(3)]]) == :pending
  expect of_message(1, [[lost(2)]]) == :pending
}

test "parts that arrived on different attempts aren't a delivery" {
  expect of_message(2, [[arrived(1), lost(2)], [lost(1), arrived(2)]]) == :failed
  expect of_message(2, [[arrived(1)], [arrived(2)]]) == :pending
}

test "a retry can save a message" {
  expect of_message(2, [[lost(1)], []]) == :pending
  expect of_message(2, [[lost(1)], [arrived(2), arrived(1)]]) == :delivered
}
