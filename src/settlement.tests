fn shares(recovered: Naira, written_off: Naira, open: Naira, overcredited: Naira) -> Settlement {
  Settlement { recovered, written_off, open, overcredited }
}

test "a dispute is open until it's credited or written off" {
  expect split(4, 0, 0) == shares(0, 0, 4, 0)
  expect split(4, 3, 0) == shares(3, 0, 1, 0)
  expect split(4, 1, 2.9999) == shares(1, 2.9999, 0.0001, 0)
}

test "a credit takes the place of a write-off" {
  expect split(4, 3, 4) == shares(3, 1, 0, 0)
  expect split(4, 4, 4) == shares(4, 0, 0, 0)
}

test "when a dispute shrinks, its write-offs stop counting and its credits are overcredited" {
  expect split(1, 0, 4) == shares(0, 1, 0, 0)
  expect split(1, 3, 1) == shares(1, 0, 0, 2)
  expect split(0, 2, 2) == shares(0, 0, 0, 2)
}
