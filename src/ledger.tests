test "pairs come back in the order they were opened, whichever is scored first" {
  var ledger = Ledger.new()
  a = ledger.open(:repeat)
  b = ledger.open(:nudge([true]))
  ledger.record(b, :second, :real(4.0))
  ledger.record(a, :first, :real(1.0))
  ledger.record(b, :first, :real(3.0))
  expect ledger.pending() == [a] and not ledger.is_scored()

  ledger.record(a, :second, :real(2.0))
  expect ledger.take_all() == [
    Scored { plan: :repeat, first: :real(1.0), second: :real(2.0) },
    Scored { plan: :nudge([true]), first: :real(3.0), second: :real(4.0) },
  ]

  expect ledger.take_all() == []
  expect ledger.record(a, :first, :real(1.0)) fails :not_awaited(1)
  expect ledger.open(:repeat) == 3
}

test "the first score for a side stands" {
  var ledger = Ledger.new()
  id = ledger.open(:repeat)
  ledger.record(id, :first, :real(1.0))
  expect ledger.record(id, :first, :real(9.0)) fails :not_awaited(1)
  expect ledger.slots[id].first == :real(1.0)
}

test "a score that isn't finite is refused, and can be sent again" {
  var ledger = Ledger.new()
  id = ledger.open(:repeat)
  expect ledger.record(id, :first, :real(each(F64.nan(), F64.infinity()))) fails :score_not_finite(
    1
  )
  expect ledger.record(id, :first, :real(1.0)) succeeds
}

test "an id that was never handed out is refused" {
  var ledger = Ledger.new()
  _ = ledger.open(:repeat)
  id = each(-1, 0, 2)
  expect ledger.record(id, :first, :real(1.0)) fails :unknown_pair(_)
  expect ledger.abandon(id) fails :unknown_pair(_)
}

test "an abandoned pair takes no late score, and a scored one can't be abandoned" {
  var ledger = Ledger.new()
  for _ in 0..4 { _ = ledger.open(:repeat) }
  ledger.record(1, :first, :real(1.0))
  ledger.abandon(1)
  expect ledger.record(1, :second, :real(1.0)) fails :not_awaited(1)
  expect ledger.pending() == [2, 3, 4]

  for side in Side.all { ledger.record(2, side, :real(1.0)) }
  expect ledger.abandon(2) fails :not_awaited(2)
}
