fn after_steps(count: Int, order: Order) -> Engine {
  var engine = Engine.lit(60.0)
  for _ in 0..count { engine = engine.obeying(order) }
  engine
}

test "the engine reaches what it's asked for, a little at a time" {
  first = after_steps(1, :burn(-9.0, 80.0))
  expect (first.swivel, first.throttle) == (-2.5, 62.5)
  last = after_steps(10, :burn(-9.0, 80.0))
  expect (last.swivel, last.throttle) == (-9.0, 80.0)
  expect not last.is_pinned()
}

test "an order past the limits takes the engine to its stops" {
  high = after_steps(100, :burn(F64.infinity(), 500.0))
  expect (high.swivel, high.throttle) == (20.0, 100.0) and high.is_pinned()
  low = after_steps(100, :burn(-90.0, -5.0))
  expect (low.swivel, low.throttle) == (-20.0, 30.0) and low.is_pinned()
}

test "an order that isn't a number changes nothing" {
  expect after_steps(5, :burn(F64.nan(), F64.nan())) == Engine.lit(60.0)
}

test "an engine stops at once, and lights again at its least thrust" {
  cold = after_steps(1, :shut_down)
  expect not cold.is_lit and cold.throttle == 0.0
  expect cold.obeying(:burn(0.0, 100.0)).throttle == 30.0
}
