test "the first overwrite teaches its own range, and no other" {
  var predictor = Predictor.new(100, 10)
  predictor.learn(15, 300)
  expect [9, 10, 19, 20].map(address => predictor.predict(address)) == [lasting, 300, 300, lasting]
}

test "an estimate follows a change in either direction" {
  (before, after) = each((100, 1_000_000), (1_000_000, 100))
  var predictor = Predictor.new(1, 1)
  predictor.learn(0, before)
  for _ in 0..50 { predictor.learn(0, after) }
  expect (predictor.predict(0) - after).abs() <= after * 3 / 100
}

test "an estimate moves an eighth of the way to a life, and at least one level" {
  (gap, step) = each((0, 0), (1, 1), (7, 1), (8, 1), (15, 1), (16, 2))
  direction = each(1, -1)

  // From 256 to 512, each life has a level of its own.
  var predictor = Predictor.new(1, 1)
  predictor.learn(0, 300)
  predictor.learn(0, 300 + direction * gap)
  expect predictor.predict(0) == 300 + direction * step
}

test "one very long life doesn't swamp an estimate" {
  var predictor = Predictor.new(1, 1)
  predictor.learn(0, 128)
  predictor.learn(0, 128 << 16)
  expect predictor.predict(0) == 512
}

test "the last address has a range, on a drive of any size" (capacity: Count) {
  predictor = Predictor.new(capacity, 1024)
  expect predictor.predict(capacity - 1) == lasting and predictor.bytes() <= 2048
}
