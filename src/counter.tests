// The claims that a write never panics leave out `count_one`, so they don't say where its limit is.
test "a count can reach 2^56" {
  target = 1 << each(0..=56)
  var count = Size(target - 1)
  count_one(edit count)
  expect count == target
}
